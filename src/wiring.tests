import ./samples { add, drop, ring_of, through }

// The problem and the node that it's reported at, or "sound".
fn verdict(maps: [List<Mapping>]) -> Text {
  check(ring_of(maps)) catch fault { return "{fault.problem.name} at {fault.at.node}" }
  "sound"
}

test "a circuit may change slots, in either direction and past the end of the list" {
  expect verdict([[], []]) == "sound"
  expect verdict([[add("x", :east, 1)], [through("x", :east, 1, 9)], [drop("x", :east, 9)]])
    == "sound"
  expect verdict([[through("x", :east, 1, 2)], [drop("x", :east, 2)], [add("x", :east, 1)]])
    == "sound"
  expect verdict([[add("x", :west, 1)], [drop("x", :west, 2)], [through("x", :west, 1, 2)]])
    == "sound"
}

test "a slot is used again in the other direction, and on the next span" {
  a = [add("x", :east, 1), drop("y", :west, 1), drop("z", :east, 1)]
  b = [drop("x", :east, 1), add("y", :west, 1), add("z", :east, 1)]
  expect verdict([a, b]) == "sound"
}

test "a node may expect a slot that nobody sends yet" {
  expect verdict([[], [through("x", :east, 1, 2)], [drop("x", :east, 2)]]) == "sound"
}

test "nothing is sent where the next node doesn't expect it" {
  expect verdict([[add("x", :east, 1)], [], [drop("x", :east, 1)]]) == "not_expected at a"
  expect verdict([[add("x", :east, 1)], [drop("x", :west, 1)]]) == "not_expected at a"
  expect verdict([[], [through("x", :east, 1, 2)], [drop("x", :east, 1)]]) == "not_expected at b"
}

test "an interchange that swaps two circuits is misconnected" {
  a = [add("x", :east, 1), add("y", :east, 2)]
  b = [through("x", :east, 1, 2), through("y", :east, 2, 1)]
  expect verdict([a, b, [drop("x", :east, 2), drop("y", :east, 1)]]) == "sound"
  expect check(ring_of([a, b, [drop("x", :east, 1), drop("y", :east, 2)]])) fails Fault {
    problem: :misconnected,
    at: Placed { node: "b", mapping: Mapping { circuit: "x", .. } },
    other: some(Placed { node: "c", mapping: Mapping { circuit: "y", .. } }),
  }
}

test "a slot has one sender and one receiver" {
  expect verdict([[add("x", :east, 1), through("y", :east, 2, 1)], []]) == "sent_twice at a"
  expect verdict([[], [drop("x", :east, 1), through("x", :east, 1, 2)]]) == "received_twice at b"
}

test "a circuit is added once" {
  a = [add("x", :east, 1), drop("x", :west, 1)]
  expect verdict([a, [drop("x", :east, 1), add("x", :west, 1)]]) == "added_twice at b"
}

test "a slot has to be one of the ring's" {
  expect verdict([[add("x", :east, 10)], []]) == "no_such_slot at a"
  expect verdict([[], [drop("x", :east, 10)]]) == "no_such_slot at b"
}

test "nothing comes back to a node, whether or not it was added" {
  pass = through("x", :east, 1, 1)
  expect verdict([[pass], [pass], [pass]]) == "loops at a"
  expect verdict([[pass], [add("x", :east, 1), drop("x", :east, 1)], [pass]]) == "loops at b"
  expect verdict([[pass], [through("x", :east, 2, 1), drop("x", :east, 1)], [pass]]) == "loops at b"
}
