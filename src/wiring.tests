import ./model
import ./samples { Few, Run, add, drop, lay, ring_of, through }

// The problem and the node that it's reported at, or "sound".
fn verdict(maps: [List<Mapping>]) -> Text {
  check(ring_of(maps)) catch fault { return "{fault.problem.name} at {fault.at.node}" }
  "sound"
}

test "a circuit may change slots, in either direction and past the end of the list" {
  expect verdict([[], []]) == "sound"
  expect verdict([[add("x", :east, 1)], [through("x", :east, 1, 9)], [drop("x", :east, 9)]])
    == "sound"
  expect verdict([[through("x", :east, 1, 2)], [drop("x", :east, 2)], [add("x", :east, 1)]])
    == "sound"
  expect verdict([[add("x", :west, 1)], [drop("x", :west, 2)], [through("x", :west, 1, 2)]])
    == "sound"
}

test "a slot is used again in the other direction, and on the next span" {
  a = [add("x", :east, 1), drop("y", :west, 1), drop("z", :east, 1)]
  b = [drop("x", :east, 1), add("y", :west, 1), add("z", :east, 1)]
  expect verdict([a, b]) == "sound"
}

test "a node may expect a slot that nobody sends yet" {
  expect verdict([[], [through("x", :east, 1, 2)], [drop("x", :east, 2)]]) == "sound"
}

test "nothing is sent where the next node doesn't expect it" {
  expect verdict([[add("x", :east, 1)], [], [drop("x", :east, 1)]]) == "not_expected at a"
  expect verdict([[add("x", :east, 1)], [drop("x", :west, 1)]]) == "not_expected at a"
  expect verdict([[], [through("x", :east, 1, 2)], [drop("x", :east, 1)]]) == "not_expected at b"
}

test "an interchange that swaps two circuits is misconnected" {
  a = [add("x", :east, 1), add("y", :east, 2)]
  b = [through("x", :east, 1, 2), through("y", :east, 2, 1)]
  expect verdict([a, b, [drop("x", :east, 2), drop("y", :east, 1)]]) == "sound"
  expect check(ring_of([a, b, [drop("x", :east, 1), drop("y", :east, 2)]])) fails Fault {
    problem: :misconnected,
    at: Placed { node: "b", mapping: Mapping { circuit: "x", .. } },
    other: some(Placed { node: "c", mapping: Mapping { circuit: "y", .. } }),
  }
}

test "a slot has one sender and one receiver" {
  expect verdict([[add("x", :east, 1), through("y", :east, 2, 1)], []]) == "sent_twice at a"
  expect verdict([[], [drop("x", :east, 1), through("x", :east, 1, 2)]]) == "received_twice at b"
}

test "a circuit is added once" {
  a = [add("x", :east, 1), drop("x", :west, 1)]
  expect verdict([a, [drop("x", :east, 1), add("x", :west, 1)]]) == "added_twice at b"
}

test "a slot has to be one of the ring's" {
  expect verdict([[add("x", :east, 10)], []]) == "no_such_slot at a"
  expect verdict([[], [drop("x", :east, 10)]]) == "no_such_slot at b"
}

test "nothing comes back to a node, whether or not it was added" {
  pass = through("x", :east, 1, 1)
  expect verdict([[pass], [pass], [pass]]) == "loops at a"
  expect verdict([[pass], [add("x", :east, 1), drop("x", :east, 1)], [pass]]) == "loops at b"
  expect verdict([[pass], [through("x", :east, 2, 1), drop("x", :east, 1)], [pass]]) == "loops at b"
}

test "agrees with the model on circuits that are laid at random" (extra: Few, runs: List<Run>) {
  for count in 0..=min(runs.size, 5) {
    maps = lay(2 + extra, runs[..count])
    expect (verdict(maps) == "sound") == model.accepts(maps, 9)
  }
}

// Every mapping of two circuits over two slots, in one direction.
fn small_mappings(direction: Direction) -> List<Mapping> {
  var all = List<Mapping>()
  for circuit in ["x", "y"] {
    for slot in 1..=2 {
      all.extend([add(circuit, direction, slot), drop(circuit, direction, slot)])
      for out_slot in 1..=2 { all.push(through(circuit, direction, slot, out_slot)) }
    }
  }

  all
}

test "agrees with the model on every ring of three nodes, where one has up to two mappings" {
  set_time_limit(120s)
  all = small_mappings(each(Direction.all))
  crowded = each(0..3)
  singles: List<List<Mapping>> = [List<Mapping>()] + all.map(mapping => List.filled(1, mapping))
  for a in singles {
    for b in singles {
      for c in singles {
        for extra in singles {
          var maps: List<List<Mapping>> = [a, b, c]
          maps[crowded].extend(extra)
          expect (verdict(maps) == "sound") == model.accepts(maps, 9)
        }
      }
    }
  }
}
