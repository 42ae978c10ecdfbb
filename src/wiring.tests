import ./model
import ./samples { Few, Run, add, drop, lay, ring_of, through }

// The problem and the node that it's reported at, or "sound". It also expects the fault to be real.
fn verdict(maps: [List<Mapping>]) -> Text {
  ring = ring_of(maps)
  check(ring) catch fault {
    expect is_real(fault, ring)
    return "{fault.problem.name} at {fault.at.node}"
  }

  "sound"
}

test "a circuit may change slots, in either direction and past the end of the list" {
  expect verdict([[], []]) == "sound"
  expect verdict([[add("x", :east, 1)], [through("x", :east, 1, 9)], [drop("x", :east, 9)]])
    == "sound"
  expect verdict([[through("x", :east, 1, 2)], [drop("x", :east, 2)], [add("x", :east, 1)]])
    == "sound"
  expect verdict([[add("x", :west, 1)], [drop("x", :west, 2)], [through("x", :west, 1, 2)]])
    == "sound"
}

test "a slot is used again in the other direction, and on the next span" {
  a = [add("x", :east, 1), drop("y", :west, 1), drop("z", :east, 1)]
  b = [drop("x", :east, 1), add("y", :west, 1), add("z", :east, 1)]
  expect verdict([a, b]) == "sound"
}

test "a node may expect a slot that nobody sends yet" {
  expect verdict([[], [through("x", :east, 1, 2)], [drop("x", :east, 2)]]) == "sound"
}

test "nothing is sent where the next node doesn't expect it" {
  expect verdict([[add("x", :east, 1)], [], [drop("x", :east, 1)]]) == "not_expected at a"
  expect verdict([[add("x", :east, 1)], [drop("x", :west, 1)]]) == "not_expected at a"
  expect verdict([[], [through("x", :east, 1, 2)], [drop("x", :east, 1)]]) == "not_expected at b"
}

test "an interchange that swaps two circuits is misconnected" {
  a = [add("x", :east, 1), add("y", :east, 2)]
  b = [through("x", :east, 1, 2), through("y", :east, 2, 1)]
  expect verdict([a, b, [drop("x", :east, 2), drop("y", :east, 1)]]) == "sound"
  expect check(ring_of([a, b, [drop("x", :east, 1), drop("y", :east, 2)]])) fails Fault {
    problem: :misconnected,
    at: Placed { node: "b", mapping: Mapping { circuit: "x", .. } },
    other: some(Placed { node: "c", mapping: Mapping { circuit: "y", .. } }),
  }
}

test "a slot has one sender and one receiver" {
  expect verdict([[add("x", :east, 1), through("y", :east, 2, 1)], []]) == "sent_twice at a"
  expect verdict([[], [drop("x", :east, 1), through("x", :east, 1, 2)]]) == "received_twice at b"
}

test "a circuit is added once" {
  a = [add("x", :east, 1), drop("x", :west, 1)]
  expect verdict([a, [drop("x", :east, 1), add("x", :west, 1)]]) == "added_twice at b"
}

test "a slot has to be one of the ring's" {
  expect verdict([[add("x", :east, 10)], []]) == "no_such_slot at a"
  expect verdict([[], [drop("x", :east, 10)]]) == "no_such_slot at b"
}

test "nothing comes back to a node, whether or not it was added" {
  pass = through("x", :east, 1, 1)
  expect verdict([[pass], [pass], [pass]]) == "loops at a"
  expect verdict([[pass], [add("x", :east, 1), drop("x", :east, 1)], [pass]]) == "loops at b"
  expect verdict([[pass], [through("x", :east, 2, 1), drop("x", :east, 1)], [pass]]) == "loops at b"
}

// Whether the mappings that `fault` blames are in the ring, and really have its problem.
fn is_real(fault: Fault, ring: Ring) -> Bool {
  blamed = fault.at.mapping
  at = ring.nodes.find_where(node => node.name == fault.at.node) else return false
  if not ring.nodes[at].mappings.has(blamed) { return false }
  step = if blamed.direction is :east { 1 } else { -1 }
  next = ring.nodes[(at + step).floor_mod(ring.nodes.size)]
  receivers =
    next.mappings.filter(it => it.direction == blamed.direction and it.in_slot == blamed.out_slot)

  other = fault.other else return match fault.problem {
    :no_such_slot => max(blamed.in_slot else 1, blamed.out_slot else 1) > ring.slots
    :not_expected => blamed.kind is not :drop and receivers.is_empty()
    :loops => comes_back(ring, at, blamed)
    :received_twice | :sent_twice | :added_twice | :misconnected => false
  }

  // A mapping only clashes with its like if the node has it twice.
  holder = ring.nodes.first_where(node => node.name == other.node) else return false
  needed = if other == fault.at { 2 } else { 1 }
  on_same_span = other.node == fault.at.node and other.mapping.direction == blamed.direction
  holder.mappings.count(it => it == other.mapping) >= needed and match fault.problem {
    :received_twice =>
      on_same_span and blamed.kind is not :add and other.mapping.in_slot == blamed.in_slot
    :sent_twice =>
      on_same_span and blamed.kind is not :drop and other.mapping.out_slot == blamed.out_slot
    :added_twice =>
      blamed.kind is :add and other.mapping.kind is :add and other.mapping.circuit == blamed.circuit
    :misconnected => other.node == next.name
      and receivers.has(other.mapping)
      and other.mapping.circuit != blamed.circuit
    :no_such_slot | :not_expected | :loops => false
  }
}

// Whether every other node passes on what `first` sends, so that it returns to node `start`.
fn comes_back(ring: Ring, start: Int, first: Mapping) -> Bool {
  step = if first.direction is :east { 1 } else { -1 }
  var slot = first.out_slot
  for spans in 1..ring.nodes.size {
    node = ring.nodes[(start + spans * step).floor_mod(ring.nodes.size)]
    passed = node.mappings.first_where(it => {
      it.kind is :through and it.direction == first.direction and it.in_slot == slot
    })

    slot = passed?.out_slot else return false
  }

  true
}

test "agrees with the model on circuits that are laid at random" (extra: Few, runs: List<Run>) {
  for count in 0..=min(runs.size, 5) {
    maps = lay(2 + extra, runs[..count])
    expect (verdict(maps) == "sound") == model.accepts(maps, 9)
  }
}

// Every mapping of two circuits over two slots, in one direction.
fn small_mappings(direction: Direction) -> List<Mapping> {
  var all = List<Mapping>()
  for circuit in ["x", "y"] {
    for slot in 1..=2 {
      all.extend([add(circuit, direction, slot), drop(circuit, direction, slot)])
      for out_slot in 1..=2 { all.push(through(circuit, direction, slot, out_slot)) }
    }
  }

  all
}

test "agrees with the model on every ring of three nodes, where one has up to two mappings" {
  set_time_limit(120s)
  all = small_mappings(each(Direction.all))
  crowded = each(0..3)
  singles: List<List<Mapping>> = [List<Mapping>()] + all.map(mapping => List.filled(1, mapping))
  for a in singles {
    for b in singles {
      for c in singles {
        for extra in singles {
          var maps: List<List<Mapping>> = [a, b, c]
          maps[crowded].extend(extra)
          expect (verdict(maps) == "sound") == model.accepts(maps, 9)
        }
      }
    }
  }
}
