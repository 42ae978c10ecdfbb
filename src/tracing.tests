import ./samples { Few, Run, add, drop, lay, ring_of, sound_runs, through }
import ./wiring

test "a trace gives the slot on every span, and ignores mappings that nothing feeds" {
  ring = ring_of([
    [through("x", :west, 3, 9), drop("x", :west, 4)],
    [add("x", :west, 3), drop("x", :east, 3)],
    [drop("x", :west, 5)],
    [drop("y", :east, 9), through("x", :west, 9, 5)],
  ])

  wiring.check(ring)
  expect trace(ring, "x") == Trace {
    circuit: "x",
    direction: :west,
    added_at: "b",
    dropped_at: "c",
    hops: [
      Hop { from: "b", to: "a", slot: 3 },
      Hop { from: "a", to: "d", slot: 9 },
      Hop { from: "d", to: "c", slot: 5 },
    ],
  }

  expect trace(ring, "y") is none and trace(ring, "z") is none
}

test "each circuit is traced along the slots that it was laid on" (extra: Few, runs: List<Run>) {
  size = 2 + extra
  laid = sound_runs(size, 9, runs)
  ring = ring_of(lay(size, laid))
  for run in laid.filter(run => run.is_added and not run.slots.is_empty()) {
    found = trace(ring, "c{run.circuit}") else panic("it was added")
    expect found.hops.map(hop => hop.slot - 1) == run.slots.map(slot => Int(slot))
    expect found.added_at == ring.nodes[run.start % size].name

    visited = [found.added_at] + found.hops.map(hop => hop.to)
    expect Set.of(visited).size == visited.size and visited.last() == found.dropped_at
  }
}

test "a ring that the check would refuse isn't traced for ever" {
  a = [add("x", :east, 1), through("x", :east, 2, 1)]
  expect trace(ring_of([a, [through("x", :east, 1, 2)]]), "x") fails UnsoundRing {}
  expect trace(ring_of([a, []]), "x") fails UnsoundRing {}
}
