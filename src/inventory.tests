import ./model
import ./samples { Few, Run, add, drop, lay_soundly, maps_in, ring_of, through }

fn rows(ring: Ring) -> List<CircuitRow> { circuits(ring).map(tally => tally.row(ring)) }

test "a mapping that's off its circuit's trace is unfed, and its slots are only held" {
  ring = ring_of([
    [through("x", :west, 4, 8), through("x", :west, 3, 9)],
    [drop("x", :east, 3), add("x", :west, 3)],
    [drop("x", :west, 9), drop("x", :west, 8)],
  ])

  expect rows(ring) == [
    CircuitRow {
      circuit: "x",
      direction: :west,
      added_at: "b",
      dropped_at: "c",
      spans: 2,
      unfed: 3,
    },
  ]

  expect spans(ring).map(it => "{it.from}-{it.to} {it.carrying} {it.held} {it.free}")
    == ["a-b 0 1 8", "b-c 0 0 9", "c-a 0 0 9", "a-c 1 1 7", "b-a 1 1 7", "c-b 0 0 9"]
}

test "circuits are in byte order" {
  names: List<Text> = ["10", "9", "Z", "a", "a b", "a-b", "z", "é", "\u{ff5e}", "\u{1f600}"]
  drops = names.reversed().map(name => drop(name, :east, 1))
  expect rows(ring_of([drops[..4], drops[4..]])).map(row => copy row.circuit) == names
}

test "agrees with the model on circuits that are laid at random" (extra: Few, runs: List<Run>) {
  ring = lay_soundly(2 + extra, 4, runs)
  expect rows(ring) == model.circuits(maps_in(ring))
  expect spans(ring) == model.spans(maps_in(ring), 4)
}
