import ./model
import ./samples { DrawnEntry, Few, Run, add, drop, lay_soundly, maps_in, ring_of, through }
import ./tracing
import ./wiring

test "a circuit gets an add, a through at each node between and a drop, after what's there" {
  ring = ring_of([[drop("old", :west, 1)], [], [], [drop("old", :west, 2)], []])
  (after, _) = build(ring, [Entry { circuit: "x", from: "b", to: "e" }])
  expect maps_in(after) == [
    [drop("old", :west, 1), through("x", :west, 2, 2)],
    [add("x", :west, 2)],
    [],
    [drop("old", :west, 2)],
    [drop("x", :west, 2)],
  ]
}

test "the first entry that can't be built is blamed, and for its name before its room" {
  ring = Ring { ..ring_of([[], [drop("old", :east, 1)]]), slots: 1 }
  blocked = Entry { circuit: "x", from: "a", to: "b", direction: :east }
  existing = Entry { ..blocked, circuit: "old" }
  expect build(ring, [existing, blocked]) fails Unbuilt.circuit_exists("old")
  expect build(ring, [blocked, existing]) fails Unbuilt.no_room("x", [
    Span { from: "a", to: "b", direction: :east },
  ])
}

fn named_spans(names: [Name], spans: [(Int, Int, Direction)]) -> List<Span> {
  spans.map(((from, to, direction)) => Span { from: names[from], to: names[to], direction })
}

// Builds the order, and checks its maps or its refusal against the model's.
fn expect_as_modelled(ring: Ring, requests: [model.Request]) {
  names = ring.nodes.map(node => copy node.name)
  entries = requests.map(it => {
    Entry {
      circuit: it.circuit,
      from: names[it.from],
      to: names[it.to],
      direction: it.direction,
      slot: it.slot.map(slot => Slot(slot)),
    }
  })

  wanted = model.order(maps_in(ring), ring.slots, requests) catch refusal {
    expected: Unbuilt = match refusal {
      :circuit_exists(circuit) => :circuit_exists(circuit)
      :no_such_slot(circuit) => :no_such_slot(circuit)
      :no_room(circuit, full) => :no_room(circuit, named_spans(names, full))
      :slot_taken(circuit, taken) => :slot_taken(circuit, named_spans(names, taken))
    }

    _ = build(ring, entries) catch unbuilt {
      expect unbuilt == expected
      return
    }

    panic("the model refuses it")
  }

  (after, traces) = build(ring, entries)
  expect maps_in(after) == wanted
  wiring.check(after)
  expect traces.map(found => some(found))
    == entries.map(entry => tracing.trace(after, entry.circuit))
}

test "agrees with the model, and gives the traces that the built ring does" (
  extra: Few,
  more_slots: Few,
  runs: List<Run>,
  order: List<(Few?, DrawnEntry)>,
  has_slots: Bool,
) {
  size = 2 + extra
  ring = lay_soundly(size, 1 + more_slots, runs)
  var requests = List<model.Request>()
  for number, (reused, drawn) in order {
    // A reused name is one that a Run may have.
    circuit = if reused is some(name) and number % 4 == 3 { "c{name}" } else { "new{number}" }
    if requests.any(it => it.circuit == circuit) { continue }
    entry = if has_slots { drawn } else { DrawnEntry { ..drawn, slot: none } }
    requests.push(entry.request(circuit, size))
    expect_as_modelled(ring, requests)
  }
}

test "agrees with the model on every pair of entries, on a ring of one slot" {
  size = each(2..=4)
  var requests = List<model.Request>()
  for circuit in ["x", "y"] {
    from = each(0..size)
    direction = each(none, some(Direction.east), some(Direction.west))
    requests.push(model.Request { circuit, from, to: (from + each(1..size)) % size, direction })
  }

  expect_as_modelled(lay_soundly(size, 1, []), requests)
}

test "agrees with the model on every entry, whichever of two slots are held on the spans from a" {
  var maps = List.filled(3, List<Mapping>())
  for (at, direction) in [(1, Direction.east), (2, :west)] {
    for slot in 1..=2 {
      if each(false, true) { maps[at].push(drop("old", direction, slot)) }
    }
  }

  ring = Ring { ..ring_of(maps), slots: 2 }
  for (from, to) in [(0, 1), (0, 2), (1, 0), (1, 2), (2, 0), (2, 1)] {
    for direction in [none, some(Direction.east), some(Direction.west)] {
      for slot in [none, some(1), some(2), some(3)] {
        expect_as_modelled(ring, [model.Request { circuit: "x", from, to, direction, slot }])
      }
    }
  }
}
