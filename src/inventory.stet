// Counts what a ring holds, circuit by circuit and span by span.
import json { Json }
import ./free_slots
import ./layout { Name, Slot }
import ./ring { Circuit, Direction, Ring }

pub data CircuitRow is Json {
  circuit: Circuit,
  direction: Direction? = none,
  added_at: Name? = none,
  dropped_at: Name? = none,
  spans: Size,
  unfed: Size,
}

pub data SpanRow is Json {
  from: Name,
  to: Name,
  direction: Direction,
  carrying: Size,
  held: Size,
  free: Size,
}

// A CircuitRow without its names, since a slow download may hold a million for hours. Node `at` has
// a mapping of the circuit at `position`, which is its add if it has one.
pub type Tally { at: Size, position: Size, spans: Size = 0, mappings: Size = 0 }

pub const bytes_per_tally = 32

// A Tally for each name in the ring, in byte order.
pub fn circuits(ring: Ring) -> List<Tally> {
  var by_name = Map<Str, Tally>()
  for tally in added(ring) {
    by_name[ring.nodes[tally.at].mappings[tally.position].circuit] = tally
  }

  for at, node in ring.nodes {
    for position, mapping in node.mappings {
      by_name.get_or_insert(mapping.circuit, Tally { at, position }).mappings += 1
    }
  }

  by_name.entry_list().sorted_by(entry => entry.key).map(entry => entry.value)
}

pub fn Tally.row(self, ring: Ring) -> CircuitRow {
  mapping = ring.nodes[@at].mappings[@position]
  if mapping.kind is not :add {
    return CircuitRow { circuit: mapping.circuit, spans: 0, unfed: @mappings }
  }

  CircuitRow {
    circuit: mapping.circuit,
    direction: mapping.direction,
    added_at: ring.nodes[@at].name,
    dropped_at: ring.nodes[ring.after(@at, mapping.direction, @spans)].name,
    spans: @spans,
    unfed: @mappings - (@spans + 1),
  }
}

// The east spans and then the west, each in the order of the nodes that send on them.
pub fn spans(ring: Ring) -> List<SpanRow> {
  // No two traces share a slot, so a span has as many slots on a trace as it has traces.
  var traces = Map<(Size, Direction), Int>()
  for tally in added(ring) {
    direction = ring.nodes[tally.at].mappings[tally.position].direction
    for done in 0..tally.spans {
      traces.increment((ring.after(tally.at, direction, done), direction))
    }
  }

  var rows = List<SpanRow>()
  for direction in Direction.all {
    for at, node in ring.nodes {
      carrying = traces.get((at, direction)) else 0
      free = free_slots.on_span(ring, at, direction).count()
      to = ring.nodes[ring.ahead(at, direction)].name
      held = ring.slots - carrying - free
      rows.push(SpanRow { from: node.name, to, direction, carrying, held, free })
    }
  }

  rows
}

// Each add, with how many spans its trace has. `tracing.trace` would search the maps for each one.
fn added(ring: Ring) -> List<Tally> {
  // For each node, the slot that each of its throughs sends on, by the one that it receives on.
  var throughs = List.filled(ring.nodes.size, Map<(Direction, Slot), Slot>())
  for at, node in ring.nodes {
    for mapping in node.mappings {
      if mapping.in_slot is some(received) and mapping.out_slot is some(sent) {
        throughs[at][(mapping.direction, received)] = sent
      }
    }
  }

  var tallies = List<Tally>()
  for at, node in ring.nodes {
    for position, mapping in node.mappings {
      if mapping.kind is not :add { continue }

      // A stored ring is sound, so what isn't passed through is dropped.
      var spans = 0, out_slot = mapping.out_slot
      while out_slot is some(slot) {
        spans += 1
        next = ring.after(at, mapping.direction, spans)
        out_slot = throughs[next].get((mapping.direction, slot))
      }

      tallies.push(Tally { at, position, spans })
    }
  }

  tallies
}
