// Follows a circuit from its add to its drop.
import json { Json }
import ./layout { Name, Slot }
import ./ring { Circuit, Direction, Mapping, Ring }

// One span of a circuit's path, and its slot there.
pub data Hop is Json { from: Name, to: Name, slot: Slot }

pub data Trace is Json {
  circuit: Circuit,
  direction: Direction,
  added_at: Name,
  dropped_at: Name,
  hops: List<Hop>,
}

// Returns none if no node adds the circuit. The ring has to have passed `wiring.check`.
pub fn trace(ring: Ring, circuit: Str) -> Trace? {
  for at, node in ring.nodes {
    found = node.mappings.first_where(each => each.kind is :add and each.circuit == circuit)
    if found is some(add) { return trace_from(ring, at, add) }
  }

  none
}

fn trace_from(ring: Ring, start: Size, add: Mapping) -> Trace {
  direction = add.direction
  var hops = List<Hop>(), at = start, out_slot = add.out_slot
  while out_slot is some(slot) {
    next = ring.ahead(at, direction)
    if next == start { panic("a checked ring has no loops") }
    receiver = ring.nodes[next].receiver(direction, slot)
      else panic("a checked ring expects every slot that's sent")
    hops.push(Hop { from: ring.nodes[at].name, to: ring.nodes[next].name, slot })
    at = next
    out_slot = receiver.out_slot
  }

  (added_at, dropped_at) = (ring.nodes[start].name, ring.nodes[at].name)
  Trace { circuit: add.circuit, direction, added_at, dropped_at, hops }
}
