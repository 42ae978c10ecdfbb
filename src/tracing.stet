// Follows a circuit from its add to its drop.
part proofs/tracing

import json { Json }
import ./layout { Name, Slot }
import ./ring { Circuit, Direction, Mapping, Node, Ring }
import ./soundness { arrives, has_distinct_names, is_sound, node_after }

// One span of a circuit's path, and its slot there.
pub data Hop is Json { from: Name, to: Name, slot: Slot }

pub data Trace is Json {
  circuit: Circuit,
  direction: Direction,
  added_at: Name,
  dropped_at: Name,
  hops: List<Hop>,
}

// Whether `node` has a mapping for the traced circuit with these slots. Without an `in_slot` that's
// an add, and without an `out_slot` it's a drop.
spec fn connects(
  node: Node,
  circuit: Str,
  direction: Direction,
  in_slot: Slot?,
  out_slot: Slot?,
) -> Bool {
  any mapping in node.mappings {
    mapping.circuit == circuit
      and mapping.direction == direction
      and mapping.in_slot == in_slot
      and mapping.out_slot == out_slot
  }
}

spec fn last_slot(hops: [Hop], count: Int) -> Slot? {
  if 1 <= count <= hops.size { hops[count - 1].slot } else { none }
}

// Whether `hops` go from node to node for less than a lap, from the circuit's add at node `start`,
// each on the slot that the stored mappings give.
spec fn leads_from(
  ring: Ring,
  start: Int,
  circuit: Str,
  direction: Direction,
  hops: [Hop],
) -> Bool {
  0 <= start < ring.nodes.size and hops.size < ring.nodes.size and every i in 0..hops.size {
    sender = ring.nodes[node_after(ring, start, direction, i)]
    hops[i].from == sender.name
      and hops[i].to == ring.nodes[node_after(ring, start, direction, i + 1)].name
      and connects(sender, circuit, direction, last_slot(hops, i), hops[i].slot)
  }
}

spec fn is_true_to(ring: Ring, start: Int, trace: Trace) -> Bool {
  Trace { circuit, direction, added_at, dropped_at, hops } = trace
  end = node_after(ring, start, direction, hops.size)
  hops.size >= 1
    and leads_from(ring, start, circuit, direction, hops)
    and added_at == ring.nodes[start].name
    and dropped_at == ring.nodes[end].name
    and connects(ring.nodes[end], circuit, direction, last_slot(hops, hops.size), none)
}

pub spec fn is_trace_of(ring: Ring, circuit: Str, trace: Trace) -> Bool {
  trace.circuit == circuit and any start in 0..ring.nodes.size { is_true_to(ring, start, trace) }
}

pub spec fn is_added(ring: Ring, circuit: Str) -> Bool {
  any node in ring.nodes, each in node.mappings { each.kind is :add and each.circuit == circuit }
}

pub spec fn visits_no_node_twice(trace: Trace) -> Bool {
  every i in 0..trace.hops.size, j in 0..=i { trace.hops[i].to != trace.hops[j].from }
}

// The harm to avoid: a trace that sends an engineer round in circles.
pub proof fn no_node_is_visited_twice(ring: Ring, trace: Trace) {
  require is_trace_of(ring, trace.circuit, trace), has_distinct_names(ring)
  claim visits_no_node_twice(trace)
}

// Another harm: two customers' traffic in one slot.
pub proof fn no_slot_carries_two_circuits(ring: Ring, a: Trace, b: Trace) {
  require is_sound(ring), has_distinct_names(ring)
  require is_trace_of(ring, a.circuit, a), is_trace_of(ring, b.circuit, b)
  claim every hop in a.hops, other in b.hops {
    if a.direction == b.direction and hop.from == other.from and hop.slot == other.slot {
      a.circuit == b.circuit
    }
  }
}

// And a third: a trace that shows one drop, while the maps also lead to a second.
pub proof fn a_circuit_has_one_trace(ring: Ring, a: Trace, b: Trace) {
  require is_sound(ring), is_trace_of(ring, a.circuit, a), is_trace_of(ring, a.circuit, b)
  claim a == b

  prove every start in 0..ring.nodes.size, other in 0..ring.nodes.size {
    if is_true_to(ring, start, a) and is_true_to(ring, other, b) { a == b }
  } by {
    prove connects(ring.nodes[start], a.circuit, a.direction, none, a.hops[0].slot)
    prove connects(ring.nodes[other], a.circuit, b.direction, none, b.hops[0].slot)
    prove start == other and a.direction == b.direction
    first_hops_agree(ring, start, a, b, min(a.hops.size, b.hops.size))
    prove a.hops.size == b.hops.size
  }
}

pub data UnsoundRing {}

// Returns none if no node adds the circuit. It can only fail on a ring that `wiring.check` refuses.
pub fn trace(ring: Ring, circuit: Str) -> Trace? {
  claim if is_sound(ring) { succeeds }
  claim if succeeds { (result is not none) == is_added(ring, circuit) }
  claim if succeeds and is_sound(ring) and result is some(found) {
    is_trace_of(ring, circuit, found)
  }

  claim never panics
  claim terminates

  for at, node in ring.nodes {
    found = node.mappings.first_where(each => each.kind is :add and each.circuit == circuit)
    if found is some(add) { return trace_from(ring, at, add) }
  }

  none
}

fn trace_from(ring: Ring, start: Size, add: Mapping) -> Trace {
  require start < ring.nodes.size, add.kind is :add
  proved require ring.nodes[start].mappings.has(add)
  claim if is_sound(ring) {
    succeeds and result.circuit == add.circuit and is_true_to(ring, start, result)
  }

  direction = add.direction
  var hops = List<Hop>(), at = start, out_slot = add.out_slot
  spec var sender = add
  while out_slot is some(slot) {
    invariant hops.size < ring.nodes.size and at == node_after(ring, start, direction, hops.size)
    invariant ring.nodes[at].mappings.has(sender) and sender.direction == direction
    invariant sender.in_slot == last_slot(hops, hops.size) and sender.out_slot == out_slot
    invariant if is_sound(ring) {
      sender.circuit == add.circuit and arrives(ring, at, sender, ring.nodes.size - 1 - hops.size)
    }

    invariant if is_sound(ring) { leads_from(ring, start, add.circuit, direction, hops) }
    decreases ring.nodes.size - hops.size

    next = ring.ahead(at, direction)
    if next == start { fail UnsoundRing {} }
    receiver = ring.nodes[next].receiver(direction, slot) else fail UnsoundRing {}
    spec sender = receiver
    hops.push(Hop { from: ring.nodes[at].name, to: ring.nodes[next].name, slot })
    at = next
    out_slot = receiver.out_slot
  }

  (added_at, dropped_at) = (ring.nodes[start].name, ring.nodes[at].name)
  Trace { circuit: add.circuit, direction, added_at, dropped_at, hops }
}
