// The lemma that proves that a circuit has one trace.
part of tracing

// Each hop's slot settles the next one's, since a node has just one mapping that receives on it.
proof fn first_hops_agree(ring: Ring, start: Int, a: Trace, b: Trace, count: Int) {
  require is_sound(ring), is_true_to(ring, start, a), is_true_to(ring, start, b)
  require a.circuit == b.circuit, a.direction == b.direction
  require 1 <= count <= a.hops.size, count <= b.hops.size
  claim every i in 0..count { a.hops[i] == b.hops[i] }
  decreases count

  if count > 1 { first_hops_agree(ring, start, a, b, count - 1) }
  sender = ring.nodes[node_after(ring, start, a.direction, count - 1)]
  prove connects(
    sender,
    a.circuit,
    a.direction,
    last_slot(a.hops, count - 1),
    a.hops[count - 1].slot,
  )
  prove connects(
    sender,
    a.circuit,
    a.direction,
    last_slot(a.hops, count - 1),
    b.hops[count - 1].slot,
  )
}
