// The spec's rules for a ring, as terms for claims. None of this runs, and it calls none of the
// code that it judges.
import ./ring { Direction, Mapping, Ring }

pub spec fn is_sound(ring: Ring) -> Bool {
  (every at in 0..ring.nodes.size { uses_slots_once(ring.nodes[at].mappings, ring.slots) })
    and adds_circuits_once(ring)
    and every at in 0..ring.nodes.size { all_arrive(ring, at) }
}

// Only one node sends on a span in each direction, and only one receives. So a slot carries at most
// one circuit if no node uses it twice.
pub spec fn uses_slots_once(mappings: [Mapping], slots: Int) -> Bool {
  (every mapping in mappings {
    (mapping.in_slot else 1) <= slots and (mapping.out_slot else 1) <= slots
  }) and every i in 0..mappings.size, j in 0..i { not share_a_slot(mappings[i], mappings[j]) }
}

pub spec fn share_a_slot(a: Mapping, b: Mapping) -> Bool {
  a.direction == b.direction
    and ((a.in_slot is not none and a.in_slot == b.in_slot)
      or (a.out_slot is not none and a.out_slot == b.out_slot))
}

pub spec fn adds_circuits_once(ring: Ring) -> Bool {
  every a in 0..ring.nodes.size, i in 0..ring.nodes[a].mappings.size {
    every b in 0..ring.nodes.size, j in 0..ring.nodes[b].mappings.size {
      if add_the_same(ring.nodes[a].mappings[i], ring.nodes[b].mappings[j]) { a == b and i == j }
    }
  }
}

pub spec fn add_the_same(a: Mapping, b: Mapping) -> Bool {
  a.kind is :add and b.kind is :add and a.circuit == b.circuit
}

// Whatever node `at` sends is dropped before it has gone all the way round.
pub spec fn all_arrive(ring: Ring, at: Int) -> Bool {
  0 <= at < ring.nodes.size
    and every mapping in ring.nodes[at].mappings { arrives(ring, at, mapping, ring.nodes.size - 1) }
}

// Whether `mapping`, at node `at`, leads to a drop within `spans` spans, with each node on the way
// expecting its circuit on the slot where it lands.
pub spec fn arrives(ring: Ring, at: Int, mapping: Mapping, spans: Int) -> Bool {
  decreases spans

  if spans < 0 or not (0 <= at < ring.nodes.size) { return false }
  if mapping.kind is :drop { return true }
  if spans == 0 { return false }
  next = node_after(ring, at, mapping.direction, 1)
  any other in ring.nodes[next].mappings {
    lands_on(mapping, other)
      and other.circuit == mapping.circuit
      and arrives(ring, next, other, spans - 1)
  }
}

pub spec fn lands_on(sender: Mapping, receiver: Mapping) -> Bool {
  sender.out_slot is not none
    and sender.out_slot == receiver.in_slot
    and sender.direction == receiver.direction
}

// The position of the node that's `spans` spans on from node `at`, for up to one lap.
pub spec fn node_after(ring: Ring, at: Int, direction: Direction, spans: Int) -> Int {
  size = ring.nodes.size
  match direction {
    :east => if at + spans < size { at + spans } else { at + spans - size }
    :west => if at - spans >= 0 { at - spans } else { at - spans + size }
  }
}

// Whether nothing is sent or expected on `slot` of the span ahead of node `at`.
pub spec fn is_free(ring: Ring, at: Int, direction: Direction, slot: Int) -> Bool {
  0 <= at < ring.nodes.size
    and 1 <= slot <= ring.slots
    and not sends_on(ring.nodes[at].mappings, direction, slot)
    and not expects_on(ring.nodes[node_after(ring, at, direction, 1)].mappings, direction, slot)
}

pub spec fn sends_on(mappings: [Mapping], direction: Direction, slot: Int) -> Bool {
  any each in mappings {
    each.direction == direction and each.out_slot is some(it) and it == slot
  }
}

pub spec fn expects_on(mappings: [Mapping], direction: Direction, slot: Int) -> Bool {
  any each in mappings {
    each.direction == direction and each.in_slot is some(it) and it == slot
  }
}

// Whether two rings have the same slots and nodes, whatever their maps.
pub spec fn has_shape_of(ring: Ring, other: Ring) -> Bool {
  ring.slots == other.slots
    and ring.nodes.size == other.nodes.size
    and every at in 0..ring.nodes.size { ring.nodes[at].name == other.nodes[at].name }
}

pub spec fn has_distinct_names(ring: Ring) -> Bool {
  every a in 0..ring.nodes.size, b in 0..a { ring.nodes[a].name != ring.nodes[b].name }
}

// The harm to avoid: traffic that's lost, or that reaches another customer.
pub proof fn nothing_is_misdelivered(ring: Ring, at: Size, sender: Mapping) {
  require is_sound(ring), at < ring.nodes.size, ring.nodes[at].mappings.has(sender)
  require sender.out_slot is not none

  spec receivers = ring.nodes[node_after(ring, at, sender.direction, 1)].mappings
  claim any receiver in receivers { lands_on(sender, receiver) }
  claim every receiver in receivers {
    if lands_on(sender, receiver) { receiver.circuit == sender.circuit }
  }
}

pub proof fn more_spans_do_no_harm(ring: Ring, at: Int, mapping: Mapping, spans: Int) {
  require arrives(ring, at, mapping, spans)
  claim arrives(ring, at, mapping, spans + 1)
  decreases spans

  if mapping.kind is not :drop {
    next = node_after(ring, at, mapping.direction, 1)
    prove every other in ring.nodes[next].mappings {
      if arrives(ring, next, other, spans - 1) { arrives(ring, next, other, spans) }
    } by {
      more_spans_do_no_harm(ring, next, other, spans - 1)
    }
  }
}
