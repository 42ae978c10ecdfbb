// The terms and lemmas that prove `check`.
part of wiring

// Whether `in_use` lists just the slots that the first `done` mappings use.
spec fn lists(in_use: SlotsInUse, mappings: [Mapping], done: Int) -> Bool {
  lists_received(in_use.received, mappings, done) and lists_sent(in_use.sent, mappings, done)
}

spec fn lists_received(
  received: Map<(Direction, Slot), Size>,
  mappings: [Mapping],
  done: Int,
) -> Bool {
  0 <= done <= mappings.size
    and (every key, i in received {
      i < done and mappings[i].direction == key.0 and mappings[i].in_slot == key.1
    })
    and every i in 0..done {
      if mappings[i].in_slot is some(slot) { received.get((mappings[i].direction, slot)) == i }
    }
}

spec fn lists_sent(sent: Map<(Direction, Slot), Size>, mappings: [Mapping], done: Int) -> Bool {
  0 <= done <= mappings.size
    and (every key, i in sent {
      i < done and mappings[i].direction == key.0 and mappings[i].out_slot == key.1
    })
    and every i in 0..done {
      if mappings[i].out_slot is some(slot) { sent.get((mappings[i].direction, slot)) == i }
    }
}

spec fn lists_nodes(in_use: [SlotsInUse], ring: Ring, done: Int) -> Bool {
  in_use.size == done <= ring.nodes.size and every at in 0..done {
    lists(in_use[at], ring.nodes[at].mappings, ring.nodes[at].mappings.size)
      and uses_slots_once(ring.nodes[at].mappings, ring.slots)
  }
}

// Whether the node behind sends on the slot that `mapping` receives.
spec fn has_feeder(ring: Ring, at: Int, mapping: Mapping) -> Bool {
  behind = node_after(ring, at, mapping.direction, ring.nodes.size - 1)
  0 <= at < ring.nodes.size
    and any sender in ring.nodes[behind].mappings { lands_on(sender, mapping) }
}

// Whether `check` has followed `mapping`, or may leave it to its feeder.
spec fn is_covered(ring: Ring, at: Int, mapping: Mapping) -> Bool {
  arrives(ring, at, mapping, ring.nodes.size - 1) or (at != 0 and has_feeder(ring, at, mapping))
}

// Going back from feeder to feeder ends at a mapping that was followed, at the first node if not
// before.
proof fn fed_mappings_arrive(ring: Ring, at: Size, mapping: Mapping) {
  require at < ring.nodes.size, ring.nodes[at].mappings.has(mapping)
  require every node in 0..ring.nodes.size {
    uses_slots_once(ring.nodes[node].mappings, ring.slots)
  }

  require every node in 0..ring.nodes.size, each in ring.nodes[node].mappings {
    is_covered(ring, node, each)
  }

  claim arrives(ring, at, mapping, ring.nodes.size - 1)
  decreases if mapping.direction is :east or at == 0 { at } else { ring.nodes.size - at }

  if not arrives(ring, at, mapping, ring.nodes.size - 1) {
    behind = node_after(ring, at, mapping.direction, ring.nodes.size - 1)
    if ring.nodes[behind].mappings.first_where(each => lands_on(each, mapping)) is some(sender) {
      fed_mappings_arrive(ring, behind, sender)
      soundness.more_spans_do_no_harm(ring, at, mapping, ring.nodes.size - 2)
    }
  }
}

// Whether `added` lists just the adds that come before mapping `position` of node `at`.
spec fn lists_adds(added: Map<Text, (Size, Size)>, ring: Ring, at: Int, position: Int) -> Bool {
  (every circuit, place in added {
    place.0 < ring.nodes.size
      and place.1 < ring.nodes[place.0].mappings.size
      and (place.0 < at or (place.0 == at and place.1 < position))
      and ring.nodes[place.0].mappings[place.1].kind is :add
      and ring.nodes[place.0].mappings[place.1].circuit == circuit
  })
    and every a in 0..ring.nodes.size, i in 0..ring.nodes[a].mappings.size {
      if (a < at or (a == at and i < position)) and ring.nodes[a].mappings[i].kind is :add {
        added.get(ring.nodes[a].mappings[i].circuit) is some(place)
          and place.0 == a
          and place.1 == i
      }
    }
}
