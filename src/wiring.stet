// Checks that a ring's maps fit together.
part proofs/wiring

import ./layout { Slot }
import ./ring { Direction, Mapping, Placed, Ring }
import ./soundness {
  adds_circuits_once, all_arrive, arrives, is_sound, lands_on, node_after, uses_slots_once,
}

pub table Problem | message: Str {
  no_such_slot    | "the ring's spans don't have that slot"
  received_twice  | "two mappings receive on the same slot of the same span"
  sent_twice      | "two mappings send on the same slot of the same span"
  added_twice     | "the circuit is added twice"
  not_expected    | "the next node doesn't expect that slot"
  misconnected    | "the next node expects another circuit on that slot"
  loops           | "the circuit would come back to this node"
}

// `at` is the mapping that has the problem, and `other` is the one that it clashes with.
pub data Fault { problem: Problem, at: Placed, other: Placed? = none }

// The slots that one node uses, each with the position of its mapping.
type SlotsInUse { received: Map<(Direction, Slot), Size>, sent: Map<(Direction, Slot), Size> }

// Fails with the first Fault that it finds. It takes time in proportion to the number of mappings.
pub fn check(ring: Ring) {
  claim succeeds == is_sound(ring)
  claim never panics

  var in_use = List<SlotsInUse>()
  for at in 0..ring.nodes.size { in_use.push(slots_in_use(ring, at)) }

  check_adds(ring)

  for at, node in ring.nodes {
    // Each mapping so far was followed to its drop, or is left to the one that feeds it.
    invariant every done in 0..at, each in ring.nodes[done].mappings {
      is_covered(ring, done, each)
    }

    for position, mapping in node.mappings {
      invariant every done in 0..position { is_covered(ring, at, node.mappings[done]) }

      // A mapping that's fed is checked along with the one that feeds it. Nothing leads into a
      // closed loop, but every loop passes the first node, so none is skipped there.
      if at == 0 or not is_fed(ring, in_use, at, mapping) { follow(ring, in_use, at, mapping) }
    }
  }

  prove every at in 0..ring.nodes.size, each in ring.nodes[at].mappings {
    arrives(ring, at, each, ring.nodes.size - 1)
  } by {
    fed_mappings_arrive(ring, at, each)
  }
}

fn slots_in_use(ring: Ring, at: Size) -> SlotsInUse {
  require at < ring.nodes.size
  claim succeeds == uses_slots_once(ring.nodes[at].mappings, ring.slots)
  claim if succeeds {
    lists(result, ring.nodes[at].mappings, ring.nodes[at].mappings.size)
  }

  mappings = ring.nodes[at].mappings
  var received = Map<(Direction, Slot), Size>(), sent = Map<(Direction, Slot), Size>()
  for position, mapping in mappings {
    invariant lists_received(received, mappings, position) and lists_sent(sent, mappings, position)

    if mapping.in_slot is some(slot) {
      if slot > ring.slots {
        fail Fault { problem: :no_such_slot, at: ring.placed(at, mapping) }
      }

      if received.get((mapping.direction, slot)) is some(earlier) {
        fail clash(:received_twice, ring.placed(at, mapping), ring.placed(at, mappings[earlier]))
      }

      received[(mapping.direction, slot)] = position
    }

    if mapping.out_slot is some(slot) {
      if slot > ring.slots {
        fail Fault { problem: :no_such_slot, at: ring.placed(at, mapping) }
      }

      if sent.get((mapping.direction, slot)) is some(earlier) {
        fail clash(:sent_twice, ring.placed(at, mapping), ring.placed(at, mappings[earlier]))
      }

      sent[(mapping.direction, slot)] = position
    }
  }

  SlotsInUse { received, sent }
}

fn check_adds(ring: Ring) {
  claim succeeds == adds_circuits_once(ring)

  var added = Map<Text, (Size, Size)>()
  for at, node in ring.nodes {
    invariant lists_adds(added, ring, at, 0)

    for position, mapping in node.mappings {
      invariant lists_adds(added, ring, at, position)

      if mapping.kind is not :add { continue }
      if added.get(mapping.circuit) is some((first_at, first_position)) {
        first = ring.placed(first_at, ring.nodes[first_at].mappings[first_position])
        fail clash(:added_twice, ring.placed(at, mapping), first)
      }

      added[mapping.circuit] = (at, position)
    }
  }
}

// Whether the node behind sends on the slot that `mapping` receives.
fn is_fed(ring: Ring, in_use: [SlotsInUse], at: Size, mapping: Mapping) -> Bool {
  proved require lists_nodes(in_use, ring, ring.nodes.size) and at < ring.nodes.size
  claim if result { has_feeder(ring, at, mapping) }

  slot = mapping.in_slot else return false
  in_use[ring.behind(at, mapping.direction)].sent.has((mapping.direction, slot))
}

// Follows what `first` sends to its drop, which has to come before it's back at node `start`.
fn follow(ring: Ring, in_use: [SlotsInUse], start: Size, first: Mapping) {
  proved require lists_nodes(in_use, ring, ring.nodes.size) and start < ring.nodes.size
  claim succeeds == arrives(ring, start, first, ring.nodes.size - 1)

  var at = start, mapping: read Mapping = first
  for span in 1..ring.nodes.size {
    invariant arrives(ring, start, first, ring.nodes.size - 1)
      == arrives(ring, at, mapping, ring.nodes.size - span)

    slot = mapping.out_slot else return
    next = ring.ahead(at, mapping.direction)
    position = in_use[next].received.get((mapping.direction, slot))
      else fail Fault { problem: :not_expected, at: ring.placed(at, mapping) }
    receiver = ring.nodes[next].mappings[position]
    if receiver.circuit != mapping.circuit {
      fail clash(:misconnected, ring.placed(at, mapping), ring.placed(next, receiver))
    }

    at = next
    mapping = receiver
  }

  if mapping.kind is not :drop {
    fail Fault { problem: :loops, at: ring.placed(start, first) }
  }
}

fn clash(problem: Problem, take at: Placed, take other: Placed) -> Fault {
  Fault { problem, at, other }
}
