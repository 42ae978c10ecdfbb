// Which slots of a ring are free, and which of them a new circuit takes.
import bitset { BitSet }
import ./layout { Slot, max_slots }
import ./ring { Direction, Ring }
import ./soundness { expects_on, is_free, sends_on }

// The slots of the span ahead of node `at` on which nothing is sent or expected.
pub fn on_span(ring: Ring, at: Size, direction: Direction) -> BitSet {
  require at < ring.nodes.size
  claim every slot: Int { result.has(slot) == is_free(ring, at, direction, slot) }

  var free = BitSet.new()
  _ = free.add_range(1, ring.slots + 1)
  (senders, receivers) = (ring.nodes[at].mappings, ring.nodes[ring.ahead(at, direction)].mappings)
  for done, mapping in senders {
    invariant every slot: Int {
      free.has(slot) == (1 <= slot <= ring.slots and not sends_on(senders[..done], direction, slot))
    }

    if mapping.direction == direction and mapping.out_slot is some(slot) { free.remove(slot) }
  }

  spec unsent = free
  for done, mapping in receivers {
    invariant every slot: Int {
      free.has(slot) == (unsent.has(slot) and not expects_on(receivers[..done], direction, slot))
    }

    if mapping.direction == direction and mapping.in_slot is some(slot) { free.remove(slot) }
  }

  free
}

// Chooses a slot on each span of `way`, which are positions in `free`. None of them may be full.
pub fn choose(free: [BitSet], way: [Size]) -> List<Slot> {
  require every span in way { span < free.size }
  claim result.size == way.size and every i in 0..way.size { free[way[i]].has(result[i]) }

  var slots = List<Slot>()
  while slots.size < way.size {
    (slot, spans) = longest_run(free, way[slots.size..])
    slots.grow_by(spans, slot)
  }

  slots
}

// Whether `slot` is free on each of the first `spans` spans of `way`.
spec fn lasts(free: [BitSet], way: [Size], slot: Int, spans: Int) -> Bool {
  spans <= way.size and every i in 0..spans { way[i] < free.size and free[way[i]].has(slot) }
}

// The slot that stays free for the most spans from the start of `way`, the lowest on a tie, and how
// many spans that is.
fn longest_run(free: [BitSet], way: [Size]) -> (Slot, Size) {
  require way.size >= 1
  proved require every span in way { span < free.size }
  claim 1 <= result.1 <= way.size and lasts(free, way, result.0, result.1)
  claim every other in 1..=max_slots { not lasts(free, way, other, result.1 + 1) }
  claim every lower in 1..result.0 { not lasts(free, way, lower, result.1) }

  var lasting = copy free[way[0]], spans = 1
  while spans < way.size and lasting.has_any(free[way[spans]]) {
    invariant every slot: Int { lasting.has(slot) == lasts(free, way, slot, spans) }

    lasting.retain_all(free[way[spans]])
    spans += 1
  }

  (lasting.first_from(1) else panic("the span isn't full"), spans)
}
