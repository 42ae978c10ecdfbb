// Which slots of a ring are free, and which of them a new circuit takes.
import bitset { BitSet }
import ./layout { Slot }
import ./ring { Direction, Ring }

// The slots of the span ahead of node `at` on which nothing is sent or expected.
pub fn on_span(ring: Ring, at: Size, direction: Direction) -> BitSet {
  require at < ring.nodes.size

  var free = BitSet.new()
  _ = free.add_range(1, ring.slots + 1)
  for mapping in ring.nodes[at].mappings {
    if mapping.direction == direction and mapping.out_slot is some(slot) { free.remove(slot) }
  }

  for mapping in ring.nodes[ring.ahead(at, direction)].mappings {
    if mapping.direction == direction and mapping.in_slot is some(slot) { free.remove(slot) }
  }

  free
}

// Chooses a slot on each span of `way`, which are positions in `free`. None of them may be full.
pub fn choose(free: [BitSet], way: [Size]) -> List<Slot> {
  var slots = List<Slot>()
  while slots.size < way.size {
    (slot, spans) = longest_run(free, way[slots.size..])
    slots.grow_by(spans, slot)
  }

  slots
}

// The slot that stays free for the most spans from the start of `way`, the lowest on a tie, and how
// many spans that is.
fn longest_run(free: [BitSet], way: [Size]) -> (Slot, Size) {
  var lasting = copy free[way[0]], spans = 1
  while spans < way.size and lasting.has_any(free[way[spans]]) {
    lasting.retain_all(free[way[spans]])
    spans += 1
  }

  (lasting.first_from(1) else panic("the span isn't full"), spans)
}
