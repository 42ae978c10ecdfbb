// The rules for an order and a release, as terms for claims. None of this runs, and it calls none
// of the code that it judges.
import ./ordering { Entry, Path, Unbuilt }
import ./ring { Direction, Mapping, Ring }
import ./soundness { arrives, has_shape_of, is_free, is_sound, node_after }
import ./tracing { Trace, is_trace_of }

// How many spans it is from node `start` to node `end`.
pub spec fn distance(ring: Ring, start: Int, end: Int, direction: Direction) -> Int {
  match direction {
    :east => if start <= end { end - start } else { ring.nodes.size - start + end }
    :west => if end <= start { start - end } else { start + ring.nodes.size - end }
  }
}

// Whether `path` has `slot` on the span ahead of node `at`.
pub spec fn takes(ring: Ring, path: Path, at: Int, direction: Direction, slot: Int) -> Bool {
  done = distance(ring, path.start, at, direction)
  path.direction == direction and 0 <= done < path.slots.size and path.slots[done] == slot
}

// Whether a slot is still free once the order's `earlier` entries have theirs.
pub spec fn is_left(ring: Ring, earlier: [Path], at: Int, direction: Direction, slot: Int) -> Bool {
  is_free(ring, at, direction, slot)
    and every path in earlier { not takes(ring, path, at, direction, slot) }
}

pub spec fn is_full(ring: Ring, earlier: [Path], at: Int, direction: Direction) -> Bool {
  every slot in 1..=ring.slots { not is_left(ring, earlier, at, direction, slot) }
}

pub spec fn has_full_span(
  ring: Ring,
  earlier: [Path],
  start: Int,
  end: Int,
  direction: Direction,
) -> Bool {
  any done in 0..distance(ring, start, end, direction) {
    is_full(ring, earlier, node_after(ring, start, direction, done), direction)
  }
}

// Whether every way that `entry` may take has a full span.
pub spec fn has_no_room(ring: Ring, earlier: [Path], entry: Entry) -> Bool {
  any start in 0..ring.nodes.size, end in 0..ring.nodes.size {
    ring.nodes[start].name == entry.from
      and ring.nodes[end].name == entry.to
      and (entry.direction == :west or has_full_span(ring, earlier, start, end, :east))
      and (entry.direction == :east or has_full_span(ring, earlier, start, end, :west))
  }
}

pub spec fn is_taken_on_way(
  ring: Ring,
  earlier: [Path],
  start: Int,
  end: Int,
  direction: Direction,
  slot: Int,
) -> Bool {
  any done in 0..distance(ring, start, end, direction) {
    not is_left(ring, earlier, node_after(ring, start, direction, done), direction, slot)
  }
}

// Whether `entry` asks for a slot, and every way that it may take has a span where that's in use.
spec fn is_slot_taken(ring: Ring, earlier: [Path], entry: Entry) -> Bool {
  entry.slot is some(slot) and any start in 0..ring.nodes.size, end in 0..ring.nodes.size {
    ring.nodes[start].name == entry.from
      and ring.nodes[end].name == entry.to
      and (entry.direction == :west or is_taken_on_way(ring, earlier, start, end, :east, slot))
      and (entry.direction == :east or is_taken_on_way(ring, earlier, start, end, :west, slot))
  }
}

spec fn is_slot_too_high(ring: Ring, entry: Entry) -> Bool {
  entry.slot is some(slot) and slot > ring.slots
}

// Whether `path` is less than a lap, and joins the ends that `entry` names by a way and on slots
// that it may take.
pub spec fn serves(ring: Ring, path: Path, entry: Entry) -> Bool {
  path.circuit == entry.circuit
    and (entry.direction is none or entry.direction == path.direction)
    and (if entry.slot is some(slot) {
      every each in path.slots { each == slot }
    })
    and path.start < ring.nodes.size
    and 1 <= path.slots.size < ring.nodes.size
    and ring.nodes[path.start].name == entry.from
    and ring.nodes[node_after(ring, path.start, path.direction, path.slots.size)].name == entry.to
}

pub spec fn takes_what_is_left(ring: Ring, earlier: [Path], path: Path) -> Bool {
  every done in 0..path.slots.size {
    at = node_after(ring, path.start, path.direction, done)
    is_left(ring, earlier, at, path.direction, path.slots[done])
  }
}

pub spec fn has_circuit(ring: Ring, circuit: Str) -> Bool {
  any node in ring.nodes { is_named_in(node.mappings, circuit) }
}

pub spec fn is_named_in(mappings: [Mapping], circuit: Str) -> Bool {
  any mapping in mappings { mapping.circuit == circuit }
}

// Whether `paths` are for the first of the entries, with new names and on slots that were left.
pub spec fn is_plan_for(ring: Ring, paths: [Path], entries: [Entry]) -> Bool {
  paths.size <= entries.size and every i in 0..paths.size {
    serves(ring, paths[i], entries[i])
      and takes_what_is_left(ring, paths[..i], paths[i])
      and not has_circuit(ring, entries[i].circuit)
  }
}

// Whether the entries before one could be built, and `why` is true of that one.
pub spec fn is_fair(ring: Ring, entries: [Entry], why: Unbuilt) -> Bool {
  any earlier: List<Path> {
    earlier.size < entries.size
      and is_plan_for(ring, earlier, entries)
      and is_true_of(ring, earlier, entries[earlier.size], why)
  }
}

pub spec fn is_true_of(ring: Ring, earlier: [Path], entry: Entry, why: Unbuilt) -> Bool {
  if has_circuit(ring, entry.circuit) {
    why is :circuit_exists(circuit) and circuit == entry.circuit
  } else {
    explains_no_path(ring, earlier, entry, why)
  }
}

pub spec fn explains_no_path(ring: Ring, earlier: [Path], entry: Entry, why: Unbuilt) -> Bool {
  match why {
    :circuit_exists(_) => false
    :no_such_slot(circuit) => circuit == entry.circuit and is_slot_too_high(ring, entry)
    :no_room(circuit, _) => circuit == entry.circuit
      and not is_slot_too_high(ring, entry)
      and has_no_room(ring, earlier, entry)
    :slot_taken(circuit, _) => circuit == entry.circuit
      and not is_slot_too_high(ring, entry)
      and is_slot_taken(ring, earlier, entry)
  }
}

// Whether `mapping`, at node `at`, sends and receives only on slots that are free in `ring`.
pub spec fn is_on_free_slots(ring: Ring, at: Int, mapping: Mapping) -> Bool {
  behind = node_after(ring, at, mapping.direction, ring.nodes.size - 1)
  (if mapping.out_slot is some(slot) { is_free(ring, at, mapping.direction, slot) })
    and if mapping.in_slot is some(slot) { is_free(ring, behind, mapping.direction, slot) }
}

// Whether `mapping` is of the entry's circuit, and uses no slot but any that the entry asks for.
spec fn is_asked_for(mapping: Mapping, entry: Entry) -> Bool {
  mapping.circuit == entry.circuit
    and (entry.slot is none or mapping.in_slot is none or mapping.in_slot == entry.slot)
    and (entry.slot is none or mapping.out_slot is none or mapping.out_slot == entry.slot)
}

// The harm to avoid: an order that disturbs what's there, or sets a node to a slot that wasn't
// agreed. Each map has to begin as it did, and go on only with mappings that were asked for, on
// slots that were free.
pub spec fn only_adds(was: Ring, now: Ring, entries: [Entry]) -> Bool {
  now.nodes.size == was.nodes.size and every at in 0..was.nodes.size {
    (kept, all) = (was.nodes[at].mappings, now.nodes[at].mappings)
    kept.size <= all.size
      and (every i in 0..kept.size { all[i] == kept[i] })
      and every i in kept.size..all.size {
        is_on_free_slots(was, at, all[i]) and any entry in entries { is_asked_for(all[i], entry) }
      }
  }
}

// Whether each entry's name was new, and now has the trace that's given for it, between its ends.
pub spec fn are_built(was: Ring, now: Ring, entries: [Entry], traces: [Trace]) -> Bool {
  traces.size == entries.size and every i in 0..entries.size {
    (entry, trace) = (entries[i], traces[i])
    not has_circuit(was, entry.circuit)
      and is_trace_of(now, entry.circuit, trace)
      and trace.added_at == entry.from
      and trace.dropped_at == entry.to
      and (entry.direction is none or entry.direction == trace.direction)
      and if entry.slot is some(slot) {
        every hop in trace.hops { hop.slot == slot }
      }
  }
}

// Whether each map has lost the mappings of `circuit`, and has all of its others in their order.
pub spec fn only_removes(was: Ring, now: Ring, circuit: Str) -> Bool {
  now.nodes.size == was.nodes.size and every at in 0..was.nodes.size {
    now.nodes[at].mappings.value == was.nodes[at].mappings.filter(each => each.circuit != circuit)
  }
}

// So a release is never refused for what it would leave.
pub proof fn a_release_keeps_a_ring_sound(was: Ring, now: Ring, circuit: Str) {
  require is_sound(was), has_shape_of(now, was), only_removes(was, now, circuit)
  claim is_sound(now)

  prove every at in 0..now.nodes.size, mapping in now.nodes[at].mappings {
    arrives(now, at, mapping, now.nodes.size - 1)
  } by {
    others_still_arrive(was, now, circuit, at, mapping, now.nodes.size - 1)
  }
}

proof fn others_still_arrive(
  was: Ring,
  now: Ring,
  circuit: Str,
  at: Int,
  mapping: Mapping,
  spans: Int,
) {
  require only_removes(was, now, circuit),
    mapping.circuit != circuit,
    arrives(was, at, mapping, spans)
  claim arrives(now, at, mapping, spans)
  decreases spans

  if mapping.kind is not :drop {
    next = node_after(was, at, mapping.direction, 1)
    prove every other in was.nodes[next].mappings {
      if other.circuit != circuit and arrives(was, next, other, spans - 1) {
        arrives(now, next, other, spans - 1)
      }
    } by {
      others_still_arrive(was, now, circuit, next, other, spans - 1)
    }
  }
}
