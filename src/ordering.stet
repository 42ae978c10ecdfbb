// Works out the ways, slots and mappings of the circuits in an order.
import bitset { BitSet }
import json { Json }
import ./free_slots
import ./layout { Name, Slot }
import ./order_rules {
  are_built, distance, explains_no_path, has_circuit, has_full_span, is_fair, is_full, is_left,
  is_named_in, is_plan_for, is_taken_on_way, only_adds, serves, takes, takes_what_is_left,
}
import ./ring { Circuit, Direction, Mapping, Node, Ring }
import ./soundness { has_shape_of }
import ./tracing { Hop, Trace }

// One circuit of an order. Its ends are any text, so that every unknown node is refused alike.
pub data Entry is Json {
  circuit: Circuit,
  from: Text,
  to: Text,
  direction: Direction? = none,
  slot: Slot? = none,
} where from != to, "a circuit can't end at the node where it starts"

pub data Span is Json { from: Name, to: Name, direction: Direction }

// Why an entry can't be built. For each way that was tried, `no_room` has its first full span, and
// `slot_taken` its first span on which the entry's slot isn't free.
pub type Unbuilt =
  | circuit_exists(Circuit)
  | no_such_slot(Circuit)
  | no_room(Circuit, List<Span>)
  | slot_taken(Circuit, List<Span>)

// A new circuit, which is added at node `start` and has one of `slots` on each span from there.
pub data Path { circuit: Circuit, direction: Direction, start: Size, slots: List<Slot> }

// The ring with the entries' circuits, and their traces.
pub fn build(ring: Ring, entries: [Entry]) -> (Ring, List<Trace>) {
  claim if succeeds {
    has_shape_of(result.0, ring) and only_adds(ring, result.0, entries)
  }

  claim if succeeds { are_built(ring, result.0, entries, result.1) }
  claim if fails Unbuilt(why) { is_fair(ring, entries, why) }

  paths = plan(ring, entries)
  nodes = List.filled_by(ring.nodes.size, at => extended(ring, at, paths))
  (Ring { slots: ring.slots, nodes }, paths.map(path => path.trace(ring)))
}

// Gives each entry a path, on slots that neither the ring nor an earlier entry uses.
fn plan(ring: Ring, entries: [Entry]) -> List<Path> {
  claim if succeeds {
    result.size == entries.size and is_plan_for(ring, result, entries)
  }

  claim if fails Unbuilt(why) { is_fair(ring, entries, why) }

  existing = names_in_use(ring, entries)
  var so_far = Plan.new(ring)
  for done, entry in entries {
    invariant identical(so_far.ring, ring) and so_far.paths.size == done
    invariant is_plan_for(ring, so_far.paths, entries)

    if existing.has(entry.circuit) { fail Unbuilt.circuit_exists(entry.circuit) }
    so_far.add(so_far.find_path(entry))
  }

  so_far.paths
}

// Those of the entries' names that a mapping of the ring has.
fn names_in_use(ring: Ring, entries: [Entry]) -> Set<Text> {
  claim every entry in entries {
    result.has(entry.circuit) == has_circuit(ring, entry.circuit)
  }

  var wanted = Set<Text>(), found = Set<Text>()
  for entry in entries { wanted.add(entry.circuit) }
  for at, node in ring.nodes {
    invariant every name: Text {
      found.has(name)
        == (wanted.has(name) and any each in ring.nodes[..at] { is_named_in(each.mappings, name) })
    }

    spec found_before = found
    for done, mapping in node.mappings {
      invariant every name: Text {
        found.has(name)
          == (found_before.has(name)
            or (wanted.has(name) and is_named_in(node.mappings[..done], name)))
      }

      if wanted.has(mapping.circuit) { found.add(mapping.circuit) }
    }
  }

  found
}

// The paths of an order's entries so far, and the slots that they leave free on each span.
type Plan { ring: Ring, paths: List<Path>, free: List<BitSet> }
  claim @free.size == 2 * @ring.nodes.size
  claim every at in 0..@ring.nodes.size, direction: Direction, slot: Int {
    @free[span_number(@ring, at, direction)].has(slot)
      == is_left(@ring, @paths, at, direction, slot)
  }

// Where a Plan's `free` has the span ahead of node `at`.
fn span_number(ring: Ring, at: Size, direction: Direction) -> Size {
  if direction is :east { at } else { ring.nodes.size + at }
}

fn Plan.new(ring: Ring) -> Plan {
  claim identical(result.ring, ring) and result.paths.is_empty()

  east = List.filled_by(ring.nodes.size, at => free_slots.on_span(ring, at, :east))
  west = List.filled_by(ring.nodes.size, at => free_slots.on_span(ring, at, :west))
  Plan { ring, paths: [], free: east + west }
}

fn Plan.add(edit self, take path: Path) {
  require path.start < @ring.nodes.size, path.slots.size < @ring.nodes.size
  claim identical(@ring, old @ring) and @paths == old @paths + [path]

  for done, slot in path.slots {
    invariant every at in 0..@ring.nodes.size, direction: Direction, other: Int {
      @free[span_number(@ring, at, direction)].has(other)
        == (is_left(@ring, @paths, at, direction, other)
          and not (takes(@ring, path, at, direction, other)
            and distance(@ring, path.start, at, direction) < done))
    }

    at = @ring.after(path.start, path.direction, done)
    @free[span_number(@ring, at, path.direction)].remove(slot)
  }

  @paths.push(path)
}

fn Plan.find_path(self, entry: Entry) -> Path {
  claim if succeeds {
    serves(@ring, result, entry) and takes_what_is_left(@ring, @paths, result)
  }

  claim if fails Unbuilt(why) { explains_no_path(@ring, @paths, entry, why) }

  if entry.slot is some(slot) and slot > @ring.slots { fail Unbuilt.no_such_slot(entry.circuit) }
  start = @ring.position(entry.from) else panic("the order's nodes are the ring's")
  end = @ring.position(entry.to) else panic("the order's nodes are the ring's")
  directions = directions_to_try(@ring, start, end, entry.direction)
  var full = List<Span>(), taken = List<Span>()
  for tried, direction in directions {
    invariant full.size <= tried and (entry.slot is not none or full.size == tried)
    invariant if full.size == tried {
      every i in 0..tried { has_full_span(@ring, @paths, start, end, directions[i]) }
    }

    invariant if entry.slot is some(slot) {
      every i in 0..tried {
        is_taken_on_way(@ring, @paths, start, end, directions[i], slot)
      }
    }

    way = List.filled_by(@ring.spans_between(start, end, direction), done => {
      span_number(@ring, @ring.after(start, direction, done), direction)
    })

    first_full = way.find_where(span => @free[span].first_from(1) is none)
    if entry.slot is some(slot) {
      done = way.find_where(span => not @free[span].has(slot)) else return Path {
        circuit: entry.circuit,
        direction,
        start,
        slots: List.filled(way.size, slot),
      }

      taken.push(span_ahead(@ring, @ring.after(start, direction, done), direction))
    } else if first_full is none {
      return Path { circuit: entry.circuit, direction, start, slots: free_slots.choose(@free, way) }
    }

    if first_full is some(done) {
      at = @ring.after(start, direction, done)
      prove is_full(@ring, @paths, at, direction)
      full.push(span_ahead(@ring, at, direction))
    }
  }

  // While a way has room, another slot might do.
  if full.size < directions.size { fail Unbuilt.slot_taken(entry.circuit, taken) }
  fail Unbuilt.no_room(entry.circuit, full)
}

fn span_ahead(ring: Ring, at: Size, direction: Direction) -> Span {
  Span { from: ring.nodes[at].name, to: ring.nodes[ring.ahead(at, direction)].name, direction }
}

fn directions_to_try(ring: Ring, start: Size, end: Size, asked: Direction?) -> List<Direction> {
  if asked is some(direction) { return [direction] }
  if ring.spans_between(start, end, :east) <= ring.spans_between(start, end, :west) {
    [:east, :west]
  } else {
    [:west, :east]
  }
}

// Node `at`, with its mappings for `paths` at the end of its map.
fn extended(ring: Ring, at: Size, paths: [Path]) -> Node {
  node = ring.nodes[at]
  added = paths.filter_map(path => path.mapping_at(ring, at))
  if added.is_empty() { return node }
  Node { name: node.name, mappings: Frozen.of(node.mappings.value + added) }
}

fn Path.mapping_at(self, ring: Ring, at: Size) -> Mapping? {
  done = ring.spans_between(@start, at, @direction)
  if done > @slots.size { return none }
  Mapping {
    kind: if done == 0 { :add } else if done == @slots.size { :drop } else { :through },
    circuit: @circuit,
    direction: @direction,
    in_slot: @slots.get(done - 1),
    out_slot: @slots.get(done),
  }
}

// What `tracing.trace` gives once the path is built, but without searching the ring's maps.
fn Path.trace(self, ring: Ring) -> Trace {
  names = List.filled_by(@slots.size + 1, done => {
    copy ring.nodes[ring.after(@start, @direction, done)].name
  })

  Trace {
    circuit: @circuit,
    direction: @direction,
    added_at: names[0],
    dropped_at: names[@slots.size],
    hops: List.filled_by(@slots.size, done => {
      Hop { from: names[done], to: names[done + 1], slot: @slots[done] }
    }),
  }
}
