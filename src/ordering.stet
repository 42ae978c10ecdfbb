// Works out the ways, slots and mappings of the circuits in an order.
import bitset { BitSet }
import json { Json }
import ./free_slots
import ./layout { Name, Slot }
import ./ring { Circuit, Direction, Mapping, Node, Ring }
import ./tracing { Hop, Trace }

// One circuit of an order. Its ends are any text, so that every unknown node is refused alike.
pub data Entry is Json { circuit: Circuit, from: Text, to: Text, direction: Direction? = none }
  where from != to, "a circuit can't end at the node where it starts"

pub data Span is Json { from: Name, to: Name, direction: Direction }

// Why an entry can't be built. `no_room` has the first full span of each way that was tried.
pub type Unbuilt = circuit_exists(Circuit) | no_room(Circuit, List<Span>)

// A new circuit, which is added at node `start` and has one of `slots` on each span from there.
pub data Path { circuit: Circuit, direction: Direction, start: Size, slots: List<Slot> }

// Gives each entry a path, on slots that neither the ring nor an earlier entry uses.
pub fn plan(ring: Ring, entries: [Entry]) -> List<Path> {
  existing = names_in_use(ring, entries)
  var free = List.filled_by(ring.nodes.size, at => free_slots.on_span(ring, at, :east))
    + List.filled_by(ring.nodes.size, at => free_slots.on_span(ring, at, :west))
  var paths = List<Path>()
  for entry in entries {
    if existing.has(entry.circuit) { fail Unbuilt.circuit_exists(entry.circuit) }
    path = find_path(ring, free, entry)
    for done, slot in path.slots {
      free[span_number(ring, path.start, path.direction, done)].remove(slot)
    }

    paths.push(path)
  }

  paths
}

// Those of the entries' names that a mapping of the ring has.
fn names_in_use(ring: Ring, entries: [Entry]) -> Set<Text> {
  var wanted = Set<Text>(), found = Set<Text>()
  for entry in entries { wanted.add(entry.circuit) }
  for node in ring.nodes {
    for mapping in node.mappings {
      if wanted.has(mapping.circuit) { found.add(mapping.circuit) }
    }
  }

  found
}

// Where `free` has the span that a circuit crosses once it's `done` spans on from node `start`.
fn span_number(ring: Ring, start: Size, direction: Direction, done: Size) -> Size {
  at = ring.after(start, direction, done)
  if direction is :east { at } else { ring.nodes.size + at }
}

fn find_path(ring: Ring, free: [BitSet], entry: Entry) -> Path {
  start = ring.position(entry.from) else panic("the order's nodes are the ring's")
  end = ring.position(entry.to) else panic("the order's nodes are the ring's")
  var full = List<Span>()
  for direction in directions_to_try(ring, start, end, entry.direction) {
    spans = ring.spans_between(start, end, direction)
    way = List.filled_by(spans, done => span_number(ring, start, direction, done))
    done = way.find_where(span => free[span].is_empty()) else return Path {
      circuit: entry.circuit,
      direction,
      start,
      slots: free_slots.choose(free, way),
    }

    full.push(Span {
      from: ring.nodes[ring.after(start, direction, done)].name,
      to: ring.nodes[ring.after(start, direction, done + 1)].name,
      direction,
    })
  }

  fail Unbuilt.no_room(entry.circuit, full)
}

fn directions_to_try(ring: Ring, start: Size, end: Size, asked: Direction?) -> List<Direction> {
  if asked is some(direction) { return [direction] }
  if ring.spans_between(start, end, :east) <= ring.spans_between(start, end, :west) {
    [:east, :west]
  } else {
    [:west, :east]
  }
}

// Node `at` with its mappings for `paths` at the end of its map, or none if none of them reaches
// it.
pub fn extended(ring: Ring, at: Size, paths: [Path]) -> Node? {
  added = paths.filter_map(path => path.mapping_at(ring, at))
  if added.is_empty() { return none }
  node = ring.nodes[at]
  Node { name: node.name, mappings: Frozen.of(node.mappings.value + added) }
}

fn Path.mapping_at(self, ring: Ring, at: Size) -> Mapping? {
  done = ring.spans_between(@start, at, @direction)
  if done > @slots.size { return none }
  Mapping {
    kind: if done == 0 { :add } else if done == @slots.size { :drop } else { :through },
    circuit: @circuit,
    direction: @direction,
    in_slot: @slots.get(done - 1),
    out_slot: @slots.get(done),
  }
}

// What `tracing.trace` gives once the path is built, but without searching the ring's maps.
pub fn Path.trace(self, ring: Ring) -> Trace {
  names = List.filled_by(@slots.size + 1, done => {
    copy ring.nodes[ring.after(@start, @direction, done)].name
  })

  Trace {
    circuit: @circuit,
    direction: @direction,
    added_at: names[0],
    dropped_at: names[@slots.size],
    hops: List.filled_by(@slots.size, done => {
      Hop { from: names[done], to: names[done + 1], slot: @slots[done] }
    }),
  }
}
