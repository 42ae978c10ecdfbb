// The rules in the spec's words, worked out slowly. It shares nothing with the code that it checks.
import ./inventory { CircuitRow, SpanRow }
import ./ring { Direction, Mapping }
import ./samples { add, drop, through }

pub fn accepts(maps: [List<Mapping>], slots: Int) -> Bool {
  everything = maps.flat_map(mappings => copy mappings)
  for at, mappings in maps {
    for mapping in mappings {
      same_way = mappings.filter(other => other.direction == mapping.direction)
      if mapping.in_slot is some(slot) {
        if slot > slots or same_way.count(other => other.in_slot == slot) > 1 { return false }
      }

      if mapping.out_slot is some(slot) {
        if slot > slots or same_way.count(other => other.out_slot == slot) > 1 { return false }
      }

      adds = everything.count(other => other.kind is :add and other.circuit == mapping.circuit)
      if adds > 1 or not arrives(maps, [at], mapping) { return false }
    }
  }

  true
}

fn arrives(maps: [List<Mapping>], visited: [Int], mapping: Mapping) -> Bool {
  if mapping.kind is :drop { return true }
  next = next_node(maps.size, visited[visited.size - 1], mapping.direction)
  not visited.has(next) and maps[next].any(other => {
    other.direction == mapping.direction
      and other.in_slot == mapping.out_slot
      and other.circuit == mapping.circuit
      and arrives(maps, visited + [next], other)
  })
}

// Each span that `circuit` crosses, as (from, to, slot). It's empty if the circuit isn't added.
pub fn path(maps: [List<Mapping>], circuit: Str) -> List<(Int, Int, Int)> {
  for at, mappings in maps {
    for mapping in mappings {
      if mapping.kind is :add and mapping.circuit == circuit { return path_from(maps, at, mapping) }
    }
  }

  []
}

fn path_from(maps: [List<Mapping>], at: Int, mapping: Mapping) -> List<(Int, Int, Int)> {
  slot = mapping.out_slot else return []
  next = next_node(maps.size, at, mapping.direction)
  receivers = maps[next].filter(it => it.direction == mapping.direction and it.in_slot == slot)
  List.filled(1, (at, next, Int(slot))) + path_from(maps, next, receivers[0])
}

pub fn next_node(size: Int, at: Int, direction: Direction) -> Int {
  (at + if direction is :east { 1 } else { -1 }).floor_mod(size)
}

// The slots on which nothing is sent from node `at`, or expected by the next.
pub fn free_slots(maps: [List<Mapping>], slots: Int, at: Int, direction: Direction) -> List<Int> {
  List.filled_by(slots, i => i + 1).filter(slot => {
    next = maps[next_node(maps.size, at, direction)]
    not maps[at].any(it => it.direction == direction and it.out_slot == slot)
      and not next.any(it => it.direction == direction and it.in_slot == slot)
  })
}

// `free` has the free slots of each span of a way.
pub fn choose_slots(free: [List<Int>]) -> List<Int> {
  if free.is_empty() { return [] }
  var best = 0, most = 0
  for slot in free[0].sorted() {
    spans = free.find_where(slots => not slots.has(slot)) else free.size
    if spans > most { (best, most) = (slot, spans) }
  }

  List.filled(most, best) + choose_slots(free[most..])
}

// An entry of an order, with its nodes by position.
pub data Request { circuit: Text, from: Int, to: Int, direction: Direction?, slot: Int? = none }

// A span is (from, to, direction).
pub type Refusal =
  | circuit_exists(Text)
  | no_such_slot(Text)
  | no_room(Text, List<(Int, Int, Direction)>)
  | slot_taken(Text, List<(Int, Int, Direction)>)

// Returns the maps after the order, or fails with a Refusal.
pub fn order(take maps: List<List<Mapping>>, slots: Int, order: [Request]) -> List<List<Mapping>> {
  for request in order {
    if maps.any(map => map.any(mapping => mapping.circuit == request.circuit)) {
      fail Refusal.circuit_exists(request.circuit)
    }

    if request.slot is some(slot) and slot > slots { fail Refusal.no_such_slot(request.circuit) }
    build(edit maps, slots, request)
  }

  maps
}

fn build(edit maps: List<List<Mapping>>, slots: Int, request: Request) {
  // The sort is stable, so east comes first on a tie.
  ways = [Direction.east, :west]
    .filter(direction => (request.direction else direction) == direction)
    .map(direction => (direction, senders(maps.size, request.from, request.to, direction)))
    .sorted_by(way => way.1.size)

  var full = List<(Int, Int, Direction)>(), taken = List<(Int, Int, Direction)>()
  for (direction, nodes) in ways {
    free = nodes.map(at => free_slots(maps, slots, at, direction))
    if free.find_where(list => list.is_empty()) is some(i) {
      full.push((nodes[i], next_node(maps.size, nodes[i], direction), direction))
    }

    usable = free.map(list => list.filter(slot => (request.slot else slot) == slot))
    if usable.find_where(list => list.is_empty()) is some(i) {
      taken.push((nodes[i], next_node(maps.size, nodes[i], direction), direction))
      continue
    }

    chosen = choose_slots(usable)
    maps[request.from].push(add(request.circuit, direction, chosen[0]))
    for i in 1..nodes.size {
      maps[nodes[i]].push(through(request.circuit, direction, chosen[i - 1], chosen[i]))
    }

    maps[request.to].push(drop(request.circuit, direction, chosen[nodes.size - 1]))
    return
  }

  if full.size == ways.size { fail Refusal.no_room(request.circuit, full) }
  fail Refusal.slot_taken(request.circuit, taken)
}

fn senders(size: Int, from: Int, to: Int, direction: Direction) -> List<Int> {
  if from == to { return [] }
  List.filled(1, from) + senders(size, next_node(size, from, direction), to, direction)
}

fn name_of(at: Int) -> Text { "abcdefgh"[at..at + 1] }

pub fn circuits(maps: [List<Mapping>]) -> List<CircuitRow> {
  everything = maps.flat_map(mappings => copy mappings)
  Set.of(everything.map(mapping => copy mapping.circuit)).keys().sorted().map(circuit => {
    own = everything.filter(mapping => mapping.circuit == circuit)
    hops = path(maps, circuit)

    // A mapping is on the trace if it sends or receives on one of its hops.
    direction = own.first_where(mapping => mapping.kind is :add)?.direction
    var unfed = 0
    for at, mappings in maps {
      unfed += mappings.count(
        it => it.circuit == circuit and not hops.any(((from, to, slot)) => {
          it.direction == direction
            and ((at == from and it.out_slot == slot) or (at == to and it.in_slot == slot))
        })
      )
    }

    CircuitRow {
      circuit,
      direction,
      added_at: hops.first().map(hop => name_of(hop.0)),
      dropped_at: hops.last().map(hop => name_of(hop.1)),
      spans: hops.size,
      unfed,
    }
  })
}

pub fn spans(maps: [List<Mapping>], slots: Int) -> List<SpanRow> {
  var rows = List<SpanRow>()
  for direction in [Direction.east, :west] {
    adds = maps.flat_map(map => map.filter(it => it.kind is :add and it.direction == direction))
    hops = adds.flat_map(it => path(maps, it.circuit))
    for from in 0..maps.size {
      to = next_node(maps.size, from, direction)
      free = free_slots(maps, slots, from, direction)
      (carrying, others) = (
        List.filled_by(slots, i => i + 1).filter(slot => hops.has((from, to, slot))),
        List.filled_by(slots, i => i + 1).filter(slot => not hops.has((from, to, slot))),
      )

      rows.push(SpanRow {
        from: name_of(from),
        to: name_of(to),
        direction,
        carrying: carrying.size,
        held: others.count(slot => not free.has(slot)),
        free: free.size,
      })
    }
  }

  rows
}
