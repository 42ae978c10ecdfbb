// The rules in the spec's words, worked out slowly. It shares nothing with the code that it checks.
import ./ring { Direction, Mapping }

pub fn accepts(maps: [List<Mapping>], slots: Int) -> Bool {
  everything = maps.flat_map(mappings => copy mappings)
  for at, mappings in maps {
    for mapping in mappings {
      same_way = mappings.filter(other => other.direction == mapping.direction)
      if mapping.in_slot is some(slot) {
        if slot > slots or same_way.count(other => other.in_slot == slot) > 1 { return false }
      }

      if mapping.out_slot is some(slot) {
        if slot > slots or same_way.count(other => other.out_slot == slot) > 1 { return false }
      }

      adds = everything.count(other => other.kind is :add and other.circuit == mapping.circuit)
      if adds > 1 or not arrives(maps, [at], mapping) { return false }
    }
  }

  true
}

fn arrives(maps: [List<Mapping>], visited: [Int], mapping: Mapping) -> Bool {
  if mapping.kind is :drop { return true }
  step = if mapping.direction is :east { 1 } else { -1 }
  next = (visited[visited.size - 1] + step).floor_mod(maps.size)
  not visited.has(next) and maps[next].any(other => {
    other.direction == mapping.direction
      and other.in_slot == mapping.out_slot
      and other.circuit == mapping.circuit
      and arrives(maps, visited + [next], other)
  })
}

// Each span that `circuit` crosses, as (from, to, slot). It's empty if the circuit isn't added.
pub fn path(maps: [List<Mapping>], circuit: Str) -> List<(Int, Int, Int)> {
  for at, mappings in maps {
    for mapping in mappings {
      if mapping.kind is :add and mapping.circuit == circuit { return path_from(maps, at, mapping) }
    }
  }

  []
}

fn path_from(maps: [List<Mapping>], at: Int, mapping: Mapping) -> List<(Int, Int, Int)> {
  slot = mapping.out_slot else return []
  next = (at + if mapping.direction is :east { 1 } else { -1 }).floor_mod(maps.size)
  receivers = maps[next].filter(it => it.direction == mapping.direction and it.in_slot == slot)
  List.filled(1, (at, next, Int(slot))) + path_from(maps, next, receivers[0])
}

pub fn next_node(size: Int, at: Int, direction: Direction) -> Int {
  (at + if direction is :east { 1 } else { -1 }).floor_mod(size)
}

// The slots on which nothing is sent from node `at`, or expected by the next.
pub fn free_slots(maps: [List<Mapping>], slots: Int, at: Int, direction: Direction) -> List<Int> {
  List.filled_by(slots, i => i + 1).filter(slot => {
    next = maps[next_node(maps.size, at, direction)]
    not maps[at].any(it => it.direction == direction and it.out_slot == slot)
      and not next.any(it => it.direction == direction and it.in_slot == slot)
  })
}

// `free` has the free slots of each span of a way.
pub fn choose_slots(free: [List<Int>]) -> List<Int> {
  if free.is_empty() { return [] }
  var best = 0, most = 0
  for slot in free[0].sorted() {
    spans = free.find_where(slots => not slots.has(slot)) else free.size
    if spans > most { (best, most) = (slot, spans) }
  }

  List.filled(most, best) + choose_slots(free[most..])
}
