// Short ways to write mappings, rings and orders in tests.
import ./layout { Slot }
import ./model
import ./ring { Circuit, Direction, Mapping, Node, Ring }
import ./wiring

pub fn add(circuit: Circuit, direction: Direction, out_slot: Slot) -> Mapping {
  Mapping { kind: :add, circuit, direction, out_slot }
}

pub fn through(circuit: Circuit, direction: Direction, in_slot: Slot, out_slot: Slot) -> Mapping {
  Mapping { kind: :through, circuit, direction, in_slot, out_slot }
}

pub fn drop(circuit: Circuit, direction: Direction, in_slot: Slot) -> Mapping {
  Mapping { kind: :drop, circuit, direction, in_slot }
}

// A ring of 9 slots, whose nodes are a, b, c and so on.
pub fn ring_of(maps: [List<Mapping>]) -> Ring {
  var nodes = List<Node>()
  for at, mappings in maps {
    nodes.push(Node { name: "abcdefgh"[at..at + 1], mappings: Frozen.of(mappings) })
  }

  Ring { slots: 9, nodes }
}

pub type Few = Int where 0 <= it <= 3

// A circuit, or the end of one, that crosses a span for each of `slots`.
pub data Run { circuit: Few, direction: Direction, start: Few, slots: List<Few>, is_added: Bool }

// Lays the runs over `size` nodes, without looking for clashes or loops.
pub fn lay(size: Size, runs: [Run]) -> List<List<Mapping>> {
  var maps = List.filled(size, List<Mapping>())
  for run in runs {
    (circuit, direction) = ("c{run.circuit}", run.direction)
    var at = run.start % size, in_slot: Slot? = none
    for slot in run.slots.first_items(size) {
      if in_slot is some(received) {
        maps[at].push(through(circuit, direction, received, slot + 1))
      } else if run.is_added {
        maps[at].push(add(circuit, direction, slot + 1))
      }

      in_slot = slot + 1
      at = (at + if direction is :east { 1 } else { size - 1 }) % size
    }

    if in_slot is some(received) { maps[at].push(drop(circuit, direction, received)) }
  }

  maps
}

// Those of the runs that leave the ring sound, with `slots` slots, as each is laid in turn.
pub fn sound_runs(size: Size, slots: Slot, runs: [Run]) -> List<Run> {
  var laid = List<Run>()
  for run in runs {
    wiring.check(Ring { ..ring_of(lay(size, laid + [run])), slots }) catch _ { continue }
    laid.push(run)
  }

  laid
}

pub fn lay_soundly(size: Size, slots: Slot, runs: [Run]) -> Ring {
  Ring { ..ring_of(lay(size, sound_runs(size, slots, runs))), slots }
}

pub fn maps_in(ring: Ring) -> List<List<Mapping>> {
  ring.nodes.map(node => copy node.mappings.value)
}

// An entry of an order, apart from its name. It ends at the node that's east of `from`, past
// `skipped` others, and its `slot` counts from 0.
pub data DrawnEntry { from: Few, skipped: Few, direction: Direction?, slot: Few? }

// The entry for a ring of `size` nodes.
pub fn DrawnEntry.request(self, circuit: Str, size: Size) -> model.Request {
  from = @from % size
  to = (from + 1 + @skipped % (size - 1)) % size
  model.Request { circuit, from, to, direction: @direction, slot: @slot.map(slot => slot + 1) }
}
