// Short ways to write mappings and rings in tests.
import ./layout { Slot }
import ./ring { Circuit, Direction, Mapping, Node, Ring }

pub fn add(circuit: Circuit, direction: Direction, out_slot: Slot) -> Mapping {
  Mapping { kind: :add, circuit, direction, out_slot }
}

pub fn through(circuit: Circuit, direction: Direction, in_slot: Slot, out_slot: Slot) -> Mapping {
  Mapping { kind: :through, circuit, direction, in_slot, out_slot }
}

pub fn drop(circuit: Circuit, direction: Direction, in_slot: Slot) -> Mapping {
  Mapping { kind: :drop, circuit, direction, in_slot }
}

// A ring of 9 slots, whose nodes are a, b, c and so on.
pub fn ring_of(maps: [List<Mapping>]) -> Ring {
  var nodes = List<Node>()
  for at, mappings in maps {
    nodes.push(Node { name: "abcdefgh"[at..at + 1], mappings: Frozen.of(mappings) })
  }

  Ring { slots: 9, nodes }
}
