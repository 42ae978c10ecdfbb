// A ring with all of its mappings, as a plain value.
import json { Json }
import ./layout { Name, Slot }

// East goes from each node to the next in the ring's list, and west to the one before.
pub type Direction = east | west

pub type Kind = add | drop | through

// A circuit's name. The type only rules out ASCII's control characters. It can't be narrowed, since
// a name that's already stored with one of the others has to stay readable.
pub type Circuit = Text where is_circuit(it), "must be 1 to 100 bytes, with no control characters"

fn is_circuit(text: Str) -> Bool {
  1 <= text.size <= 100 and text.bytes.all(byte => byte >= ' ' and byte != 0x7f)
}

// A push or an order may not use the other control characters either.
pub fn is_fit_for_new_mapping(circuit: Str) -> Bool {
  circuit.is_ascii() or not circuit.chars.any(char => char is '\u{80}'..='\u{9f}')
}

// What one node does with one circuit. It receives on `in_slot` of the span behind it, and sends on
// `out_slot` of the span ahead.
pub data Mapping is Json {
  kind: Kind,
  circuit: Circuit,
  direction: Direction,
  in_slot: Slot? = none,
  out_slot: Slot? = none,
}
  where (in_slot is none) == (kind is :add) and (out_slot is none) == (kind is :drop),
    "an add has only an out_slot, a drop only an in_slot, and a through has both"

// The mappings are in the order that they were pushed. They're shared with the store's row, so a
// Ring is cheap to build and to hold.
pub data Node is Json { name: Name, mappings: Frozen<List<Mapping>> }

// The mapping that expects `slot`, if there is one.
pub fn Node.receiver(self, direction: Direction, slot: Slot) -> read Mapping? {
  @mappings.first_where(mapping => mapping.direction == direction and mapping.in_slot == slot)
}

pub fn Node.has_circuit(self, circuit: Str) -> Bool {
  @mappings.any(mapping => mapping.circuit == circuit)
}

pub fn Node.without(self, circuit: Str) -> Node {
  if not @has_circuit(circuit) { return self }
  Node { name: @name, mappings: Frozen.of(@mappings.filter(mapping => mapping.circuit != circuit)) }
}

// A mapping, and the node that has it.
pub data Placed is Json { node: Name, mapping: Mapping }

pub data Ring { slots: Slot, nodes: List<Node> }

// The position of the node that node `at` sends to.
pub fn Ring.ahead(self, at: Size, direction: Direction) -> Size {
  require at < @nodes.size

  match direction {
    :east => if at + 1 == @nodes.size { 0 } else { at + 1 }
    :west => if at == 0 { @nodes.size - 1 } else { at - 1 }
  }
}

// The position of the node that node `at` receives from.
pub fn Ring.behind(self, at: Size, direction: Direction) -> Size {
  require at < @nodes.size

  @ahead(at, if direction is :east { :west } else { :east })
}

// The position of the node that's `spans` spans on from node `at`.
pub fn Ring.after(self, at: Size, direction: Direction, spans: Size) -> Size {
  require at < @nodes.size, spans < @nodes.size

  match direction {
    :east => if at + spans < @nodes.size { at + spans } else { at + spans - @nodes.size }
    :west => if spans <= at { at - spans } else { at + @nodes.size - spans }
  }
}

// How many spans it is from node `start` to node `end`.
pub fn Ring.spans_between(self, start: Size, end: Size, direction: Direction) -> Size {
  require start < @nodes.size, end < @nodes.size

  spans = if direction is :east { end - start } else { start - end }
  if spans < 0 { spans + @nodes.size } else { spans }
}

pub fn Ring.position(self, name: Str) -> Size? { @nodes.find_where(node => node.name == name) }

pub fn Ring.placed(self, at: Size, mapping: Mapping) -> Placed {
  require at < @nodes.size

  Placed { node: @nodes[at].name, mapping }
}
