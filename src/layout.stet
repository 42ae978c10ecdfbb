// The shape of a ring: its nodes in order, and how many time slots each span has.
import json { Json }

pub const max_nodes = 256
pub const max_slots = 65_535

// The name of a ring or a node. It appears in paths and file names, so it's kept plain.
pub type Name = Text
  where is_name(it),
    "must be 1 to 64 letters, digits, dots, dashes or underscores, and begin with a letter or digit"

fn is_name(text: Str) -> Bool {
  first = text.get(0) else return false
  text.size <= 64
    and (first.is_letter() or first.is_digit())
    and text.bytes.all(byte => byte.is_letter() or byte.is_digit() or byte is '.' | '-' | '_')
}

pub type Slot = Int where 1 <= it <= max_slots

pub type NodeNames = List<Name>
  where 2 <= it.size <= max_nodes and Set.of(it).size == it.size, "must be 2 to 256 different names"

// Each node is joined to the next by a span, and the last to the first. Every span has the slots 1
// to `slots` in each direction.
pub data Layout is Json { nodes: NodeNames, slots: Slot }
