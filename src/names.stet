// Refuses the names in a push's or an order's body that their types let through, and says where
// the first such name is.
import error
import ./ordering { Entry }
import ./ring { Mapping, Node, is_fit_for_new_mapping }

// `field` is where the body has these mappings.
pub fn check_mappings(mappings: [Mapping], field: Str) {
  if mappings.find_where(mapping => not is_fit_for_new_mapping(mapping.circuit)) is some(at) {
    fail unfit("{field}[{at}].circuit")
  }
}

pub fn check_nodes(nodes: [Node]) {
  var seen = Set<Str>()
  for at, node in nodes {
    if not seen.add(node.name) { fail repeated("nodes[{at}].name") }
    check_mappings(node.mappings, "nodes[{at}].mappings")
  }
}

pub fn check_entries(entries: [Entry]) {
  var seen = Set<Str>()
  for at, entry in entries {
    field = "circuits[{at}].circuit"
    if not is_fit_for_new_mapping(entry.circuit) { fail unfit(field) }
    if not seen.add(entry.circuit) { fail repeated(field) }
  }
}

fn unfit(field: Str) -> error.Error {
  error.with_field(error.bad_request("can't have control characters"), field)
}

fn repeated(field: Str) -> error.Error {
  error.with_field(error.bad_request("repeats an earlier name"), field)
}
