// The refusals of names in a push or an order that fit their types: those with control characters,
// repeats and unknown nodes. Each says where the body has the first such name.
import error
import ./ordering { Entry }
import ./ring { Mapping, Node, is_fit_for_new_mapping }
import ./state { UnknownNode }

// `field` is where the body has these mappings.
pub fn check_mappings(mappings: [Mapping], field: Str) {
  if mappings.find_where(mapping => not is_fit_for_new_mapping(mapping.circuit)) is some(at) {
    fail unfit("{field}[{at}].circuit")
  }
}

pub fn check_nodes(nodes: [Node]) {
  var seen = Set<Str>()
  for at, node in nodes {
    if not seen.add(node.name) { fail repeated("nodes[{at}].name") }
    check_mappings(node.mappings, "nodes[{at}].mappings")
  }
}

pub fn check_entries(entries: [Entry]) {
  var seen = Set<Str>()
  for at, entry in entries {
    field = "circuits[{at}].circuit"
    if not is_fit_for_new_mapping(entry.circuit) { fail unfit(field) }
    if not seen.add(entry.circuit) { fail repeated(field) }
  }
}

fn unfit(field: Str) -> error.Error {
  error.with_field(error.bad_request("can't have control characters"), field)
}

fn repeated(field: Str) -> error.Error {
  error.with_field(error.bad_request("repeats an earlier name"), field)
}

// For a node that's in the path, and so has no field.
pub fn no_such_node() -> error.Error { error.not_found("the ring has no such node") }

pub fn unknown_in_nodes(unknown: UnknownNode) -> error.Error {
  error.with_field(no_such_node(), "nodes[{unknown.at}].name")
}

pub fn unknown_in_entries(unknown: UnknownNode, entries: [Entry]) -> error.Error {
  end = if entries[unknown.at].from == unknown.name { "from" } else { "to" }
  error.with_field(no_such_node(), "circuits[{unknown.at}].{end}")
}
