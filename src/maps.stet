// The routes that push and read nodes' maps.
import error
import json { Json }
import server/http { Body, Later, Request, Response }
import server/verbs { Verbs }
import ./access { OnRing }
import ./layout { Name }
import ./names
import ./ring { Mapping, Node, Placed }
import ./state { UnknownNode, database, stored_size }
import ./tags { Basis }
import ./wiring { Fault, Problem }
import ./writes

// Other writes wait while a push's maps are written to the log, and this keeps that short. It's the
// store's usual limit on a change, which main has to raise for orders and releases.
const max_stored_by_push = 64 << 20

pub fn add_routes(edit router: http.Router<Text>) {
  router.read("GET /rings/:ring/nodes/:node", show)
  router.with(writes.whole_ring, group => {
    group.write("PUT /rings/:ring/nodes/:node", push_one)
    group.write("PATCH /rings/:ring/nodes", push_several)
  })
}

data OneMap is Json { mappings: Frozen<List<Mapping>> }

// Reading stops at this limit, since a node takes several times its JSON's size in memory. It's far
// more than a ring has, so that a push with some nodes too many is still told which they are.
type PushedNodes = List<Node> where it.size <= 100_000, "names more nodes than any ring has"

data SeveralMaps is Json { nodes: PushedNodes }

// The usual shape of an error, with the mappings that are to blame.
data Refusal is Json { error: Problem, message: Text, at: Placed, other: Placed? }

fn show(user: OnRing, request: Request, node: Str) -> Response {
  (version, map) = database.read(request, state => {
    nodes = state.ring(user.ring).nodes
    found = nodes.first_where(each => each.name == node) else fail names.no_such_node()
    (tags.of_map(user.ring, found), OneMap { mappings: found.mappings })
  })

  tags.instead_of_map(request, version) else tags.tagged(http.json_of(200, map), version)
}

// A push's body is only parsed once there's room for it.
fn push_one(
  user: OnRing,
  request: Request,
  node: Name,
  body: Body,
  sent: Later<OneMap>,
) -> Response {
  writes.with_room(user.ring, :push(body.bytes.size), () => {
    map = sent.read()
    names.check_mappings(map.mappings, "mappings")
    pushed = Node { name: node, mappings: map.mappings }
    basis = tags.map_basis(request, node)
    accepted = http.empty(204).header("etag", tags.of_map(user.ring, pushed).etag())
    push(user, request, [pushed], basis, accepted, _ => names.no_such_node())
  })
}

fn push_several(user: OnRing, request: Request, body: Body, sent: Later<SeveralMaps>) -> Response {
  writes.with_room(user.ring, :push(body.bytes.size), () => {
    maps = sent.read()
    names.check_nodes(maps.nodes)
    push(
      user,
      request,
      maps.nodes,
      tags.export_basis(request),
      http.empty(204),
      names.unknown_in_nodes,
    )
  })
}

// The checks run inside the change, so two pushes can't each pass against the ring as it was.
fn push(
  user: OnRing,
  request: Request,
  nodes: [Node],
  basis: Basis,
  accepted: Response,
  not_found: pure fn(UnknownNode) -> error.Error,
) -> Response {
  size = nodes.sum(stored_size)
  database.write(request, user.caller, (state, tx) => {
    has_changed = state.push(user.ring, nodes, tx.new_id(), basis) catch failure {
      match failure {
        Fault(fault) => return http.json(409, json.encode(refusal(fault)))
        UnknownNode(node) => fail not_found(node)
        error.Error(other) => fail other
      }
    }

    // A push that changed nothing stores nothing.
    if has_changed and size > max_stored_by_push {
      fail error.new(413, "a push can store at most {max_stored_by_push} bytes", code: "too_large")
    }

    accepted
  })
}

fn refusal(fault: Fault) -> Refusal {
  Fault { problem, at, other } = fault
  Refusal { error: problem, message: problem.message, at, other }
}
