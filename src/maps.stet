// The routes that push and read nodes' maps.
import error
import json { Json }
import server/http { Request, Response }
import server/verbs { Verbs }
import ./access { OnRing }
import ./layout { Name }
import ./ring { Mapping, Node, Placed }
import ./state { Basis, database, stored_size }
import ./tags
import ./wiring { Fault, Problem }

// One push may load a whole ring.
pub const large_push = http.Options { max_body: 128 << 20, memory: 1 << 30, cpu: 5s }

// The store takes more than this, for the sake of orders and releases.
const max_stored_by_push = 64 << 20

pub fn add_routes(edit router: http.Router<Text>) {
  router.read("GET /rings/:ring/nodes/:node", show)
  router.with(large_push, group => {
    group.write("PUT /rings/:ring/nodes/:node", push_one)
    group.write("PATCH /rings/:ring/nodes", push_several)
  })
}

data OneMap is Json { mappings: Frozen<List<Mapping>> }

type DistinctNodes = List<Node>
  where Set.of(it.map(node => node.name[..])).size == it.size, "can't name a node twice"

data SeveralMaps is Json { nodes: DistinctNodes }

// The usual shape of an error, with the mappings that are to blame.
data Refusal is Json { error: Problem, message: Text, at: Placed, other: Placed? }

fn show(user: OnRing, request: Request, node: Str) -> Response {
  (version, map) = database.read(request, state => {
    nodes = state.ring(user.ring).nodes
    found = nodes.first_where(each => each.name == node)
      else fail error.not_found("the ring has no such node")
    (tags.of_map(user.ring, found), OneMap { mappings: found.mappings })
  })

  condition = request.check_preconditions(version)
  if condition is :not_modified { return tags.without_body(condition, version) }
  tags.revalidated(http.json_of(200, map)).header("etag", version.etag())
}

fn push_one(user: OnRing, request: Request, node: Name, map: OneMap) -> Response {
  pushed = Node { name: node, mappings: map.mappings }
  basis: Basis = if required_tag(request) is some(etag) { :map(node, etag) } else { :anything }
  accepted = http.empty(204).header("etag", tags.of_map(user.ring, pushed).etag())
  push(user, request, [pushed], basis, accepted)
}

fn push_several(user: OnRing, request: Request, maps: SeveralMaps) -> Response {
  push(user, request, maps.nodes, export_basis(request), accepted: http.empty(204))
}

// What a request that may change any node was made from.
pub fn export_basis(request: Request) -> Basis {
  if required_tag(request) is some(etag) { :export(etag) } else { :anything }
}

// The ETag that a write asks for, unless any will do. `check_preconditions` can't judge it, since
// that never lets a weak one match.
fn required_tag(request: Request) -> Text? {
  if request.header_bytes("if-none-match") is not none {
    fail error.bad_request("a write can't have If-None-Match, so send the tag as If-Match")
  }

  etag = (try request.header_bytes("if-match")).utf8_lossy()
  if etag == "*" { none } else { etag }
}

// A Circuit only rules out ASCII's control characters. It can't be narrowed, since a name that's
// already stored has to stay readable.
pub fn check_new_name(circuit: Str) {
  if not circuit.is_ascii() and circuit.chars.any(char => char is '\u{80}'..='\u{9f}') {
    fail error.bad_request("a circuit's name can't have control characters")
  }
}

// The checks run inside the change, so two pushes can't each pass against the ring as it was.
fn push(
  user: OnRing,
  request: Request,
  nodes: [Node],
  basis: Basis,
  accepted: Response,
) -> Response {
  for node in nodes {
    for mapping in node.mappings { check_new_name(mapping.circuit) }
  }

  size = nodes.sum(stored_size)
  database.write(request, user.caller, (state, tx) => {
    version = tx.new_id()
    state.push(user.ring, nodes, version, basis) catch Fault(fault) {
      Fault { problem, at, other } = fault
      return http.json(409, json.encode(Refusal {
        error: problem,
        message: problem.message,
        at,
        other,
      }))
    }

    // A push that changed nothing stores nothing.
    if size > max_stored_by_push and state.head(user.ring).version == version {
      fail error.new(413, "a push can store at most {max_stored_by_push} bytes", code: "too_large")
    }

    accepted
  })
}
