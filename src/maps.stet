// The routes that push and read nodes' maps.
import error
import json { Json }
import server/http { Request, Response }
import server/verbs { Verbs }
import ./access { OnRing }
import ./layout { Name }
import ./ring { Mapping, Node, Placed }
import ./state { database }
import ./wiring { Fault, Problem }

// One push may load a whole ring.
const large_push = http.Options { max_body: 128 << 20, memory: 1 << 30, cpu: 5s }

pub fn add_routes(edit router: http.Router<Text>) {
  router.read("GET /rings/:ring/nodes/:node", show)
  router.with(large_push, group => {
    group.write("PUT /rings/:ring/nodes/:node", push_one)
    group.write("PATCH /rings/:ring/nodes", push_several)
  })
}

data OneMap is Json { mappings: Frozen<List<Mapping>> }

type DistinctNodes = List<Node>
  where Set.of(it.map(node => node.name[..])).size == it.size, "can't name a node twice"

data SeveralMaps is Json { nodes: DistinctNodes }

// The usual shape of an error, with the mappings that are to blame.
data Refusal is Json { error: Problem, message: Text, at: Placed, other: Placed? }

fn show(user: OnRing, request: Request, node: Str) -> OneMap {
  database.read(request, state => {
    nodes = state.ring(user.ring).nodes
    found = nodes.first_where(each => each.name == node)
      else fail error.not_found("the ring has no such node")
    OneMap { mappings: found.mappings }
  })
}

fn push_one(user: OnRing, request: Request, node: Name, map: OneMap) -> Response {
  push(user, request, [Node { name: node, mappings: map.mappings }])
}

fn push_several(user: OnRing, request: Request, maps: SeveralMaps) -> Response {
  push(user, request, maps.nodes)
}

// A Circuit only rules out ASCII's control characters. It can't be narrowed, since a name that's
// already stored has to stay readable.
fn has_wide_control(circuit: Str) -> Bool {
  not circuit.is_ascii() and circuit.chars.any(char => char is '\u{80}'..='\u{9f}')
}

// The check runs inside the change, so two pushes can't each pass against the ring as it was.
fn push(user: OnRing, request: Request, nodes: [Node]) -> Response {
  if nodes.any(node => node.mappings.any(mapping => has_wide_control(mapping.circuit))) {
    fail error.bad_request("a circuit's name can't have control characters")
  }

  database.write(request, user.caller, (state, tx) => {
    state.push(user.ring, nodes, tx.new_id()) catch Fault(fault) {
      Fault { problem, at, other } = fault
      return http.json(409, json.encode(Refusal {
        error: problem,
        message: problem.message,
        at,
        other,
      }))
    }

    http.empty(204)
  })
}
