// The routes that set up rings.
import json { Json }
import server/http { Created, Reply, Request, Response }
import server/verbs { Verbs }
import ./access { Planner }
import ./layout { Layout, Name, NodeNames, Slot }
import ./state { database }

pub fn add_routes(edit router: http.Router<Text>) { router.write("POST /rings", create) }

data RingSummary is Json { name: Name, nodes: NodeNames, slots: Slot }

fn create(planner: Planner, request: Request, ring: RingSummary) -> Response {
  database.write(request, planner.caller, (state, tx) => {
    state.create_ring(ring.name, Layout { nodes: ring.nodes, slots: ring.slots }, tx.new_id())
    Created(ring).respond()
  })
}
