// The routes that set up rings.
import json { Json }
import server/api_keys
import server/http { Created, Reply, Request, Response, SignedIn }
import server/verbs { Verbs }
import ./access { Planner }
import ./layout { Layout, Name, NodeNames, Slot }
import ./state { database }
import ./tags

pub fn add_routes(edit router: http.Router<Text>) {
  router.read("GET /rings", list)
  router.write("POST /rings", create)
  router.write("DELETE /rings/:ring", delete)
}

data RingSummary is Json { name: Name, nodes: NodeNames, slots: Slot }

data RingPage is Json { rings: List<RingSummary>, next: Text? }
data Wanted is http.Query { from: Text = "" }

const page_size = 100

fn list(_: SignedIn<Text>, request: Request, wanted: Wanted) -> RingPage {
  database.read(request, state => {
    page = state.heads.all().page(wanted.from, page_size, (name, head) => {
      RingSummary { name, nodes: head.layout.nodes, slots: head.layout.slots }
    })

    RingPage { rings: page.items, next: page.next }
  })
}

fn create(planner: Planner, request: Request, ring: RingSummary) -> Response {
  database.write(request, planner.caller, (state, tx) => {
    state.create_ring(ring.name, Layout { nodes: ring.nodes, slots: ring.slots }, tx.new_id())
    Created(ring).respond()
  })
}

fn delete(planner: Planner, request: Request, ring: Str) -> Response {
  basis = tags.export_basis(request)
  database.write(request, planner.caller, (state, tx) => {
    state.delete_ring(ring, basis)
    api_keys.revoke_team_keys(edit tx, ring)
    http.empty(204)
  })
}
