// The routes that order and release whole circuits.
import server/http { Request, Response }
import server/verbs { Verbs }
import ./access { OnRing }
import ./maps
import ./state { database }
import ./traces { Wanted }
import ./wiring { Fault }

pub fn add_routes(edit router: http.Router<Text>) {
  // Each is saved as a push, which checks the whole ring.
  router.with(maps.large_push, group => { group.write("DELETE /rings/:ring/circuits", release) })
}

fn release(user: OnRing, request: Request, wanted: Wanted) -> Response {
  basis = maps.export_basis(request)
  database.write(request, user.caller, (state, tx) => {
    state.release(user.ring, wanted.circuit, tx.new_id(), basis) catch Fault(_) {
      panic("a circuit's mappings only feed its own")
    }

    http.empty(204)
  })
}
