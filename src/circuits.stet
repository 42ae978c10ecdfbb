// The routes that order and release whole circuits.
import error
import json { Json }
import server/http { Request, Response }
import server/verbs { Verbs }
import ./access { OnRing }
import ./names
import ./ordering { Entry, Span, Unbuilt }
import ./ring { Circuit }
import ./state { UnknownNode, database }
import ./tags
import ./traces { Wanted }
import ./tracing { Trace }
import ./wiring { Fault, Problem }
import ./writes

pub fn add_routes(edit router: http.Router<Text>) {
  router.with(writes.whole_ring, group => {
    group.write("POST /rings/:ring/circuits", place_order)
    group.write("DELETE /rings/:ring/circuits", release)
  })
}

const max_entries = 1_000

type Entries = List<Entry> where 1 <= it.size <= max_entries, "must be 1 to 1,000 circuits"

data Order is Json { circuits: Entries }
data Built is Json { traces: List<Trace> }

// The usual shape of an error, with the entry that's to blame.
data Refusal is Json {
  error: Text,
  message: Text,
  circuit: Circuit,
  full: List<Span>? = none,
  taken: List<Span>? = none,
}

// The slots are chosen inside the change, so two orders can't each take the same one.
fn place_order(user: OnRing, request: Request, order: Order) -> Response {
  names.check_entries(order.circuits)
  basis = tags.export_basis(request)
  writes.with_room(user.ring, :order(order.circuits.size), () => {
    database.write(request, user.caller, (state, tx) => {
      traces = state.order(user.ring, order.circuits, tx.new_id(), basis) catch failure {
        match failure {
          Unbuilt(why) => return http.json(409, json.encode(refusal(why)))
          UnknownNode(node) => fail names.unknown_in_entries(node, order.circuits)
          Fault(_) => panic("new circuits on free slots fit the ring")
          error.Error(other) => fail other
        }
      }

      http.json_of(201, Built { traces })
    })
  })
}

fn refusal(why: Unbuilt) -> Refusal {
  match why {
    :circuit_exists(circuit) => Refusal {
      error: "circuit_exists",
      message: "a mapping already has that name",
      circuit,
    }
    :no_such_slot(circuit) => Refusal {
      error: "no_such_slot",
      message: Problem.no_such_slot.message,
      circuit,
    }
    :no_room(circuit, full) => Refusal {
      error: "no_room",
      message: "each way has a span with no free slot",
      circuit,
      full,
    }
    :slot_taken(circuit, taken) => Refusal {
      error: "slot_taken",
      message: "each way has a span on which that slot isn't free",
      circuit,
      taken,
    }
  }
}

fn release(user: OnRing, request: Request, wanted: Wanted) -> Response {
  circuit = wanted.whole_name(request)
  basis = tags.export_basis(request)
  writes.with_room(user.ring, :release, () => database.write(request, user.caller, (state, tx) => {
    state.release(user.ring, circuit, tx.new_id(), basis) catch Fault(_) {
      panic("a circuit's mappings only feed its own")
    }

    http.empty(204)
  }))
}
