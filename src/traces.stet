// The routes that trace a circuit.
import error
import server/http { Request, Response }
import server/sheets
import server/verbs { Verbs }
import ./access { OnRing }
import ./ring { Circuit }
import ./spreadsheet
import ./state { State, database }
import ./tracing { Trace, is_added, is_trace_of, visits_no_node_twice }

pub fn add_routes(edit router: http.Router<Text>) {
  router.read("GET /rings/:ring/trace", as_json)
  router.read("GET /rings/:ring/trace.csv", as_csv)
}

// It's in the query and not the path, because circuits' names often have slashes.
pub type Wanted { circuit: Circuit }
pub Wanted is http.Query

// The library skips the fields that it doesn't know, so it reads ?circuit=AT&T as the circuit AT.
pub fn Wanted.whole_name(self, request: Request) -> Circuit {
  if request.target().cut('?').1 is some(query) and query.has('&') {
    fail error.bad_request("the query can only have circuit, so write an & in its name as %26")
  }

  @circuit
}

fn as_json(user: OnRing, request: Request, wanted: Wanted) -> Trace {
  find(request, user.ring, wanted.whole_name(request))
}

fn as_csv(user: OnRing, request: Request, wanted: Wanted) -> Response {
  trace = find(request, user.ring, wanted.whole_name(request))
  var sheet = spreadsheet.new()
  spreadsheet.write_row(edit sheet, ["circuit", "direction", "hop", "from", "to", "slot"])
  for done, hop in trace.hops {
    spreadsheet.write_row(edit sheet, [
      trace.circuit,
      trace.direction.name,
      "{done + 1}",
      hop.from,
      hop.to,
      "{hop.slot}",
    ])
  }

  sheets.download("{user.ring}-trace.csv", sheet)
}

fn find(request: Request, ring: Str, circuit: Str) -> Trace {
  database.read(request, state => {
    trace_stored(state, ring, circuit) catch tracing.UnsoundRing(_) {
      panic("only sound rings are stored")
    }
  })
}

// Every change is proved to keep the state valid, so these claims cover all that the routes trace.
fn trace_stored(state: State, name: Str, circuit: Str) -> Trace {
  claim if state.is_valid() { never (fails tracing.UnsoundRing) }
  claim if state.is_valid() {
    succeeds == (state.stored(name) is some(ring) and is_added(ring, circuit))
  }

  claim if succeeds and state.is_valid() and state.stored(name) is some(ring) {
    is_trace_of(ring, circuit, result) and visits_no_node_twice(result)
  }

  ring = state.ring(name)
  found = tracing.trace(ring, circuit) else fail error.not_found("no node adds that circuit")

  // A trace is less than a lap, and `State.ring` gives nodes whose names differ.
  prove if state.is_valid() { visits_no_node_twice(found) } by {
    tracing.no_node_is_visited_twice(ring, found)
  }

  found
}
