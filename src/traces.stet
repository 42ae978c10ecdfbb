// The routes that trace a circuit.
import csv
import error
import server/http { Request, Response }
import server/sheets
import server/verbs { Verbs }
import ./access { OnRing }
import ./ring { Circuit }
import ./state { database }
import ./tracing { Trace }

pub fn add_routes(edit router: http.Router<Text>) {
  router.read("GET /rings/:ring/trace", as_json)
  router.read("GET /rings/:ring/trace.csv", as_csv)
}

// It's in the query and not the path, because circuits' names often have slashes.
data Wanted is http.Query { circuit: Circuit }

fn as_json(user: OnRing, request: Request, wanted: Wanted) -> Trace {
  find(request, user.ring, wanted.circuit)
}

fn as_csv(user: OnRing, request: Request, wanted: Wanted) -> Response {
  trace = find(request, user.ring, wanted.circuit)
  var sheet = csv.Writer.for_people(',', [:words, :general, :general, :words, :words, :general])
  sheet.write_row(["circuit", "direction", "hop", "from", "to", "slot"])
  for done, hop in trace.hops {
    sheet.write_row([
      trace.circuit,
      trace.direction.name,
      "{done + 1}",
      hop.from,
      hop.to,
      "{hop.slot}",
    ])
  }

  sheets.download("{user.ring}-trace.csv", sheet)
}

fn find(request: Request, ring: Str, circuit: Str) -> Trace {
  database.read(request, state => {
    found = tracing.trace(state.ring(ring), circuit) catch tracing.UnsoundRing(_) {
      panic("only sound rings are stored")
    }

    found else fail error.not_found("no node adds that circuit")
  })
}
