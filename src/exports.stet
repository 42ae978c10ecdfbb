// The routes that export a whole ring.
import json
import server/http { Request, Stream }
import server/verbs { Verbs }
import ./access { OnRing }
import ./downloads { Form, Snapshot, rows_per_chunk }
import ./layout { Slot }
import ./ring { Mapping, Ring }
import ./spreadsheet

pub fn add_routes(edit router: http.Router<Text>) {
  router.stream("GET /rings/:ring/export", as_json)
  router.stream("GET /rings/:ring/export.csv", as_csv)
}

fn as_json(user: OnRing, edit out: Stream, request: Request) {
  send(edit out, request, user.ring, :json)
}

fn as_csv(user: OnRing, edit out: Stream, request: Request) {
  send(edit out, request, user.ring, :csv)
}

fn send(edit out: Stream, request: Request, name: Str, form: Form) {
  downloads.with_snapshot(edit out, request, name, (stream, snapshot) => {
    downloads.send(edit stream, request, snapshot.version, form, name, add => match form {
      :json => write_json(name, snapshot.ring, add)
      :csv => write_csv(snapshot.ring, add)
    })
  })
}

// Its "nodes" can be pushed back as they are.
fn write_json<E>(name: Str, ring: Ring, add: fn([u8]) fails E) fails E {
  var encoder = json.Encoder.new()
  encoder.open_object()
  encoder.add_name("name")
  encoder.add_text(name)
  encoder.add_name("slots")
  encoder.add_int(ring.slots)
  encoder.add_name("nodes")
  encoder.open_list()
  for node in ring.nodes {
    encoder.open_object()
    encoder.add_name("name")
    encoder.add_text(node.name)
    encoder.add_name("mappings")
    encoder.open_list()
    for chunk in node.mappings.chunks(rows_per_chunk) {
      for mapping in chunk { encoder.add_value(mapping, json.encode_to) }
      add(encoder.take_written())
    }

    encoder.close_list()
    encoder.close_object()
  }

  encoder.close_list()
  encoder.close_object()
  add(encoder.finish())
}

fn write_csv<E>(ring: Ring, add: fn([u8]) fails E) fails E {
  columns: List<Text> = [
    "node", "kind", "circuit", "direction", "from", "in_slot", "to", "out_slot",
  ]
  var sheet = downloads.begin_sheet(columns, add)
  for at, node in ring.nodes {
    for chunk in node.mappings.chunks(rows_per_chunk) {
      for mapping in chunk {
        Mapping { kind, circuit, direction, in_slot, out_slot } = mapping
        (from, received) = span_cells(ring.nodes[ring.behind(at, direction)].name, in_slot)
        (to, sent) = span_cells(ring.nodes[ring.ahead(at, direction)].name, out_slot)
        spreadsheet.write_row(edit sheet, [
          node.name,
          kind.name,
          circuit,
          direction.name,
          from,
          received,
          to,
          sent,
        ])
      }

      add(sheet.take_text())
    }
  }
}

// Both cells are empty if the mapping doesn't use that span.
fn span_cells(neighbour: Str, slot: Slot?) -> (Text, Text) {
  if slot is some(number) { (neighbour, "{number}") } else { ("", "") }
}
