// The routes that export a whole ring. An export is written as the client reads it, so a slow link
// holds a few buffers and the ring's shared mappings, and not a copy of the whole text.
import json
import server/compression
import server/http { Request, Stream }
import server/sheets
import server/verbs { Verbs }
import ./access { OnRing }
import ./layout { Slot }
import ./ring { Mapping, Ring }
import ./spreadsheet
import ./state { database }
import ./tags

pub fn add_routes(edit router: http.Router<Text>) {
  router.stream("GET /rings/:ring/export", as_json)
  router.stream("GET /rings/:ring/export.csv", as_csv)
}

type Form = json | csv

const mappings_per_chunk = 1_000

fn as_json(user: OnRing, edit out: Stream, request: Request) {
  send(edit out, request, user.ring, :json)
}

fn as_csv(user: OnRing, edit out: Stream, request: Request) {
  send(edit out, request, user.ring, :csv)
}

fn send(edit out: Stream, request: Request, name: Str, form: Form) {
  // One read, so that the version and all of the maps are from the same moment.
  (tag, ring) = database.read(request, state => (state.head(name).version, state.ring(name)))

  version = tags.of_export(tag)
  condition = request.check_preconditions(version)
  if condition is :not_modified | :precondition_failed {
    return out.send(tags.without_body(condition, version))
  }

  head = match form {
    :json => http.json(200, "")
    :csv => http.bytes(200, sheets.content_type, []).as_attachment("{name}.csv")
  }

  // An export holds no credentials, and whoever can put text in it can also read all of it, so its
  // compressed length gives nothing away.
  compression.send_gzipped(
    request,
    edit out,
    tags.revalidated(head).header("etag", version.etag()),
    add => {
      match form {
        :json => write_json(name, ring, add)
        :csv => write_csv(ring, add)
      }
    },
  )
}

// Its "nodes" can be pushed back as they are.
fn write_json<E>(name: Str, ring: Ring, add: fn([u8]) fails E) fails E {
  var encoder = json.Encoder.new()
  encoder.open_object()
  encoder.add_name("name")
  encoder.add_text(name)
  encoder.add_name("slots")
  encoder.add_int(ring.slots)
  encoder.add_name("nodes")
  encoder.open_list()
  for node in ring.nodes {
    encoder.open_object()
    encoder.add_name("name")
    encoder.add_text(node.name)
    encoder.add_name("mappings")
    encoder.open_list()
    for chunk in node.mappings.chunks(mappings_per_chunk) {
      for mapping in chunk { encoder.add_value(mapping, json.encode_to) }
      add(encoder.take_written())
    }

    encoder.close_list()
    encoder.close_object()
  }

  encoder.close_list()
  encoder.close_object()
  add(encoder.finish())
}

fn write_csv<E>(ring: Ring, add: fn([u8]) fails E) fails E {
  add("\u{feff}")  // Excel needs this mark to read the file as UTF-8.
  var sheet = spreadsheet.new()
  spreadsheet.write_row(edit sheet, [
    "node", "kind", "circuit", "direction", "from", "in_slot", "to", "out_slot",
  ])

  add(sheet.take_text())
  for at, node in ring.nodes {
    for chunk in node.mappings.chunks(mappings_per_chunk) {
      for mapping in chunk {
        Mapping { kind, circuit, direction, in_slot, out_slot } = mapping
        (from, received) = span_cells(ring.nodes[ring.behind(at, direction)].name, in_slot)
        (to, sent) = span_cells(ring.nodes[ring.ahead(at, direction)].name, out_slot)
        spreadsheet.write_row(edit sheet, [
          node.name,
          kind.name,
          circuit,
          direction.name,
          from,
          received,
          to,
          sent,
        ])
      }

      add(sheet.take_text())
    }
  }
}

// Both cells are empty if the mapping doesn't use that span.
fn span_cells(neighbour: Str, slot: Slot?) -> (Text, Text) {
  if slot is some(number) { (neighbour, "{number}") } else { ("", "") }
}
