// The routes that list a ring's circuits and its spans.
import json
import server/http { Request, Stream }
import server/verbs { Verbs }
import ./access { OnRing }
import ./downloads { Form, Snapshot, rows_per_chunk }
import ./inventory { SpanRow, Tally }
import ./ring { Ring }
import ./room/admission
import ./room/turns
import ./spreadsheet

// A list goes through the whole ring, and may sort a million names, before it sends anything.
const whole_ring = http.Options { memory: 1 << 30 }

pub fn add_routes(edit router: http.Router<Text>) {
  router.with(whole_ring, group => {
    group.stream("GET /rings/:ring/circuits", circuits_as_json)
    group.stream("GET /rings/:ring/circuits.csv", circuits_as_csv)
    group.stream("GET /rings/:ring/spans", spans_as_json)
    group.stream("GET /rings/:ring/spans.csv", spans_as_csv)
  })
}

fn circuits_as_json(user: OnRing, edit out: Stream, request: Request) {
  send_circuits(edit out, request, user.ring, :json)
}

fn circuits_as_csv(user: OnRing, edit out: Stream, request: Request) {
  send_circuits(edit out, request, user.ring, :csv)
}

fn spans_as_json(user: OnRing, edit out: Stream, request: Request) {
  send_spans(edit out, request, user.ring, :json)
}

fn spans_as_csv(user: OnRing, edit out: Stream, request: Request) {
  send_spans(edit out, request, user.ring, :csv)
}

fn send_circuits(edit out: Stream, request: Request, name: Str, form: Form) {
  downloads.with_snapshot(edit out, request, name, (stream, snapshot) => {
    Snapshot { ring, version, download } = snapshot
    tallies = turns.for_counting(download, () => request.compute(() => inventory.circuits(ring)))

    // The tallies are kept until the download ends, and their number wasn't known when it was
    // first admitted.
    admission.admit(download, more_bytes: tallies.size * inventory.bytes_per_tally)
    downloads.send(edit stream, request, version, form, "{name}-circuits", add => match form {
      :json => write_circuits_json(ring, tallies, add)
      :csv => write_circuits_csv(ring, tallies, add)
    })
  })
}

fn write_circuits_json<E>(ring: Ring, tallies: [Tally], add: fn([u8]) fails E) fails E {
  var encoder = json.Encoder.new()
  encoder.open_object()
  encoder.add_name("circuits")
  encoder.open_list()
  for chunk in tallies.chunks(rows_per_chunk) {
    for tally in chunk { encoder.add_value(tally.row(ring), json.encode_to) }
    add(encoder.take_written())
  }

  encoder.close_list()
  encoder.close_object()
  add(encoder.finish())
}

fn write_circuits_csv<E>(ring: Ring, tallies: [Tally], add: fn([u8]) fails E) fails E {
  columns: List<Text> = ["circuit", "direction", "added_at", "dropped_at", "spans", "unfed"]
  var sheet = downloads.begin_sheet(columns, add)
  for chunk in tallies.chunks(rows_per_chunk) {
    for tally in chunk {
      row = tally.row(ring)
      spreadsheet.write_row(edit sheet, [
        row.circuit,
        row.direction?.name else "",
        row.added_at else "",
        row.dropped_at else "",
        "{row.spans}",
        "{row.unfed}",
      ])
    }

    add(sheet.take_text())
  }
}

// There are at most 512 spans, so they aren't sent in chunks.
fn send_spans(edit out: Stream, request: Request, name: Str, form: Form) {
  downloads.with_snapshot(edit out, request, name, (stream, snapshot) => {
    Snapshot { ring, version, download } = snapshot
    rows = turns.for_counting(download, () => request.compute(() => inventory.spans(ring)))
    downloads.send(edit stream, request, version, form, "{name}-spans", add => match form {
      :json => add(json.object().put("spans", rows).finish())
      :csv => write_spans_csv(rows, add)
    })
  })
}

fn write_spans_csv<E>(rows: [SpanRow], add: fn([u8]) fails E) fails E {
  var sheet = downloads.begin_sheet(["from", "to", "direction", "carrying", "held", "free"], add)
  for row in rows {
    spreadsheet.write_row(edit sheet, [
      row.from,
      row.to,
      row.direction.name,
      "{row.carrying}",
      "{row.held}",
      "{row.free}",
    ])
  }

  add(sheet.take_text())
}
