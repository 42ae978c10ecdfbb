// What the routes that send a whole ring share: its tag, 304 and gzip. A download is written as the
// client reads it, so a slow link holds a few buffers and the ring's shared mappings, and not a
// copy of the whole text.
import csv
import error
import server/compression
import server/http { Request, Stream, Version }
import server/sheets
import ./ring { Ring }
import ./room/admission
import ./room/register { Download }
import ./spreadsheet
import ./state { database }
import ./tags

pub type Form = json | csv

pub const rows_per_chunk = 1_000

// A ring as it was at one moment, and its tag then.
pub data Snapshot { ring: Ring, version: Version, download: Download }

// Calls `reply`, unless the request's conditions leave nothing to send, or there's no room.
pub fn with_snapshot(
  edit out: Stream,
  request: Request,
  name: Str,
  reply: fn(edit Stream, Snapshot) fails error.Error,
) {
  register.with_id(id => {
    // One read, so that the version and all of the maps are from the same moment.
    snapshot = database.read(request, state => {
      (tag, ring) = (state.head(name).version, state.ring(name))
      Snapshot { download: Download(id, name, tag, ring), version: tags.of_export(tag), ring }
    })

    if tags.instead_of_download(request, snapshot.version) is some(empty) { return out.send(empty) }
    admission.admit(snapshot.download)
    reply(edit out, snapshot)
  })
}

// Sends what `fill` adds. As CSV, it's saved under `file_name`.
pub fn send(
  edit out: Stream,
  request: Request,
  version: Version,
  form: Form,
  file_name: Str,
  fill: fn(fn([u8]) fails error.Error) fails error.Error,
) {
  head = match form {
    :json => http.json(200, "")
    :csv => http.bytes(200, sheets.content_type, []).as_attachment("{file_name}.csv")
  }

  // A ring holds no credentials, and whoever can put text in it can also read all of it, so the
  // compressed length gives nothing away.
  compression.send_gzipped(request, edit out, tags.tagged(head, version), fill)
}

// Adds a CSV file's heading, and returns the writer for its rows.
pub fn begin_sheet<E>(columns: [Text], add: fn([u8]) fails E) -> csv.Writer fails E {
  add("\u{feff}")  // Excel needs this mark to read the file as UTF-8.
  var sheet = spreadsheet.new()
  spreadsheet.write_row(edit sheet, columns)
  add(sheet.take_text())
  sheet
}
