// Releasing a circuit, and naming one in a query.
import csv
import server/scenarios { kill, start }
import ../main { with_server }
import ../samples { add, drop }
import ./calls {
  built, cells, entry, if_match, is_stale, map_of, order, push_all, release, stored_mappings,
  stored_maps, tag_of,
}
import ./setup { set_up_busy_metro, set_up_lookalikes, set_up_metro, undo_add }

with scenarios

test "a release removes a circuit's mappings, fed or not, and the rest keep their order" {
  with_server(() => {
    (admin, name) = (set_up_metro(), "101/T1 Köln")
    (first, last) = (drop("z", :east, 9), drop("101/t1 Köln", :east, 2))
    expect push_all(admin, [
      ("a", [add(name, :east, 1)]),
      ("b", [first, drop(name, :west, 5), last, drop(name, :east, 1)]),
      ("c", [last, first]),
      ("d", [drop(name, :east, 3)]),
    ]).status() == 204

    (export_tag, tag_of_c) = (tag_of(admin, "export"), tag_of(admin, "nodes/c"))
    expect release(admin, name).status() == 204
    expect stored_maps(admin)
      == [map_of([]), map_of([first, last]), map_of([last, first]), map_of([])]
    expect tag_of(admin, "export") != export_tag and tag_of(admin, "nodes/c") == tag_of_c
  })
}

test "a release makes room on a full span, and outlasts a crash" {
  with_server(() => {
    admin = set_up_busy_metro()
    (old_tag, tv) = (tag_of(admin, "export"), admin.get("/rings/metro/trace?circuit=tv").body)
    expect order(admin, [entry("y", "a", "b")]).status() == 201
    undo_add(admin, "bank-1")

    expect is_stale(release(if_match(admin, old_tag), "bank-1"))
    expect release(admin, "bank-1").status() == 204 and release(admin, "bank-1").status() == 404
    expect release(admin, "spare").status() == 204
    kill()
    start([])
    export = admin.get("/rings/metro/export")
    expect not export.contains("bank-1") and not export.contains("spare")
    expect admin.get("/rings/metro/trace?circuit=tv").body == tv
    expect built(order(admin, [entry("z", "a", "c", :east)])) == "east 2 2"
  })
}

test "an unescaped & in a circuit's name doesn't release or trace another circuit" {
  with_server(() => {
    (admin, _) = set_up_lookalikes()
    tag = tag_of(admin, "export")
    for query in ["circuit=AT&T", "circuit=AT&", "circuit=AT&dry_run=1"] {
      expect admin.delete("/rings/metro/circuits?{query}").status() == 400
      expect admin.get("/rings/metro/trace?{query}").status() == 400
      expect admin.get("/rings/metro/trace.csv?{query}").status() == 400
    }

    expect cells(admin, "circuits.csv").size == 4 and tag_of(admin, "export") == tag

    expect cells(admin, "trace.csv?circuit=A%2BB") == ["A+B|east|1|a|b|4"]
    expect cells(admin, "trace.csv?circuit=A+B") == ["A B|east|1|a|b|3"]
    expect admin.delete("/rings/metro/circuits?circuit=AT%26T").status() == 204
    expect admin.get("/rings/metro/trace?circuit=AT%26T").status() == 404
    expect admin.get("/rings/metro/trace?circuit=AT").int_at("hops.0.slot") == 1
  })
}

table QueryPiece | text: Str {
  ampersand      | "&"
  escaped        | "%26"
  equals         | "="
  semicolon      | ";"
  question_mark  | "?"
  letter         | "T"
  field          | "circuit"
}

type QueryPieces = List<QueryPiece> where it.size <= 4

test "a release or a trace goes by the whole of its query, or gets 400" (
  before: QueryPiece?,
  after: QueryPieces,
) {
  set_time_limit(120s)
  written = "AT" + after.map(piece => piece.text).join("")
  name = written.replace("%26", "&")
  query = (before.map(piece => "{piece.text}&") else "") + "circuit={written}"
  with_server(() => {
    admin = set_up_metro()

    // Wherever the name might be cut short, there's a circuit to be taken for it.
    names = List.filled_by(name.size, last => name[..last + 1])
    expect order(admin, names.map(it => entry(it, "a", "b"))).status() == 201
    trace = admin.get("/rings/metro/trace?{query}")
    sheet = admin.get("/rings/metro/trace.csv?{query}")
    released = admin.delete("/rings/metro/circuits?{query}")
    left = stored_mappings(admin, "a")
    if query.has('&') {
      expect [trace, sheet, released].all(reply => reply.status() == 400)
      expect left.size == names.size
    } else {
      expect trace.text_at("circuit") == name
      expect csv.rows(sheet.body, ',')[1][5] == "{names.size}"
      expect released.status() == 204
      expect left.map(it => it.circuit[..]) == names[..names.size - 1]
    }
  })
}
