// What a trace and an export hold, as JSON and as CSV.
import gzip
import tasks
import server/scenarios
import ../main { with_server }
import ../ring { Mapping }
import ../samples { add, drop, through }
import ./calls { a_to_c, maps_of, push, push_all }
import ./setup { set_up_metro }

with scenarios

test "a circuit is traced as JSON and as CSV" {
  with_server(() => {
    admin = set_up_metro()
    expect push_all(admin, a_to_c("101/T1 Köln", 7)).status() == 204

    query = "circuit=101%2FT1%20K%C3%B6ln"
    expect admin.get("/rings/metro/trace?{query}").body
      == `{"circuit":"101/T1 Köln","direction":"east","added_at":"a","dropped_at":"c",`
        + `"hops":[{"from":"a","to":"b","slot":1},{"from":"b","to":"c","slot":7}]}`

    sheet = admin.get("/rings/metro/trace.csv?{query}")
    expect sheet.header("content-disposition").contains("metro-trace.csv")
    expect sheet.body
      == "\u{feff}circuit,direction,hop,from,to,slot\r\n"
        + "101/T1 Köln,east,1,a,b,1\r\n"
        + "101/T1 Köln,east,2,b,c,7\r\n"
  })
}

test "a circuit has no trace until it's added" {
  with_server(() => {
    admin = set_up_metro()
    expect push_all(admin, a_to_c("x", 7)[1..]).status() == 204
    expect admin.get("/rings/metro/trace?circuit=x").status() == 404
    expect admin.get("/rings/other/trace.csv?circuit=x").status() == 404
    expect admin.get("/rings/metro/trace").status() == 400
  })
}

test "an export has every node in order, as JSON and as CSV" {
  with_server(() => {
    admin = set_up_metro()
    maps = a_to_c("x", 7) + [("d", [])]
    expect push_all(admin, maps).status() == 204
    expect admin.get("/rings/metro/export").body
      == `{"name":"metro","slots":63,` + maps_of(maps)[1..]

    expect push(admin, "d", [drop("y", :west, 63)]).status() == 204
    sheet = admin.get("/rings/metro/export.csv")
    expect sheet.header("content-type") == "text/csv; charset=utf-8"
    expect sheet.header("content-disposition").contains("metro.csv")
    expect sheet.body
      == "\u{feff}node,kind,circuit,direction,from,in_slot,to,out_slot\r\n"
        + "a,add,x,east,,,b,1\r\n"
        + "b,through,x,east,a,1,c,7\r\n"
        + "c,drop,x,east,b,7,,\r\n"
        + "d,drop,y,west,a,63,,\r\n"

    expect admin.get("/rings/other/export").status() == 404
  })
}

test "a westward circuit's CSV names the right neighbours, past the end of the list too" {
  with_server(() => {
    admin = set_up_metro()
    expect push_all(admin, [
      ("b", [add("w", :west, 3), drop("e", :east, 6)]),
      ("a", [through("w", :west, 3, 9), through("e", :east, 4, 6)]),
      ("d", [through("w", :west, 9, 5), add("e", :east, 4)]),
      ("c", [drop("w", :west, 5)]),
    ]).status() == 204

    expect admin.get("/rings/metro/export.csv").body
      == "\u{feff}node,kind,circuit,direction,from,in_slot,to,out_slot\r\n"
        + "a,through,w,west,b,3,d,9\r\n"
        + "a,through,e,east,d,4,b,6\r\n"
        + "b,add,w,west,,,a,3\r\n"
        + "b,drop,e,east,a,6,,\r\n"
        + "c,drop,w,west,d,5,,\r\n"
        + "d,through,w,west,a,9,c,5\r\n"
        + "d,add,e,east,,,a,4\r\n"

    expect admin.get("/rings/metro/trace.csv?circuit=w").body
      == "\u{feff}circuit,direction,hop,from,to,slot\r\n"
        + "w,west,1,b,a,3\r\n"
        + "w,west,2,a,d,9\r\n"
        + "w,west,3,d,c,5\r\n"
  })
}

test "exports and long traces are compressed for a client that asks" {
  with_server(() => {
    names = List.filled_by(60, at => "node-number-{at}")
    admin = set_up_metro(names)

    var maps: List<(Str, List<Mapping>)> = [(names[0], [add("x", :east, 1)])]
    for at in 1..59 { maps.push((names[at], [through("x", :east, at, at + 1)])) }
    maps.push((names[59], [drop("x", :east, 59)]))
    expect push_all(admin, maps).status() == 204

    for path in [
      "export", "export.csv", "trace?circuit=x", "trace.csv?circuit=x", "spans", "spans.csv",
    ] {
      plain = admin.get("/rings/metro/{path}").bytes()
      packed = admin.with_header("accept-encoding", "gzip").get("/rings/metro/{path}")
      expect packed.header("content-encoding") == "gzip" and packed.bytes().size < plain.size / 2
      expect gzip.decompress(packed.bytes(), plain.size, :gzip) == plain
    }
  })
}

test "an export during a push shows the ring before it or after it" {
  with_server(() => {
    admin = set_up_metro()
    expect push_all(admin, a_to_c("x", 7)).status() == 204
    before = admin.get("/rings/metro/export")
    replies = simulate(only: [], () => tasks.map_index(2, i => {
      if i == 0 { push_all(admin, a_to_c("y", 8)) } else { admin.get("/rings/metro/export") }
    }))

    during = replies[1]
    expect [before, admin.get("/rings/metro/export")].any(whole => {
      whole.body == during.body and whole.header("etag") == during.header("etag")
    })
  })
}
