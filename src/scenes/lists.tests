// The lists of circuits and of spans.
import gzip
import tasks
import server/scenarios
import ../main { with_server }
import ./calls { cells, entry, list_paths, order, revalidate, tag_of }
import ./setup { set_up_busy_metro, set_up_large_metro, set_up_metro, set_up_small_metro, undo_add }

with scenarios

test "the lists show which circuits are half built, and which spans are filling up" {
  with_server(() => {
    admin = set_up_busy_metro()
    expect admin.get("/rings/metro/circuits.csv").body
      == "\u{feff}circuit,direction,added_at,dropped_at,spans,unfed\r\n"
        + "bank-1,east,a,c,2,0\r\n"
        + "shop-back,east,d,a,1,0\r\n"
        + "shop-out,west,a,d,1,0\r\n"
        + "spare,,,,0,2\r\n"
        + "tv,east,a,d,3,0\r\n"
        + "x,west,a,c,2,0\r\n"
    expect admin.get("/rings/metro/spans.csv").body
      == "\u{feff}from,to,direction,carrying,held,free\r\n"
        + "a,b,east,2,1,0\r\nb,c,east,2,1,0\r\nc,d,east,1,0,2\r\nd,a,east,1,0,2\r\n"
        + "a,d,west,2,0,1\r\nb,a,west,0,0,3\r\nc,b,west,0,0,3\r\nd,c,west,1,0,2\r\n"

    circuits = admin.get("/rings/metro/circuits")
    expect circuits.int_at("circuits.size") == 6
    expect circuits.json_at("circuits.3") == `{"circuit":"spare","spans":0,"unfed":2}`
    expect circuits.json_at("circuits.4")
      == `{"circuit":"tv","direction":"east","added_at":"a","dropped_at":"d","spans":3,"unfed":0}`

    tag = tag_of(admin, "export")
    expect list_paths.all(
      path => tag_of(admin, path) == tag and revalidate(admin, path, tag) == 304
    )

    expect order(admin, [entry("y", "a", "b")]).status() == 201
    undo_add(admin, "bank-1")
    expect list_paths.all(path => revalidate(admin, path, tag) == 200)
    expect admin.get("/rings/metro/circuits").json_at("circuits.0")
      == `{"circuit":"bank-1","spans":0,"unfed":2}`
    expect admin.get("/rings/metro/spans").json_at("spans.0")
      == `{"from":"a","to":"b","direction":"east","carrying":1,"held":2,"free":0}`
  })
}

test "an empty ring has no circuits, and a list as CSV is a download" {
  with_server(() => {
    admin = set_up_metro()
    expect admin.get("/rings/metro/circuits").body == `{"circuits":[]}`
    expect cells(admin, "circuits.csv").is_empty()
    for list in ["circuits", "spans"] {
      sheet = admin.get("/rings/metro/{list}.csv")
      expect sheet.header("content-type") == "text/csv; charset=utf-8"
      expect sheet.header("content-disposition").contains("metro-{list}.csv")
    }
  })
}

test "a long list of circuits comes whole, and is compressed and cached as an export is" {
  with_server(() => {
    admin = set_up_large_metro()
    expect admin.get("/rings/metro/circuits").int_at("circuits.size") == 3_000
    expect cells(admin, "circuits.csv").size == 3_000
    for path in list_paths {
      plain = admin.get("/rings/metro/{path}")
      packed = admin.with_header("accept-encoding", "gzip").get("/rings/metro/{path}")
      expect gzip.decompress(packed.bytes(), plain.bytes().size, :gzip) == plain.bytes()
      expect packed.header("cache-control") == "private, no-cache"
    }
  })
}

test "a list during an order shows the ring before it or after it, with that moment's tag" {
  with_server(() => {
    (admin, path) = (set_up_small_metro(), "/rings/metro/{list_paths[each(0..4)]}")
    before = admin.get(path)
    replies = simulate(only: [], () => tasks.map_index(2, i => {
      if i == 0 {
        order(admin, [entry("x", "a", "c"), entry("y", "d", "c")])
      } else {
        admin.get(path)
      }
    }))

    during = replies[1]
    expect [before, admin.get(path)].any(whole => {
      whole.body == during.body and whole.header("etag") == during.header("etag")
    })
  })
}
