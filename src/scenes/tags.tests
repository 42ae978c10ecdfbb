// When a tag changes, and what it saves a reader. conditions.tests has the writes that send one.
import gzip
import server/scenarios { anonymous }
import ../main { with_server }
import ../samples { add, drop }
import ./calls { if_match, if_none_match, map_of, maps_of, push, revalidate, tag_of }
import ./setup { both_drops, set_up_drops, set_up_large_metro, set_up_metro, with_unchanged_ring }

with scenarios

test "an export isn't sent again until the ring changes" {
  with_server(() => {
    admin = set_up_metro()
    path = each("export", "export.csv")
    tag = tag_of(admin, path)
    expect revalidate(admin, path, tag) == 304

    expect push(admin, "a", [add("x", :east, 1)]).status() == 409
    expect revalidate(admin, path, tag) == 304

    expect push(admin, "b", [drop("x", :east, 1)]).status() == 204
    expect revalidate(admin, path, tag) == 200
  })
}

test "a push that changes nothing doesn't make anyone download the ring again" {
  with_server(() => {
    admin = set_up_drops()
    (tag, nodes) = (tag_of(admin, "export"), admin.get("/rings/metro/export").json_at("nodes"))
    for (method, path, body) in [
      ("PUT", "nodes/b", map_of(both_drops())),
      ("PATCH", "nodes", `{"nodes":` + nodes + "}"),
      ("PATCH", "nodes", maps_of([])),
      ("PUT", "nodes/c", map_of([])),  // It has never had a map.
    ] {
      expect admin.call(method, "/rings/metro/{path}", body).status() == 204
      expect revalidate(admin, "export", tag) == 304 and revalidate(admin, "export.csv", tag) == 304
    }

    expect push(admin, "b", both_drops().reversed()).status() == 204
    expect revalidate(admin, "export", tag) == 200 and revalidate(admin, "export.csv", tag) == 200
  })
}

const tagged_paths: List<Text> = ["export", "circuits", "spans.csv", "nodes/a"]

test "a read's If-None-Match may list several tags, or leave out the W/" {
  with_unchanged_ring(
    admin => for path in tagged_paths {
      tag = tag_of(admin, path)
      expect revalidate(admin, path, `W/"old", ` + tag) == 304
      expect revalidate(admin, path, tag.trim_prefix("W/")) == 304
    }
  )
}

test "a download with a tag in If-Match gets 412, but a map is sent all the same" {
  with_unchanged_ring(
    admin => for path in tagged_paths {
      expect if_match(admin, "*").get("/rings/metro/{path}").status() == 200
      for tag in [`W/"old"`, tag_of(admin, path)[..]] {
        reply = if_match(admin, tag).get("/rings/metro/{path}")
        if path == "nodes/a" {
          expect reply.status() == 200 and reply.body == map_of([add("ops;@hq", :east, 1)])
        } else {
          expect reply.status() == 412 and reply.body == ""
        }
      }
    }
  )
}

test "no shared cache may keep an export or a map, and a client has to ask before it reuses one" {
  with_server(() => {
    path = each("export", "export.csv", "nodes/a")

    // A short map is never compressed, so it wouldn't vary.
    admin = if path.contains("nodes") { set_up_large_metro() } else { set_up_metro() }
    tag = tag_of(admin, path)
    for client in [admin, if_none_match(admin, tag)] {
      reply = client.get("/rings/metro/{path}")
      expect reply.header("cache-control") == "private, no-cache"
      expect reply.header("vary").lower_ascii().contains("accept-encoding")
    }

    // Knowing the ETag is no way in.
    expect revalidate(anonymous(), path, tag) == 401
  })
}

test "a long map is compressed, and the tag that comes with it lets a push through" {
  with_server(() => {
    admin = set_up_large_metro()
    plain = admin.get("/rings/metro/nodes/a")
    packed = admin.with_header("accept-encoding", "gzip").get("/rings/metro/nodes/a")
    expect gzip.decompress(packed.bytes(), plain.bytes().size, :gzip) == plain.bytes()
    expect packed.header("etag") == plain.header("etag")
    expect push(if_match(admin, packed.header("etag")), "a", []).status() == 204
  })
}
