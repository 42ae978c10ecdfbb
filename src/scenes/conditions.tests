// Writes that have If-Match or If-None-Match.
import tasks
import server/scenarios { kill, start }
import ../main { with_server }
import ../ring { Mapping }
import ../samples { add, drop }
import ./calls {
  entry, if_match, if_none_match, is_stale, map_of, maps_of, order, order_of, push, push_all,
  release, revalidate, tag_of,
}
import ./setup {
  both_adds, create_ring, log_in, lookalikes, new_script, set_up_drops, set_up_lookalikes,
  set_up_small_metro,
}

with scenarios

test "of two engineers who read one map, the second has to read it again" {
  with_server(() => {
    admin = set_up_drops()
    empty = admin.get("/rings/metro/nodes/a")
    expect empty.body == map_of([])
    t0 = empty.header("etag")

    first = push(if_match(admin, t0), "a", [add("bank-1", :east, 1)])
    t1 = first.header("etag")
    expect first.status() == 204 and t1 != t0
    expect is_stale(push(if_match(admin, t0), "a", [add("shop-2", :east, 2)]))
    expect admin.get("/rings/metro/trace?circuit=bank-1").json_at("hops")
      == `[{"from":"a","to":"b","slot":1}]`

    second = push(if_match(admin, t1), "a", both_adds())
    t2 = second.header("etag")
    expect second.status() == 204 and t2 != t1 and t2 != t0

    expect push(admin, "c", [drop("spare-3", :east, 3)]).status() == 204
    kill()
    start([])
    expect tag_of(admin, "nodes/a") == t2
    expect revalidate(admin, "nodes/a", t2) == 304 and revalidate(admin, "nodes/a", t1) == 200
  })
}

test "a push whose If-Match matches nothing doesn't take a live circuit down" {
  with_server(() => {
    admin = set_up_drops()
    expect push(admin, "a", [add("bank-1", :east, 1)]).status() == 204
    late = if_match(admin, each(`"nothing"`, `W/"nothing"`, "nothing", `"*"`, `"a,*,b"`, " ", "ö"))
    expect is_stale(push(late, "a", [add("shop-2", :east, 2)]))
    expect is_stale(push_all(late, [("a", [add("shop-2", :east, 2)])]))
    expect admin.get("/rings/metro/trace?circuit=bank-1").status() == 200
  })
}

test "a push of several nodes needs the export's current tag, just as it was given" {
  with_server(() => {
    admin = set_up_drops()
    expect push_all(admin, [("a", both_adds()), ("c", [drop("spare-3", :east, 3)])]).status() == 204
    (old_tag, tag_of_b) = (tag_of(admin, "export"), tag_of(admin, "nodes/b"))
    expect push(admin, "c", []).status() == 204

    fresh = tag_of(admin, "export")
    for tag in [old_tag, fresh.trim_prefix("W/"), "{old_tag}, {fresh}", tag_of(admin, "nodes/a")] {
      expect is_stale(push_all(if_match(admin, tag), [("a", [])]))
      expect is_stale(push_all(if_match(admin, tag), []))
    }

    for circuit in ["bank-1", "shop-2"] {
      expect admin.get("/rings/metro/trace?circuit={circuit}").status() == 200
    }

    expect push_all(if_match(admin, fresh), [("a", [])]).status() == 204
    expect admin.get("/rings/metro/nodes/a").body == map_of([])
    expect tag_of(admin, "nodes/b") == tag_of_b
  })
}

test "of twenty pushes at once with one tag, exactly one is accepted" {
  set_time_limit(120s)
  with_server(() => {
    admin = set_up_drops()

    // These use the node's tag and the export's, so pushes of both kinds also race each other.
    puts = each(20, 10, 0)
    (putter, patcher) =
      (if_match(admin, tag_of(admin, "nodes/c")), if_match(admin, tag_of(admin, "export")))
    replies = simulate(only: [], () => tasks.map_index(20, i => {
      map: List<Mapping> = [drop("x{i}", :east, 3)]
      if i < puts { push(putter, "c", map) } else { push_all(patcher, [("c", map)]) }
    }))

    expect replies.count(is_stale) == 19
    winner = replies.find_where(reply => reply.status() == 204) else panic("none was accepted")
    expect admin.get("/rings/metro/nodes/c").body == map_of([drop("x{winner}", :east, 3)])
  })
}

test "deleting a ring takes the export's tag, with 412 after 404 and before 409" {
  with_server(() => {
    (admin, empty_tag) = set_up_lookalikes()
    ((script, _), late) = (new_script(admin, "metro"), if_match(admin, empty_tag))
    expect late.delete("/rings/other").status() == 404
    expect is_stale(late.delete("/rings/metro"))
    expect if_match(admin, tag_of(admin, "export")).delete("/rings/metro").status() == 409

    for name in lookalikes { expect release(admin, name).status() == 204 }
    expect is_stale(late.delete("/rings/metro"))
    expect script.get("/rings/metro/export").status() == 200

    current = if_match(admin, each(tag_of(admin, "export"), "*"))
    expect current.delete("/rings/metro").status() == 204
    expect current.delete("/rings/metro").status() == 404
  })
}

test "a ring isn't deleted by a tag that a push at the same time has made stale" {
  with_server(() => {
    admin = set_up_small_metro()
    holder = if_match(admin, tag_of(admin, "export"))
    statuses = simulate(only: [], () => tasks.map_index(2, i => {
      if i == 0 { push(admin, "b", []).status() } else { holder.delete("/rings/metro").status() }
    }))

    expect statuses == [204, 409] or statuses == [204, 412]
  })
}

test "a write with If-None-Match gets 400, and doesn't take a live circuit down" {
  with_server(() => {
    (admin, _) = set_up_lookalikes()
    create_ring(admin, "rural")
    tag = tag_of(admin, "export")
    careful = if_none_match(admin, each("*", tag[..], `"other"`, " ", "ö"))
    for client in [careful, if_match(careful, tag), if_match(careful, `W/"old"`)] {
      expect push(client, "a", []).status() == 400
      expect push_all(client, [("a", [])]).status() == 400
      expect order(client, [entry("new", "c", "d")]).status() == 400
      expect release(client, "AT").status() == 400
      for ring in ["metro", "rural", "other"] {
        expect client.delete("/rings/{ring}").status() == 400
      }
    }

    expect revalidate(admin, "export", tag) == 304
    expect admin.get("/rings").int_at("rings.size") == 2
  })
}

// It finds each route by itself, so one that's added later has to be listed here.
test "a write to a ring goes ahead only if every condition that it has is met" {
  with_server(() => {
    admin = log_in("root")
    for number, (method, pattern) in scenarios.served_routes() {
      if method == "GET" or not pattern.contains(":ring") or pattern.contains("/keys") { continue }
      (path, body, success) = match "{method} {pattern}" {
        "PUT /rings/:ring/nodes/:node" => ("/nodes/b", map_of([]), 204)
        "PATCH /rings/:ring/nodes" => ("/nodes", maps_of([("b", [])]), 204)
        "POST /rings/:ring/circuits" => ("/circuits", order_of([entry("y", "c", "d")]), 201)
        "DELETE /rings/:ring/circuits" => ("/circuits?circuit=x", Text(), 204)
        "DELETE /rings/:ring" => ("", Text(), 204)
        else => panic("give this route a request that it accepts")
      }

      ring = "/rings/r{number}"
      create_ring(admin, "r{number}", slots: 3)
      tagged = ring + if method == "PUT" { path } else { "/export" }
      expect admin.put("{ring}/nodes/b", map_of([drop("old", :east, 1)])).status() == 204
      old_tag = admin.get(tagged).header("etag")
      kept: List<Mapping> = if path == "" { [] } else { [drop("x", :east, 1)] }
      expect admin.put("{ring}/nodes/b", map_of(kept)).status() == 204
      tag = admin.get(tagged).header("etag")

      for client in [admin, if_match(admin, "*"), if_match(admin, tag), if_match(admin, old_tag)] {
        for unless in ["*", tag[..], old_tag[..]] {
          careful = if_none_match(client, unless)
          expect careful.call(method, ring + path, body).status() == 400
        }
      }

      expect is_stale(if_match(admin, old_tag).call(method, ring + path, body))
      expect admin.get(tagged).header("etag") == tag
      expect if_match(admin, tag).call(method, ring + path, body).status() == success
    }
  })
}
