// Creating, listing and deleting rings.
import tasks
import server/scenarios { anonymous, kill, start }
import ../main { with_server }
import ../samples { drop }
import ./calls { a_to_c, if_none_match, map_of, push, push_all, ring_json, tag_of }
import ./setup { create_ring, log_in, metro, set_up_metro }

with scenarios

test "a ring is created once, and survives a crash" {
  with_server(() => {
    admin = log_in("root")
    expect anonymous().post("/rings", metro).status() == 401
    expect admin.post("/rings", metro).body == metro

    kill()
    start([])
    expect admin.post("/rings", metro).status() == 409
  })
}

test "a ring needs a plain name, two different nodes and a slot" {
  with_server(() => {
    body = each(
      `{"name":"..","nodes":["a","b"],"slots":1}`,
      `{"name":"r","nodes":["a"],"slots":1}`,
      `{"name":"r","nodes":["a","b","a"],"slots":1}`,
      `{"name":"r","nodes":["a","b/c"],"slots":1}`,
      `{"name":"r","nodes":["a",""],"slots":1}`,
      `{"name":"r","nodes":["a","b"],"slots":0}`,
      `{"name":"r","nodes":["a","b"],"slots":65536}`,
    )

    expect log_in("root").post("/rings", body).status() == 400
  })
}

test "a ring has 2 to 256 nodes, and 1 to 65,535 slots" {
  with_server(() => {
    admin = log_in("root")
    for (nodes, slots, status) in [
      (1, 1, 400),
      (2, 1, 201),
      (256, 65_535, 201),
      (257, 1, 400),
      (2, 65_536, 400),
    ] {
      // With the longest names, so that the largest ring is known to fit in a request.
      names = List.filled_by(nodes, at => at.zero_pad(64))
      name = "{nodes}-{slots}"
      expect admin.post("/rings", ring_json(name, names, slots)).status() == status
      expect admin.get("/rings/{name}/export").status() == if status == 201 { 200 } else { 404 }
    }
  })
}

test "a ring's or a node's name is 1 to 64 plain characters, and case matters" {
  with_server(() => {
    admin = log_in("root")
    longest = "n".repeat(64)
    for name in ["n", "N", "7", "n.-_9", longest[..]] {
      expect admin.post("/rings", ring_json(name, [name, "a", "A"], 1)).status() == 201
      expect admin.put("/rings/{name}/nodes/{name}", map_of([])).status() == 204
    }

    for name in ["", "{longest}n"[..], ".n", "-n", "_n", "n n", "n/n", "n\n", "nö"] {
      expect admin.post("/rings", ring_json(name, ["a", "b"], 1)).status() == 400
      expect admin.post("/rings", ring_json("new", ["a", name], 1)).status() == 400
    }

    expect admin.get("/rings").int_at("rings.size") == 5
  })
}

test "rings are listed in pages" {
  with_server(() => {
    admin = set_up_metro()
    expect admin.get("/rings").body == `{"rings":[` + metro + "]}"
    for number in 0..100 {
      _ = admin.post("/rings", metro.replace("metro", "access-{number}"))
    }

    first = admin.get("/rings")
    expect first.int_at("rings.size") == 100
    expect admin.get("/rings?from={first.text_at("next")}").body == `{"rings":[` + metro + "]}"
  })
}

test "only an empty ring is deleted, and a new one of its name starts afresh" {
  with_server(() => {
    admin = set_up_metro()
    holder = if_none_match(admin, tag_of(admin, "export"))
    expect push(admin, "b", [drop("x", :east, 1)]).status() == 204
    expect admin.delete("/rings/metro").text_at("error") == "not_empty"

    expect push(admin, "b", []).status() == 204
    expect admin.delete("/rings/metro").status() == 204
    expect admin.delete("/rings/metro").status() == 404

    create_ring(admin, "metro", slots: 12)
    expect holder.get("/rings/metro/export").int_at("slots") == 12
  })
}

test "a push and a deletion at once don't both succeed" {
  with_server(() => {
    admin = set_up_metro()
    statuses = simulate(only: [], () => tasks.map_index(2, i => {
      if i == 0 {
        push_all(admin, a_to_c("x", 7)).status()
      } else {
        admin.delete("/rings/metro").status()
      }
    }))

    expect statuses == [204, 409] or statuses == [404, 204]
    expect (admin.get("/rings/metro/trace?circuit=x").status() == 200) == (statuses[0] == 204)
  })
}
