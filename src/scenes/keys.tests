// What a ring's key may do, who makes one, and when it ends.
import tasks
import server/scenarios { anonymous, as_user, wait }
import ../main { with_server }
import ./calls {
  a_to_c, built, entry, list_paths, map_of, maps_of, order, push, push_all, release, request_key,
  stored_maps,
}
import ./setup { create_ring, hire, log_in, metro, new_script, set_up_busy_metro, set_up_metro }

with scenarios

test "a key reads and pushes to its own ring, and does nothing else" {
  with_server(() => {
    admin = set_up_metro()
    create_ring(admin, "rural")
    (script, _) = new_script(admin, "metro")
    expect push_all(script, a_to_c("x", 7)).status() == 204
      and push(script, "d", []).status() == 204
    for path in ["nodes/a", "export", "export.csv", "trace?circuit=x", "trace.csv?circuit=x"] {
      expect script.get("/rings/metro/{path}").status() == 200
      expect script.get("/rings/rural/{path}").status() == 403
      expect anonymous().get("/rings/metro/{path}").status() == 401
    }

    expect script.put("/rings/rural/nodes/a", map_of([])).status() == 403
    expect script.patch("/rings/rural/nodes", maps_of([])).status() == 403
    expect push(anonymous(), "d", []).status() == 401 and push_all(anonymous(), []).status() == 401
    for path in ["/rings", "/rings/metro/keys", "/people"] {
      expect script.get(path).status() == 401
    }

    expect script.delete("/rings/metro").status() == 401
    expect request_key(script, "metro").status() == 401
  })
}

test "a key orders, releases and lists circuits only on its own ring" {
  with_server(() => {
    admin = set_up_busy_metro()
    create_ring(admin, "rural")
    ((script, _), (outsider, _)) = (new_script(admin, "metro"), new_script(admin, "rural"))
    expect release(script, "bank-1").status() == 204

    z = entry("z", "a", "c", :east)
    expect order(outsider, [z]).status() == 403 and release(outsider, "tv").status() == 403
    for path in list_paths {
      expect outsider.get("/rings/metro/{path}").status() == 403
      expect script.get("/rings/metro/{path}").status() == 200
      expect admin.get("/rings/other/{path}").status() == 404
    }

    expect built(order(script, [z])) == "east 2 2"
  })
}

test "a key doesn't open a ring whose name is only like its own" {
  with_server(() => {
    admin = set_up_metro()
    (script, _) = new_script(admin, "metro")
    for ring in ["metro2", "metr", "Metro", "metro."] {
      create_ring(admin, ring)
      expect script.get("/rings/{ring}/export").status() == 403
      expect script.put("/rings/{ring}/nodes/a", map_of([])).status() == 403
    }
  })
}

test "a key takes a planner, their password and a ring, and is shown once" {
  with_server(() => {
    admin = set_up_metro()
    (engineer, _) = hire(admin, "eve", "engineer")
    expect request_key(engineer, "metro").status() == 403
    expect request_key(admin, "rural").status() == 404
    expect admin.get("/rings/rural/keys").status() == 404
    expect admin.post("/rings/metro/keys", `{"label":"a","password":"a wrong guess"}`).status()
      == 403

    made = request_key(admin, "metro")
    listed = admin.get("/rings/metro/keys")
    expect listed.int_at("keys.size") == 1 and not listed.contains(made.text_at("key"))
    expect engineer.delete("/rings/metro/keys/{made.text_at("id")}").status() == 403
  })
}

test "a ring has at most 1,000 keys" {
  set_time_limit(120s)
  with_server(() => {
    admin = set_up_metro()
    for _ in 0..1_000 {
      expect request_key(admin, "metro").status() == 201
      wait(1m)  // Passwords can only be tried so often.
    }

    expect request_key(admin, "metro").status() == 409
    expect admin.get("/rings/metro/keys").int_at("keys.size") == 1_000
  })
}

test "a key ends when it's revoked, its maker is removed or its ring is deleted" {
  with_server(() => {
    admin = set_up_metro()
    (planner, planner_id) = hire(admin, "pat", "planner")
    ((first, first_id), (second, _)) = (new_script(planner, "metro"), new_script(planner, "metro"))
    (third, _) = new_script(admin, "metro")
    scripts = [first, second, third]

    expect admin.delete("/rings/metro/keys/{first_id}").status() == 204
    expect scripts.map(script => push(script, "a", []).status()) == [401, 204, 204]

    expect admin.delete("/people/{planner_id}").status() == 204
    expect scripts.map(script => push(script, "a", []).status()) == [401, 401, 204]

    expect admin.delete("/rings/metro").status() == 204
    create_ring(admin, "metro")
    expect scripts.map(script => push(script, "a", []).status()) == [401, 401, 401]
  })
}

test "a key outlasts its maker's password and session, and only its own ring revokes it" {
  with_server(() => {
    admin = set_up_metro()
    create_ring(admin, "rural")
    (planner, _) = hire(admin, "pat", "planner")
    (script, id) = new_script(planner, "metro")

    change = `{"old_password":"pat password","new_password":"known only to him"}`
    renewed = as_user("pat").with_login(planner.post("/me/password", change))
    expect renewed.post("/logout", "").status() == 204
    expect renewed.get("/rings/metro/export").status() == 401

    expect admin.delete("/rings/rural/keys/{id}").status() == 404
    expect admin.delete("/rings/rural").status() == 204
    expect push(script, "a", []).status() == 204
  })
}

test "someone who is removed loses their keys to every ring" {
  with_server(() => {
    admin = log_in("root")
    (planner, id) = hire(admin, "pat", "planner")
    rings = ["metro", "rural", "urban"]
    for ring in rings { create_ring(planner, ring) }

    scripts = rings.map(ring => new_script(planner, ring).0)

    expect admin.delete("/people/{id}").status() == 204
    for at, script in scripts {
      expect script.get("/rings/{rings[at]}/export").status() == 401
    }
  })
}

test "a push that's still arriving when its key ends changes nothing" {
  with_server(() => {
    admin = set_up_metro()
    (script, id) = new_script(admin, "metro")
    is_revoked = each(true, false)
    statuses = tasks.map_index(2, i => {
      if i == 0 {
        return push_all(script.with_slow_body(20s), a_to_c("x", 7)).status()
      }

      wait(10s)
      if is_revoked { return admin.delete("/rings/metro/keys/{id}").status() }
      status = admin.delete("/rings/metro").status()
      create_ring(admin, "metro")
      status
    })

    expect statuses == [401, 204]
    expect stored_maps(admin) == List.filled(4, map_of([]))
  })
}

test "a key that's being made doesn't outlast its maker or its ring" {
  with_server(() => {
    admin = set_up_metro()
    (planner, id) = hire(admin, "pat", "planner")
    path = each("/people/{id}", "/rings/metro")
    replies = simulate(only: [], () => tasks.map_index(2, i => {
      if i == 0 { request_key(planner, "metro") } else { admin.delete(path) }
    }))

    expect replies[1].status() == 204
    _ = admin.post("/rings", metro)
    expect admin.get("/rings/metro/keys").int_at("keys.size") == 0
  })
}
