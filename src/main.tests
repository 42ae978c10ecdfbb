// A scene runs the real server on a simulated network, disk and clock. Those here try every route,
// including any that's added later. The others are in scenes/, by subject.
import json
import server/access_test { Customer }
import server/request_search
import server/scenarios { anonymous }
import server/two_worlds
import ./ring { Mapping }
import ./samples { drop }
import ./scenes/calls { a_to_c, entry, map_of, maps_of, order_of, push_all }
import ./scenes/setup { create_ring, hire, log_in, metro, new_script }

with scenarios

pub fn with_server(scenario: fn()) {
  scenarios.run(main, settings: ["ADMIN_NAME=root", "ADMIN_PASSWORD=root password"], scenario)
}

test "a guest or another ring's key can't tell what a ring holds, or that it exists" {
  hides_ring = each(true, false)
  two_worlds.run(with_server, worlds => {
    admin = log_in("root")
    create_ring(admin, "rural")
    (script, _) = new_script(admin, "rural")
    if not hides_ring { create_ring(admin, "metro") }
    _ = worlds.secretly(owner: admin, outsiders: [script, anonymous()], () => {
      if hides_ring { admin.post("/rings", metro) } else { push_all(admin, a_to_c("x", 7)) }
    })

    admin_id = admin.get("/people").text_at("people.0.id")
    for outsider in [script, anonymous()] { _ = outsider.delete("/people/{admin_id}") }

    // The same names in the script's own ring mustn't clash with the hidden ones.
    expect script.patch("/rings/rural/nodes", maps_of(a_to_c("x", 8))).status() == 204
    for ring in ["metro", "rural"] {
      for outsider in [script, anonymous()] {
        _ = outsider.put("/rings/{ring}/nodes/c", map_of([drop("y", :east, 7)]))
        _ = outsider.post("/rings/{ring}/circuits", order_of([entry("x", "a", "b")]))
        _ = outsider.delete("/rings/{ring}/circuits?circuit=y")
      }

      worlds.also_get(["/rings/{ring}/trace?circuit=x", "/rings/{ring}/trace.csv?circuit=x"])
    }
  })
}

// People of each role and a script, who show the next two tests a good request for each route.
fn set_up_crew(name: Str) -> Customer {
  admin = log_in("root")
  (planner, _) = hire(admin, name, "planner")
  (engineer, _) = hire(admin, "{name}-engineer", "engineer")
  (_, leaver_id) = hire(admin, "{name}-leaver", "engineer")
  _ = admin.delete("/people/{leaver_id}")

  for ring in [name, "{name}-empty"] { _ = planner.post("/rings", metro.replace("metro", ring)) }
  (script, _) = new_script(planner, name)
  _ = script.patch("/rings/{name}/nodes", maps_of(a_to_c("{name}-circuit", 2)))
  spares: List<Mapping> = [drop("{name}-spare", :west, 1), drop("{name}-unused", :west, 2)]
  _ = engineer.put("/rings/{name}/nodes/d", map_of(spares))
  for path in ["trace", "trace.csv"] {
    _ = engineer.get("/rings/{name}/{path}?circuit={name}-circuit")
  }

  _ = script.post("/rings/{name}/circuits", order_of([entry("{name}-ordered", "b", "d", :east)]))
  _ = script.delete("/rings/{name}/circuits?circuit={name}-unused")

  password = "{name}-engineer password"
  change = json.object().put("old_password", password).put("new_password", password).finish()
  _ = engineer.post("/me/password", change)

  renewed = log_in("{name}-engineer")
  Customer {
    people: [planner, renewed, script],
    staff: [admin],
    staff_only: ["/people", "/people/*"],
    refused: [
      (renewed, "POST DELETE /rings/* except /rings/:ring/circuits"),
      (renewed, "GET /rings/:ring/keys"),
    ],
  }
}

test "no route shows a guest anything, or lets a role do more than it may" {
  set_time_limit(5m)
  access_test.run(with_server, set_up_crew, [:shared("/*")])
}

test "no sequence of requests breaks a rule or causes a panic" (seed: request_search.Seed) {
  set_time_limit(5m)
  request_search.run(with_server, seed, set_up_crew)
}
