// Accounts, their roles and their passwords.
import json
import tasks
import server/scenarios { Reply, TestClient, anonymous, as_user, wait }
import ../main { with_server }
import ./calls { a_to_c, map_of, push_all, stored_maps }
import ./setup { hire, log_in, metro, set_up_metro, with_unchanged_ring }

with scenarios

// Has `admin` ask to add eve, with `admin_password` if there is one.
fn request_eve(admin: TestClient, role: Str, admin_password: Str?) -> Reply {
  var person = json.object().put("name", "eve").put("password", "eve password").put("role", role)
  if admin_password is some(typed) { person = person.put("admin_password", typed) }
  admin.post("/people", person.finish())
}

// Whether she's listed, which has to agree with whether she can log in.
fn has_eve(admin: TestClient) -> Bool {
  is_listed = admin.get("/people").contains(`"name":"eve"`)
  login = anonymous().post("/login", "name=eve&password=eve+password", :form)
  expect login.status() == if is_listed { 200 } else { 401 }
  is_listed
}

test "engineers push maps, planners also set up rings, and admins also manage people" {
  with_server(() => {
    admin = log_in("root")
    ((engineer, engineer_id), (planner, _)) =
      (hire(admin, "eve", "engineer"), hire(admin, "pat", "planner"))
    expect engineer.post("/rings", metro).status() == 403
    expect planner.post("/rings", metro).status() == 201
    expect engineer.delete("/rings/metro").status() == 403

    expect push_all(engineer, a_to_c("x", 7)).status() == 204
    expect engineer.get("/rings/metro/export").status() == 200

    expect planner.get("/people").status() == 403
    expect planner.delete("/people/{engineer_id}").status() == 403
    expect planner.post("/people", `{"name":"al","password":"al password","role":"admin"}`).status()
      == 403
    expect request_eve(planner, "admin", "pat password").status() == 403
    expect admin.get("/people").contains(`"name":"pat","role":"planner"`)

    (second_admin, _) = hire(admin, "al", "admin")
    expect second_admin.delete("/people/{engineer_id}").status() == 204
  })
}

test "adding a person of any role takes the admin's own password" {
  with_server(() => {
    (admin, role) = (log_in("root"), each("admin", "planner", "engineer"))
    expect request_eve(admin, role, none).status() == 400 and not has_eve(admin)

    wrong = request_eve(admin, role, "a wrong guess")
    expect wrong.status() == 403 and wrong.text_at("error") == "bad_password" and not has_eve(admin)

    expect request_eve(admin, role, "root password").status() == 201 and has_eve(admin)
  })
}

test "neither another admin's password nor the new person's will do" {
  with_server(() => {
    (admin, _) = hire(log_in("root"), "al", "admin")
    refused = request_eve(admin, "admin", each("root password", "eve password"))
    expect refused.status() == 403 and not has_eve(admin)
  })
}

test "guesses at an admin's password are limited just as when making a key, and count together" {
  with_server(() => {
    root = set_up_metro()
    admins = ["al", "bo", "cy"].map(name => hire(root, name, "admin").0)

    // The first only asks for keys, the second only adds people, and the third does both.
    outcomes = List.filled_by(3, who => {
      statuses = tasks.map_index(20, i => {
        if who == 0 or (who == 2 and i % 2 == 0) {
          admins[who].post("/rings/metro/keys", `{"label":"a","password":"a wrong guess"}`).status()
        } else {
          request_eve(admins[who], "admin", "a wrong guess").status()
        }
      })

      statuses.sorted()
    })

    expect outcomes[0].count(status => status == 429) > 10
      and outcomes == List.filled(3, outcomes[0])
    expect not has_eve(root)
  })
}

test "a request to add a person that's still arriving when its password ends adds nobody" {
  with_server(() => {
    root = log_in("root")
    (admin, id) = hire(root, "al", "admin")
    is_removed = each(true, false)
    change = `{"old_password":"al password","new_password":"known only to him"}`
    statuses = tasks.map_index(2, i => {
      if i == 0 {
        return request_eve(admin.with_slow_body(20s), "admin", "al password").status()
      }

      wait(10s)
      if is_removed {
        root.delete("/people/{id}").status()
      } else {
        admin.post("/me/password", change).status()
      }
    })

    // That's how the library's check of a password answers once the session is gone.
    expect statuses == [503, if is_removed { 204 } else { 200 }]
    expect not has_eve(root)
  })
}

test "a new password needs the old one, and ends the old session" {
  with_server(() => {
    (eve, _) = hire(log_in("root"), "eve", "engineer")
    change = `{"old_password":"eve password","new_password":"known only to her"}`
    expect eve.post("/me/password", change.replace("eve password", "a wrong guess")).status() == 403

    renewed = as_user("eve").with_login(eve.post("/me/password", change))
    expect renewed.get("/rings").status() == 200 and eve.get("/rings").status() == 401
  })
}

test "a person's 21st login ends their least recently used session" {
  with_unchanged_ring(admin => {
    expect request_eve(admin, "engineer", "root password").status() == 201
    logins =
      List.filled_by(21, _ => anonymous().post("/login", "name=eve&password=eve+password", :form))
    expect logins.all(login => login.status() == 200)
    statuses = logins.map(login => as_user("eve").with_login(login).get("/rings").status())
    expect statuses == [401] + List.filled(20, 200)
  })
}

test "someone who is removed loses access, and their maps stay" {
  with_server(() => {
    admin = set_up_metro()
    (leaver, id) = hire(admin, "eve", each("engineer", "admin"))
    expect push_all(leaver, a_to_c("x", 7)).status() == 204
    expect admin.delete("/people/{id}").status() == 204
    expect admin.delete("/people/{id}").status() == 404
    expect leaver.get("/rings/metro/export").status() == 401
    expect admin.get("/rings/metro/trace?circuit=x").status() == 200
  })
}

test "a push that's still arriving when its sender is removed changes nothing" {
  with_server(() => {
    admin = set_up_metro()
    (engineer, id) = hire(admin, "eve", "engineer")
    statuses = tasks.map_index(2, i => {
      if i == 0 {
        return push_all(engineer.with_slow_body(20s), a_to_c("x", 7)).status()
      }

      wait(10s)
      admin.delete("/people/{id}").status()
    })

    expect statuses == [401, 204]
    expect stored_maps(admin) == List.filled(4, map_of([]))
  })
}

test "an admin is always left, even if two remove each other at once" {
  with_server(() => {
    root = log_in("root")
    root_id = root.get("/people").text_at("people.0.id")
    expect root.delete("/people/{root_id}").status() == 403

    (other, other_id) = hire(root, "al", "admin")
    statuses = simulate(only: [], () => tasks.map_index(2, i => {
      if i == 0 {
        root.delete("/people/{other_id}").status()
      } else {
        other.delete("/people/{root_id}").status()
      }
    }))

    expect statuses.count(status => status == 204) == 1
  })
}
