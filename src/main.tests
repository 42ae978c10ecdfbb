// These tests run the real server on a simulated network, disk and clock.
import server/scenarios { TestClient, anonymous, as_user, kill, start }

with scenarios

fn with_server(scenario: fn()) {
  scenarios.run(main, settings: ["ADMIN_NAME=root", "ADMIN_PASSWORD=root password"], scenario)
}

fn log_in(name: Str) -> TestClient {
  as_user(name)
    .with_login(anonymous().post("/login", "name={name}&password={name}+password", :form))
}

const metro = `{"name":"metro","nodes":["a","b","c","d"],"slots":63}`

test "a ring is created once, and survives a crash" {
  with_server(() => {
    admin = log_in("root")
    expect anonymous().post("/rings", metro).status() == 401
    expect admin.post("/rings", metro).body == metro

    kill()
    start([])
    expect admin.post("/rings", metro).status() == 409
  })
}

test "a ring needs a plain name, two different nodes and a slot" {
  with_server(() => {
    body = each(
      `{"name":"..","nodes":["a","b"],"slots":1}`,
      `{"name":"r","nodes":["a"],"slots":1}`,
      `{"name":"r","nodes":["a","b","a"],"slots":1}`,
      `{"name":"r","nodes":["a","b/c"],"slots":1}`,
      `{"name":"r","nodes":["a",""],"slots":1}`,
      `{"name":"r","nodes":["a","b"],"slots":0}`,
      `{"name":"r","nodes":["a","b"],"slots":65536}`,
    )

    expect log_in("root").post("/rings", body).status() == 400
  })
}
