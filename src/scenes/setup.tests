// The people, keys and rings that scenes begin with.
import json
import server/scenarios { TestClient, anonymous, as_user }
import ../samples { drop }
import ./calls { push, request_key, ring_json }

pub fn log_in(name: Str) -> TestClient {
  as_user(name)
    .with_login(anonymous().post("/login", "name={name}&password={name}+password", :form))
}

// Returns the new person, signed in, and their id.
pub fn hire(admin: TestClient, name: Str, role: Str) -> (TestClient, Text) {
  person = json.object()
    .put("name", name)
    .put("password", "{name} password")
    .put("role", role)
    .put("admin_password", "{admin.name} password")
  id = admin.post("/people", person.finish()).text_at("id")
  (log_in(name), id)
}

// Returns a script that has a new key, and the key's id.
pub fn new_script(planner: TestClient, ring: Str) -> (TestClient, Text) {
  made = request_key(planner, ring)
  (as_user("script").with_login(made, token_at: "key"), made.text_at("id"))
}

pub const node_names: List<Text> = ["a", "b", "c", "d"]

pub const metro = `{"name":"metro","nodes":["a","b","c","d"],"slots":63}`

// Creates the ring "metro", and returns the admin.
pub fn set_up_metro() -> TestClient {
  admin = log_in("root")
  expect admin.post("/rings", metro).status() == 201
  admin
}

// The ticket's ring of 3 slots, in which b drops spare from slot 1. Returns the admin.
pub fn set_up_small_metro() -> TestClient {
  admin = log_in("root")
  expect admin.post("/rings", ring_json("metro", node_names, 3)).status() == 201
  expect push(admin, "b", [drop("spare", :east, 1)]).status() == 204
  admin
}

// Fills node a of "metro" with several bufferfuls of mappings, and returns the admin.
pub fn set_up_large_metro() -> TestClient {
  admin = log_in("root")
  expect admin.post("/rings", ring_json("metro", ["a", "b"], 3_000)).status() == 201
  drops = List.filled_by(3_000, at => drop(at.zero_pad(100), :east, at + 1))
  expect push(admin, "a", drops).status() == 204
  admin
}
