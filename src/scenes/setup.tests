// The people, keys and rings that scenes begin with.
import json
import server/scenarios { TestClient, anonymous, as_user }
import ../main { with_server }
import ../ring { Mapping }
import ../samples { add, drop }
import ./calls { built, entry, order, push, request_key, ring_json, stored_mappings, tag_of }

pub fn log_in(name: Str) -> TestClient {
  as_user(name)
    .with_login(anonymous().post("/login", "name={name}&password={name}+password", :form))
}

// Returns the new person, signed in, and their id.
pub fn hire(admin: TestClient, name: Str, role: Str) -> (TestClient, Text) {
  person = json.object()
    .put("name", name)
    .put("password", "{name} password")
    .put("role", role)
    .put("admin_password", "{admin.name} password")
  id = admin.post("/people", person.finish()).text_at("id")
  (log_in(name), id)
}

// Returns a script that has a new key, and the key's id.
pub fn new_script(planner: TestClient, ring: Str) -> (TestClient, Text) {
  made = request_key(planner, ring)
  (as_user("script").with_login(made, token_at: "key"), made.text_at("id"))
}

pub const node_names: List<Text> = ["a", "b", "c", "d"]

pub fn create_ring(
  planner: TestClient,
  name: Str,
  nodes: List<Text> = node_names,
  slots: Int = 63,
) {
  expect planner.post("/rings", ring_json(name, nodes, slots)).status() == 201
}

// The body that creates the usual "metro", for scenes that look at the reply.
pub const metro = `{"name":"metro","nodes":["a","b","c","d"],"slots":63}`

// Creates the ring "metro", and returns the admin, as the set-ups that build on it do.
pub fn set_up_metro(nodes: List<Text> = node_names, slots: Int = 63) -> TestClient {
  admin = log_in("root")
  create_ring(admin, "metro", nodes, slots)
  admin
}

// It has 3 slots, and b drops spare from slot 1.
pub fn set_up_small_metro() -> TestClient {
  admin = set_up_metro(slots: 3)
  expect push(admin, "b", [drop("spare", :east, 1)]).status() == 204
  admin
}

// The small ring, with five circuits and a second spare. Only one slot from a is free, to the west.
pub fn set_up_busy_metro() -> TestClient {
  admin = set_up_small_metro()
  first = [entry("bank-1", "a", "c"), entry("shop-out", "a", "d"), entry("shop-back", "d", "a")]
  expect order(admin, first).status() == 201
  expect push(admin, "c", [drop("bank-1", :east, 2), drop("spare", :east, 3)]).status() == 204
  expect order(admin, [entry("tv", "a", "d", :east), entry("x", "a", "c")]).status() == 201
  admin
}

// Leaves the rest of a circuit from a unfed, as a script does that pushes an old map.
pub fn undo_add(client: TestClient, circuit: Str) {
  others = stored_mappings(client, "a").filter(mapping => mapping.circuit != circuit)
  expect push(client, "a", others).status() == 204
}

// Node a has enough drops to be compressed, and to fill a slow link's buffer several times.
pub fn set_up_large_metro() -> TestClient {
  admin = set_up_metro(["a", "b"], slots: 3_000)
  drops = List.filled_by(3_000, at => drop(at.zero_pad(100), :east, at + 1))
  expect push(admin, "a", drops).status() == 204
  admin
}

pub fn both_adds() -> List<Mapping> { [add("bank-1", :east, 1), add("shop-2", :east, 2)] }
pub fn both_drops() -> List<Mapping> { [drop("bank-1", :east, 1), drop("shop-2", :east, 2)] }

// It has three nodes, and b has both drops.
pub fn set_up_drops() -> TestClient {
  admin = set_up_metro(["a", "b", "c"])
  expect push(admin, "b", both_drops()).status() == 204
  admin
}

// These names are alike in a URL.
pub const lookalikes: List<Text> = ["AT", "AT&T", "A B", "A+B"]

// The lookalikes go from a to b, in slots 1 to 4. This also returns the tag of the empty export.
pub fn set_up_lookalikes() -> (TestClient, Text) {
  admin = set_up_metro(slots: 8)
  empty_tag = tag_of(admin, "export")
  expect built(order(admin, lookalikes.map(name => entry(name, "a", "b"))))
    == "east 1, east 2, east 3, east 4"
  (admin, empty_tag)
}

// Gives `scene` the admin of a ring that has the circuit ops;@hq, and expects it to change nothing.
pub fn with_unchanged_ring(scene: fn(TestClient)) {
  with_server(() => {
    admin = set_up_metro(slots: 8)
    expect built(order(admin, [entry("ops;@hq", "a", "c")])) == "east 1 1"
    tag = tag_of(admin, "export")
    scene(admin)
    expect tag_of(admin, "export") == tag
  })
}
