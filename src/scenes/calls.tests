// The requests that the scenes send, and ways to read their replies. One that names no ring is for
// the ring "metro".
import csv
import json
import server/scenarios { Reply, TestClient }
import ../ring { Direction, Mapping }
import ../samples { add, drop, through }
import ../tracing { Trace }

pub fn ring_json(name: Str, nodes: List<Text>, slots: Int) -> Text {
  json.object().put("name", name).put("nodes", nodes).put("slots", slots).finish()
}

pub fn map_of(mappings: List<Mapping>) -> Text { json.object().put("mappings", mappings).finish() }

pub fn maps_of(maps: [(Str, List<Mapping>)]) -> Text {
  nodes = maps.map(((name, mappings)) => {
    json.object().put("name", name).put("mappings", mappings).finish()
  })

  `{"nodes":[` + nodes.join(",") + "]}"
}

pub fn push(client: TestClient, node: Str, mappings: List<Mapping>) -> Reply {
  client.put("/rings/metro/nodes/{node}", map_of(mappings))
}

pub fn push_all(client: TestClient, maps: [(Str, List<Mapping>)]) -> Reply {
  client.patch("/rings/metro/nodes", maps_of(maps))
}

// Has node a drop `circuit`, which needn't be a valid name.
pub fn push_drop(client: TestClient, circuit: Str, slot: Int) -> Reply {
  mapping = map_of([drop("?", :east, 1)]).replace(":1", ":{slot}")
  client.put("/rings/metro/nodes/a", mapping.replace(`"?"`, json.quote(circuit)))
}

// The maps for a circuit that goes east from a to c, and leaves b on `slot`.
pub fn a_to_c(circuit: Str, slot: Int) -> List<(Str, List<Mapping>)> {
  [
    ("a", [add(circuit, :east, 1)]),
    ("b", [through(circuit, :east, 1, slot)]),
    ("c", [drop(circuit, :east, slot)]),
  ]
}

pub fn stored_maps(client: TestClient) -> List<Text> {
  ["a", "b", "c", "d"].map(node => client.get("/rings/metro/nodes/{node}").body)
}

pub fn stored_mappings(client: TestClient, node: Str) -> List<Mapping> {
  json.decode<List<Mapping>>(client.get("/rings/metro/nodes/{node}").json_at("mappings"))
}

// An entry of an order, whose parts needn't be valid.
pub fn entry(
  circuit: Str,
  from: Str,
  to: Str,
  direction: Direction? = none,
  slot: Int? = none,
) -> Text {
  var fields = json.object().put("circuit", circuit).put("from", from).put("to", to)
  if direction is some(way) { fields = fields.put("direction", way.name) }
  if slot is some(number) { fields = fields.put("slot", number) }
  fields.finish()
}

pub fn order_of(entries: [Text]) -> Text { `{"circuits":[` + entries.join(",") + "]}" }

pub fn order(client: TestClient, entries: [Text]) -> Reply {
  client.post("/rings/metro/circuits", order_of(entries))
}

// The direction and slots of each circuit that an order built, as in "east 2 2, west 1".
pub fn built(reply: Reply) -> Text {
  expect reply.status() == 201
  json.decode<List<Trace>>(reply.json_at("traces"))
    .map(trace => "{trace.direction.name} {trace.hops.map(hop => "{hop.slot}").join(" ")}")
    .join(", ")
}

// Why an order was refused, and for which entry, as in "no_room x".
pub fn unbuilt(reply: Reply) -> Text {
  expect reply.status() == 409
  "{reply.text_at("error")} {reply.text_at("circuit")}"
}

pub fn release(client: TestClient, circuit: Str) -> Reply {
  client.delete("/rings/metro/circuits?circuit={circuit.percent_encode()}")
}

pub const list_paths: List<Text> = ["circuits", "circuits.csv", "spans", "spans.csv"]

// The rows below the heading, as a reader sees them once any quotes are gone.
pub fn cells(client: TestClient, path: Str) -> List<Text> {
  csv.rows(client.get("/rings/metro/{path}").body, ',')[1..].map(row => row.join("|"))
}

pub fn tag_of(client: TestClient, path: Str) -> Text {
  client.get("/rings/metro/{path}").header("etag")
}

pub fn if_match(client: TestClient, tag: Str) -> TestClient { client.with_header("if-match", tag) }

pub fn if_none_match(client: TestClient, tag: Str) -> TestClient {
  client.with_header("if-none-match", tag)
}

// The status of a read by someone who holds a copy that came with `tag`.
pub fn revalidate(client: TestClient, path: Str, tag: Str) -> Int {
  if_none_match(client, tag).get("/rings/metro/{path}").status()
}

pub fn is_stale(reply: Reply) -> Bool {
  reply.status() == 412 and reply.text_at("error") == "stale"
}

// A refusal's status, error and field. Its message has to begin with that field.
pub fn blame(reply: Reply) -> Text {
  field = reply.text_at("field")
  expect reply.text_at("message").starts_with("{field}: ")
  "{reply.status()} {reply.text_at("error")} {field}"
}

pub fn request_key(planner: TestClient, ring: Str) -> Reply {
  planner.post(
    "/rings/{ring}/keys",
    `{"label":"script","password":"` + planner.name + ` password"}`,
  )
}
