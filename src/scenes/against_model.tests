// Takes drawn actions on the server and on the slow model, and compares the two after each.
import json
import server/scenarios { Reply, TestClient, power_loss, start }
import ../main { with_server }
import ../model
import ../ring { Mapping }
import ../samples { DrawnEntry, Few, Run, drop, lay }
import ./calls {
  entry, if_match, is_stale, map_of, maps_of, order, order_of, push, release, ring_json, unbuilt,
}
import ./setup { create_ring, log_in, metro, node_names, set_up_metro }

with scenarios

// An entry for one of the circuits that a Run may have.
type NumberedEntry = (Few, DrawnEntry)

type Action =
  | lay_circuit(Run)  // Pushes just the nodes that the run is added to.
  | lay_at_one_node(Few, Run)
  | clear_node(Few)
  | clear_all
  | repeat_node(Few)
  | repeat_all
  | reverse_node(Few)  // Pushes every node, with that one's mappings in the other order.
  | order(NumberedEntry, NumberedEntry?)
  | release(Few)
  | delete_and_create
  | crash

// What the model has for each of a ring's four nodes.
type Maps = List<List<Mapping>>

// Someone who acts on a ring. Each kind of request has a method, which checks the reply against the
// model, and brings `maps` up to date.
data Actor { client: TestClient, ring: Text, has_stale_tag: Bool = false }

// Returns whether `action` changed a map, or made a new ring.
fn Actor.act(self, edit maps: Maps, action: Action) -> Bool {
  before = copy maps
  var is_new_ring = false
  match action {
    :lay_circuit(run) => {
      added = lay(4, [run])
      wanted = List.filled_by(4, at => before[at] + added[at])
      @patch(edit maps, wanted, [3, 2, 1, 0].filter(at => not added[at].is_empty()))
    }
    :lay_at_one_node(at, run) => @put(edit maps, at, lay(4, [run])[at] + before[at])
    :clear_node(at) => @put(edit maps, at, [])
    :clear_all => @patch(edit maps, lay(4, []), [0, 1, 2, 3])
    :repeat_node(at) => @put(edit maps, at, before[at])
    :repeat_all => @patch(edit maps, before, [3, 2, 1, 0])
    :reverse_node(at) => {
      var wanted = copy before
      wanted[at].reverse()
      @patch(edit maps, wanted, [0, 1, 2, 3])
    }
    :order(first, second) => @order(edit maps, requests_for(first, second))
    :release(number) => @release(edit maps, "c{number}")
    :delete_and_create => is_new_ring = @delete_and_create(maps)
    :crash => {
      power_loss()
      start([])
    }
  }

  is_new_ring or maps != before
}

fn Actor.put(self, edit maps: Maps, at: Size, mappings: List<Mapping>) {
  var wanted = copy maps
  wanted[at] = mappings
  reply = @client.put("/rings/{@ring}/nodes/{node_names[at]}", map_of(mappings))
  @expect_change(edit maps, wanted, reply)
}

// Sends the `wanted` maps of just the nodes at `positions`, in that order.
fn Actor.patch(self, edit maps: Maps, wanted: Maps, positions: [Int]) {
  body = maps_of(positions.map(at => (node_names[at][..], copy wanted[at])))
  @expect_change(edit maps, wanted, @client.patch("/rings/{@ring}/nodes", body))
}

fn Actor.release(self, edit maps: Maps, circuit: Str) {
  wanted = maps.map(mappings => mappings.filter(it => it.circuit != circuit))
  reply = @client.delete("/rings/{@ring}/circuits?circuit={circuit}")
  if wanted == maps {
    expect reply.status() == 404
  } else {
    @expect_change(edit maps, wanted, reply)
  }
}

// `reply` is to a request that would leave the ring with the `wanted` maps.
fn Actor.expect_change(self, edit maps: Maps, wanted: Maps, reply: Reply) {
  if @has_stale_tag {
    expect is_stale(reply)
  } else if model.accepts(wanted, 3) {
    expect reply.status() == 204
    maps = wanted
  } else {
    expect reply.status() == 409
  }
}

// The second is left out if it repeats the first one's name.
fn requests_for(first: NumberedEntry, second: NumberedEntry?) -> List<model.Request> {
  var entries: List<NumberedEntry> = [first]
  if second is some(other) and other.0 != first.0 { entries.push(other) }
  entries.map(((number, drawn)) => drawn.request("c{number}", 4))
}

fn Actor.order(self, edit maps: Maps, requests: [model.Request]) {
  entries = requests.map(
    it => entry(it.circuit, node_names[it.from], node_names[it.to], it.direction, it.slot)
  )
  reply = @client.post("/rings/{@ring}/circuits", order_of(entries))
  if @has_stale_tag {
    expect is_stale(reply)
    return
  }

  maps = model.order(maps, 3, requests) catch refusal {
    expect unbuilt(reply) == match refusal {
      :circuit_exists(circuit) => "circuit_exists {circuit}"
      :no_such_slot(circuit) => "no_such_slot {circuit}"
      :no_room(circuit, _) => "no_room {circuit}"
      :slot_taken(circuit, _) => "slot_taken {circuit}"
    }

    return
  }

  traces = requests.map(it => @client.get("/rings/{@ring}/trace?circuit={it.circuit}").body)
  expect reply.status() == 201 and reply.json_at("traces") == "[{traces.join(",")}]"
}

// Returns whether there's a new ring.
fn Actor.delete_and_create(self, maps: Maps) -> Bool {
  deleted = @client.delete("/rings/{@ring}")
  if @has_stale_tag {
    expect is_stale(deleted)
    return false
  }

  created = @client.post("/rings", ring_json(@ring, node_names, 3))
  is_empty = maps.all(mappings => mappings.is_empty())
  expect (deleted.status(), created.status()) == if is_empty { (204, 201) } else { (409, 409) }
  is_empty
}

fn export_of(ring: Str, maps: [List<Mapping>]) -> Text {
  named = List.filled_by(4, at => (node_names[at][..], copy maps[at]))
  `{"name":"` + ring + `","slots":3,` + maps_of(named)[1..]
}

fn expect_traces(admin: TestClient, ring: Str, maps: [List<Mapping>]) {
  for circuit in ["c0", "c1", "c2", "c3"] {
    hops = model.path(maps, circuit).map(((from, to, slot)) => {
      json.object()
        .put("from", node_names[from])
        .put("to", node_names[to])
        .put("slot", slot)
        .finish()
    })

    trace = admin.get("/rings/{ring}/trace?circuit={circuit}")
    if hops.is_empty() {
      expect trace.status() == 404
    } else {
      expect trace.json_at("hops") == "[{hops.join(",")}]"
    }
  }
}

fn expect_lists(admin: TestClient, ring: Str, maps: [List<Mapping>]) {
  expect admin.get("/rings/{ring}/circuits").json_at("circuits")
    == json.encode(model.circuits(maps))
  expect admin.get("/rings/{ring}/spans").json_at("spans") == json.encode(model.spans(maps, 3))
}

// One ring's name begins with the other's, and their nodes have the same names.
type RingName = metro | metro2

type Actions = List<(RingName, Action)> where it.size <= 12

test "the server agrees with the model, through pushes, orders, releases, deletions and power failures" (
  actions: Actions,
) {
  set_time_limit(120s)
  with_server(() => {
    admin = log_in("root")
    var maps = List.filled(2, lay(4, [])), etags = List<Text>()
    for ring in RingName.all {
      create_ring(admin, ring.name, slots: 3)
      etags.push(admin.get("/rings/{ring.name}/export").header("etag"))
    }

    for (target, action) in actions {
      actor = Actor { client: admin, ring: target.name }
      has_changed = actor.act(edit maps[Int(target)], action)
      expect_traces(admin, target.name, maps[Int(target)])
      expect_lists(admin, target.name, maps[Int(target)])
      for at, ring in RingName.all {
        export = admin.get("/rings/{ring.name}/export")
        expect export.body == export_of(ring.name, maps[at])
        expect (export.header("etag") != etags[at]) == (has_changed and ring == target)
        etags[at] = export.header("etag")
      }
    }
  })
}

// What one read of "metro" gave. Its `scope` is a node's position, or 4 for the whole export.
data Reading { scope: Size, tag: Text, maps: Maps }

// Reads each node and then the export, and checks that they show `maps`.
fn read_everything(admin: TestClient, maps: [List<Mapping>]) -> List<Reading> {
  var readings = List<Reading>()
  for at, node in node_names {
    reply = admin.get("/rings/metro/nodes/{node}")
    expect reply.body == map_of(maps[at])
    readings.push(Reading { scope: at, tag: reply.header("etag"), maps: [maps[at]] })
  }

  export = admin.get("/rings/metro/export")
  expect export.body == export_of("metro", maps)
  readings + [Reading { scope: 4, tag: export.header("etag"), maps: copy maps }]
}

// The scope whose tag a push has to have.
fn Action.scope(self) -> Size {
  match self {
    :lay_at_one_node(at, _) | :clear_node(at) | :repeat_node(at) => at
    :lay_circuit(_) | :clear_all | :repeat_all | :reverse_node(_) | :delete_and_create | :crash => 4
    :order(_, _) | :release(_) => 4
  }
}

// A push's If-Match. A tag was read that many steps ago, and may be that of another scope.
type SentTag = absent | star | own(Few) | foreign(Few, Few)

type TaggedActions = List<(SentTag, Action)> where it.size <= 12

test "a push with If-Match only replaces what its sender read, and a node's tag follows its map" (
  actions: TaggedActions,
) {
  set_time_limit(120s)
  with_server(() => {
    admin = set_up_metro(slots: 3)
    var maps = lay(4, []), history = List.filled(3, read_everything(admin, maps))

    // Few drawn pushes fit, so begin with maps to change, and with old tags for every node.
    for at in 0..4 {
      maps[at] = [drop("spare", :east, 3), drop("spare", :west, 3)]
      expect push(admin, node_names[at], maps[at]).status() == 204
    }

    history.insert(0, read_everything(admin, maps))
    for (sent, action) in actions {
      (scope, before) = (action.scope(), copy history[0])
      held: Reading? = match sent {
        :absent | :star => none
        :own(ago) => history[ago][scope]
        :foreign(ago, other) => history[ago][(scope + 1 + other) % 5]
      }

      header: Text? = if sent is :star { "*" } else { held?.tag }
      client = if header is some(tag) { if_match(admin, tag) } else { admin }
      has_stale_tag = held is some(reading) and reading.tag != before[scope].tag
      has_changed = Actor { client, ring: "metro", has_stale_tag }.act(edit maps, action)

      after = read_everything(admin, maps)
      for at in 0..4 {
        expect (after[at].tag == before[at].tag) == (after[at].maps == before[at].maps)
      }

      expect (after[4].tag != before[4].tag) == has_changed

      // So a tag that was accepted came with the very maps that its push replaced.
      for now in after {
        for readings in history {
          expect readings.all(then => then.tag != now.tag or then.maps == now.maps)
        }
      }

      history.insert(0, after)
    }
  })
}
