// Which refusal a write gets if it has several faults, and which part of its body is blamed.
import server/scenarios { Reply, anonymous }
import ../main { with_server }
import ../ring { Mapping }
import ../samples { Few, add, drop }
import ./calls {
  a_to_c, blame, built, entry, if_match, if_none_match, is_stale, map_of, maps_of, order, order_of,
  push, push_all, push_drop, release, tag_of,
}
import ./setup {
  both_adds, create_ring, new_script, set_up_drops, set_up_metro, set_up_small_metro,
  with_unchanged_ring,
}

with scenarios

test "a push gets 400, 401, 403 or 404 before 412, and 412 before 409" {
  with_server(() => {
    admin = set_up_drops()
    t1 = push(admin, "a", [add("bank-1", :east, 1)]).header("etag")
    t2 = push(admin, "a", both_adds()).header("etag")
    late = if_match(admin, t1)

    unexpected: List<Mapping> = [add("bank-1", :east, 9)]
    expect is_stale(push(late, "a", unexpected)) and is_stale(push_all(late, [("a", unexpected)]))
    for client in [if_match(admin, t2), if_match(admin, "*"), admin] {
      refused = push(client, "a", unexpected)
      expect refused.status() == 409 and refused.text_at("error") == "not_expected"
    }

    for client in [late, if_match(admin, "*")] {
      expect push(client, "z", []).status() == 404
      expect push_all(client, [("a", []), ("z", [])]).status() == 404
      expect client.put("/rings/other/nodes/a", map_of([])).status() == 404
      expect client.patch("/rings/other/nodes", maps_of([])).status() == 404
    }

    expect late.put("/rings/metro/nodes/a", "\{}").status() == 400
    expect push_drop(late, "x\u{85}", 1).status() == 400
    expect push_all(late, [("a", []), ("a", [])]).status() == 400
    expect push(if_match(anonymous(), t1), "a", []).status() == 401

    create_ring(admin, "rural")
    expect push(if_match(new_script(admin, "rural").0, t1), "a", []).status() == 403
    expect tag_of(admin, "nodes/a") == t2
  })
}

test "an order gets 400, 401, 403 or 404 before 412, and 412 before 409" {
  with_server(() => {
    admin = set_up_small_metro()
    create_ring(admin, "rural")
    (late, tag) = (if_match(admin, `W/"old"`), tag_of(admin, "export"))
    (existing, lost) = (entry("spare", "a", "b"), entry("lost", "a", "z"))

    for client in [admin, late] {
      expect order(client, []).status() == 400
      expect client.post("/rings/other/circuits", order_of([])).status() == 400
      for circuit in ["", "x".repeat(101)[..], "x\n", "x\u{85}", "spare", "lost"] {
        expect order(client, [existing, lost, entry(circuit, "c", "d")]).status() == 400
      }

      expect order(client, [entry("x", "z", "z")]).status() == 400
      expect order(client, [entry("x", "a", "b", :east).replace("east", "north")]).status() == 400
      expect client.post("/rings/other/circuits", order_of([existing])).status() == 404
      for node in ["z", "A", "not a name", ""] {
        expect order(client, [existing, entry("x", node, "a")]).status() == 404
        expect order(client, [existing, entry("x", "a", node)]).status() == 404
      }
    }

    expect order(if_match(anonymous(), `W/"old"`), [existing]).status() == 401
    expect order(if_match(new_script(admin, "rural").0, `W/"old"`), [existing]).status() == 403

    too_many = List.filled_by(3, i => entry("x{i}", "a", "b", :east))
    expect is_stale(order(late, too_many)) and is_stale(order(late, too_many[..2]))
    expect order(if_match(admin, tag), too_many).text_at("circuit") == "x2"
    expect tag_of(admin, "export") == tag
    expect built(order(if_match(admin, each(tag[..], "*")), too_many[..2])) == "east 2, east 3"
  })
}

test "a release gets 400, 401, 403 or 404 before 412, and changes nothing if it's refused" {
  with_server(() => {
    admin = set_up_metro()
    old_tag = tag_of(admin, "export")
    expect push_all(admin, a_to_c("x", 7)).status() == 204
    create_ring(admin, "rural")

    (late, tag) = (if_match(admin, old_tag), tag_of(admin, "export"))
    expect late.delete("/rings/metro/circuits").status() == 400
    expect release(late, "").status() == 400 and release(late, "x\n").status() == 400
    expect release(if_match(anonymous(), old_tag), "x").status() == 401
    expect release(if_match(new_script(admin, "rural").0, old_tag), "x").status() == 403
    expect release(late, "y").status() == 404
    expect late.delete("/rings/other/circuits?circuit=x").status() == 404
    expect is_stale(release(late, "x"))
    expect is_stale(release(if_match(admin, tag_of(admin, "nodes/a")), "x"))
    expect tag_of(admin, "export") == tag

    expect release(if_match(admin, each(tag[..], "*")), "x").status() == 204
    expect release(admin, "x").status() == 404
  })
}

test "a refusal for an unknown node, a repeat or a control character says where it is" {
  with_server(() => {
    (admin, ok) = (set_up_metro(), entry("ok", "a", "b"))
    expect blame(order(admin, [ok, entry("two", "a", "zz")])) == "404 not_found circuits[1].to"
    expect blame(order(admin, [ok, entry("two", "yy", "zz")])) == "404 not_found circuits[1].from"
    expect blame(order(admin, [ok, entry("two", "a", "b"), ok]))
      == "400 bad_request circuits[2].circuit"
    expect blame(push_all(admin, [("a", []), ("zz", [])])) == "404 not_found nodes[1].name"
    expect blame(push_all(admin, [("a", []), ("b", []), ("a", [])]))
      == "400 bad_request nodes[2].name"

    drops: List<Mapping> = [drop("ok", :east, 1), drop("x\u{85}", :east, 2)]
    expect blame(order(admin, [ok, entry("x\u{85}", "a", "b")]))
      == "400 bad_request circuits[1].circuit"
    expect blame(push(admin, "a", drops)) == "400 bad_request mappings[1].circuit"
    expect blame(push_all(admin, [("a", drops)])) == "400 bad_request nodes[0].mappings[1].circuit"

    // This node is in the path, so no field is to blame.
    expect push(admin, "zz", []).body
      == `{"error":"not_found","message":"the ring has no such node"}`
  })
}

test "a name that no node could have gets 404, except in a PATCH" {
  with_unchanged_ring(admin => {
    expect admin.get("/rings/metro/nodes/-z").status() == 404
    expect push(admin, "-z", []).status() == 404
    patched = push_all(admin, [("-z", [])])
    expect patched.status() == 400 and patched.text_at("field") == "nodes[0].name"
    expect blame(order(admin, [entry("x", "-z", "c")])) == "404 not_found circuits[0].from"
  })
}

test "If-None-Match is refused after a bad or repeated name, and before an unknown node" {
  with_unchanged_ring(admin => {
    (careful, x) = (if_none_match(admin, "*"), entry("x", "a", "b"))
    expect blame(push(careful, "d", [drop("x\u{85}", :east, 1)]))
      == "400 bad_request mappings[0].circuit"
    expect blame(push_all(careful, [("d", []), ("d", [])])) == "400 bad_request nodes[1].name"
    expect blame(order(careful, [x, x])) == "400 bad_request circuits[1].circuit"

    unknown = push(careful, "zz", [])
    expect unknown.status() == 400 and not unknown.body.contains(`"field"`)
  })
}

test "a push of the largest ring and one more node says which is too many" {
  with_server(() => {
    names = List.filled_by(256, at => "n{at}")
    admin = set_up_metro(names, slots: 1)
    maps = names.map(name => (name[..], List<Mapping>()))
    expect blame(push_all(admin, maps + [("zz", [])])) == "404 not_found nodes[256].name"
    expect blame(push_all(admin, maps + [("n7", [])])) == "400 bad_request nodes[256].name"
  })
}

test "a push of up to 100,000 nodes is told which is unknown, and a longer one is refused as a whole" {
  set_time_limit(120s)
  with_unchanged_ring(admin => {
    names = List.filled_by(100_001, at => "n{at}")
    maps = names.map(name => (name[..], List<Mapping>()))
    expect blame(push_all(admin, maps[..100_000])) == "404 not_found nodes[0].name"
    too_many = push_all(admin, maps)
    expect too_many.status() == 400 and too_many.text_at("field") == "nodes"
  })
}

// The last of each is refused. Names are drawn from these, so repeats are common too.
const drawn_nodes: List<Text> = ["a", "b", "c", "zz"]
const drawn_circuits: List<Text> = ["x", "y", "z", "z\u{85}"]

type DrawnEntries = List<(Few, Few, Few)> where 1 <= it.size <= 4
type DrawnCircuits = List<Few> where it.size <= 2
type DrawnMaps = List<(Few, DrawnCircuits)> where it.size <= 4

// `faults` are in the order of the body. The first 400 is to be blamed, or else the first 404.
fn expect_first_blamed(reply: Reply, faults: [Text], success: Int) {
  if (faults.first_where(fault => fault.starts_with("400")) else faults.first()) is some(first) {
    expect blame(reply) == first
  } else {
    expect reply.status() == success
  }
}

test "an order's refusal names its first fault" (drawn: DrawnEntries) {
  set_time_limit(120s)
  var entries = List<Text>(), faults = List<Text>()
  for at, (circuit, from, skipped) in drawn {
    to = (from + 1 + skipped % 3) % 4
    entries.push(entry(drawn_circuits[circuit], drawn_nodes[from], drawn_nodes[to]))
    if circuit == 3 or drawn[..at].any(earlier => earlier.0 == circuit) {
      faults.push("400 bad_request circuits[{at}].circuit")
    }

    if from == 3 { faults.push("404 not_found circuits[{at}].from") }
    if to == 3 { faults.push("404 not_found circuits[{at}].to") }
  }

  with_server(() => expect_first_blamed(order(set_up_metro(), entries), faults, 201))
}

test "a push's refusal names its first fault" (drawn: DrawnMaps) {
  set_time_limit(120s)
  var maps = List<(Str, List<Mapping>)>(), faults = List<Text>()
  for at, (node, circuits) in drawn {
    drops = List.filled_by(circuits.size, i => drop(drawn_circuits[circuits[i]], :east, i + 1))
    maps.push((drawn_nodes[node], drops))
    if node == 3 { faults.push("404 not_found nodes[{at}].name") }
    if drawn[..at].any(earlier => earlier.0 == node) {
      faults.push("400 bad_request nodes[{at}].name")
    }

    if circuits.find(3) is some(position) {
      faults.push("400 bad_request nodes[{at}].mappings[{position}].circuit")
    }
  }

  with_server(() => expect_first_blamed(push_all(set_up_metro(), maps), faults, 204))
}
