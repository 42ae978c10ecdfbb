// Pushing nodes' maps.
import gzip
import tasks
import server/scenarios { power_loss, start }
import ../main { with_server }
import ../ring { Mapping }
import ../samples { add, drop, through }
import ./calls { a_to_c, blame, map_of, push, push_all, push_drop, stored_maps }
import ./setup { both_adds, set_up_drops, set_up_metro, with_unchanged_ring }

with scenarios

test "a circuit is built from its drop, and taken down from its add" {
  with_server(() => {
    admin = set_up_metro()
    expect push(admin, "a", [add("x", :east, 1)]).text_at("error") == "not_expected"
    for (node, mappings) in a_to_c("x", 7).reversed() {
      expect push(admin, node, mappings).status() == 204
    }

    expect admin.get("/rings/metro/nodes/b").body
      == `{"mappings":[{"kind":"through","circuit":"x","direction":"east","in_slot":1,"out_slot":7}]}`

    expect push(admin, "c", []).text_at("error") == "not_expected"
    for node in ["a", "b", "c"] { expect push(admin, node, []).status() == 204 }
    expect stored_maps(admin) == List.filled(4, map_of([]))
  })
}

test "a live circuit moves to another slot, one node at a time" {
  with_server(() => {
    admin = set_up_metro()
    expect push_all(admin, a_to_c("x", 7)).status() == 204
    expect push(admin, "c", [drop("x", :east, 7), drop("x", :east, 8)]).status() == 204
    expect push(admin, "b", [through("x", :east, 1, 8)]).status() == 204
    expect push(admin, "c", [drop("x", :east, 8)]).status() == 204
  })
}

test "a misconnected push is refused whole, and says why" {
  with_server(() => {
    admin = set_up_metro()
    expect push_all(admin, a_to_c("x", 7)).status() == 204
    before = stored_maps(admin)

    refused = push_all(admin, [("d", [drop("fine", :west, 2)]), ("c", [drop("y", :east, 7)])])
    expect refused.status() == 409 and refused.text_at("error") == "misconnected"
    expect refused.text_at("at.node") == "b" and refused.int_at("at.mapping.out_slot") == 7
    expect refused.text_at("other.node") == "c" and refused.text_at("other.mapping.circuit") == "y"

    expect push_all(admin, [("d", [drop("fine", :west, 2)]), ("e", [])]).status() == 404
    expect push_all(admin, [("d", [drop("fine", :west, 2)]), ("d", [])]).status() == 400
    expect push(admin, "d", [drop("y", :east, 64)]).text_at("error") == "no_such_slot"
    expect admin.put("/rings/other/nodes/a", map_of([])).status() == 404
    expect stored_maps(admin) == before
  })
}

test "a malformed mapping is refused" {
  with_server(() => {
    admin = set_up_metro()
    for fields in [
      `"kind":"drop","circuit":"x","direction":"east"`,
      `"kind":"drop","circuit":"x","direction":"east","in_slot":1,"out_slot":1`,
      `"kind":"add","circuit":"x","direction":"east","in_slot":1,"out_slot":1`,
      `"kind":"through","circuit":"x","direction":"east","in_slot":1`,
      `"kind":"drop","circuit":"x","direction":"east","in_slot":0`,
      `"kind":"drop","circuit":"x","direction":"north","in_slot":1`,
      `"kind":"drop","circuit":"","direction":"east","in_slot":1`,
      `"kind":"drop","circuit":"a\nb","direction":"east","in_slot":1`,
    ] {
      expect admin.put("/rings/metro/nodes/a", `{"mappings":[{` + fields + "}]}").status() == 400
    }

    // A script that sends an empty object mustn't wipe the node.
    expect admin.put("/rings/metro/nodes/a", "\{}").status() == 400
  })
}

test "only an export's nodes can be pushed back, as plain JSON" {
  with_unchanged_ring(admin => {
    (export, path) = (admin.get("/rings/metro/export"), "/rings/metro/nodes")
    expect blame(admin.patch(path, export.body)) == "400 unknown_name name"

    body = `{"nodes":` + export.json_at("nodes") + "}"
    expect admin.patch(path, body).status() == 204
    expect admin.patch(path, "\u{feff}{body}").status() == 400

    packed = admin
      .with_header("content-type", "application/json")
      .with_header("content-encoding", "gzip")
      .call_with_bytes("PATCH", path, gzip.compress(body, :gzip))
    expect packed.status() == 415 and packed.text_at("error") == "bad_type"
  })
}

test "a circuit's name is 1 to 100 bytes, with no control characters" {
  with_server(() => {
    admin = set_up_metro()
    (longest, longest_wide) = ("x".repeat(100), "ö".repeat(50))
    for circuit in ["x", " ~", "\u{a0}Ü€", longest[..], longest_wide[..]] {
      expect push_drop(admin, circuit, 1).status() == 204
      expect admin.get("/rings/metro/nodes/a").text_at("mappings.0.circuit") == circuit
    }

    before = stored_maps(admin)
    for circuit in ["", "{longest}x"[..], "{longest_wide}x"[..], "x\u{0}", "x\u{1f}", "x\u{7f}"] {
      expect push_drop(admin, circuit, 1).status() == 400
    }

    for circuit in ["\u{80}", "x\u{85}y", "ö\u{9f}"] {
      expect push_drop(admin, circuit, 1).status() == 400
      expect push_all(admin, [("a", []), ("b", [drop(circuit, :east, 1)])]).status() == 400
    }

    expect stored_maps(admin) == before
  })
}

test "circuits whose names differ only in case are different circuits" {
  with_server(() => {
    admin = set_up_metro()
    expect push_all(admin, a_to_c("x", 7)).status() == 204
    expect push(admin, "c", [drop("X", :east, 7)]).text_at("error") == "misconnected"
    expect admin.get("/rings/metro/trace?circuit=X").status() == 404
  })
}

test "the last slot of the largest span can be used" {
  with_server(() => {
    admin = set_up_metro(["a", "b"], slots: 65_535)
    expect push_drop(admin, "x", 65_536).status() == 400
    expect push_drop(admin, "x", 65_535).status() == 204
    expect push(admin, "b", [add("x", :east, 65_535)]).status() == 204
    expect admin.get("/rings/metro/trace?circuit=x").int_at("hops.0.slot") == 65_535
  })
}

test "of two pushes at once that each fit alone, only one is accepted" {
  with_server(() => {
    admin = set_up_metro()
    expect push(admin, "b", [drop("x", :east, 1)]).status() == 204
    pushes: List<(Str, List<Mapping>)> = [("a", [add("x", :east, 1)]), ("b", [drop("y", :east, 1)])]
    statuses = simulate(only: [], () => {
      tasks.map_index(2, i => push(admin, pushes[i].0, pushes[i].1).status())
    })

    expect statuses.sorted() == [204, 409]
  })
}

test "pushes to different nodes at once are all kept" {
  with_server(() => {
    admin = set_up_metro()
    nodes = ["a", "b", "c", "d"]
    statuses = simulate(only: [], () => tasks.map_index(4, i => {
      push(admin, nodes[i], [drop(nodes[i], :east, 1)]).status()
    }))

    expect statuses == [204, 204, 204, 204]
    expect stored_maps(admin) == nodes.map(node => map_of([drop(node, :east, 1)]))
  })
}

test "whatever fails, a push is kept whole or not at all, and is kept if it was acknowledged" {
  with_server(() => {
    admin = set_up_metro()
    expect push_all(admin, a_to_c("x", 7)).status() == 204
    before = stored_maps(admin)
    after = a_to_c("y", 8).map(((_, mappings)) => map_of(mappings)) + [map_of([])]

    reply = simulate(() => push_all(admin, a_to_c("y", 8)))
    stored = stored_maps(admin)
    expect stored == after or (stored == before and reply.end is not :status(204))
  })
}

test "a push that finds its map already there is only acknowledged once that map is safe" {
  with_server(() => {
    admin = set_up_drops()
    replies = simulate(() => tasks.map_index(2, _ => push(admin, "a", both_adds())))
    power_loss()
    start([])
    if replies.any(reply => reply.end is :status(204)) {
      expect admin.get("/rings/metro/nodes/a").body == map_of(both_adds())
    }
  })
}

test "a push that changed nothing isn't done again when it's retried with its idempotency key" {
  with_server(() => {
    admin = set_up_drops()
    script = admin.with_header("idempotency-key", "one-push-sent-twice")
    first = push(script, "a", [])
    expect push(admin, "a", both_adds()).status() == 204

    // Its tag is that of the map that it sent, so it can't lead to a push over the newer one.
    retry = push(script, "a", [])
    expect retry.status() == 204 and retry.header("etag") == first.header("etag")
    expect admin.get("/rings/metro/nodes/a").body == map_of(both_adds())
  })
}
