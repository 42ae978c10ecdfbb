// Ordering circuits: their ways and slots, and then races, crashes and retries.
import tasks
import server/scenarios { kill, start }
import ../main { with_server }
import ../samples { add, drop, through }
import ./calls {
  a_to_c, built, cells, entry, if_match, is_stale, map_of, order, push, push_all, release,
  stored_maps, tag_of, unbuilt,
}
import ./setup { new_script, node_names, set_up_busy_metro, set_up_metro, set_up_small_metro }

with scenarios

// An entry whose `slot` is any JSON.
fn entry_with_slot(circuit: Str, from: Str, to: Str, slot: Str) -> Text {
  entry(circuit, from, to).trim_suffix("}") + `,"slot":` + slot + "}"
}

test "circuits are ordered the shorter way, on free slots, until a span is full" {
  with_server(() => {
    admin = set_up_small_metro()
    tag_of_d = tag_of(admin, "nodes/d")
    bank = order(admin, [entry("bank-1", "a", "c")])
    expect built(bank) == "east 2 2"
    expect bank.body == `{"traces":[` + admin.get("/rings/metro/trace?circuit=bank-1").body + "]}"
    expect stored_maps(admin)[1]
      == map_of([drop("spare", :east, 1), through("bank-1", :east, 2, 2)])
    expect tag_of(admin, "nodes/d") == tag_of_d
    expect built(order(admin, [entry("shop-out", "a", "d"), entry("shop-back", "d", "a")]))
      == "west 1, east 1"

    expect push(admin, "c", [drop("bank-1", :east, 2), drop("spare", :east, 3)]).status() == 204
    expect built(order(admin, [entry("tv", "a", "d", :east)])) == "east 3 1 1"

    tag = tag_of(admin, "export")
    refused = order(admin, [entry("fine", "c", "d"), entry("x", "a", "c", :east)])
    expect unbuilt(refused) == "no_room x"
    expect refused.json_at("full") == `[{"from":"a","to":"b","direction":"east"}]`
    expect admin.get("/rings/metro/trace?circuit=fine").status() == 404
    expect tag_of(admin, "export") == tag
    expect built(order(admin, [entry("x", "a", "c")])) == "west 2 2"
  })
}

test "a circuit goes the long way round if it has to, and no_room names a full span on each way" {
  with_server(() => {
    admin = set_up_busy_metro()
    expect built(order(admin, [entry("y", "a", "b")])) == "west 3 3 3"
    refused = order(admin, [entry("z", "a", "b")])
    expect unbuilt(refused) == "no_room z"
    expect refused.json_at("full")
      == `[{"from":"a","to":"b","direction":"east"},{"from":"a","to":"d","direction":"west"}]`
  })
}

test "a circuit only changes slots where the one that lasts longest runs out" {
  with_server(() => {
    admin = set_up_metro(["p", "q", "r", "s"], slots: 3)
    expect push_all(admin, [
      ("r", [drop("old", :east, 1)]),
      ("s", [drop("old", :east, 2), drop("old", :east, 3)]),
    ]).status() == 204

    expect built(order(admin, [entry("new", "p", "s", :east)])) == "east 2 2 1"
  })
}

test "a circuit needs a name that no mapping has, and two different nodes of the ring" {
  with_server(() => {
    admin = set_up_small_metro()
    old_tag = tag_of(admin, "export")
    expect order(admin, [entry("x", "a", "c")]).status() == 201
    expect order(admin, [entry("spare", "c", "d")]).body
      == `{"error":"circuit_exists","message":"a mapping already has that name","circuit":"spare"}`
    expect is_stale(order(if_match(admin, old_tag), [entry("spare", "c", "d")]))
    expect order(admin, [entry("new", "a", "a")]).status() == 400
    expect order(admin, [entry("new", "a", "z")]).status() == 404
  })
}

test "an order has up to 1,000 entries, even with the longest names" {
  with_server(() => {
    (from, to) = ("a".repeat(64), "b".repeat(64))
    admin = set_up_metro([from, to], slots: 1_001)
    entries = List.filled_by(1_001, i => entry("{i}".pad_start(100, '"'), from, to, :west))
    expect order(admin, entries).status() == 400
    expect built(order(admin, entries[..1_000]))
      == List.filled_by(1_000, i => "west {i + 1}").join(", ")
  })
}

test "a circuit is built in the slot that its entry asks for" {
  with_server(() => {
    admin = set_up_metro(slots: 8)
    tag_of_d = tag_of(admin, "nodes/d")
    bank = order(admin, [entry("bank-1", "a", "c", slot: 5)])
    expect built(bank) == "east 5 5"
    expect stored_maps(admin)[1] == map_of([through("bank-1", :east, 5, 5)])
    expect tag_of(admin, "nodes/d") == tag_of_d

    expect built(order(admin, [entry("shop", "a", "d", slot: 8)])) == "west 8"
    expect built(order(admin, [entry("long", "a", "b", :west, 3)])) == "west 3 3 3"

    old_tag = tag_of(admin, "export")
    mixed = [
      entry("p", "c", "d", slot: 7),
      entry("q", "c", "d"),
      entry_with_slot("r", "a", "b", "null"),
    ]
    expect built(order(admin, mixed)) == "east 7, east 1, east 1"

    (tag, late) = (tag_of(admin, "export"), if_match(admin, old_tag))
    for slot in ["0", "65536", "1.5", `"5"`, "-1"] {
      bad = entry_with_slot("bad", "a", "b", slot)
      expect order(admin, [bad]).status() == 400 and order(late, [bad]).status() == 400
    }

    too_high = [entry("fine", "d", "a", slot: 2), entry("high", "a", "b", slot: 9)]
    expect unbuilt(order(admin, too_high)) == "no_such_slot high"
    expect admin.get("/rings/metro/trace?circuit=fine").status() == 404
    expect tag_of(admin, "export") == tag
    expect is_stale(order(late, too_high))
    expect unbuilt(order(admin, [entry("bank-1", "a", "b", slot: 9)])) == "circuit_exists bank-1"

    kill()
    start([])
    expect admin.get("/rings/metro/trace?circuit=bank-1").body == bank.json_at("traces.0")
    expect admin.get("/rings/metro/circuits").json_at("circuits.0")
      == `{"circuit":"bank-1","direction":"east","added_at":"a","dropped_at":"c","spans":2,"unfed":0}`
    (script, _) = new_script(admin, "metro")
    expect built(order(script, [entry("bank-2", "b", "d", slot: 6)])) == "east 6 6"
    expect admin.get("/rings/metro/spans").json_at("spans.2")
      == `{"from":"c","to":"d","direction":"east","carrying":3,"held":0,"free":5}`
  })
}

test "a slot that's in use is sought the other way round, and is never swapped for another" {
  with_server(() => {
    admin = set_up_small_metro()
    expect built(order(admin, [entry("x", "a", "b", slot: 1)])) == "west 1 1 1"

    tag = tag_of(admin, "export")
    expect order(admin, [entry("y", "d", "b", slot: 1)]).body
      == `{"error":"slot_taken","message":"each way has a span on which that slot isn't free",`
        + `"circuit":"y","taken":[{"from":"a","to":"b","direction":"east"},`
        + `{"from":"d","to":"c","direction":"west"}]}`

    // West is free, but isn't what was asked for.
    expect order(admin, [entry("y", "b", "c", :east, 2), entry("z", "a", "c", :east, 2)])
        .json_at("taken")
      == `[{"from":"b","to":"c","direction":"east"}]`

    // No slot is kept back for a later entry.
    (any_slot, slot_2) = (entry("y", "a", "b", :east), entry("z", "a", "b", :east, 2))
    expect unbuilt(order(admin, [any_slot, slot_2])) == "slot_taken z"
    expect tag_of(admin, "export") == tag
    expect built(order(admin, [slot_2, any_slot])) == "east 2, east 3"
  })
}

test "an entry with a slot only gets no_room if each way that it may take has a full span" {
  with_server(() => {
    admin = set_up_small_metro()
    filling = [entry("x", "a", "b"), entry("y", "a", "b"), entry("z", "a", "b", :west, 2)]
    expect built(order(admin, filling)) == "east 2, east 3, west 2 2 2"
    expect unbuilt(order(admin, [entry("new", "a", "b", slot: 2)])) == "slot_taken new"

    (blocked, high) = (entry("new", "a", "b", :east, 2), entry("high", "a", "b", :east, 4))
    refused = order(admin, [blocked, high])
    expect unbuilt(refused) == "no_room new"
    expect refused.json_at("full") == `[{"from":"a","to":"b","direction":"east"}]`
    expect unbuilt(order(admin, [high, blocked])) == "no_such_slot high"
  })
}

test "a push may move a circuit out of the slot that it was ordered in" {
  with_server(() => {
    admin = set_up_metro()
    expect built(order(admin, [entry("x", "a", "c", slot: 5)])) == "east 5 5"
    expect push_all(admin, a_to_c("x", 7)).status() == 204
    expect built(order(admin, [entry("y", "a", "c", slot: 5)])) == "east 5 5"
  })
}

test "twenty orders at once share out ten slots, and none is given twice" {
  set_time_limit(120s)
  with_server(() => {
    admin = set_up_metro(["a", "b"], slots: 5)
    replies = simulate(only: [], () => {
      tasks.map_index(20, i => order(admin, [entry("x{i}", "a", "b")]))
    })

    expect replies.count(it => it.status() == 409 and it.text_at("error") == "no_room") == 10
    accepted = replies.filter(reply => reply.status() == 201)
    expect accepted.map(reply => built(reply)).sorted()
      == List.filled_by(5, i => "east {i + 1}") + List.filled_by(5, i => "west {i + 1}")
    for reply in accepted {
      expect admin.get("/rings/metro/trace?circuit={reply.text_at("traces.0.circuit")}").body
        == reply.json_at("traces.0")
    }
  })
}

test "of two orders at once for a span's last slot, only one is built" {
  with_server(() => {
    admin = set_up_metro(slots: 1)
    entries = [entry("x", "a", "c", :east), entry("y", "b", "d", :east)]
    replies = simulate(only: [], () => tasks.map_index(2, i => order(admin, [entries[i]])))
    expect replies.filter(it => it.status() != 201).map(it => it.json_at("full"))
      == [`[{"from":"b","to":"c","direction":"east"}]`]
    expect admin.get("/rings/metro/circuits").int_at("circuits.size") == 1
  })
}

test "of three orders at once for one slot, one goes each way and the last is refused" {
  with_server(() => {
    admin = set_up_metro()
    replies = simulate(only: [], () => {
      tasks.map_index(3, i => order(admin, [entry("x{i}", "a", "c", slot: 5)]))
    })

    expect replies.filter(it => it.status() == 201).map(it => built(it)).sorted()
      == ["east 5 5", "west 5 5"]
    expect replies.filter(it => it.status() != 201).map(it => it.text_at("error")) == ["slot_taken"]
    expect admin.get("/rings/metro/circuits").int_at("circuits.size") == 2
  })
}

test "of two orders at once with one name or one tag, only one is built" {
  with_server(() => {
    admin = set_up_metro()
    (client, names, refusal) = each(
      (admin, ["x", "x"], "circuit_exists"),
      (if_match(admin, tag_of(admin, "export")), ["x", "y"], "stale"),
    )

    replies = simulate(only: [], () => tasks.map_index(2, i => {
      order(client, [entry(names[i], node_names[i], "c")])
    }))

    expect replies.filter(it => it.status() != 201).map(it => it.text_at("error")) == [refusal]
    expect admin.get("/rings/metro/circuits").int_at("circuits.size") == 1
  })
}

test "an order, a release and a push at once each keep what the others did" {
  with_server(() => {
    admin = set_up_metro()
    expect built(order(admin, [entry("kept", "a", "c"), entry("gone", "a", "c")]))
      == "east 1 1, east 2 2"
    replies = simulate(only: [], () => tasks.map_index(3, i => match i {
      0 => order(admin, [entry("new", "a", "c")])
      1 => release(admin, "gone")
      else => push(admin, "d", [drop("spare", :east, 1)])
    }))

    expect replies.map(reply => reply.status()) == [201, 204, 204]

    // The order only gets the released slot if it came second.
    slot = replies[0].int_at("traces.0.hops.0.slot")
    expect slot == 2 or slot == 3
    expect stored_maps(admin) == [
      map_of([add("kept", :east, 1), add("new", :east, slot)]),
      map_of([through("kept", :east, 1, 1), through("new", :east, slot, slot)]),
      map_of([drop("kept", :east, 1), drop("new", :east, slot)]),
      map_of([drop("spare", :east, 1)]),
    ]
  })
}

test "whatever fails, an order or a release is kept whole or not at all, and is kept if acknowledged" {
  with_server(() => {
    admin = set_up_metro()
    expect built(order(admin, [entry("x", "a", "c")])) == "east 1 1"
    (before, is_order) = (cells(admin, "circuits.csv"), each(true, false))
    (reply, after) = if is_order {
      (
        simulate(() => order(admin, [entry("y", "b", "d"), entry("z", "d", "c")])),
        before + ["y|east|b|d|2|0", "z|west|d|c|1|0"],
      )
    } else {
      (simulate(() => release(admin, "x")), List<Text>())
    }

    stored = cells(admin, "circuits.csv")
    expect stored == after or (stored == before and reply.end is not :status(201 | 204))
  })
}

test "an order that's retried with its idempotency key gets its first reply, and isn't built again" {
  with_server(() => {
    admin = set_up_metro()
    script = admin.with_header("idempotency-key", "one-order-sent-twice")
    first = order(script, [entry("x", "a", "c")])
    expect release(admin, "x").status() == 204

    retry = order(script, [entry("x", "a", "c")])
    expect retry.status() == 201 and retry.body == first.body
    expect stored_maps(admin) == List.filled(4, map_of([]))
  })
}
