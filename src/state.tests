import ./samples { add, drop }

fn with_metro() -> State {
  var state = State {}
  state.create_ring("metro", Layout { nodes: ["a", "b"], slots: 9 }, "v1")
  state
}

fn node(name: Name, mappings: List<Mapping>) -> Node {
  Node { name, mappings: Frozen.of(mappings) }
}

// `State`'s methods never break the store's rules, so nothing else would notice one being weakened.
fn is_allowed(make_edit: fn(edit State)) -> Bool {
  before = with_metro()
  var after = copy before, tx = saved_state.fake_tx("ann", Moment.epoch())
  make_edit(edit after)
  saved_state.run_rules(before, after, edit tx)
  tx.broken_rule is none
}

test "a ring keeps its nodes and slots" {
  turned = Head { layout: Layout { nodes: ["b", "a"], slots: 9 }, version: "v2" }
  expect not is_allowed(state => {
    // It has a new map too, so that no other rule refuses it.
    _ = state.push("metro", [node("b", [drop("x", :east, 1)])], "v2", :anything) catch _ {
      panic("it fits")
    }

    state.heads.put("metro", turned)
  })
}

test "a ring's version changes with its maps" {
  nodes = [node("b", [drop("x", :east, 1)])]
  expect is_allowed(state => _ = state.push("metro", nodes, "v2", :anything) catch _ {
    panic("it fits")
  })

  expect not is_allowed(state => _ = state.push("metro", nodes, "v1", :anything) catch _ {
    panic("it fits")
  })
}

test "a ring's version only changes with its maps" {
  renewed = Head { layout: Layout { nodes: ["a", "b"], slots: 9 }, version: "v2" }
  expect not is_allowed(state => state.heads.put("metro", renewed))
  expect not is_allowed(state => {
    state.heads.put("metro", renewed)
    state.maps.put(("metro", "a"), NodeMap { mappings: Frozen.of(List<Mapping>()) })
  })
}

test "rings with the same names for nodes and circuits are kept apart" {
  var state = with_metro()
  state.create_ring("metro2", Layout { nodes: ["a", "b"], slots: 9 }, "v1")
  nodes = [node("a", [add("x", :east, 1)]), node("b", [drop("x", :east, 1)])]
  _ = state.push("metro", nodes, "v2", :anything)
  expect state.ring("metro2").nodes == [node("a", []), node("b", [])]
  _ = state.push("metro2", nodes, "v2", :anything)
  expect state.ring("metro").nodes == nodes and state.ring("metro2").nodes == nodes
}

test "a stored name that a push would now refuse doesn't stop an order, and can be released" {
  var state = with_metro()
  _ = state.push("metro", [node("b", [drop("x\u{85}", :east, 1)])], "v2", :anything)
  _ = state.order("metro", [Entry { circuit: "y", from: "a", to: "b" }], "v3", :anything)
  state.release("metro", "x\u{85}", "v4", :anything)
  expect state.ring("metro").nodes
    == [node("a", [add("y", :east, 2)]), node("b", [drop("y", :east, 2)])]
}
