// The stored data. Each change is synced to a log on disk before its response is sent.
//
// Only this module can edit the tables, so every map goes through `State.push_known`.
import bytes { Bytes }
import error
import server/saved_state { Tx }
import server/store
import ./layout { Layout, Name }
import ./order_rules { are_built, has_circuit, is_fair, only_adds, only_removes }
import ./ordering { Entry, Unbuilt }
import ./ring { Mapping, Node, Ring }
import ./soundness { has_distinct_names, has_shape_of, is_sound }
import ./tags { Basis }
import ./tracing { Trace }
import ./wiring

// Every push checks the whole ring while other writers wait, and this quota keeps that short.
pub const max_mappings_per_ring = 1_000_000

// `version` is new whenever a map changes, and is never used again, even by a ring of the same
// name.
pub data Head { layout: Layout, version: Text }

// A row for each node, so that a push writes only the nodes that it names.
data NodeMap is Bytes { mappings: Frozen<List<Mapping>> }

// How many bytes a node's row takes.
pub fn stored_size(node: Node) -> Size { bytes.encode(NodeMap { mappings: node.mappings }).size }

pub type State {
  pub readonly heads: store.Table<Text, Head> = store.Table(),
  maps: store.Table<(Text, Text), NodeMap> = store.Table(),  // by ring and node
}

pub State is store.Tables { may edit }

pub const database = saved_state.Database<State>.new()

pub fn State.head(self, name: Str) -> Head {
  @heads.get(name) else fail error.not_found("there's no such ring")
}

// The ring as the tables have it, for claims.
pub spec fn State.stored(self, name: Str) -> Ring? {
  head = try @heads.row(name)
  Ring { slots: head.layout.slots, nodes: head.layout.nodes.map(node => @stored_node(name, node)) }
}

// A node that nothing has been pushed to has no row, and no mappings.
spec fn State.stored_node(self, ring: Str, name: Name) -> Node {
  Node { name, mappings: @maps.row((ring, name))?.mappings else Frozen.of(List<Mapping>()) }
}

// Every ring is sound. No map is left without its ring either, since a new ring of that name would
// start with it. `rules` has every change prove that it keeps this true.
pub spec fn State.is_valid(self) -> Bool {
  (every name: Text {
    if @stored(name) is some(ring) { is_sound(ring) }
  })
    and every name: Text, node: Text {
      @maps.row((name, node)) is none or @heads.row(name) is not none
    }
}

pub proof fn new_state_is_valid() { claim State {}.is_valid() }

spec fn State.differs_only_in(self, was: State, name: Str) -> Bool {
  every other: Text { other == name or @stored(other) == was.stored(other) }
}

spec fn State.has_layouts_of(self, was: State) -> Bool {
  every name: Text { @heads.row(name)?.layout == was.heads.row(name)?.layout }
}

spec fn is_empty(ring: Ring) -> Bool {
  every node in ring.nodes { node.mappings.is_empty() }
}

pub fn State.ring(self, name: Str) -> Ring {
  claim succeeds == (@stored(name) is not none)
  claim if succeeds { @stored(name) == result and has_distinct_names(result) }

  layout = @head(name).layout
  Ring { slots: layout.slots, nodes: layout.nodes.map(node => @node(name, node)) }
}

fn State.node(self, ring: Str, name: Name) -> Node {
  Node { name, mappings: @maps.get((ring, name))?.mappings else Frozen.of(List<Mapping>()) }
}

pub fn State.create_ring(edit self, name: Name, layout: Layout, version: Str) {
  claim succeeds == ((old self).stored(name) is none)
  claim if succeeds and (old self).is_valid() {
    @stored(name) is some(ring) and is_empty(ring) and @heads.row(name)?.layout == layout
  }

  claim @differs_only_in(old self, name)
  claim if (old self).is_valid() { @is_valid() }

  if @heads.has(name) {
    fail error.conflict("a ring already has that name", code: "taken")
  }

  @heads.insert(name, Head { layout, version })
}

// A ring has to be emptied first, so that one slip can't lose its maps.
pub fn State.delete_ring(edit self, name: Str, basis: Basis) {
  claim succeeds
    == ((old self).stored(name) is some(was)
      and (old self).still_has(name, basis)
      and is_empty(was))
  claim if succeeds { @stored(name) is none } else { identical(self, old self) }
  claim @differs_only_in(old self, name)
  claim if (old self).is_valid() { @is_valid() }

  ring = @ring(name)
  @check_basis(name, basis)
  if ring.nodes.any(node => not node.mappings.is_empty()) {
    fail error.conflict("the ring still has mappings", code: "not_empty")
  }

  @heads.remove(name)
  _ = @maps.remove_range(:under(name))
}

// What `ring` should be after a push of `nodes`. Those that aren't named keep their maps.
spec fn with_maps(ring: Ring, nodes: [Node]) -> Ring {
  Ring { ..ring, nodes: ring.nodes.map(node => latest(node, nodes)) }
}

spec fn latest(node: Node, pushed: [Node]) -> Node {
  pushed.last_where(each => each.name == node.name) else node
}

spec fn has_nodes(ring: Ring, nodes: [Node]) -> Bool {
  every pushed in nodes {
    any node in ring.nodes { node.name == pushed.name }
  }
}

// The quota is written out, so that a slip in the constant can't change the claim too.
spec fn breaks_no_rule(ring: Ring, nodes: [Node]) -> Bool {
  after = with_maps(ring, nodes)
  has_nodes(ring, nodes)
    and after.nodes.sum(node => node.mappings.size) <= 1_000_000
    and is_sound(after)
}

spec fn State.still_has(self, name: Str, basis: Basis) -> Bool {
  match basis {
    :anything => true
    :export(etag) => @heads.row(name) is some(head) and etag == tags.of_export(head.version).etag()
    :map(node, etag) => etag == tags.of_map(name, @stored_node(name, node)).etag()
  }
}

fn State.check_basis(self, name: Str, basis: Basis) {
  is_current = match basis {
    :anything => true
    :export(etag) => etag == tags.of_export(@head(name).version).etag()
    :map(node, etag) => etag == tags.of_map(name, @node(name, node)).etag()
  }

  if not is_current {
    fail error.new(412, "that isn't the current tag, so read it again", code: "stale")
  }
}

// The first name in a push or an order that isn't one of the ring's nodes. `at` is the position of
// the pushed node or the entry that has it.
pub data UnknownNode { name: Text, at: Size }

fn check_known(layout: Layout, name: Str, at: Size) {
  if not layout.nodes.any(node => node == name) { fail UnknownNode { name, at } }
}

spec fn State.allows_push(self, name: Str, nodes: [Node], basis: Basis) -> Bool {
  @stored(name) is some(ring) and @still_has(name, basis) and breaks_no_rule(ring, nodes)
}

spec fn State.is_after_push(self, was: State, name: Str, nodes: [Node], version: Str) -> Bool {
  was.stored(name) is some(ring)
    and @stored(name) == with_maps(ring, nodes)
    and if @stored(name) == ring {
      identical(self, was)
    } else {
      @heads.row(name)?.version == version
    }
}

// Replaces the maps of `nodes`, all or none, and returns whether that changed any. Fails with a
// wiring.Fault if they don't fit.
pub fn State.push(edit self, name: Str, nodes: [Node], version: Str, basis: Basis) -> Bool {
  claim succeeds == (old self).allows_push(name, nodes, basis)
  claim if succeeds {
    @is_after_push(old self, name, nodes, version)
  } else {
    identical(self, old self)
  }

  claim if succeeds { result == (@stored(name) != (old self).stored(name)) }
  claim @differs_only_in(old self, name) and @has_layouts_of(old self)
  claim if succeeds { is_sound(@ring(name)) }
  claim if (old self).stored(name) is some(was) and is_sound(with_maps(was, nodes)) {
    never (fails wiring.Fault)
  }

  claim if (old self).is_valid() { @is_valid() }

  layout = @head(name).layout
  for at, node in nodes { check_known(layout, node.name, at) }
  @push_known(name, nodes, version, basis)
}

// A push whose nodes are known to be the ring's, as an order's and a release's are.
fn State.push_known(edit self, name: Str, nodes: [Node], version: Str, basis: Basis) -> Bool {
  proved require @stored(name) is some(was) and has_nodes(was, nodes)
  claim succeeds == (old self).allows_push(name, nodes, basis)
  claim if succeeds {
    @is_after_push(old self, name, nodes, version)
  } else {
    identical(self, old self)
  }

  claim if succeeds { result == (@stored(name) != (old self).stored(name)) }
  claim @differs_only_in(old self, name) and @has_layouts_of(old self)
  claim if (old self).stored(name) is some(was) and is_sound(with_maps(was, nodes)) {
    never (fails wiring.Fault)
  }

  claim if (old self).is_valid() { @is_valid() }

  layout = @head(name).layout
  var draft = copy self
  draft.heads.put(name, Head { layout, version })
  for done, node in nodes {
    invariant every other: Text, each: Text {
      other == name or draft.maps.row((other, each)) == @maps.row((other, each))
    }

    invariant every each in layout.nodes {
      draft.stored_node(name, each) == latest(@stored_node(name, each), nodes[..done])
    }

    draft.maps.put((name, node.name), NodeMap { mappings: node.mappings })
  }

  @check_basis(name, basis)
  ring = draft.ring(name)
  prove @stored(name) is some(was) and ring == with_maps(was, nodes)
  if ring.nodes.sum(node => node.mappings.size) > max_mappings_per_ring {
    fail error.conflict("a ring holds at most {max_mappings_per_ring} mappings", code: "ring_full")
  }

  wiring.check(ring)

  // Scripts repeat their maps, and a new version would have everyone download the ring again.
  has_changed = ring != @ring(name)
  if has_changed { self = draft }
  has_changed
}

// Builds the entries' circuits, all or none. Fails with an ordering.Unbuilt if one can't be built.
pub fn State.order(
  edit self,
  name: Str,
  entries: [Entry],
  version: Str,
  basis: Basis,
) -> List<Trace> {
  claim if succeeds {
    (old self).stored(name) is some(was)
      and @stored(name) is some(now)
      and only_adds(was, now, entries)
      and are_built(was, now, entries, result)
  }

  claim if fails Unbuilt(why) {
    (old self).stored(name) is some(was) and is_fair(was, entries, why)
  }

  claim @differs_only_in(old self, name) and @has_layouts_of(old self)
  claim if (old self).is_valid() { @is_valid() }
  claim if succeeds { (old self).still_has(name, basis) } else { identical(self, old self) }

  layout = @head(name).layout
  for at, entry in entries {
    check_known(layout, entry.from, at)
    check_known(layout, entry.to, at)
  }

  // A stale order is told so, and not that it doesn't fit a ring that its sender hasn't seen.
  @check_basis(name, basis)
  (after, traces) = ordering.build(@ring(name), entries)
  @push_changes(name, after, version, basis)
  traces
}

// Removes every mapping that has the circuit's name, fed or not.
pub fn State.release(edit self, name: Str, circuit: Str, version: Str, basis: Basis) {
  claim if succeeds {
    (old self).stored(name) is some(was)
      and has_circuit(was, circuit)
      and @stored(name) is some(now)
      and only_removes(was, now, circuit)
  }

  claim if (old self).is_valid() { never (fails wiring.Fault) }

  claim @differs_only_in(old self, name) and @has_layouts_of(old self)
  claim if (old self).is_valid() { @is_valid() }
  claim if succeeds { (old self).still_has(name, basis) } else { identical(self, old self) }

  ring = @ring(name)
  if not ring.nodes.any(node => node.has_circuit(circuit)) {
    fail error.not_found("no mapping has that circuit's name")
  }

  after = Ring { ..ring, nodes: ring.nodes.map(node => node.without(circuit)) }
  prove if @is_valid() { is_sound(after) } by {
    order_rules.a_release_keeps_a_ring_sound(ring, after, circuit)
  }

  @push_changes(name, after, version, basis)
}

// Pushes the maps in which `after` differs from the stored ring, so that no other row is written.
fn State.push_changes(edit self, name: Str, after: Ring, version: Str, basis: Basis) {
  proved require @stored(name) is some(was) and has_shape_of(after, was) and has_distinct_names(was)
  claim if succeeds { @stored(name) == after }
  claim if is_sound(after) { never (fails wiring.Fault) }
  claim @differs_only_in(old self, name) and @has_layouts_of(old self)
  claim if (old self).is_valid() { @is_valid() }
  claim if succeeds { (old self).still_has(name, basis) } else { identical(self, old self) }

  changed = after.nodes.filter(node => node != @node(name, node.name))

  // Each node's map is either the stored one, or is among those that are pushed.
  prove every at in 0..after.nodes.size {
    latest(@stored_node(name, after.nodes[at].name), changed) == after.nodes[at]
  } by {
    cases after.nodes[at] == @stored_node(name, after.nodes[at].name)
  }

  _ = @push_known(name, changed, version, basis)
}

pub State is saved_state.Stored {
  keeps_members = true

  fn rules(before: State, after: State, edit tx: Tx) {
    State { heads, maps } = after

    // The maps were checked against this layout.
    same_layout = heads.all_changes(before.heads, (_, old_head, new_head) => {
      old_head is none or new_head is none or old_head?.layout == new_head?.layout
    })

    kept_layout = tx.keeps_rule("a ring keeps its nodes and slots", same_layout)
    proved require kept_layout

    // Otherwise a client would be told that its old export is still good.
    new_version = maps.all_changes(before.maps, ((name, _), _, _) => {
      heads.get(name)?.version != before.heads.get(name)?.version
    })

    tx.guard_rule("a ring's version changes with its maps", new_version)

    // Otherwise every client would download the same export again.
    new_maps = heads.all_changes(before.heads, (name, old_head, new_head) => {
      layout = old_head?.layout else return true
      new_head is none
        or layout.nodes.any(node => after.node(name, node) != before.node(name, node))
    })

    tx.guard_rule("a ring's version only changes with its maps", new_maps)

    if not tx.skips_proof {
      proved require if before.is_valid() { after.is_valid() }
    }
  }
}
