# Notes

## Open questions
None.

## Rules that must always hold
1. Whatever a node sends lands on a slot where the next node expects that same circuit.
2. On every span and in each direction, a slot carries at most one circuit.
3. Every trace starts at one add and ends at exactly one drop, visits no node twice and never loops.
4. A refused map leaves the stored ring unchanged, and a map that breaks no rule isn't refused,
   unless its `If-Match` is stale or it has `If-None-Match`.
5. An accepted map is never lost, and an export shows the whole ring as it was at one moment.
6. Nobody reads or changes a ring without an account or that ring's own key.
7. A push with `If-Match` never replaces a map that differs from the one that its sender read,
   however pushes race.
8. An export's tag changes when a map of its ring changes, and only then.
9. Nobody is added through a request without an admin's own password.
10. An order takes only free slots, and neither an order nor a release changes another circuit's
    mappings, however requests race.
11. An order is built whole or not at all, and gets `no_room` only when every way that an entry may
    take has a full span.
12. Each list of circuits or spans agrees with the export and the traces of one moment.
13. A circuit that's ordered with a `slot` is never built on any other slot.
14. An order in which no entry has a `slot` gets the same answer as before entries could have one.
15. No push, order, release or ring's deletion goes ahead with its `If-Match` or `If-None-Match`
    ignored.
16. A small request never gets 500 because another ring is large.
17. Slow downloads don't stop writes, and each that ends normally is whole and of one moment.

## Other rules
- A node may *expect* a slot that nobody sends, but may never *send* on one that its neighbour doesn't
  expect. So a circuit is built from its drop back to its add, and taken down from its add.
- Every mapping names its circuit. A slot is misconnected if the next node doesn't expect it, or
  expects another circuit on it.
- A circuit is one-way, so a two-way service is two circuits with two names. There's no
  drop-and-continue, and no protection copy.
- One server serves one operator. Nobody signs up by themselves, and every engineer, planner and
  admin may read and push to every ring.
- A push replaces the whole map of each node that it names. With no `If-Match`, or with `*`, the
  later of two pushes wins.
- `If-Match` is one tag, exactly as it was given. A list of tags, a tag without its `W/` and an empty
  header are all stale. A stale push gets 412 even if it would have changed nothing.
- A push gets 400, 401, 403 or 404 before 412, and 412 before a 409 for its maps.
- A write's 400 for `If-None-Match` comes after 401 and 403 and before 404, even if the header is
  empty. Creating a ring, and the routes for keys and people, take no conditions.
- A node's tag depends only on its mappings and on its own and its ring's names. So it outlasts
  restarts, and is good again if the map is put back as it was. An export's old tag never is.
- A push that's retried with its `Idempotency-Key` gets the first reply, with the tag of the map that
  it sent, even if the node has changed since.
- Mappings come back in the order that they were pushed, so a new order is a change.
- A push that leaves every map as it was gets 204, and every tag stays. A node that has never had a
  map counts as having an empty one.
- A through keeps its direction. A chain of throughs may not come back to a node, even with no add.
- A mapping that nothing feeds is exported, but is in no trace. A circuit with no add gets 404.
- To move a live circuit to another slot, change both nodes in one push, or have the receiver expect
  both slots for a while. Two mappings never send on one slot, even for the same circuit.
- A slot is free on a span in one direction if nothing is sent or expected on it there.
- An order builds its 1 to 1,000 entries in the order given, each at the end of its nodes' maps. With
  no `direction`, it tries the way with fewer spans, east on a tie, and then the other way.
- With no `slot`, or a null one, a circuit takes the slot that stays free for the most spans of its
  way from its add on, the lowest on a tie, and chooses again where that runs out.
- With a `slot`, it takes the first way that it tries on which that slot is free on every span. No
  slot is kept back for a later entry, so an earlier one with no `slot` may take it.
- An order gets 400, 401, 403 or 404 before 412, and 412 before 409. Then the first entry that can't
  be built gets the first that's true of `circuit_exists`, `no_such_slot`, `no_room` and
  `slot_taken`, and `ring_full` comes last.
- In an order, any `from` or `to` that isn't one of the ring's nodes gets 404, even if no node could
  have that name.
- Of several faults in a push or an order, `field` names the first value that doesn't fit its type,
  or else the first repeat or name with U+0080 to U+009F, or else the first unknown node, with `from`
  before `to`. A `PUT`'s 404 has no `field`, since its node is in the path.
- A span that `no_room` or `slot_taken` names may have been used by the order's earlier entries.
- An order that's retried with its `Idempotency-Key` isn't built again. It gets the first reply, or
  409 `already_done` if that was over 1 MiB.
- A release or a trace gets 400 if its query has an unescaped `&`, or anything besides `circuit`. A
  `+` there is a space.
- A release removes every mapping with the circuit's name, fed or not. If there's none it gets 404,
  even with a stale `If-Match`.
- Ordered mappings are ordinary ones, so a push may change or remove them, even if they were ordered
  with a `slot`.
- A ring's nodes and slots can't be changed. To do that, export it, and push the maps to a new ring.
- A ring has 2 to 256 nodes, up to 65,535 slots and up to 1,000,000 mappings (409 `ring_full`). A
  push may be 128 MiB, and may store 64 MiB (413). An order or a release may rewrite the whole ring.
- A `PATCH` that names over 100,000 nodes gets 400 for `nodes` as a whole.
- An export that's too large for one push goes back in parts, each circuit from its drop back.
- A ring's or a node's name is 1 to 64 letters, digits, dots, dashes or underscores, and begins with
  a letter or digit. A circuit's is 1 to 100 bytes, with no control characters. Case matters.
- A circuit that was stored with one of the control characters U+0080 to U+009F is still read,
  traced, listed and released, but has to be renamed before its nodes can be pushed again. Other
  circuits can still be ordered through them.
- In CSV, a name that a spreadsheet would run, or turn into a number, a date or a time, has a ' before
  it. A plain `12` has none, since it's shown unchanged. JSON is exact.
- CSV marks dates and times in English only: `MAR1`, `jan-1` and `1 PM`, but not `OKT1` or `MAI1`.
- A key is shown once. It ends when it's revoked, its ring is deleted or its maker is removed, but
  not when they change their password. A ring has at most 1,000 keys.
- A push that's still arriving when its key or account ends gets 401, and changes nothing.
- A request to add a person or make a key that's still arriving when its session ends gets 503, and
  changes nothing.
- An export or a list that has begun may go on for up to 30 s after its key or account ends.
- A download may take any time, on a link of 2,400 bit/s or more. It's cut off after 15 minutes with
  no progress, or sooner if the server is full or stopping or a write needs its memory, and then has
  to be started again.
- An export or a list that there's no room for waits about half a second for some, and then gets 503
  with `Retry-After: 60`. One that's cut off before it has sent anything gets the same.
- Where memory is short for their rings, lists are counted and writes are made one at a time. One
  that has waited 30 s for its turn gets 503.
- Adding a person gets 400 without `admin_password`, and 403 `bad_password` if it's wrong. Wrong
  guesses there and when making a key count towards one limit.
- An admin may remove anyone but themselves, and that takes no password. To change a role or replace
  a forgotten password, remove the person and add them again.
