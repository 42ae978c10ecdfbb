# Notes

## Open questions
None.

## Rules that must always hold
1. Whatever a node sends lands on a slot where the next node expects that same circuit.
2. On every span and in each direction, a slot carries at most one circuit.
3. Every trace starts at one add and ends at exactly one drop, visits no node twice and never loops.
4. An accepted map is never lost, and a refused one leaves the stored ring unchanged. A map that breaks
   no rule isn't refused, unless its `If-Match` is stale or it has `If-None-Match`.
5. An export or a list that ends normally shows the whole ring as it was at one moment, and a list
   agrees with that moment's export and traces.
6. An export's tag changes when a map of its ring changes, and only then.
7. No push, order, release or ring's deletion goes ahead with its `If-Match` or `If-None-Match`
   ignored. So a push with `If-Match` never replaces a map that differs from the one that its sender
   read, however pushes race.
8. An order takes only free slots, and neither an order nor a release changes another circuit's
   mappings, however requests race.
9. An order is built whole or not at all, and gets `no_room` only when every way that an entry may
   take has a full span.
10. A circuit that's ordered with a `slot` is never built on any other slot.
11. Nobody reads or changes a ring without an account or that ring's own key.
12. Nobody is added through a request without an admin's own password.
13. A small request never gets 500 because another ring is large.
14. Slow downloads don't stop writes.

## Other rules
These are the ones that neither SPEC.md nor README.md gives.

### Maps
- A two-way service is two circuits with two names. There's no drop-and-continue, and no protection
  copy.
- A through keeps its direction. A chain of throughs may not come back to a node, even with no add.
- A mapping that nothing feeds is exported, but is in no trace. A circuit with no add gets 404.
- To move a live circuit to another slot, change both nodes in one push, or have the receiver expect
  both slots for a while. That goes for one that was ordered with a `slot` too. Two mappings never
  send on one slot, even for the same circuit.
- Mappings come back in the order that they were pushed, so a new order is a change. A node that has
  never had a map counts as having an empty one.
- An order puts each entry's mappings at the end of its nodes' maps.
- A circuit that was stored with one of the control characters U+0080 to U+009F is still read,
  traced, listed and released, but has to be renamed before its nodes can be pushed again. Other
  circuits can still be ordered through them.

### Tags and retries
- A write's `If-Match` is one tag. A list of tags, a tag without its `W/` and an empty header are all
  stale. A stale push gets 412 even if it would have changed nothing. Creating a ring, and the routes
  for keys and people, take no conditions.
- A read's `If-None-Match` may list tags, and may leave out their `W/`. With a tag in `If-Match`, even
  the current one, an export or a list gets 412 with no body, but a node's map is sent.
- A node's tag depends only on its mappings and on its own and its ring's names. So it outlasts
  restarts, and is good again if the map is put back as it was. An export's old tag never is.
- A push or an order that's retried with its `Idempotency-Key` isn't done again. It gets the first
  reply, or 409 `already_done` if that was over 1 MiB. So a push gets the tag of the map that it sent,
  even if the node has changed since.

### Refusals
- A push, an order, a release or a ring's deletion gets 400, 401, 403 or 404 before 412, and 412
  before 409. The 400 for `If-None-Match`, even an empty one, comes after 401 and 403 and before 404.
  Of an order's 409s, that of its first entry that can't be built comes first, and `ring_full` last.
- Of several faults in a push or an order, `field` names the first value that doesn't fit its type,
  or else the first repeat or name with U+0080 to U+009F, or else the first unknown node, with `from`
  before `to`. A `PUT`'s 404 has no `field`, since its node is in the path.
- A name that no node could have gets 404 in a path or an order, and 400 in a `PATCH`.
- A `PATCH` that names over 100,000 nodes gets 400 for `nodes` as a whole.
- A release gets 404 if no mapping, fed or not, has the circuit's name.

### People and keys
- One server serves one operator. Nobody signs up by themselves, and every engineer, planner and
  admin may read and push to every ring.
- Adding a person gets 400 without `admin_password`, and 403 `bad_password` if it's wrong. Wrong
  guesses there and when making a key count towards one limit.
- An admin may remove anyone but themselves, and that takes no password. To change a role or replace
  a forgotten password, remove the person and add them again.
- A key ends when it's revoked, its ring is deleted or its maker is removed, but not when they change
  their password. A ring has at most 1,000 keys.
- A push that's still arriving when its key or account ends gets 401. A request to add a person or
  make a key that's still arriving when its session ends gets 503. Neither changes anything.

### Downloads
- In CSV, a name that's a plain number, such as `12`, has no ' before it, since it's shown unchanged.
- An export or a list that has begun may go on for up to 30 s after its key or account ends.
- A download may take any time, on a link of 2,400 bit/s or more. It's cut off after 15 minutes with
  no progress, or sooner if the server is full or stopping or a write needs its memory.
- An export or a list that there's no room for waits about half a second for some, and then gets 503
  with `Retry-After: 60`. One that's cut off before it has sent anything gets the same.
- Where memory is short for their rings, lists are counted and writes are made one at a time. One
  that has waited 30 s for its turn gets 503.
