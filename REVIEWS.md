# Reviews

## 2027-01-07, of 3a70dc9
One bug, which needs a ring near the largest size. No wrong map, trace or list was found, and no
lost change.

### Bug: after orders on a very large ring, revoking a key or logging in gets 500
**Input.** A new server on 4 cores, and one client that sends one request at a time.
1. Create the ring `big`, with nodes n0 to n63 and 65,535 slots. Create a small ring `h`, and make
   25 keys for it.
2. Send `big` 14 orders of 1,000 circuits, each from n0 to n63, east, with a name of 100 bytes.
   That's 896,000 mappings, within every limit.
3. For each key, order one more such circuit on `big`, wait for its 201, and then send
   `DELETE /rings/h/keys/:id`.

**Right answer.** 204 each time, after a wait if need be, and then 401 for that key. NOTES.md says
that a key ends when it's revoked, and README.md says that other writes *wait* for a large order.
The request is tiny, is for another ring, and is the only one under way.

**What it did.** The last 4 revocations got 500 `unsure`, "this needs more CPU time than a request's
limit of 250 ms". So did three retries of each. A key still read its ring after its 500, and 4 keys
were still listed after a restart.

Which requests fail depends on timing, but some did in all five runs with names that long. Two of
those runs also made a key, created a ring, and logged in and out between orders. Each of those
requests got that 500 at least once, and 85 of about 1,400 small writes did in all. No order failed.
It didn't happen with names of 12 or 40 bytes, or with 384,000 mappings and names of 60.

### For the owner to decide
Each of these was seen, and may be as you want it.
- **A circuit with a `slot` may go the long way round unasked.** On an empty ring a, b, c, d, order
  x from a to b, and then y from a to b in slot 1. y goes west through d and c, with 201. If the
  equipment at its ends was set up for east, it won't work. This is NOTES.md's open question.
- **An order that could fit may be refused.** On that ring with one slot, x from a to c and then y
  from a to b east gets `no_room` for y. With y first, both are built. Likewise an entry with no
  `slot` may take the one that a later entry asks for.
- **A push without `If-Match` can take ordered circuits down,** and gets 204, as README.md warns.
- **CSV may put a ' inside a name.** `ops;@hq` is written `ops;'@hq`, though NOTES.md only speaks of
  one before a name. `£5`, `Mon 1 Jan` and `10:00 a.m.` get none. No spreadsheet was at hand to see
  whether those are converted.
- **Small orders on a large ring take a lot of disk.** After a few minutes of one-circuit orders on
  `big`, the data folder was over 4 GB, for about 100 MB of maps. A restart took 14 s after the steps
  above. README.md doesn't say how much room to leave.
- **A data file that's been cut short still opens.** Cut in half by hand, it served 16 of its 30
  circuits, and only the log said that anything was removed. An emptied file, or one with a changed
  byte, stops the server.

### What was tried, on the built server
- 14,400 random pushes, orders and releases on rings of 2 to 7 nodes and 1 to 65 slots, with 23
  kills, against a model written for this review. The export, its tag and both lists were compared
  after each.
- About 80 odd names through an order, a trace, CSV and a release. Odd numbers for `slot`, missing,
  null and repeated fields, odd `If-Match` headers, and reused idempotency keys.
- A stranger, a key and each role on the routes for rings, keys and people. A key after its maker
  was removed, and racing the deletion and re-creation of its ring. 40 orders at once for one slot.
- Kills during orders from 8 callers. Downloads cut off by a revocation or a shutdown, which a
  client can tell from whole ones. A second server on the same data, and data behind a link.
- A million mappings, the largest map, the longest reply to an order, spans whose free slots
  alternate, 60 exports at once, and a server with only 400 MB of memory.
