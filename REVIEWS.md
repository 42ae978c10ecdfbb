# Reviews

## 2027-01-07, of 3a70dc9
One bug, which needs a ring near the largest size. No wrong map, trace or list was found, and no
lost change.

### Bug: after orders on a very large ring, revoking a key or logging in gets 500
**Input.** A new server on 4 cores, and one client that sends one request at a time.
1. Create the ring `big`, with nodes n0 to n63 and 65,535 slots. Create a small ring `h`, and make
   25 keys for it.
2. Send `big` 14 orders of 1,000 circuits, each from n0 to n63, east, with a name of 100 bytes.
   That's 896,000 mappings, within every limit.
3. For each key, order one more such circuit on `big`, wait for its 201, and then send
   `DELETE /rings/h/keys/:id`.

**Right answer.** 204 each time, after a wait if need be, and then 401 for that key. NOTES.md says
that a key ends when it's revoked, and README.md says that other writes *wait* for a large order.
The request is tiny, is for another ring, and is the only one under way.

**What it did.** The last 4 revocations got 500 `unsure`, "this needs more CPU time than a request's
limit of 250 ms". So did three retries of each. A key still read its ring after its 500, and 4 keys
were still listed after a restart.

Which requests fail depends on timing, but some did in all five runs with names that long. Two of
those runs also made a key, created a ring, and logged in and out between orders. Each of those
requests got that 500 at least once, and 85 of about 1,400 small writes did in all. No order failed.
It didn't happen with names of 12 or 40 bytes, or with 384,000 mappings and names of 60.

### For the owner to decide
Each of these was seen, and may be as you want it.
- **A circuit with a `slot` may go the long way round unasked.** On an empty ring a, b, c, d, order
  x from a to b, and then y from a to b in slot 1. y goes west through d and c, with 201. If the
  equipment at its ends was set up for east, it won't work. This is NOTES.md's open question.
- **An order that could fit may be refused.** On that ring with one slot, x from a to c and then y
  from a to b east gets `no_room` for y. With y first, both are built. Likewise an entry with no
  `slot` may take the one that a later entry asks for.
- **A push without `If-Match` can take ordered circuits down,** and gets 204, as README.md warns.
- **CSV may put a ' inside a name.** `ops;@hq` is written `ops;'@hq`, though NOTES.md only speaks of
  one before a name. `£5`, `Mon 1 Jan` and `10:00 a.m.` get none. No spreadsheet was at hand to see
  whether those are converted.
- **Small orders on a large ring take a lot of disk.** After a few minutes of one-circuit orders on
  `big`, the data folder was over 4 GB, for about 100 MB of maps. A restart took 14 s after the steps
  above. README.md doesn't say how much room to leave.
- **A data file that's been cut short still opens.** Cut in half by hand, it served 16 of its 30
  circuits, and only the log said that anything was removed. An emptied file, or one with a changed
  byte, stops the server.

### What was tried, on the built server
- 14,400 random pushes, orders and releases on rings of 2 to 7 nodes and 1 to 65 slots, with 23
  kills, against a model written for this review. The export, its tag and both lists were compared
  after each.
- About 80 odd names through an order, a trace, CSV and a release. Odd numbers for `slot`, missing,
  null and repeated fields, odd `If-Match` headers, and reused idempotency keys.
- A stranger, a key and each role on the routes for rings, keys and people. A key after its maker
  was removed, and racing the deletion and re-creation of its ring. 40 orders at once for one slot.
- Kills during orders from 8 callers. Downloads cut off by a revocation or a shutdown, which a
  client can tell from whole ones. A second server on the same data, and data behind a link.
- A million mappings, the largest map, the longest reply to an order, spans whose free slots
  alternate, 60 exports at once, and a server with only 400 MB of memory.

## 2027-01-07, again, of aa4459c
No new bug. This review looked where the one above didn't.

**The bug above is still there.** It also came with 992,000 mappings on 64 nodes, from the first
small write after the orders. On the ring of its steps, 61 of 239 requests to create a ring or add a
person got that 500. None of the 30 refused rings had been created, and four restarts lost nothing.

### For the owner to decide
Each of these was seen, and may be as you want it. The first matters most.
- **Slow downloads can stop orders and releases for as long as they last.** Start the server with
  `STET_MEMORY=2G`, and give a ring 48 nodes and 38,000 circuits of 23 spans, with 100-byte names.
  Begin an export that's read at 9,600 bit/s, order one circuit from the first node east to the last,
  and repeat. Each round took another 150 MB, and the eighth order got 503, "low on memory".
  - Releases on that ring got 503 too, and orders still did a minute after the last download began.
    No download was cut off to make room, and each had about 17 hours to go. Revoking their key
    ended it within 10 s.
  - With 384,000 mappings and 30-byte names it took 21 downloads in 1 GB, or 46 in 2 GB. In the
    second case, orders on a small ring got 507 as well from the 54th on. So one ring's key can hold
    up the others.
  - README.md allows a refusal when the server is out of room, but doesn't say how much memory to
    give it. SPEC.md expects frequent exports over slow links.
- **A name that isn't escaped can release another circuit.** With circuits `AT` and `AT&T`,
  `DELETE /rings/t/circuits?circuit=AT&T` gets 204 and removes `AT`, and a trace shows `AT` too.
  Likewise `?circuit=A+B` removes `A B`. That's how URLs work, but README.md's examples put the name
  straight in. An unknown field in a body gets 400, while one in the query is ignored.
- **Some conditions are ignored.** A `PUT` with `If-None-Match: *` replaces a map that has mappings,
  and `DELETE /rings/:ring` with a stale `If-Match` deletes the empty ring. Both get 204. A `GET` of
  an export with its current tag in `If-Match` gets 412.
- **An export can't be pushed back as it is.** `PATCH` gives 400 for its `name`, so only its `nodes`
  may be sent. Nor may a push be gzipped (415), or begin with a byte order mark (400).
- **Putting back an old copy of the data brings back revoked keys.** README.md says nothing about
  backups.
- **A person's 21st login ends their least recently used session,** so a script that logs in on each
  run can log its owner out. Neither README.md nor NOTES.md says so.
- **`rоot`, with a Cyrillic о, can be added beside `root`.** Only an admin can do that.
- **More names have no ' in CSV:** ` 1 PM` and ` =1` with a space first, `1st Jan`, `#N/A` and
  `2027-01-07T09:30Z`. Again there was no spreadsheet to try them in.

### What was tried, on the built server
- 24 downloads over real sockets, at 2,400 or 9,600 bit/s for their first 35 minutes. All came whole.
- 48 scripts that edit their own nodes with `If-Match`, two planners and four readers, all at once
  for two minutes, and then a kill. No change was lost, and no tag came with two different exports.
  That ring's CSV matched its JSON row for row, and its nodes went unchanged into a new ring.
- 40 callers at once on the largest exports, maps and lists, with names that hardly compress. Eight
  at once with names that compress very well, or that are costly to mark in CSV.
- Writes that the disk refuses, memory filled with rings and then a restart, and stalled uploads
  from a stranger and from a key.
- People's names and passwords, key labels, and idempotency keys on logins, people and keys. Removing
  the first admin and restarting. Paging through 2,988 rings, and ending 3,000 keys by deleting their
  ring or removing their maker.
- `HEAD`, ranges, conditional reads, odd paths and encodings, HTTP/1.0, and the settings for a proxy.
