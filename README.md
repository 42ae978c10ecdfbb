# Cross-connect map service

An HTTP service that stores the add, drop and through mappings of transmission rings. It refuses a
map that would misconnect a slot, orders and releases whole circuits, traces any circuit hop by hop,
and exports and lists whole rings as JSON or CSV.

## Running it

    stet build
    ADMIN_NAME=root ADMIN_PASSWORD='a long password' tmp/main

It listens on `HOST` and `PORT` (127.0.0.1:8080), and keeps its data in the folder `DATA` (data/).
The two `ADMIN_` settings add the first admin. It speaks plain HTTP, so to serve other machines, put
it behind a TLS proxy, and set `STET_BEHIND_PROXY=https`, and `HOSTS` to its names.

Log in, create a ring, and make a key for a field script:

    URL=http://127.0.0.1:8080
    field() { python3 -c "import json, sys; print(json.load(sys.stdin)['$1'])"; }
    TOKEN=$(curl -s $URL/login --json '{"name": "root", "password": "a long password"}' | field token)
    curl $URL/rings --oauth2-bearer $TOKEN --json '{"name": "metro", "nodes": ["a", "b", "c"], "slots": 63}'
    KEY=$(curl -s $URL/rings/metro/keys --oauth2-bearer $TOKEN \
      --json '{"label": "field script", "password": "a long password"}' | field key)

Build a circuit from its drop back to its add, and then trace it and export the ring:

    push() { curl -X PUT $URL/rings/metro/nodes/$1 --oauth2-bearer $KEY --json "{\"mappings\": [$2]}"; }
    push c '{"kind": "drop", "circuit": "bank-1", "direction": "east", "in_slot": 7}'
    push b '{"kind": "through", "circuit": "bank-1", "direction": "east", "in_slot": 1, "out_slot": 7}'
    push a '{"kind": "add", "circuit": "bank-1", "direction": "east", "out_slot": 1}'
    curl -G $URL/rings/metro/trace --data-urlencode 'circuit=bank-1' --oauth2-bearer $TOKEN
    curl --compressed $URL/rings/metro/export.csv --oauth2-bearer $TOKEN

East goes from each node to the next in the ring's list, and from the last to the first. West goes
the other way. Slots are numbered from 1.

A push replaces a node's whole map. So to edit one safely, read it, and send its `ETag` back as
`If-Match`, exactly as it came:

    TAG=$(curl -s $URL/rings/metro/nodes/c --oauth2-bearer $KEY -o c.json -w '%header{etag}')
    python3 -c 'import json; m = json.load(open("c.json"))
    m["mappings"].append({"kind": "drop", "circuit": "shop-2", "direction": "east", "in_slot": 8})
    json.dump(m, open("c.json", "w"))'
    curl -X PUT $URL/rings/metro/nodes/c --oauth2-bearer $KEY -H "If-Match: $TAG" --json @c.json

If someone else changed that map meanwhile, you get 412 `stale` and nothing changes, so read it and
make your edit again. Otherwise the reply has the node's new tag. A `PATCH` takes the tag of the
ring's export in the same way. With no `If-Match`, or with `*`, the later push wins.

Deleting a ring takes the export's tag too, and gets 412 after 404 and before 409. A push, an order,
a release or a ring's deletion with any `If-None-Match` gets 400. To fill a node only if it's still
empty, send the tag of its empty map as `If-Match`.

Or name a circuit's two ends, and have the service find its way and its slots. Then see how full the
spans are, and release it:

    curl $URL/rings/metro/circuits --oauth2-bearer $KEY \
      --json '{"circuits": [{"circuit": "AT&T", "from": "a", "to": "c"}]}'
    curl $URL/rings/metro/spans.csv --oauth2-bearer $KEY
    curl -X DELETE -G $URL/rings/metro/circuits --data-urlencode 'circuit=AT&T' --oauth2-bearer $KEY

**Always escape a circuit's name in a URL,** as `--data-urlencode` does. A release or a trace gets 400
if its query has an unescaped `&`, or anything besides `circuit`. But a `+` is a space, so
`?circuit=A+B` means the circuit `A B`, and `A+B` is written `A%2BB`. Nor can the service tell if a
`%41` was part of the name, or if your client dropped what came after a `#`.

If a circuit's slot has been agreed beforehand, give it as `slot`:

    curl $URL/rings/metro/circuits --oauth2-bearer $KEY \
      --json '{"circuits": [{"circuit": "radio", "from": "a", "to": "b", "slot": 5}]}'

If that slot isn't free the short way, the circuit goes the long way round. If you mind which way it
goes, give `direction` too.

**Ordered mappings are ordinary ones.** A script that pushes an old map without `If-Match` can undo
an order's add, and gets 204, though the circuit is then down. So have every script send `If-Match`.
Such a circuit is listed with `spans` 0 and some `unfed`. Release it, and order it again.

## Routes

| Route | What it does | Who may |
|-|-|-|
| `PUT /rings/:ring/nodes/:node` | Replaces a node's map with `{mappings}` | engineer, key |
| `PATCH /rings/:ring/nodes` | Replaces several at once: `{nodes: [{name, mappings}]}`, as in an export | engineer, key |
| `GET /rings/:ring/nodes/:node` | Shows a node's map, with its `ETag` | engineer, key |
| `POST /rings/:ring/circuits` | Builds `{circuits: [{circuit, from, to, direction, slot}]}`, all or none | engineer, key |
| `DELETE /rings/:ring/circuits?circuit=…` | Removes every mapping with that name | engineer, key |
| `GET /rings/:ring/circuits`, `circuits.csv` | Lists `{circuit, direction, added_at, dropped_at, spans, unfed}` | engineer, key |
| `GET /rings/:ring/spans`, `spans.csv` | Lists `{from, to, direction, carrying, held, free}` | engineer, key |
| `GET /rings/:ring/trace?circuit=…`, `trace.csv?circuit=…` | Traces a circuit | engineer, key |
| `GET /rings/:ring/export`, `export.csv` | Exports the ring | engineer, key |
| `GET /rings` | Lists rings, 100 at a time. Pass `next` back as `?from=` | engineer |
| `POST /rings`, `DELETE /rings/:ring` | Creates `{name, nodes, slots}`, or deletes an empty ring | planner |
| `POST`, `GET /rings/:ring/keys`, `DELETE …/keys/:id` | Makes a key from `{label, password}`, lists or revokes | planner |
| `POST`, `GET /people`, `DELETE /people/:id` | Adds `{name, password, role, admin_password}`, lists or removes | admin |
| `POST /logout`, `POST /me/password` | Logs out, or takes `{old_password, new_password}` | engineer |
| `POST /login`, `GET /healthz` | Gives a token for `{name, password}`, or says that it's up | anyone |

A planner may do all that an engineer may, and an admin all that a planner may. A key works only on
its own ring. `admin_password` is the caller's own. Exports, a ring's lists, long maps and long
traces are gzipped for a client that accepts it. Send the `ETag` of an export or a map back as
`If-None-Match`, and you get 304 until its mappings change. The lists of circuits and spans have the
export's tag. A push that repeats what's there changes no tag.

A push gets 204, 412 if it's stale, or 409 with the first fault that was found. Its `error` is then
`not_expected`, `misconnected`, `sent_twice`, `received_twice`, `added_twice`, `loops` or
`no_such_slot`. `at` has the node and the mapping, and `other` has the one that it clashes with, if
there is one.

A push's or an order's 400 for a bad or repeated name, or its 404 for an unknown node in the body,
gives the first such place in `field` and `message`, such as `circuits[1].to` or
`nodes[0].mappings[1].circuit`. These count from 0. For a repeat, it's the second use.

An order has 1 to 1,000 entries, and gets 201 with their `traces`. An entry with no `direction` goes
the shorter way, east on a tie, or the other way if it doesn't fit there. With no `slot`, or a null
one, it takes the slot that stays free for longest, and changes slots only where that runs out. With
a `slot`, it has that one on every span, or isn't built. Entries are built in the order given, so put
those with a `slot` first, or another may take it. Orders and releases take `If-Match` as a `PATCH`
does.

If an entry can't be built, the order gets 409 with its name in `circuit`, and the first of these
that's true as its `error`:

| Error | Why |
|-|-|
| `circuit_exists` | A mapping already has that name |
| `no_such_slot` | Its `slot` is above the ring's number of slots |
| `no_room` | Each way that it may take has a full span. `full` has the first on each way |
| `slot_taken` | Each such way has a span where its `slot` isn't free. `taken` has the first on each way |

In the list of circuits, `spans` counts the hops of a circuit's trace, and `unfed` its mappings that
aren't on it. One with no add has no direction or ends. In the list of spans, `carrying` counts the
slots that are on a trace, `free` those on which nothing is sent or expected, and `held` the rest.

## Limits

- In CSV, a name like `MAR1` or `1 PM` has a ' before it, so that a spreadsheet doesn't show it as a
  date or a time. That's for English only, so one that's set to German may still convert `OKT1`.
- One push may send 128 MiB and store 64 MiB, and gets 413 beyond that. A million mappings with the
  longest names are too many, so such an export goes back in parts, each circuit from its drop back.

## Memory and disk

`STET_MEMORY`, such as `2G`, is the most memory that the server uses. Otherwise it's the container's
or the machine's. A ring takes about 64 bytes for each mapping, plus its circuit's name, and up to
four times that while it's changed. Writes are refused once three quarters of memory is in use.

| For a ring of 900,000 mappings with 100-byte names | Allow |
|-|-|
| Memory, to keep and change it | 1 GB. The ring itself is 150 MB. Two orders in a row may then cut off a download |
| Memory, with slow downloads of four of its versions | 2 GB, and 300 MB more for each further version |
| Disk | 25 GB. Its maps are only 100 MB, but see below |

An order or a release saves the whole map of each node that it touches, and the store only drops old
maps as further writes come. So on that ring, 25 one-circuit orders through every node took 3.4 GB of
disk. Over a hundred in a row, it rose to between 12 and 18 GB, and then fell to under 1 GB.

**Downloads give way to writes.** An export or a list keeps its ring as it was until it ends, and
takes 1 MB besides, plus 32 bytes a row for a list of circuits. Maps that haven't changed are shared.
- One is begun if **half of memory** would hold all that's stored, the downloads so far, a new copy of
  each ring whose current version is being sent, and one more of its own ring. Otherwise it gets 503
  with `Retry-After`. A 304 needs no room.
- However full the server is, one is also begun if the other downloads keep at most 1/32 of memory,
  apart from the version that it wants. For a ring smaller than that, only such rings' downloads count.
- Only if a push, an order or a release might still not fit are downloads cut off: those that keep
  most, and of them the latest first. The reply then breaks off without its end, so curl reports an
  error, and it has to be started again.

## What's proved, and what's tested

A ring is *sound* if every slot that's used is one of the ring's, no two mappings send or receive on
the same slot of a span in one direction, no circuit is added twice, and whatever a node sends is
expected as that same circuit by each node on its way, and is dropped before it comes back round.
src/soundness.stet says that exactly. A sound ring may still have mappings that nothing feeds, such
as a second drop for a circuit, or a circuit whose add is gone. The lists count those.

Proved of the stored rings (src/state.stet, src/wiring.stet):
- The check accepts every sound ring, and no other.
- A push is accepted just when its ring and nodes exist, any tag that it asks for is the current one,
  and the ring that it would leave is sound and has at most a million mappings. The nodes that it
  names then have exactly the mappings that were sent, in order, and every other node and ring is as
  it was. A refused push changes nothing, and nor does one that leaves every map as it was.
- Every stored ring is sound after every change, by any route, including one that's added later.
- A ring keeps its nodes and slots. A new one starts empty, and only an empty one is deleted, if
  any tag that was asked for is the current one.
- In a sound ring, whatever a node sends is received by its neighbour, and never as another circuit.

Proved of their traces (src/traces.stet, src/tracing.stet):
- A circuit has a trace just when a node of the stored ring adds it.
- The trace starts at the add, follows the stored mappings span by span, and ends at a drop, without
  visiting a node twice. The mappings allow no other trace of that circuit.
- Two circuits' traces never use the same slot of a span in one direction.

Proved of orders and releases (src/state.stet, src/ordering.stet, src/order_rules.stet):
- An order keeps every mapping that was there, in its place. It only adds mappings of its own
  circuits, whose names were new, and only on slots that were free.
- An accepted order has built every entry between its two ends, in any direction that it asked for,
  and the traces that it gives are those of the stored ring.
- An entry with a `slot` has it on every hop of its trace, and none of its mappings has another.
- An order gets `circuit_exists` only if a mapping has the entry's name, and `no_such_slot` only if
  the entry's `slot` is above the ring's number of slots.
- It gets `no_room` only if every way that the entry may take has a full span, and `slot_taken` only
  if the entry's `slot` is in use on every such way. Both count the slots of the order's earlier
  entries, and where those go is only tested. So a refused order may still fit if you rearrange it.
- A release removes all of the circuit's mappings, and leaves the others in their order. It's never
  refused for the ring that it would leave.
- An order or a release with `If-Match` is accepted only if that's the current tag. A refused one
  changes nothing, and neither changes another ring.

Proved of access (src/access.stet, src/people.stet):
- The check in front of pushes, orders, releases, maps, traces, exports and lists lets in only someone
  with an account, or a key for that very ring. What each role may do is only tested.
- `POST /people` adds nobody until the library has confirmed the caller's own password. The compiler
  checks that no other route adds an account or signs anyone up.

Where the proofs stop:
- They take Stet's libraries on trust, including the store's tables and who is signed in.
- They don't cover reading a request, such as its `slot` or its `If-Match`, or writing the reply.
- A request that breaks none of these rules can still be refused for its size, a name, its query or
  an `If-None-Match`, or because the server is out of time or room.
- They compare tags, and don't say how one is made. A node's is 128 bits of its map's SHA-256, and an
  export's is an id that's new with each change.
- Soundness is proved from an empty server on. Stored rings aren't checked again at startup.

Checked as a request is read: the limits on names, nodes and slots, that a ring's nodes have different
names, and that an add only sends, a drop only receives and a through does both. Checked on every
change: that an export's ETag changes when a map of its ring does, and only then. The ring that an
order would leave is checked as a push's is.

Only tested:
- That the routes pass on what was sent, and answer with the right status. The whole server is
  compared with a slow model, through pushes, orders, releases, deletions and power failures.
- That an order is accepted if each entry in turn has room, and so is the release of a circuit that
  exists.
- Which way an entry takes, which slots it gets if it has no `slot`, and that it gets no mappings
  besides those on its trace.
- That `no_room` comes before `slot_taken`, and which spans `full` and `taken` name.
- That the lists agree with the export and the traces, and show one moment.
- That a node's tag changes just when its mappings do, and that no tag comes with two different maps.
  So it's tested, with races too, that a push with `If-Match` only replaces what its sender read.
- That no push, order, release or ring's deletion goes ahead with its `If-Match` or `If-None-Match`
  ignored, and that a release or a trace goes by the whole of its query.
- The order of refusals, and the limit on guesses at an admin's password.
- That data from before nodes had tags still opens, in the built server.
- That a refusal blames mappings that really have its problem, and which place its `field` names.
- The JSON, CSV and gzip that are sent, and that an export shows one moment. The marks that keep a
  spreadsheet from changing a name are tested as text, and not in a real spreadsheet.
- That small requests get their usual answers between orders on a large ring, in the built server.
  It's proved only that every route may use a minute of CPU time.
- That downloads arrive whole over links as slow as 2,400 bit/s.
- That slow downloads don't stop writes, and that each is refused, visibly cut off, or whole and of one
  moment, in the built server with 400 MB to 2 GB. What a write needs is estimated from measurements.
- Who may call each route, when a key ends, and that a guest or another ring's key can't tell from
  any reply what a ring holds, or that it exists. Timing isn't tested.
- That pushes, orders and releases stay whole through races, crashes and disk faults, and an accepted
  one is kept.
- That a push that's too large gets 413 and changes nothing, in the built server, and that one of
  millions of nodes or mappings is refused within 1 GB of memory.
- Rings of a million mappings, in the built server. Each push checks its whole ring while other
  writes wait, which took about 0.25 s at 400,000 mappings and 0.5 to 1 s at a million. A push that
  has waited 30 s for its turn gets 503, and has to be sent again. An export of a million took about
  1 s. Making the tag of the largest map took 0.1 s, or 0.3 s if its names were all quotation marks.
  A read or a `PUT` does that once, and a `PUT` with a tag does it twice.
- Orders and lists on a million mappings with the longest names. An order of 1,000 through 256 nodes
  took about 1 s, with `slot` or without, and a release 0.6 s, while other writes waited. A list of
  spans took up to 0.3 s, and one of a million circuits 1.5 s, or 2 s as CSV.
