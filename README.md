# Cross-connect map service

This is an HTTP service for people who plan and maintain transmission rings. It stores how each node
of a ring connects its time slots, and refuses any change that would send a circuit to the wrong
place. It also builds and removes whole circuits, traces them hop by hop, and exports rings as JSON
or CSV.

## Terms

- A **ring** is a list of **nodes**. Each is joined to the next by a **span**, and the last is joined
  to the first. **East** follows the order of the list, and **west** goes the other way.
- A span has the same numbered time **slots** in each direction, counting from 1. A slot carries at
  most one circuit. It's **free** on a span, in one direction, if nothing is sent or expected on it.
- A **circuit** is a named, one-way connection between two nodes.
- A **mapping** says what one node does with one circuit. An **add** puts the circuit on the ring, by
  sending it on a slot of the span ahead. A **drop** expects it on a slot of the span behind, and takes
  it off the ring. A **through** expects it and sends it on, in the same slot or in another.
- A node's **map** is the list of its mappings. To **push** a map is to replace it.
- To **order** a circuit is to have the service make its mappings, and to **release** it is to remove
  them. Its **trace** gives its slot on each span from its add to its drop.

## A first run

Build the server and start it. The two `ADMIN_` settings add the first admin.

    stet build
    ADMIN_NAME=root ADMIN_PASSWORD='a long password' tmp/main

The examples need Python 3 and curl 7.84 or later, and each goes on from the one before. In another
terminal, log in, and create a ring of three nodes:

    URL=http://127.0.0.1:8080
    field() { python3 -c "import json, sys; print(json.load(sys.stdin)['$1'])"; }
    TOKEN=$(curl -s $URL/login --json '{"name": "root", "password": "a long password"}' | field token)
    curl $URL/rings --oauth2-bearer $TOKEN --json '{"name": "metro", "nodes": ["a", "b", "c"], "slots": 63}'

Push the maps of a circuit from a to c, which changes slots at b. A node may only send what its
neighbour already expects, so begin at the drop:

    push() { curl -X PUT $URL/rings/metro/nodes/$1 --oauth2-bearer $TOKEN --json "{\"mappings\": [$2]}"; }
    push c '{"kind": "drop", "circuit": "bank-1", "direction": "east", "in_slot": 7}'
    push b '{"kind": "through", "circuit": "bank-1", "direction": "east", "in_slot": 1, "out_slot": 7}'
    push a '{"kind": "add", "circuit": "bank-1", "direction": "east", "out_slot": 1}'

This next map would hand the bank's traffic to a shop. It gets 409 `misconnected`, and nothing changes:

    push c '{"kind": "drop", "circuit": "shop-2", "direction": "east", "in_slot": 7}'

Trace the circuit, and export the ring:

    curl -G $URL/rings/metro/trace.csv --data-urlencode 'circuit=bank-1' --oauth2-bearer $TOKEN
    curl --compressed $URL/rings/metro/export.csv --oauth2-bearer $TOKEN

They print these two tables. Leave out `.csv` to get JSON.

```text
circuit,direction,hop,from,to,slot
bank-1,east,1,a,b,1
bank-1,east,2,b,c,7
node,kind,circuit,direction,from,in_slot,to,out_slot
a,add,bank-1,east,,,b,1
b,through,bank-1,east,a,1,c,7
c,drop,bank-1,east,b,7,,
```

## Using it

### Keys for scripts

**Scripts should use keys,** because a person's 21st login ends their least recently used session. A
key works only on its own ring, and is shown only once. A planner makes one with their own password:

    KEY=$(curl -s $URL/rings/metro/keys --oauth2-bearer $TOKEN \
      --json '{"label": "field script", "password": "a long password"}' | field key)

### Editing a map safely

A map or an export comes with a **tag**, in its `ETag` header, which changes when its mappings do.
A push replaces a node's whole map. So to edit one safely, read it, and send its tag back as
`If-Match`, exactly as it came:

    TAG=$(curl -s $URL/rings/metro/nodes/c --oauth2-bearer $KEY -o c.json -w '%header{etag}')
    python3 -c 'import json; m = json.load(open("c.json"))
    m["mappings"].append({"kind": "drop", "circuit": "shop-2", "direction": "east", "in_slot": 8})
    json.dump(m, open("c.json", "w"))'
    curl -X PUT $URL/rings/metro/nodes/c --oauth2-bearer $KEY -H "If-Match: $TAG" --json @c.json

If someone else changed that map meanwhile, you get 412 `stale` and nothing changes, so read it and
make your edit again. Otherwise the reply has the node's new tag. With no `If-Match`, or with `*`, the
later push wins. A push that repeats what's there changes no tag.

A `PATCH`, an order, a release and a ring's deletion take the tag of the ring's export in the same way.
Any of these writes gets 400 if it has `If-None-Match`, and so does a `PUT`. To fill a node only if it's
still empty, send the tag of its empty map as `If-Match`.

To save a download, send its tag back as `If-None-Match`, and you get 304 until its mappings change.
The lists of circuits and spans have the export's tag.

### Ordering and releasing circuits

Name a circuit's two ends, and the service finds its way and its slots. This orders one, shows how
full the spans are, and releases it:

    curl $URL/rings/metro/circuits --oauth2-bearer $KEY \
      --json '{"circuits": [{"circuit": "AT&T", "from": "a", "to": "c"}]}'
    curl $URL/rings/metro/spans.csv --oauth2-bearer $KEY
    curl -X DELETE -G $URL/rings/metro/circuits --data-urlencode 'circuit=AT&T' --oauth2-bearer $KEY

**Always escape a circuit's name in a URL,** as `--data-urlencode` does. A release or a trace gets 400
if its query has an unescaped `&`, or anything besides `circuit`. But a `+` is a space, so
`?circuit=A+B` means the circuit `A B`, and `A+B` is written `A%2BB`. Nor can the service tell if a
`%41` was part of the name, or if your client dropped what came after a `#`.

An order has 1 to 1,000 entries, and gets 201 with their `traces`. An entry with no `direction` goes
the way with fewer spans, east on a tie, or the other way if it doesn't fit there. With no `slot`, or a
null one, it takes the slot that stays free for the most spans from its add on, the lowest on a tie,
and chooses again where that runs out.

If a circuit's slot has been agreed beforehand, give it as `slot`. The circuit then has that slot on
every span, or isn't built:

    curl $URL/rings/metro/circuits --oauth2-bearer $KEY \
      --json '{"circuits": [{"circuit": "radio", "from": "a", "to": "b", "slot": 5}]}'

If that slot isn't free the short way, the circuit goes the long way round. If you mind which way it
goes, give `direction` too. Entries are built in the order given, so put those with a `slot` first, or
another may take it.

**Ordered mappings are ordinary ones.** A script that pushes an old map without `If-Match` can undo
an order's add, and gets 204, though the circuit is then down. So have every script send `If-Match`.
Such a circuit is listed with `spans` 0 and some `unfed`. Release it, and order it again.

### Reading the lists

In the list of circuits, `spans` counts the hops of a circuit's trace, and `unfed` its mappings that
aren't on it. One with no add has no direction or ends. In the list of spans, `carrying` counts the
slots that are on a trace, `free` those on which nothing is sent or expected, and `held` the rest.

## Routes

| Route | What it does | Who may |
|-|-|-|
| `PUT /rings/:ring/nodes/:node` | Replaces a node's map with `{mappings}` | engineer, key |
| `PATCH /rings/:ring/nodes` | Replaces several at once: `{nodes: [{name, mappings}]}`, as in an export | engineer, key |
| `GET /rings/:ring/nodes/:node` | Shows a node's map, with its `ETag` | engineer, key |
| `POST /rings/:ring/circuits` | Builds `{circuits: [{circuit, from, to, direction, slot}]}`, all or none | engineer, key |
| `DELETE /rings/:ring/circuits?circuit=…` | Removes every mapping with that name | engineer, key |
| `GET /rings/:ring/circuits`, `circuits.csv` | Lists `{circuit, direction, added_at, dropped_at, spans, unfed}` | engineer, key |
| `GET /rings/:ring/spans`, `spans.csv` | Lists `{from, to, direction, carrying, held, free}` | engineer, key |
| `GET /rings/:ring/trace?circuit=…`, `trace.csv?circuit=…` | Traces a circuit | engineer, key |
| `GET /rings/:ring/export`, `export.csv` | Exports the ring | engineer, key |
| `GET /rings` | Lists rings, 100 at a time. Pass `next` back as `?from=` | engineer |
| `POST /rings`, `DELETE /rings/:ring` | Creates `{name, nodes, slots}`, or deletes an empty ring | planner |
| `POST`, `GET /rings/:ring/keys`, `DELETE …/keys/:id` | Makes a key from `{label, password}`, lists or revokes | planner |
| `POST`, `GET /people`, `DELETE /people/:id` | Adds `{name, password, role, admin_password}`, lists or removes | admin |
| `POST /logout`, `POST /me/password` | Logs out, or takes `{old_password, new_password}` | engineer |
| `POST /login`, `GET /healthz` | Gives a token for `{name, password}`, or says that it's up | anyone |

A planner may do all that an engineer may, and an admin all that a planner may. `admin_password` is the
caller's own. Exports, a ring's lists, long maps and long traces are gzipped for a client that accepts
it.

## Refusals

A push that's accepted gets 204. One that doesn't fit the ring gets 409, with the first fault that was
found as its `error`. `at` has the node and the mapping, and `other` has the one that it clashes with,
if there is one.

| Error | Why |
|-|-|
| `not_expected` | The next node doesn't expect that slot |
| `misconnected` | The next node expects another circuit on that slot |
| `sent_twice`, `received_twice` | Two mappings use the same slot of a span in one direction |
| `added_twice` | The circuit has two adds |
| `loops` | The circuit would come back to a node |
| `no_such_slot` | The slot is above the ring's number of slots |

If an entry of an order can't be built, the order gets 409 with that entry's name in `circuit`, and the
first of these that's true as its `error`:

| Error | Why |
|-|-|
| `circuit_exists` | A mapping already has that name |
| `no_such_slot` | Its `slot` is above the ring's number of slots |
| `no_room` | Each way that it may take has a full span. `full` has the first on each way |
| `slot_taken` | Each such way has a span where its `slot` isn't free. `taken` has the first on each way |

A push's or an order's 400 for a bad or repeated name, or its 404 for an unknown node in the body,
gives the first such place in `field` and `message`, such as `circuits[1].to` or
`nodes[0].mappings[1].circuit`. These count from 0. For a repeat, it's the second use.

## Limits

- A ring has 2 to 256 nodes, up to 65,535 slots, and up to 1,000,000 mappings. A write that would
  give it more mappings gets 409 `ring_full`.
- A ring's nodes and slots can't be changed. To do that, export it, and push the maps to a new ring.
- A ring's or a node's name is 1 to 64 letters, digits, dots, dashes or underscores, and begins with
  a letter or digit. A circuit's is 1 to 100 bytes, with no control characters. Case matters.
- Only an export's `nodes` can be pushed back, so leave out its `name` and `slots`. A push can't be
  gzipped (415), or begin with a byte order mark (400).
- One push may send 128 MiB and store 64 MiB, and gets 413 beyond that. A million mappings with the
  longest names are too many, so such an export goes back in parts, each circuit from its drop back.
- With 1 GB of memory, a push with an unknown field whose name is 127 MiB gets 500, and changes nothing.
- In CSV, a name like `=1+1`, `007`, `MAR1` or `1 PM` has a ' before it, so that a spreadsheet doesn't
  run it, or show it as a number, a date or a time. That's for English only, so one that's set to
  German may still convert `OKT1`.
- CSV may also put a ' inside a name, as in `ops;'@hq` for `ops;@hq`. JSON has every name exactly.

## Running a server

The server listens on `HOST` and `PORT` (127.0.0.1:8080), and keeps its data in the folder `DATA`
(data/). It speaks plain HTTP, so to serve other machines, put it behind a TLS proxy, and set
`STET_BEHIND_PROXY=https`, and `HOSTS` to its names.

**Putting back an old copy of the data brings back revoked keys,** so revoke them again.

### Memory and disk

`STET_MEMORY`, such as `2G`, is the most memory that the server uses. Otherwise it's the container's
or the machine's. A ring takes about 64 bytes for each mapping, plus its circuit's name, and up to
four times that while it's changed. Writes are refused once three quarters of memory is in use.

| For a ring of 900,000 mappings with 100-byte names | Allow |
|-|-|
| Memory, to keep and change it | 1 GB. The ring itself is 150 MB. Two orders in a row may then cut off a download |
| Memory, with slow downloads of four of its versions | 2 GB, and 300 MB more for each further version |
| Disk | 25 GB. Its maps are only 100 MB, but see below |

An order or a release saves the whole map of each node that it touches, and the store only drops old
maps as further writes come. So on that ring, 25 one-circuit orders through every node took 3.4 GB of
disk. Over a hundred in a row, it rose to between 12 and 18 GB, and then fell to under 1 GB.

**Downloads give way to writes.** An export or a list keeps its ring as it was until it ends, and
takes 1 MB besides, plus 32 bytes a row for a list of circuits. Maps that haven't changed are shared.
- One is begun if **half of memory** would hold all that's stored, the downloads so far, a new copy of
  each ring whose current version is being sent, and one more of its own ring. Otherwise it gets 503
  with `Retry-After`. A 304 needs no room.
- However full the server is, one is also begun if the other downloads keep at most 1/32 of memory,
  apart from the version that it wants. For a ring smaller than that, only such rings' downloads count.
- Only if a push, an order or a release might still not fit are downloads cut off: those that keep
  most, and of them the latest first. The reply then breaks off without its end, so curl reports an
  error, and it has to be started again.

### Speed

A push, an order or a release checks its whole ring while other writes wait. One that has waited 30 s
for its turn gets 503, and has to be sent again. These times were measured on rings of a million
mappings.

| Request | Time |
|-|-|
| A push | 0.5 to 1 s, or about 0.25 s at 400,000 mappings |
| An order of 1,000 circuits with the longest names through 256 nodes, with `slot` or without | About 1 s |
| The release of one such circuit | 0.6 s |
| An export | About 1 s |
| A list of spans | Up to 0.3 s |
| A list of a million circuits | 1.5 s, or 2 s as CSV |

Making the tag of the largest map took 0.1 s, or 0.3 s if its names were all quotation marks. A read
or a `PUT` does that once, and a `PUT` with a tag does it twice.

## What's proved, and what's tested

A ring is *sound* if every slot that's used is one of the ring's, no two mappings send or receive on
the same slot of a span in one direction, no circuit is added twice, and whatever a node sends is
expected as that same circuit by each node on its way, and is dropped before it comes back round.
src/soundness.stet says that exactly. A sound ring may still have mappings that nothing feeds, such
as a second drop for a circuit, or a circuit whose add is gone. The lists count those.

These are proved of the stored rings (src/state.stet, src/wiring.stet):
- The check accepts every sound ring, and no other.
- A push is accepted just when its ring and nodes exist, any tag that it asks for is the current one,
  and the ring that it would leave is sound and has at most a million mappings. The nodes that it
  names then have exactly the mappings that were sent, in order, and every other node and ring is as
  it was. A refused push changes nothing, and nor does one that leaves every map as it was.
- Every stored ring is sound after every change, by any route, including one that's added later.
- A ring keeps its nodes and slots. A new one starts empty, and only an empty one is deleted, if
  any tag that was asked for is the current one.
- In a sound ring, whatever a node sends is received by its neighbour, and never as another circuit.

These are proved of their traces (src/traces.stet, src/tracing.stet):
- A circuit has a trace just when a node of the stored ring adds it.
- The trace starts at the add, follows the stored mappings span by span, and ends at a drop, without
  visiting a node twice. The mappings allow no other trace of that circuit.
- Two circuits' traces never use the same slot of a span in one direction.

These are proved of orders and releases (src/state.stet, src/ordering.stet, src/order_rules.stet):
- An order keeps every mapping that was there, in its place. It only adds mappings of its own
  circuits, whose names were new, and only on slots that were free.
- An accepted order has built every entry between its two ends, in any direction that it asked for,
  and the traces that it gives are those of the stored ring.
- An entry with a `slot` has it on every hop of its trace, and none of its mappings has another.
- An order gets `circuit_exists` only if a mapping has the entry's name, and `no_such_slot` only if
  the entry's `slot` is above the ring's number of slots.
- It gets `no_room` only if every way that the entry may take has a full span, and `slot_taken` only
  if the entry's `slot` is in use on every such way. Both count the slots of the order's earlier
  entries, and where those go is only tested. So a refused order may still fit if you rearrange it.
- A release removes all of the circuit's mappings, and leaves the others in their order. It's never
  refused for the ring that it would leave.
- An order or a release with `If-Match` is accepted only if that's the current tag. A refused one
  changes nothing, and neither changes another ring.

These are proved of access (src/access.stet, src/people.stet):
- The check in front of pushes, orders, releases, maps, traces, exports and lists lets in only someone
  with an account, or a key for that very ring. What each role may do is only tested.
- `POST /people` adds nobody until the library has confirmed the caller's own password. The compiler
  checks that no other route adds an account or signs anyone up.

The proofs have these limits:
- They take Stet's libraries on trust, including the store's tables and who is signed in.
- They don't cover reading a request, such as its `slot` or its `If-Match`, or writing the reply.
- A request that breaks none of these rules can still be refused for its size, a name, its query or
  an `If-None-Match`, or because the server is out of time or room.
- They compare tags, and don't say how one is made. A node's is 128 bits of its map's SHA-256, and an
  export's is an id that's new with each change.
- Soundness is proved from an empty server on. Stored rings aren't checked again at startup.

Some rules are checked as the server runs. As it reads a request, it checks the limits on names, nodes
and slots, that a ring's nodes have different names, and that an add only sends, a drop only receives
and a through does both. On every change, it checks that an export's tag changes when a map of its ring
does, and only then. The ring that an order would leave is checked as a push's is.

These are only tested, mostly by running the server on a simulated network, disk and clock:
- The routes pass on what was sent, and answer with the right status. The whole server is compared
  with a slow model, through pushes, orders, releases, deletions and power failures.
- Pushes, orders and releases stay whole through races, crashes and disk faults, and an accepted one
  is kept.
- An order is accepted if each entry in turn has room, and so is the release of a circuit that exists.
- An entry takes the way described above, and the slots too if it has no `slot`. It gets no mappings
  besides those on its trace.
- Refusals come in the right order, with `no_room` before `slot_taken`. They blame mappings that
  really have their problem, and `field`, `full` and `taken` name the right places.
- Exports and lists show one moment, and the lists agree with the export and the traces.
- A node's tag changes just when its mappings do, and no tag comes with two different maps. So it's
  tested, with races too, that a push with `If-Match` only replaces what its sender read.
- No push, order, release or ring's deletion goes ahead with its `If-Match` or `If-None-Match` ignored,
  and a release or a trace goes by the whole of its query.
- The JSON, CSV and gzip that are sent are right. The marks that keep a spreadsheet from changing a
  name are tested as text, and not in a real spreadsheet.
- Downloads arrive whole over links as slow as 2,400 bit/s.
- Each route lets in only those who may call it, keys and sessions end when they should, and guesses
  at an admin's password are limited.
- A guest or another ring's key can't tell from any reply what a ring holds, or that it exists. Timing
  isn't tested.

These are only tested, by scripts that run the built server:
- Rings of a million mappings can be pushed, traced and exported, and take orders, releases and lists
  with the longest names.
- A push that's too large gets 413 and changes nothing, and one of millions of nodes or mappings is
  refused within 1 GB of memory.
- Small requests get their usual answers between orders on a large ring. It's proved only that every
  route may use a minute of CPU time.
- Slow downloads don't stop writes, with 400 MB to 2 GB of memory, and each is refused, visibly cut
  off, or whole and of one moment. What a write needs is estimated from measurements.
- Data from before nodes had tags still opens.

To run all of these checks, use `stet prove --thorough`, `stet test --thorough --scripts` and `slow/run`.
The last has the scripts that take over a minute: small requests, and downloads in 2 GB. NOTES.md has
the finer rules, and AGENTS.md says where things are in the code.
