#!/usr/bin/env python3
"""Orders, lists and releases circuits on a ring of a million mappings that have the longest names."""
import csv, io, json, random
from harness import Server, call, call_for_tag, drop

SLOTS = 65_535
NODES = [f"{at:064}" for at in range(256)]
RING = "/rings/metro"


def name(kind, number):
    """The longest name, which differs from the others only at its end."""
    return f"{kind}{number}".rjust(100, "x")


def sheet(path):
    return list(csv.reader(io.StringIO(call("GET", f"{RING}/{path}", 200).decode("utf-8-sig"))))[1:]


def order(status, numbers):
    """Each entry crosses every node."""
    entries = [
        {"circuit": name("new", number), "from": NODES[0], "to": NODES[-1], "direction": "east"} for number in numbers
    ]
    return json.loads(call("POST", f"{RING}/circuits", status, {"circuits": entries}))


def order_in_slots(status, slots, direction):
    """Each entry crosses every node, and asks for its slot."""
    start, end = (NODES[0], NODES[-1]) if direction == "east" else (NODES[-1], NODES[0])
    entries = [
        {"circuit": name("agreed", slot), "from": start, "to": end, "direction": direction, "slot": slot} for slot in slots
    ]
    return json.loads(call("POST", f"{RING}/circuits", status, {"circuits": entries}))


def expect_lists(spares, ordered):
    """Checks all four lists. `spares` has the slots that each node drops, and each has a name of its own."""
    circuits = [
        {"circuit": name("spare", f"{at}-{slot}"), "spans": 0, "unfed": 1} for at in range(256) for slot in spares[at]
    ] + [
        {"circuit": circuit, "direction": "east", "added_at": NODES[0], "dropped_at": NODES[-1], "spans": 255, "unfed": 0}
        for circuit in ordered
    ]
    circuits.sort(key=lambda row: row["circuit"])
    assert json.loads(call("GET", f"{RING}/circuits", 200)) == {"circuits": circuits}
    assert [(row[0], row[4], row[5]) for row in sheet("circuits.csv")] == [
        (row["circuit"], str(row["spans"]), str(row["unfed"])) for row in circuits
    ]

    counts = [(len(ordered) if at < 255 else 0, len(spares[(at + 1) % 256])) for at in range(256)] + [(0, 0)] * 256
    counts = [(carrying, held, SLOTS - carrying - held) for carrying, held in counts]
    spans = json.loads(call("GET", f"{RING}/spans", 200))["spans"]
    assert [(row["carrying"], row["held"], row["free"]) for row in spans] == counts
    assert [tuple(map(int, row[3:])) for row in sheet("spans.csv")] == counts


def push_spares(spares, nodes):
    maps = [
        {"name": NODES[at], "mappings": [drop(name("spare", f"{at}-{slot}"), slot) for slot in spares[at]]} for at in nodes
    ]
    call("PATCH", f"{RING}/nodes", 204, {"nodes": maps})


with Server() as server:
    call("POST", "/rings", 201, {"name": "metro", "nodes": NODES, "slots": SLOTS})

    # An order of 1,000 adds 256,000 mappings, and these leave room for just that many. They're scattered, so
    # that every circuit has to change slots, and they're over 64 MiB, all of which an order rewrites.
    chance = random.Random(1)
    spares = [chance.sample(range(1, SLOTS + 1), 2_906 + (at < 64)) for at in range(256)]
    push_spares(spares, range(128))
    push_spares(spares, range(128, 256))

    # The spares only hold eastward slots.
    slots = range(SLOTS - 999, SLOTS + 1)
    assert order_in_slots(409, slots, "east")["error"] == "slot_taken"
    traces = order_in_slots(201, slots, "west")["traces"]
    assert [[hop["slot"] for hop in trace["hops"]] for trace in traces] == [[slot] * 255 for slot in slots]

    # This takes those circuits down again, from their adds.
    push_spares(spares, range(128, 256))
    push_spares(spares, range(128))

    traces = order(201, range(1_000))["traces"]
    ordered = [trace["circuit"] for trace in traces]
    assert ordered == [name("new", number) for number in range(1_000)]
    for at in range(255):
        taken = {trace["hops"][at]["slot"] for trace in traces}
        assert len(taken) == 1_000 and taken.isdisjoint(spares[at + 1])

    _, tag = call_for_tag("GET", f"{RING}/spans", 200)
    assert order(409, range(1_000, 2_000))["error"] == "ring_full"
    assert order(409, [1_000, 999])["error"] == "circuit_exists"
    call("GET", f"{RING}/circuits", 304, headers={"if-none-match": tag})
    call("DELETE", f"{RING}/circuits?circuit={ordered.pop(0)}", 204, headers={"if-match": tag})

    server.crash_and_restart()
    assert json.loads(call("GET", f"{RING}/trace?circuit={ordered[-1]}", 200)) == traces[-1]
    expect_lists(spares, ordered)
