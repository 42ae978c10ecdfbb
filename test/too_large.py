#!/usr/bin/env python3
"""Checks that a push that's too large gets 413 and changes nothing, though it breaks no other rule."""
import json
from harness import Server, call, call_for_tag, drop, encode, lay

MAX_BODY = 128 << 20
NODES = "/rings/metro/nodes"


def export():
    body, etag = call_for_tag("GET", "/rings/metro/export", 200, headers={"accept-encoding": "identity"})
    assert etag
    return etag, json.loads(body)["nodes"]


def with_long_names(circuits):
    return lay(node_count=4, slots=65_535, spans=1, circuits=circuits, name_size=100)[0]


with Server() as server:
    call("POST", "/rings", 201, {"name": "metro", "nodes": ["n0", "n1", "n2", "n3"], "slots": 65_535})

    # A body of exactly 128 MiB is taken. One that's a byte longer isn't, though its JSON has all arrived.
    for method, path, circuit in [("PUT", f"{NODES}/n0", "x"), ("PATCH", NODES, "y")]:
        mappings = [drop(circuit, 1)]
        body = encode({"mappings": mappings} if method == "PUT" else {"nodes": [{"name": "n0", "mappings": mappings}]})
        before = export()
        call(method, path, 413, body, {"content-length": MAX_BODY + 1})
        assert export() == before
        call(method, path, 204, body.ljust(MAX_BODY))
        assert export()[1][0]["mappings"] == mappings

    # This body fits, and so do its maps, so it's only refused as it's saved. Its names alone are over 64 MiB.
    too_much = with_long_names(circuits=336_000)
    assert len(encode(too_much)) < MAX_BODY - 100
    before = export()
    assert b"too_large" in call("PATCH", NODES, 413, {"nodes": too_much})
    assert export() == before

    server.crash_and_restart()
    assert export() == before

    # The same maps are taken in smaller pushes: all of the drops, and then the adds of some nodes at a time.
    drops = [dict(node, mappings=[each for each in node["mappings"] if each["kind"] == "drop"]) for node in too_much]
    call("PATCH", NODES, 204, {"nodes": drops})
    call("PATCH", NODES, 204, {"nodes": too_much[:1]})
    call("PATCH", NODES, 204, {"nodes": too_much[1:]})
    after = export()
    assert after[1] == too_much

    # Repeating them all stores nothing, so it fits in one push.
    call("PATCH", NODES, 204, {"nodes": too_much})
    assert export() == after

    # Each of these drops is stored in 112 bytes, so 64 MiB is a little over 599,000 of them.
    names = [f"n{at}" for at in range(10)]
    call("POST", "/rings", 201, {"name": "edge", "nodes": names, "slots": 65_535})
    for count, status in [(60_000, 413), (59_900, 204)]:
        drops = [drop("x" * 100, i // 2 + 1, ["east", "west"][i % 2]) for i in range(count)]
        call("PATCH", "/rings/edge/nodes", status, {"nodes": [{"name": name, "mappings": drops} for name in names]})
