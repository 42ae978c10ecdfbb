#!/usr/bin/env python3
"""Checks that a push that's too large gets 413 and changes nothing, though it breaks no other rule."""
import http.client, json, os
import harness
from harness import call, encode, lay, log_in, start

MAX_BODY = 128 << 20
NODES = "/rings/metro/nodes"


def send(method, path, body=b"", length=0):
    """Sends `body` as the start of `length` bytes. A server that refuses a body needn't read it all."""
    connection = http.client.HTTPConnection("127.0.0.1", int(os.environ["PORT"]), timeout=120)
    headers = {"authorization": f"Bearer {harness.token}", "content-type": "application/json", "content-length": length}
    connection.request(method, path, body, headers)
    reply = connection.getresponse()
    return reply.status, reply.headers["etag"], reply.read()


def export():
    status, etag, body = send("GET", "/rings/metro/export")
    assert status == 200 and etag
    return etag, json.loads(body)["nodes"]


def with_long_names(circuits):
    return lay(node_count=4, slots=65_535, spans=1, circuits=circuits, name_size=100)[0]


server = start()
try:
    log_in()
    call("POST", "/rings", 201, {"name": "metro", "nodes": ["n0", "n1", "n2", "n3"], "slots": 65_535})

    # A body of exactly 128 MiB is taken. One that's a byte longer isn't, though its JSON has all arrived.
    for method, path, circuit in [("PUT", f"{NODES}/n0", "x"), ("PATCH", NODES, "y")]:
        mappings = [{"kind": "drop", "circuit": circuit, "direction": "east", "in_slot": 1}]
        body = encode({"mappings": mappings} if method == "PUT" else {"nodes": [{"name": "n0", "mappings": mappings}]})
        before = export()
        assert send(method, path, body, MAX_BODY + 1)[0] == 413
        assert export() == before
        assert send(method, path, body.ljust(MAX_BODY), MAX_BODY)[0] == 204
        assert export()[1][0]["mappings"] == mappings

    # This body fits, and so do its maps, so it's only refused as it's saved. Its names alone are over 64 MiB.
    too_much = with_long_names(circuits=336_000)
    assert len(encode(too_much)) < MAX_BODY - 100
    before = export()
    assert b"too_large" in call("PATCH", NODES, 413, {"nodes": too_much})
    assert export() == before

    server.kill()
    server.wait()
    server = start()
    assert export() == before

    # The same maps are taken in smaller pushes: all of the drops, and then the adds of some nodes at a time.
    drops = [dict(node, mappings=[each for each in node["mappings"] if each["kind"] == "drop"]) for node in too_much]
    call("PATCH", NODES, 204, {"nodes": drops})
    call("PATCH", NODES, 204, {"nodes": too_much[:1]})
    call("PATCH", NODES, 204, {"nodes": too_much[1:]})
    after = export()
    assert after[1] == too_much

    # Repeating them all stores nothing, so it fits in one push.
    call("PATCH", NODES, 204, {"nodes": too_much})
    assert export() == after

    # Each of these drops is stored in 112 bytes, so 64 MiB is a little over 599,000 of them.
    names = [f"n{at}" for at in range(10)]
    call("POST", "/rings", 201, {"name": "edge", "nodes": names, "slots": 65_535})
    for count, status in [(60_000, 413), (59_900, 204)]:
        drops = [dict(kind="drop", circuit="x" * 100, direction=["east", "west"][i % 2], in_slot=i // 2 + 1) for i in range(count)]
        call("PATCH", "/rings/edge/nodes", status, {"nodes": [{"name": name, "mappings": drops} for name in names]})

    server.terminate()
    assert server.wait(30) == 0
finally:
    server.kill()
