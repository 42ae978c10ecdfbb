#!/usr/bin/env python3
"""Runs the largest rings through the built server, and reads them back after a kill."""
import csv, gzip, io, json, os, random, subprocess, time, urllib.error, urllib.request

QUOTA = 1_000_000
token = None


def start():
    settings = dict(os.environ, ADMIN_NAME="root", ADMIN_PASSWORD="a long password")
    server = subprocess.Popen([os.environ["PROGRAM"]], env=settings, stdout=subprocess.PIPE)
    assert server.stdout.readline().startswith(b"ready")
    return server


def call(method, path, status, body=None):
    headers = {"accept-encoding": "gzip", "content-type": "application/json"}
    if token:
        headers["authorization"] = f"Bearer {token}"
    data = None if body is None else json.dumps(body, separators=(",", ":")).encode()
    request = urllib.request.Request(os.environ["URL"] + path, data, headers, method=method)
    began = time.monotonic()
    try:
        reply = urllib.request.build_opener(urllib.request.ProxyHandler({})).open(request, timeout=120)
    except urllib.error.HTTPError as refusal:
        reply = refusal
    received = reply.read()
    print(f"{method} {path[:40]}: {len(data or b'')} bytes in, {len(received)} out, {time.monotonic() - began:.2f} s")
    assert reply.status == status, (reply.status, received[:300])
    if len(received) > 100_000:
        assert reply.headers["content-encoding"] == "gzip"
    return gzip.decompress(received) if reply.headers["content-encoding"] else received


def lay(node_count, slots, spans, circuits, name_size):
    """Lays circuits of `spans` hops, on random free slots. Returns the nodes and the last path."""
    chance = random.Random(1)
    nodes = [{"name": f"n{at}", "mappings": []} for at in range(node_count)]
    free = {(at, step): chance.sample(range(1, slots + 1), slots) for at in range(node_count) for step in (1, -1)}
    for number in range(circuits):
        circuit = f"c{number}".ljust(name_size, "x")
        direction, step = [("east", 1), ("west", -1)][number % 2]
        at, received, hops = number // 2 % node_count, {}, []
        for _ in range(spans):
            slot, ahead = free[at, step].pop(), (at + step) % node_count
            kind = "through" if received else "add"
            nodes[at]["mappings"].append(dict(kind=kind, circuit=circuit, direction=direction, **received, out_slot=slot))
            hops.append({"from": f"n{at}", "to": f"n{ahead}", "slot": slot})
            at, received = ahead, {"in_slot": slot}
        nodes[at]["mappings"].append(dict(kind="drop", circuit=circuit, direction=direction, **received))
    return nodes, circuit, hops


def load(name, node_count, slots, spans, name_size):
    nodes, circuit, hops = lay(node_count, slots, spans, QUOTA // (spans + 1), name_size)
    ring = f"/rings/{name}"
    call("POST", "/rings", 201, {"name": name, "nodes": [node["name"] for node in nodes], "slots": slots})
    call("PATCH", f"{ring}/nodes", 204, {"nodes": nodes})

    mappings = nodes[1]["mappings"]
    call("PUT", f"{ring}/nodes/n1", 204, {"mappings": mappings})
    assert json.loads(call("GET", f"{ring}/nodes/n1", 200)) == {"mappings": mappings}

    misconnected = mappings[:-1] + [dict(mappings[-1], circuit="another")]
    assert b"misconnected" in call("PUT", f"{ring}/nodes/n1", 409, {"mappings": misconnected})
    assert b"ring_full" in call("PUT", f"{ring}/nodes/n1", 409, {"mappings": mappings * 2})

    assert json.loads(call("GET", f"{ring}/trace?circuit={circuit}", 200))["hops"] == hops
    rows = csv.reader(io.StringIO(call("GET", f"{ring}/export.csv", 200).decode("utf-8-sig")))
    assert next(rows)[0] == "node"
    for node in nodes:
        for mapping in node["mappings"]:
            row = next(rows)
            assert (row[0], row[2]) == (node["name"], mapping["circuit"]), row
            assert (row[5], row[7]) == (str(mapping.get("in_slot", "")), str(mapping.get("out_slot", ""))), row
    assert next(rows, None) is None
    return {"name": name, "slots": slots, "nodes": nodes}


server = start()
try:
    token = json.loads(call("POST", "/login", 200, {"name": "root", "password": "a long password"}))["token"]
    rings = [
        load("most-nodes", node_count=256, slots=2_048, spans=255, name_size=20),
        load("most-slots", node_count=4, slots=65_535, spans=1, name_size=50),
    ]

    server.kill()
    server.wait()
    server = start()
    for ring in rings:
        assert json.loads(call("GET", f"/rings/{ring['name']}/export", 200)) == ring

    server.terminate()
    assert server.wait(30) == 0
finally:
    server.kill()
