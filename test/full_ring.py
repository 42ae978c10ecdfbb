#!/usr/bin/env python3
"""Runs the largest rings through the built server, and reads them back after a kill."""
import csv, io, json
from harness import Server, call, call_for_tag, drop, lay

QUOTA = 1_000_000


def load(name, node_count, slots, spans, name_size):
    nodes, circuit, hops = lay(node_count, slots, spans, QUOTA // (spans + 1), name_size)
    ring = f"/rings/{name}"
    call("POST", "/rings", 201, {"name": name, "nodes": [node["name"] for node in nodes], "slots": slots})
    call("PATCH", f"{ring}/nodes", 204, {"nodes": nodes})

    mappings = nodes[1]["mappings"]
    _, first_tag = call_for_tag("PUT", f"{ring}/nodes/n1", 204, {"mappings": mappings})
    body, tag = call_for_tag("GET", f"{ring}/nodes/n1", 200)
    assert (json.loads(body), tag) == ({"mappings": mappings}, first_tag)

    # Only the very end of the map changes, so its tag has to cover all of it.
    mappings[-2:] = reversed(mappings[-2:])
    _, tag = call_for_tag("PUT", f"{ring}/nodes/n1", 204, {"mappings": mappings}, {"if-match": first_tag})
    assert b"stale" in call("PUT", f"{ring}/nodes/n1", 412, {"mappings": []}, {"if-match": first_tag})
    call("GET", f"{ring}/nodes/n1", 304, headers={"if-none-match": tag})

    misconnected = mappings[:-1] + [dict(mappings[-1], circuit="another")]
    assert b"misconnected" in call("PUT", f"{ring}/nodes/n1", 409, {"mappings": misconnected})
    assert b"ring_full" in call("PUT", f"{ring}/nodes/n1", 409, {"mappings": mappings * 2})

    assert json.loads(call("GET", f"{ring}/trace?circuit={circuit}", 200))["hops"] == hops
    sheet, export_tag = call_for_tag("GET", f"{ring}/export.csv", 200)
    rows = csv.reader(io.StringIO(sheet.decode("utf-8-sig")))
    assert next(rows)[0] == "node"
    for node in nodes:
        for mapping in node["mappings"]:
            row = next(rows)
            assert (row[0], row[2]) == (node["name"], mapping["circuit"]), row
            assert (row[5], row[7]) == (str(mapping.get("in_slot", "")), str(mapping.get("out_slot", ""))), row
    assert next(rows, None) is None

    call("PATCH", f"{ring}/nodes", 204, {"nodes": nodes}, {"if-match": export_tag})
    call("GET", f"{ring}/export", 304, headers={"if-none-match": export_tag})
    return {"name": name, "slots": slots, "nodes": nodes}


with Server() as server:
    rings = [
        load("most-nodes", node_count=256, slots=2_048, spans=255, name_size=20),
        load("most-slots", node_count=4, slots=65_535, spans=1, name_size=50),
    ]

    # That ring holds exactly its quota, so one more mapping is too many.
    one_more = {"mappings": rings[1]["nodes"][0]["mappings"] + [drop("spare", 1)]}
    assert b"ring_full" in call("PUT", "/rings/most-slots/nodes/n0", 409, one_more)

    server.crash_and_restart()
    for ring in rings:
        assert json.loads(call("GET", f"/rings/{ring['name']}/export", 200)) == ring
