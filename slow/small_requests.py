#!/usr/bin/env python3
"""Checks that small requests get their usual answers while orders on a large ring have the store's log rewritten."""
import json
from harness import PASSWORD, Server, bearer, call, drop, log_in, order_ring, order_through_all


def make_key(ring):
    return json.loads(call("POST", f"/rings/{ring}/keys", 201, {"label": "script", "password": PASSWORD}))


def expect_ended(keys):
    for key in keys:
        call("GET", "/rings/small/export", 401, headers=bearer(key["key"]))


def use_every_route(name):
    person = {"name": name, "password": PASSWORD}
    added = json.loads(call("POST", "/people", 201, dict(person, role="engineer", admin_password=PASSWORD)))
    session = json.loads(call("POST", "/login", 200, person))
    change = {"old_password": PASSWORD, "new_password": "another long password"}
    session = json.loads(call("POST", "/me/password", 200, change, bearer(session["token"])))
    call("POST", "/logout", 204, headers=bearer(session["token"]))
    call("DELETE", f"/people/{added['id']}", 204)
    for path in ["/healthz", "/people", "/rings"]:
        call("GET", path, 200)

    ring = f"/rings/{name}"
    order_ring(name, node_count=2)
    order_through_all(name, 2, "x")
    for path in "nodes/n0 keys export export.csv circuits circuits.csv spans spans.csv trace trace.csv".split():
        call("GET", f"{ring}/{path}?circuit=x", 200)
    call("DELETE", f"{ring}/keys/{make_key(name)['id']}", 204)
    call("PUT", f"{ring}/nodes/n0", 204, {"mappings": []})
    call("PATCH", f"{ring}/nodes", 204, {"nodes": [{"name": "n1", "mappings": [drop("y", 1)]}]})
    call("DELETE", f"{ring}/circuits?circuit=y", 204)
    call("DELETE", ring, 204)


with Server() as server:
    order_ring("large", node_count=64, circuits=14_000, spans=63)
    order_ring("small", node_count=2)
    keys = [make_key("small") for _ in range(25)]
    for number, key in enumerate(keys):
        order_through_all("large", 64, f"more{number}".rjust(100, "x"))
        call("DELETE", f"/rings/small/keys/{key['id']}", 204)
        log_in()
    expect_ended(keys)

    # Each write takes the rewrite a step on. Its costly steps come last, when it copies those orders.
    for number in range(6):
        use_every_route(f"name{number}")

    server.crash_and_restart()
    expect_ended(keys)
