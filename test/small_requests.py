#!/usr/bin/env python3
"""Checks that small requests get their usual answers while orders on a large ring have the store's log rewritten."""
import json
from harness import call, log_in, order_ring, order_through_all, start

PASSWORD = "a long password"


def make_key(ring):
    return json.loads(call("POST", f"/rings/{ring}/keys", 201, {"label": "script", "password": PASSWORD}))


def bearer(token):
    return {"authorization": f"Bearer {token}"}


def expect_ended(keys):
    for key in keys:
        call("GET", "/rings/small/export", 401, headers=bearer(key["key"]))


server = start()
try:
    log_in()
    order_ring("large", node_count=64, circuits=14_000, spans=63)
    order_ring("small", node_count=2)
    keys = [make_key("small") for _ in range(25)]
    for number, key in enumerate(keys):
        order_through_all("large", 64, f"more{number}".rjust(100, "x"))
        call("DELETE", f"/rings/small/keys/{key['id']}", 204)
        log_in()
    expect_ended(keys)

    # Each write takes the rewrite a step on. Its costly steps come last, when it copies those orders.
    for _ in range(60):
        log_in()

    server.kill()
    server.wait()
    server = start()
    expect_ended(keys)

    server.terminate()
    assert server.wait(30) == 0
finally:
    server.kill()
