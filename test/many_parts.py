#!/usr/bin/env python3
"""Checks that a body of millions of small parts is refused, and doesn't use up a server's 1 GB."""
from harness import Server, call, call_for_tag

RING = "/rings/metro"


def expect_refusal(method, path, status, around, part, count):
    """Sends `count` parts in place of the @ in `around`, each with its number in place of any #."""
    body = around.replace("@", ",".join(part.replace("#", f"{number:x}") for number in range(count)))
    _, tag = call_for_tag("GET", f"{RING}/export", 200)
    call(method, f"{RING}/{path}", status, body.encode())
    call("GET", f"{RING}/export", 304, headers={"if-none-match": tag})


with Server(STET_MEMORY="1G"):
    call("POST", "/rings", 201, {"name": "metro", "nodes": ["a", "b"], "slots": 8})
    expect_refusal("PATCH", "nodes", 400, '{"nodes":[@]}', '{"name":"#","mappings":[]}', 4_000_000)

    # Each list that a large body can have, with about as many of its smallest items as fit in 128 MiB.
    add = '{"kind":"add","circuit":"x","direction":"east","out_slot":1}'
    expect_refusal("POST", "circuits", 400, '{"circuits":[@]}', '{"circuit":"#","from":"","to":"a"}', 3_300_000)
    expect_refusal("PUT", "nodes/a", 409, '{"mappings":[@]}', add, 2_200_000)
    expect_refusal("PATCH", "nodes", 409, '{"nodes":[{"name":"a","mappings":[@]}]}', add, 2_200_000)
    expect_refusal("PATCH", "nodes", 400, '{"nodes":[@]}', '{"name":"a","mappings":[]}', 4_900_000)
    for adds, nodes, status in [(1, 1_400_000, 400), (21, 100_000, 404)]:
        node = '{"name":"#","mappings":[' + ",".join([add] * adds) + "]}"
        expect_refusal("PATCH", "nodes", status, '{"nodes":[@]}', node, nodes)
