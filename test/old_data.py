#!/usr/bin/env python3
"""Starts the built server on old_data.tar.gz, which was written before nodes' maps had tags."""
import json, pathlib, tarfile
from harness import Server, call, call_for_tag, drop

RING = "/rings/metro"
EXPORT_TAG = 'W/"06647b799594a8e879be6680e30837e7"'

# c was pushed an empty map, and d was never pushed to.
NODES = [
    {"name": "a", "mappings": [{"kind": "add", "circuit": "bank-1", "direction": "east", "out_slot": 1}]},
    {"name": "b", "mappings": [drop("bank-1", 1), drop("shop-2", 2)]},
    {"name": "c", "mappings": []},
    {"name": "d", "mappings": []},
]
SHEET = (
    "\ufeffnode,kind,circuit,direction,from,in_slot,to,out_slot\r\n"
    "a,add,bank-1,east,,,b,1\r\n"
    "b,drop,bank-1,east,a,1,,\r\n"
    "b,drop,shop-2,east,a,2,,\r\n"
)

data = pathlib.Path("data")
data.mkdir(mode=0o700)
with tarfile.open(pathlib.Path(__file__).with_name("old_data.tar.gz")) as archive:
    for member in archive:
        (data / member.name).write_bytes(archive.extractfile(member).read())

with Server():
    export, tag = call_for_tag("GET", f"{RING}/export", 200)
    assert (json.loads(export), tag) == ({"name": "metro", "slots": 63, "nodes": NODES}, EXPORT_TAG)
    assert call_for_tag("GET", f"{RING}/export.csv", 200) == (SHEET.encode(), EXPORT_TAG)

    call("PATCH", f"{RING}/nodes", 204, {"nodes": NODES}, {"if-match": EXPORT_TAG})
    call("GET", f"{RING}/export", 304, headers={"if-none-match": EXPORT_TAG})

    for node in NODES:
        path = f"{RING}/nodes/{node['name']}"
        body, tag = call_for_tag("GET", path, 200)
        assert json.loads(body) == {"mappings": node["mappings"]} and tag

        one_more = {"mappings": node["mappings"] + [drop("spare-9", 9)]}
        call("PUT", path, 204, one_more, {"if-match": tag})
        assert json.loads(call("PUT", path, 412, one_more, {"if-match": tag}))["error"] == "stale"
