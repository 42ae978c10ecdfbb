#!/usr/bin/env python3
"""Checks README.md's figure: with 2 GB, a ring of 900,000 mappings with the longest names takes orders and releases
during slow exports of several of its versions."""
import json
from harness import Server, begin_download, call, order_ring, order_through_all

EXPORT = "/rings/metro/export"


def count_mappings(export):
    return sum(len(node["mappings"]) for node in json.loads(export)["nodes"])


with Server(STET_MEMORY="2G"):
    order_ring("metro", node_count=48, circuits=38_000, spans=23)
    order_ring("small", node_count=2)
    downloads = []
    for number in range(30):
        downloads.append(begin_download(EXPORT))
        order_through_all("metro", 48, f"more{number}")
        order_through_all("small", 2, f"more{number}")
        call("GET", "/rings/small/export", 200)
    call("DELETE", "/rings/metro/circuits?circuit=more0", 204)
    call("GET", EXPORT, 304, headers={"if-none-match": "*"})

    # Refusing the later ones was enough, so none of the others is cut off.
    assert all(downloads[:3]) and not all(downloads)
    for number, download in enumerate(downloads[:2]):
        assert count_mappings(download.read()) == 912_000 + 48 * number
    for download in filter(None, downloads):
        download.close()
    assert count_mappings(call("GET", EXPORT, 200)) == 912_000 + 48 * 29

    downloads = [begin_download(EXPORT) for _ in range(20)]
    assert all(downloads)
    for download in downloads:
        download.close()
