#!/usr/bin/env python3
"""Has slow downloads try to fill a small server's memory in each way that they could. Every write has to succeed, and
every download has to be refused, to be visibly cut off, or to show the whole of the moment when it began."""
import http.client, os, random, re
from collections import Counter
from concurrent.futures import ProcessPoolExecutor, ThreadPoolExecutor
from harness import Server, begin_download, call, drop, entry, order_ring, order_through_all

NODES, CIRCUITS, SPANS = 48, 5_000, 23


class Ring:
    """A ring that takes about 20 MB, and what its downloads have to show."""

    def __init__(self, name):
        order_ring(name, NODES, CIRCUITS, SPANS)
        self.name, self.extras, self.downloads = name, [], []

    def order(self, number):
        order_through_all(self.name, NODES, f"extra{number}")
        self.extras.append(f"extra{number}")

    def release(self):
        call("DELETE", f"/rings/{self.name}/circuits?circuit={self.extras.pop(0)}", 204)

    def change_two_nodes(self):
        """Gives the ring a new tag, and leaves it as it was."""
        call("POST", f"/rings/{self.name}/circuits", 201, {"circuits": [entry("short", 0, 1)]})
        call("DELETE", f"/rings/{self.name}/circuits?circuit=short", 204)

    def begin(self, path):
        """Returns whether there was room."""
        reply = begin_download(f"/rings/{self.name}/{path}")
        if path.startswith("export"):
            words = {"east": CIRCUITS * (SPANS + 1) + NODES * len(self.extras), **dict.fromkeys(self.extras, NODES)}
        elif path.startswith("circuits"):
            words = {"east": CIRCUITS + len(self.extras), **dict.fromkeys(self.extras, 1)}
        else:
            words = {"east": NODES}
        if reply:
            self.downloads.append((reply, words))
        return reply is not None

    def finish(self):
        """Returns whether each download came whole."""
        return [is_whole(reply, words) for reply, words in self.downloads]


def is_whole(reply, words):
    try:
        body = reply.read().decode()
    except (http.client.IncompleteRead, ConnectionResetError):
        return False
    assert Counter(re.findall(r"east|extra\d+", body)) == words
    return True


def push_drops(ring, node_count, name_size):
    """Creates a ring, and pushes 50,000 drops with names of their own to each node."""
    def drops(at):
        return [drop(f"{at}-{slot}".rjust(name_size, "x"), slot) for slot in range(1, 50_001)]

    order_ring(ring, node_count)
    nodes = [{"name": f"n{at}", "mappings": drops(at)} for at in range(node_count)]
    call("PATCH", f"/rings/{ring}/nodes", 204, {"nodes": nodes})


def any_download_between_any_writes():
    chance, rings = random.Random(1), [Ring("metro"), Ring("rural")]
    for number in range(30):
        ring = chance.choice(rings)
        ring.begin(chance.choice(["export", "export", "circuits", "spans"]) + chance.choice(["", ".csv"]))
        if ring.extras and chance.random() < 0.4:
            ring.release()
        else:
            ring.order(number)
    assert all(all(ring.finish()) for ring in rings)


def downloads_that_share_most_maps():
    ring = Ring("metro")
    for _ in range(25):
        assert ring.begin("export")
        ring.change_two_nodes()
    ring.order(0)
    assert all(ring.finish())


def every_ring_changes_at_once():
    """These downloads cost little when they begin, so some have to be cut off."""
    rings = [Ring(f"ring{number}") for number in range(14)]
    for ring in rings:
        ring.begin("export")
        ring.change_two_nodes()
    with ThreadPoolExecutor(len(rings)) as pool:
        list(pool.map(lambda ring: ring.order(0), rings))
    assert rings[0].finish() == [True]
    for ring in rings[1:]:
        ring.finish()


def a_large_push_needs_their_room():
    ring = Ring("metro")
    for number in range(10):
        ring.begin("export")
        ring.order(number)
    push_drops("large", node_count=7, name_size=100)
    came_whole = ring.finish()
    assert not all(came_whole) and came_whole == sorted(came_whole, reverse=True), came_whole


def long_lists_of_one_moment():
    ring = Ring("metro")
    push_drops("spares", node_count=5, name_size=10)
    with ThreadPoolExecutor(50) as pool:
        replies = list(filter(None, pool.map(begin_download, ["/rings/spares/circuits"] * 50)))
    ring.order(0)
    assert replies and all(reply.read().count(b"unfed") == 250_000 for reply in replies)


def long_lists_are_counted_during_orders():
    push_drops("spares", node_count=7, name_size=100)
    with ThreadPoolExecutor(20) as pool:
        replies = pool.map(begin_download, ["/rings/spares/circuits"] * 20)
        for number in range(10):
            order_through_all("spares", 7, f"extra{number}")
        for reply in filter(None, replies):
            reply.close()


def a_server_that_is_over_half_full():
    rings = [Ring(f"ring{number}") for number in range(9)]
    order_ring("small", node_count=2)
    for ring in rings:
        assert ring.begin("export") and ring.begin("export.csv")
        call("GET", "/rings/small/export", 200)
        assert all(ring.finish())
        ring.downloads.clear()
    for ring in rings:
        ring.begin("export")
        ring.order(0)
    for ring in rings:
        ring.finish()


SCENES = [
    (any_download_between_any_writes, "400M"),
    (downloads_that_share_most_maps, "400M"),
    (every_ring_changes_at_once, "800M"),
    (a_large_push_needs_their_room, "400M"),
    (long_lists_of_one_moment, "400M"),
    (long_lists_are_counted_during_orders, "400M"),
    (a_server_that_is_over_half_full, "400M"),
]


def play(scenes, port):
    os.environ["PORT"] = str(port)
    for scene, memory in scenes:
        with Server(STET_MEMORY=memory, DATA=scene.__name__):
            scene()


# One after another, the scenes would take over a minute, so two servers share them.
if __name__ == "__main__":
    first_port = int(os.environ["PORT"])
    with ProcessPoolExecutor(2) as players:
        list(players.map(play, [SCENES[:3], SCENES[3:]], [first_port, first_port + 1]))
