"""What the scripts share: running the built server, calling it, and making large rings."""
import gzip, http.client, json, os, random, subprocess, time

PASSWORD = "a long password"
token = None


class Server:
    """Runs the server for a `with` block, with root logged in, and then expects it to stop cleanly."""

    def __init__(self, **settings):
        self.settings = dict(os.environ, ADMIN_NAME="root", ADMIN_PASSWORD=PASSWORD, **settings)

    def __enter__(self):
        self.start()
        try:
            log_in()
        except BaseException:
            self.kill()
            raise
        return self

    def __exit__(self, failure, *_):
        try:
            if not failure:
                self.process.terminate()
                assert self.process.wait(30) == 0
        finally:
            self.kill()

    def start(self):
        self.process = subprocess.Popen([os.environ["PROGRAM"]], env=self.settings, stdout=subprocess.PIPE)
        assert self.process.stdout.readline().startswith(b"ready")

    def kill(self):
        self.process.kill()
        self.process.wait()

    def crash_and_restart(self):
        self.kill()
        self.start()


def log_in():
    global token
    token = json.loads(call("POST", "/login", 200, {"name": "root", "password": PASSWORD}))["token"]


def bearer(secret):
    return {"authorization": f"Bearer {secret}"}


def encode(body):
    return json.dumps(body, separators=(",", ":")).encode()


def send(method, path, data=None, headers={}):
    """Sends a request as root, unless `headers` say otherwise. Returns the reply with its body unread."""
    connection = http.client.HTTPConnection("127.0.0.1", int(os.environ["PORT"]), timeout=120)
    connection.request(method, path, data, {"connection": "close", **(bearer(token) if token else {}), **headers})
    return connection.getresponse()


def call(method, path, status, body=None, headers={}):
    return call_for_tag(method, path, status, body, headers)[0]


def call_for_tag(method, path, status, body=None, headers={}):
    """Expects `status`, and returns the reply's body and its ETag."""
    headers = {"accept-encoding": "gzip", "content-type": "application/json", **headers}
    data = body if body is None or isinstance(body, bytes) else encode(body)
    began = time.monotonic()
    reply = send(method, path, data, headers)
    received = reply.read()
    print(f"{method} {path[:40]}: {len(data or b'')} bytes in, {len(received)} out, {time.monotonic() - began:.2f} s")
    assert reply.status == status, (reply.status, received[:300])
    if len(received) > 100_000:
        assert reply.headers.get("content-encoding", "identity") == headers["accept-encoding"]
    return gzip.decompress(received) if reply.headers["content-encoding"] else received, reply.headers["etag"]


def begin_download(path):
    """Returns the reply with its body unread, as on a very slow link, or None if there's no room for it."""
    reply = send("GET", path)
    print(f"GET {path}: began with {reply.status}")
    if reply.status == 200:
        return reply
    assert reply.status == 503 and int(reply.headers["retry-after"]) > 0, (reply.status, reply.read())
    reply.close()
    return None


def drop(circuit, slot, direction="east"):
    return {"kind": "drop", "circuit": circuit, "direction": direction, "in_slot": slot}


def entry(circuit, start, end):
    return {"circuit": circuit, "from": f"n{start}", "to": f"n{end}", "direction": "east"}


def order_ring(ring, node_count, circuits=0, spans=1, name_size=100):
    """Creates a ring, and orders its circuits, from each node in turn."""
    call("POST", "/rings", 201, {"name": ring, "nodes": [f"n{at}" for at in range(node_count)], "slots": 65_535})
    entries = [entry(f"{i}".rjust(name_size, "x"), i % node_count, (i + spans) % node_count) for i in range(circuits)]
    for first in range(0, circuits, 1_000):
        call("POST", f"/rings/{ring}/circuits", 201, {"circuits": entries[first : first + 1_000]})


def order_through_all(ring, node_count, circuit):
    """Orders one circuit, which gives every node a new map."""
    call("POST", f"/rings/{ring}/circuits", 201, {"circuits": [entry(circuit, 0, node_count - 1)]})


def lay(node_count, slots, spans, circuits, name_size):
    """Lays circuits of `spans` hops, on random free slots. Returns the nodes and the last path."""
    chance = random.Random(1)
    nodes = [{"name": f"n{at}", "mappings": []} for at in range(node_count)]
    free = {(at, step): chance.sample(range(1, slots + 1), slots) for at in range(node_count) for step in (1, -1)}
    for number in range(circuits):
        circuit = f"c{number}".ljust(name_size, "x")
        direction, step = [("east", 1), ("west", -1)][number % 2]
        at, received, hops = number // 2 % node_count, {}, []
        for _ in range(spans):
            slot, ahead = free[at, step].pop(), (at + step) % node_count
            kind = "through" if received else "add"
            nodes[at]["mappings"].append(dict(kind=kind, circuit=circuit, direction=direction, **received, out_slot=slot))
            hops.append({"from": f"n{at}", "to": f"n{ahead}", "slot": slot})
            at, received = ahead, {"in_slot": slot}
        nodes[at]["mappings"].append(drop(circuit, received["in_slot"], direction))
    return nodes, circuit, hops
