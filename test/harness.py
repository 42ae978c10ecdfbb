"""What the scripts share: starting the built server, calling it, and making large rings."""
import gzip, http.client, json, os, random, subprocess, time, urllib.error, urllib.request

token = None


def start(**more_settings):
    settings = dict(os.environ, ADMIN_NAME="root", ADMIN_PASSWORD="a long password", **more_settings)
    server = subprocess.Popen([os.environ["PROGRAM"]], env=settings, stdout=subprocess.PIPE)
    assert server.stdout.readline().startswith(b"ready")
    return server


def log_in():
    global token
    token = json.loads(call("POST", "/login", 200, {"name": "root", "password": "a long password"}))["token"]


def encode(body):
    return json.dumps(body, separators=(",", ":")).encode()


def call(method, path, status, body=None, headers={}):
    return call_for_tag(method, path, status, body, headers)[0]


def call_for_tag(method, path, status, body=None, headers={}):
    """Returns the reply's body and its ETag."""
    headers = {"accept-encoding": "gzip", "content-type": "application/json", **headers}
    if token:
        headers.setdefault("authorization", f"Bearer {token}")
    data = body if body is None or isinstance(body, bytes) else encode(body)
    request = urllib.request.Request(os.environ["URL"] + path, data, headers, method=method)
    began = time.monotonic()
    try:
        reply = urllib.request.build_opener(urllib.request.ProxyHandler({})).open(request, timeout=120)
    except urllib.error.HTTPError as refusal:
        reply = refusal
    received = reply.read()
    print(f"{method} {path[:40]}: {len(data or b'')} bytes in, {len(received)} out, {time.monotonic() - began:.2f} s")
    assert reply.status == status, (reply.status, received[:300])
    if len(received) > 100_000:
        assert reply.headers["content-encoding"] == "gzip"
    return gzip.decompress(received) if reply.headers["content-encoding"] else received, reply.headers["etag"]


def begin_download(path):
    """Returns the reply with its body unread, as on a very slow link, or None if there's no room for it."""
    connection = http.client.HTTPConnection("127.0.0.1", int(os.environ["PORT"]), timeout=120)
    connection.request("GET", path, headers={"authorization": f"Bearer {token}", "connection": "close"})
    reply = connection.getresponse()
    print(f"GET {path}: began with {reply.status}")
    if reply.status == 200:
        return reply
    assert reply.status == 503 and int(reply.headers["retry-after"]) > 0, (reply.status, reply.read())
    reply.close()
    return None


def entry(circuit, start, end):
    return {"circuit": circuit, "from": f"n{start}", "to": f"n{end}", "direction": "east"}


def order_ring(ring, node_count, circuits=0, spans=1, name_size=100):
    """Creates a ring, and orders its circuits, from each node in turn."""
    call("POST", "/rings", 201, {"name": ring, "nodes": [f"n{at}" for at in range(node_count)], "slots": 65_535})
    entries = [entry(f"{i}".rjust(name_size, "x"), i % node_count, (i + spans) % node_count) for i in range(circuits)]
    for first in range(0, circuits, 1_000):
        call("POST", f"/rings/{ring}/circuits", 201, {"circuits": entries[first : first + 1_000]})


def order_through_all(ring, node_count, circuit):
    """Orders one circuit, which gives every node a new map."""
    call("POST", f"/rings/{ring}/circuits", 201, {"circuits": [entry(circuit, 0, node_count - 1)]})


def lay(node_count, slots, spans, circuits, name_size):
    """Lays circuits of `spans` hops, on random free slots. Returns the nodes and the last path."""
    chance = random.Random(1)
    nodes = [{"name": f"n{at}", "mappings": []} for at in range(node_count)]
    free = {(at, step): chance.sample(range(1, slots + 1), slots) for at in range(node_count) for step in (1, -1)}
    for number in range(circuits):
        circuit = f"c{number}".ljust(name_size, "x")
        direction, step = [("east", 1), ("west", -1)][number % 2]
        at, received, hops = number // 2 % node_count, {}, []
        for _ in range(spans):
            slot, ahead = free[at, step].pop(), (at + step) % node_count
            kind = "through" if received else "add"
            nodes[at]["mappings"].append(dict(kind=kind, circuit=circuit, direction=direction, **received, out_slot=slot))
            hops.append({"from": f"n{at}", "to": f"n{ahead}", "slot": slot})
            at, received = ahead, {"in_slot": slot}
        nodes[at]["mappings"].append(dict(kind="drop", circuit=circuit, direction=direction, **received))
    return nodes, circuit, hops
