// Pushes and downloads over slow management links.
import net
import server/scenarios { TestClient, wait }
import ../main { with_server }
import ../samples { add }
import ./calls { a_to_c, push, push_all, ring_json }
import ./setup { set_up_large_metro, set_up_metro }

with scenarios

test "a push may take minutes to arrive over a slow link" {
  with_server(() => {
    slow = set_up_metro().with_slow_body(5m).with_timeout(10m)
    expect push_all(slow, a_to_c("x", 7)).status() == 204
  })
}

// A tunnel or a slow client takes in this much at once, and then no more until it has passed it on.
const link_buffer = 128 << 10

// Asks for `path`, and reads the response as such a link would, with `pause` after each bufferful.
// Returns its body as it was framed, or as much as arrived before the server hung up.
fn download(client: TestClient, path: Str, pause: Duration) -> Text {
  headers = client.headers.map(((name, value)) => "{name}: {value}\r\n").join("")
  link = net.connect("127.0.0.1", scenarios.port)
  link.add("GET {path} HTTP/1.1\r\nhost: localhost\r\nconnection: close\r\n{headers}\r\n")
  var response = List<u8>(), pauses = 0
  while (link.next() catch _ { none }) is some(bytes) {
    response.extend(bytes)
    if response.size >= (pauses + 1) * link_buffer {
      wait(pause)
      pauses += 1
    }
  }

  text = response.utf8_lossy()
  expect text.starts_with("HTTP/1.1 200")
  text.cut_text("\r\n\r\n").1 else ""
}

test "an export arrives whole over a 9,600 bit/s link" {
  with_server(() => {
    (admin, path) = (set_up_large_metro(), "/rings/metro/export")
    expect download(admin, path, 110s).size == download(admin, path, 0s).size
  })
}

// At 2,400 bit/s, a bufferful takes 437 s.
type LinkPause = Int where 1 <= it <= 437

// It finds each route by itself, including any that's added later.
test "whatever can be read arrives whole over any link of 2,400 bit/s or more" (
  seconds: LinkPause,
) {
  set_time_limit(120s)
  with_server(() => {
    admin = set_up_large_metro()
    names = List.filled_by(256, at => at.zero_pad(64))
    for number in 0..25 {
      _ = admin.post("/rings", ring_json("ring-{number}", names, 1))
    }

    circuit = "1".pad_start(100, '0')
    expect push(admin, "b", [add(circuit, :east, 2)]).status() == 204
    for (method, pattern) in scenarios.served_routes() {
      if method != "GET" { continue }
      path = pattern.replace(":ring", "metro").replace(":node", "a") + "?circuit={circuit}"
      expect download(admin, path, Duration.from_seconds(seconds)) == download(admin, path, 0s)
    }
  })
}

test "a client that has stopped reading isn't waited for without end" {
  with_server(() => {
    (admin, path) = (set_up_large_metro(), "/rings/metro/export")
    expect download(admin, path, 16m).size < download(admin, path, 0s).size
  })
}
