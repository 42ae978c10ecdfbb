// What pushes, orders and releases share: their limits, and the room that each needs.
import error
import server/http
import ./ring { Ring }
import ./room/memory { bytes_of }
import ./room/turns
import ./state { database }

// One push may load a whole ring, and each of these writes checks the whole ring that it leaves.
pub const whole_ring = http.Options { max_body: 128 << 20, memory: 1 << 30 }

pub type Write = push(body_bytes: Size) | order(entries: Size) | release

// With the longest names, for its mapping, its trace and its part of the reply.
const bytes_per_ordered_hop = 800

// These are from measurements. Checking and saving a ring takes about its size, and so may a share
// of rewriting the log. An order or a release may also copy all of its maps.
fn Write.bytes_needed(self, ring: Ring) -> Int {
  match self {
    :push(body_bytes) => 2 * bytes_of(ring) + 3 * body_bytes
    :order(entries) => 3 * bytes_of(ring) + entries * ring.nodes.size * bytes_per_ordered_hop
    :release => 3 * bytes_of(ring)
  }
}

// Runs `save` once there's room for such a `write` to the ring `name`.
pub fn with_room<T: Owned>(name: Str, write: Write, save: fn() -> T fails error.Error) -> T {
  turns.for_write(
    () => write.bytes_needed(database.state().ring(name)) catch error.Error { status: 404, .. } {
      0
    },
    save,
  )
}
