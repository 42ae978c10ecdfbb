// What pushes, orders and releases share.
import server/http

// One push may load a whole ring, and each of these writes checks the whole ring that it leaves.
pub const whole_ring = http.Options { max_body: 128 << 20, memory: 1 << 30 }
