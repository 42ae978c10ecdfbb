// Measures the server's memory, and says what share of it each use may have.
import error
import runtime
import ../ring { Ring }

// In bytes. What's `lasting` includes every map that the store or a download has.
internal data Memory { limit: Int, used: Int, lasting: Int }

// Returns none if there's no limit.
internal fn measure() -> Memory? {
  Memory {
    limit: try runtime.read(:memory_limit),
    used: try runtime.read(:memory),
    lasting: try runtime.read(:memory_long_lived),
  }
}

// How long to wait for freed memory to show, since the measurements are up to 10 ms old.
internal const time_to_settle = 20ms

// Downloads are begun while they and the stored rings would fit in this much.
internal fn Memory.ceiling_for_downloads(self) -> Int { @limit / 2 }

// Downloads may always keep this much, so that even a full server can be exported.
internal fn Memory.allowance(self) -> Int { @limit / 32 }

internal fn Memory.left_for_writes(self) -> Int {
  where_the_store_refuses = @limit / 4 * 3
  margin_for_bad_estimates = @limit / 32
  where_the_store_refuses - margin_for_bad_estimates - @used
}

// The work in one queue runs side by side while it needs no more than this in all.
internal fn Memory.share_of_a_queue(self) -> Int { @limit / 16 }

// A list that needs no more than this is counted without queueing.
internal fn Memory.too_little_to_queue(self) -> Int { @limit / 128 }

// Besides its circuit's name.
const bytes_per_mapping = 64

pub fn bytes_of(ring: Ring) -> Int {
  ring.nodes.sum(node => node.mappings.sum(mapping => bytes_per_mapping + mapping.circuit.size))
}

internal fn no_room() -> error.Error {
  refusal = error.unavailable("other requests have the memory that this needs")
  error.with_retry_after(error.with_client_message(refusal, "there's no room for this now"), 1m)
}
