// Queues the work that briefly needs a lot of memory, so that no two count on the same room.
import error
import server/slots
import ./admission
import ./memory { Memory, measure, no_room }
import ./register { Download }

// Lists queue among themselves first, so that a write never waits for a long line of them.
type Queue = lists | writes_and_lists

const longest_wait = 30s

// Runs `count`, which makes a list of the download's ring, and briefly needs twice that ring's
// size.
pub fn for_counting<T: Owned>(download: Download, count: fn() -> T fails error.Error) -> T {
  memory = measure() else return count()
  needed = 2 * download.ring_bytes
  if needed <= memory.too_little_to_queue() { return count() }
  in_turn(:lists, needed, memory, () => in_turn(:writes_and_lists, needed, memory, count))
}

// Runs `save`, having cut off any downloads whose memory it needs. `estimate` says how many bytes
// that is, and is only called if memory has a limit.
pub fn for_write<T: Owned>(
  estimate: fn() -> Int fails error.Error,
  save: fn() -> T fails error.Error,
) -> T {
  memory = measure() else return save()
  needed = estimate()
  in_turn(:writes_and_lists, needed, memory, () => {
    admission.make_room(needed)
    save()
  })
}

fn in_turn<T: Owned>(
  queue: Queue,
  bytes: Int,
  memory: Memory,
  work: fn() -> T fails error.Error,
) -> T {
  slots.run_when_free_by_size(queue.name, bytes, memory.share_of_a_queue(), longest_wait, work)
    else fail no_room()
}
