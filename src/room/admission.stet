// Decides which downloads are begun, and which are cut off so that a write has room.
import tasks
import ./memory { Memory, measure, no_room, time_to_settle }
import ./register { Download, Running }

// A write, or a download that's just ending, may be about to free some memory.
const tries_for_room = 6
const pause_after_a_try = 100ms

// A download counts as one of the costliest if the worst costs at most this many times as much.
const costly_ratio = 2

// Registers `download`, with `more_bytes` of its own, in place of any earlier entry for it. Fails
// with 503 unless there's room.
pub fn admit(download: Download, more_bytes: Int = 0) {
  wanted = Download { ..download, own_bytes: download.own_bytes + more_bytes }
  Running.put(wanted)

  for _ in 0..tries_for_room {
    if has_room(wanted, Running.list(), measure() else return) { return }
    _ = tasks.sleep(pause_after_a_try)
  }

  fail no_room()
}

// `all` includes `wanted`.
fn has_room(wanted: Download, all: [Download], memory: Memory) -> Bool {
  if is_within_allowance(wanted, all, memory.allowance()) { return true }
  not_yet_copied = shared_bytes(all.filter(each => each.is_current()))

  // Its ring counts once more, since a larger one needs more room to be changed.
  memory.lasting + own_bytes(all) + not_yet_copied + wanted.ring_bytes
    <= memory.ceiling_for_downloads()
}

// Whether the others keep little besides its own ring. A large ring's don't hold up a small one's.
fn is_within_allowance(wanted: Download, all: [Download], allowance: Int) -> Bool {
  others = all.filter(each => {
    each.id != wanted.id and (wanted.ring_bytes > allowance or each.ring_bytes <= allowance)
  })

  of_other_versions = others.filter(each => each.version != wanted.version)
  own_bytes(others) + shared_bytes(of_other_versions) <= allowance
}

// The size of their rings, counting each version once.
fn shared_bytes(downloads: [Download]) -> Int {
  Map.of(downloads, each => (each.version[..], each.ring_bytes)).values().sum()
}

fn own_bytes(downloads: [Download]) -> Int { downloads.sum(each => each.own_bytes) }

// Cuts off downloads until a write has the `needed` bytes, or the rest are within their allowance.
internal fn make_room(needed: Int) {
  while measure() is some(memory) and memory.left_for_writes() < needed {
    downloads = Running.list()
    at = next_to_cut(downloads.map(each => each.cost()), memory) else return
    id = downloads[at].id
    Log.line("a download was cut off, to make room for a write")
    Running.cut(id)
    if not id.wait_until(() => not Running.has(id)) { return }
    _ = tasks.sleep(time_to_settle)
  }
}

// Of the downloads that cost most, it's the latest, which has the least to lose.
fn next_to_cut(costs: [Int], memory: Memory) -> Size? {
  if costs.sum() <= memory.allowance() { return none }
  highest = try costs.max()
  costs.find_last_where(cost => cost >= highest / costly_ratio)
}
