// Shares memory between downloads and writes. A download keeps its ring as it was, maybe for hours.
// That costs nothing at first, and up to the ring's whole size once writes have replaced its maps.
import error
import runtime
import tasks { Notify }
import server/slots
import ./ring { Ring }
import ./state { database }

// In bytes. What's `lasting` includes every map that the store or a download has.
data Memory { limit: Int, used: Int, lasting: Int }

// Returns none if there's no limit.
fn measure() -> Memory? {
  Memory {
    limit: try runtime.read(:memory_limit),
    used: try runtime.read(:memory),
    lasting: try runtime.read(:memory_long_lived),
  }
}

// Downloads may always keep this much, so that even a full server can be exported.
fn Memory.allowance(self) -> Int { @limit / 32 }

// The store refuses writes from three quarters on. The margin is for errors in the estimates here.
fn Memory.left_for_writes(self) -> Int { @limit / 4 * 3 - @limit / 32 - @used }

// Besides its circuit's name.
const bytes_per_mapping = 64

fn bytes_of(ring: Ring) -> Int {
  ring.nodes.sum(node => node.mappings.sum(mapping => bytes_per_mapping + mapping.circuit.size))
}

// It shares `ring_bytes` with the store and with other downloads, while their maps are the same.
pub data Download { id: Notify, ring: Text, version: Text, ring_bytes: Int, own_bytes: Int }

// A chunk of text, and a compressor's state.
const buffer_bytes = 1 << 20

pub fn Download.new(id: Notify, name: Str, version: Str, ring: Ring) -> Download {
  Download { id, ring: name, version, ring_bytes: bytes_of(ring), own_bytes: buffer_bytes }
}

fn Download.is_current(self) -> Bool { database.state().heads.get(@ring)?.version == @version }

// The most memory that's in use only for its sake.
fn Download.cost(self) -> Int {
  @own_bytes + if @is_current() { 0 } else { @ring_bytes }
}

// The size of their rings, counting each version once.
fn shared_bytes(downloads: [Download]) -> Int {
  Map.of(downloads, each => (each.version[..], each.ring_bytes)).values().sum()
}

fn own_bytes(downloads: [Download]) -> Int { downloads.sum(each => each.own_bytes) }

pub locked port Running = Register

// The downloads in the order that they began, and those that have been told to stop.
pub port type Register { downloads: List<Download> = [], cut_off: Set<Notify> = Set() }

pub fn Register.new() -> Register { Register {} }

internal fn Register.list(self) -> List<Download> { @downloads }
internal fn Register.has(self, id: Notify) -> Bool { @downloads.any(each => each.id == id) }
internal fn Register.is_cut_off(self, id: Notify) -> Bool { @cut_off.has(id) }

internal fn Register.put(edit self, take download: Download) {
  if @downloads.find_where(each => each.id == download.id) is some(at) {
    @downloads[at] = download
  } else {
    @downloads.push(download)
  }
}

internal fn Register.cut(edit self, id: Notify) uses tasks {
  if @has(id) { @cut_off.add(id) }
  id.wake_all()
}

internal fn Register.remove(edit self, id: Notify) uses tasks {
  @downloads.retain(each => each.id != id)
  @cut_off.swap_remove(id)
  id.wake_all()
}

unique type Registration { id: Notify } cleanup Running.remove(id)

// Gives `send` an id for its Download, and cancels it if that's cut off.
pub fn for_download(send: fn(Notify) fails error.Error) {
  registration = Registration { id: Notify.new() }
  id = registration.id
  tasks.cancel_when(
    () => send(id),
    () => { _ = id.wait_until(() => Running.is_cut_off(id)) },
  ) catch failure {
    fail if Running.is_cut_off(id) { no_room() } else { failure }
  }
}

// Fails with 503 unless there's room for `download`, with `more_bytes` of its own.
pub fn admit(download: Download, more_bytes: Int = 0) {
  wanted = Download { ..download, own_bytes: download.own_bytes + more_bytes }
  Running.put(wanted)

  // A write, or a download that's just ending, may be about to free some.
  for _ in 0..6 {
    if has_room(wanted, Running.list(), measure() else return) { return }
    _ = tasks.sleep(100ms)
  }

  fail no_room()
}

// `all` includes `wanted`.
fn has_room(wanted: Download, all: [Download], memory: Memory) -> Bool {
  if is_within_allowance(wanted, all, memory.allowance()) { return true }
  not_yet_copied = shared_bytes(all.filter(each => each.is_current()))

  // Its ring counts once more, since a larger one needs more room to be changed.
  memory.lasting + own_bytes(all) + not_yet_copied + wanted.ring_bytes <= memory.limit / 2
}

// Whether the others keep little besides its own ring. A large ring's don't hold up a small one's.
fn is_within_allowance(wanted: Download, all: [Download], allowance: Int) -> Bool {
  others = all.filter(each => {
    each.id != wanted.id and (wanted.ring_bytes > allowance or each.ring_bytes <= allowance)
  })

  of_other_versions = others.filter(each => each.version != wanted.version)
  own_bytes(others) + shared_bytes(of_other_versions) <= allowance
}

fn no_room() -> error.Error {
  refusal = error.unavailable("other requests have the memory that this needs")
  error.with_retry_after(error.with_client_message(refusal, "there's no room for this now"), 1m)
}

// Runs `count`, which makes a list of the download's ring, and briefly needs twice that ring's
// size.
pub fn for_counting<T: Owned>(download: Download, count: fn() -> T fails error.Error) -> T {
  memory = measure() else return count()
  needed = 2 * download.ring_bytes
  if needed <= memory.allowance() / 4 { return count() }

  // Lists queue among themselves first, so that a write never waits for a long line of them.
  in_turn("lists", needed, memory, () => in_turn("writes", needed, memory, count))
}

// Work of one `kind` only runs side by side while that takes little memory.
fn in_turn<T: Owned>(
  kind: Str,
  bytes: Int,
  memory: Memory,
  work: fn() -> T fails error.Error,
) -> T {
  slots.run_when_free_by_size(kind, bytes, memory.limit / 16, 30s, work) else fail no_room()
}

pub type Write = push(body_bytes: Size) | order(entries: Size) | release

// With the longest names, for its mapping, its trace and its part of the reply.
const bytes_per_ordered_hop = 800

// These are from measurements. Checking and saving a ring takes about its size, and so may a share
// of rewriting the log. An order or a release may also copy all of its maps.
fn Write.bytes_needed(self, ring: Ring) -> Int {
  match self {
    :push(body_bytes) => 2 * bytes_of(ring) + 3 * body_bytes
    :order(entries) => 3 * bytes_of(ring) + entries * ring.nodes.size * bytes_per_ordered_hop
    :release => 3 * bytes_of(ring)
  }
}

// Runs `save`, having cut off any downloads whose memory it needs.
pub fn for_write<T: Owned>(name: Str, write: Write, save: fn() -> T fails error.Error) -> T {
  memory = measure() else return save()
  needed = write.bytes_needed(database.state().ring(name)) catch error.Error { status: 404, .. } {
    0
  }

  // Otherwise several writes would count on the same room.
  in_turn("writes", needed, memory, () => {
    make_room(needed)
    save()
  })
}

fn make_room(needed: Int) {
  while measure() is some(memory) and memory.left_for_writes() < needed {
    downloads = Running.list()
    at = next_to_cut(downloads.map(each => each.cost()), memory) else return
    id = downloads[at].id
    Log.line("a download was cut off, to make room for a write")
    Running.cut(id)
    if not id.wait_until(() => not Running.has(id)) { return }
    _ = tasks.sleep(20ms)  // The measurements are up to 10 ms old.
  }
}

// Of the downloads that cost most, it's the latest, which has the least to lose.
fn next_to_cut(costs: [Int], memory: Memory) -> Size? {
  if costs.sum() <= memory.allowance() { return none }
  highest = try costs.max()
  costs.find_last_where(cost => cost >= highest / 2)
}
