// The downloads that are under way. Each keeps its ring as it was, maybe for hours. That costs
// nothing at first, and up to the ring's whole size once writes have replaced its maps.
import error
import tasks { Notify }
import ../ring { Ring }
import ../state { database }
import ./memory

// It shares `ring_bytes` with the store and with other downloads, while their maps are the same.
pub data Download { id: Notify, ring: Text, version: Text, ring_bytes: Int, own_bytes: Int }

// A chunk of text, and a compressor's state.
const buffer_bytes = 1 << 20

pub fn Download.new(id: Notify, name: Str, version: Str, ring: Ring) -> Download {
  Download { id, ring: name, version, ring_bytes: memory.bytes_of(ring), own_bytes: buffer_bytes }
}

internal fn Download.is_current(self) -> Bool {
  database.state().heads.get(@ring)?.version == @version
}

// The most memory that's in use only for its sake.
internal fn Download.cost(self) -> Int {
  @own_bytes + if @is_current() { 0 } else { @ring_bytes }
}

pub locked port Running = Register

// The downloads in the order that they began, and those that have been told to stop.
pub port type Register { downloads: List<Download> = [], cut_off: Set<Notify> = Set() }

pub fn Register.new() -> Register { Register {} }

internal fn Register.list(self) -> List<Download> { @downloads }
internal fn Register.has(self, id: Notify) -> Bool { @downloads.any(each => each.id == id) }
internal fn Register.is_cut_off(self, id: Notify) -> Bool { @cut_off.has(id) }

internal fn Register.put(edit self, take download: Download) {
  if @downloads.find_where(each => each.id == download.id) is some(at) {
    @downloads[at] = download
  } else {
    @downloads.push(download)
  }
}

internal fn Register.cut(edit self, id: Notify) uses tasks {
  if @has(id) { @cut_off.add(id) }
  id.wake_all()
}

internal fn Register.remove(edit self, id: Notify) uses tasks {
  @downloads.retain(each => each.id != id)
  @cut_off.swap_remove(id)
  id.wake_all()
}

unique type Registration { id: Notify } cleanup Running.remove(id)

// Gives `send` an id for its Download, and cancels it if that's cut off.
pub fn with_id(send: fn(Notify) fails error.Error) {
  registration = Registration { id: Notify.new() }
  id = registration.id
  tasks.cancel_when(
    () => send(id),
    () => { _ = id.wait_until(() => Running.is_cut_off(id)) },
  ) catch failure {
    fail if Running.is_cut_off(id) { memory.no_room() } else { failure }
  }
}
