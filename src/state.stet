// The stored data. Each change is synced to a log on disk before its response is sent.
import error
import server/saved_state { Tx }
import server/store
import ./layout { Layout, Name }

// `version` is new after every change, and is never used again, even by a ring of the same name.
pub data Head { layout: Layout, version: Text }

pub type State { pub readonly heads: store.Table<Text, Head> = store.Table() }

pub State is store.Tables { may edit }

pub const database = saved_state.Database<State>.new()

pub fn State.create_ring(edit self, name: Name, layout: Layout, version: Str) {
  if @heads.has(name) {
    fail error.conflict("a ring already has that name", code: "taken")
  }

  @heads.insert(name, Head { layout, version })
}

pub State is saved_state.Stored {
  keeps_members = true

  fn rules(before: State, after: State, edit tx: Tx) {
    State { heads } = after

    same_layout = heads.all_changes(before.heads, (_, old_head, new_head) => {
      old_head is none or new_head is none or old_head?.layout == new_head?.layout
    })

    tx.guard_rule("a ring keeps its nodes and slots", same_layout)
  }
}
