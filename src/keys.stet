// The keys that field scripts use. Each belongs to one ring, which server/api_keys calls its team.
import json { Json }
import server/account { Password }
import server/api_keys { Key }
import server/http { Request, Response }
import server/members
import server/saved_state { Tx }
import server/verbs { Verbs }
import ./access { Planner }
import ./state { database, State }

pub fn add_routes(edit router: http.Router<Text>) {
  router.read("GET /rings/:ring/keys", list)
  router.write("DELETE /rings/:ring/keys/:id", revoke)
  router.with(members.slow, group => group.write("POST /rings/:ring/keys", create))
}

// A ring may have a script for each of its nodes, and more while they're being replaced.
const max_keys_per_ring = 1_000

data KeyList is Json { keys: List<Key> }

// It takes the planner's password, so that a stolen session can't make a key that outlasts it.
data NewKey is Json { label: Text, password: Password }

fn list(_: Planner, ring: Str) -> KeyList {
  _ = database.state().head(ring)
  KeyList { keys: api_keys.list(database.members(), :team(ring)) }
}

fn create(planner: Planner, request: Request, ring: Str, new: NewKey) -> Response {
  api_keys.create(
    request,
    planner.caller,
    new.password,
    new.label,
    database,
    password_grace: 0s,
    (state, _, key) => {
      _ = state.head(ring)  // Otherwise the key would open a later ring of this name.
      http.json(201, json.encode(key))
    },
    rights: :team(ring),
    max_keys: max_keys_per_ring,
  )
}

fn revoke(planner: Planner, request: Request, ring: Str, id: Str) -> Response {
  database.write(request, planner.caller, (_, tx) => {
    api_keys.revoke(edit tx, :team(ring), id)
    http.empty(204)
  })
}

// Whoever made a key has seen it, so it mustn't outlast their account.
pub fn revoke_all_made_by(state: State, edit tx: Tx, member_id: Str) {
  for ring in state.heads.all().keys() {
    for key in api_keys.list(tx.members, :team(ring)) {
      if key.creator == member_id { api_keys.revoke(edit tx, :team(ring), key.id) }
    }
  }
}
