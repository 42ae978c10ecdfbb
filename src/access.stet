// Who may do what.
import error
import server/account { Password }
import server/api_keys
import server/http
import server/members
import server/verbs
import ./state { database }

// Each role may do all that those before it may. Its rank is what server/members stores.
pub table Role | rank: Int {
  engineer     | 0
  planner      | 1
  admin        | 2
}

pub type Planner = verbs.HasRole<Text, 1>

// The options for routes that take keys as well as people. Their caller has to be an OnRing.
pub const people_and_keys = http.Options { caller_kinds: ["_", "team_key"] }

// Someone who may read and push to the ring in the path: any person, or one of that ring's keys.
pub check OnRing { pub readonly caller: http.SignedIn<Text>, pub readonly ring: Text }

data InPath { ring: Text }

pub OnRing is verbs.Caller<Text> {
  checks = ["person or the ring's key"]

  fn admit(take by: http.SignedIn<Text>, given: InPath, edit _tx: verbs.NoDatabase) -> OnRing {
    // Only a member, or a key whose team is this very ring, is let in.
    claim if succeeds {
      result.ring == given.ring
        and (members.Members.get(_, by.id) returned some(_)
          or (last api_keys.team_of(_, by) returned some(team) and team == given.ring))
    }

    everyone = database.members()
    if everyone.get(by.id) is none {
      // They were signed in before their body arrived, which may have been minutes ago.
      ring = api_keys.team_of(everyone, by)
        else fail error.new(401, "that key or account has ended", code: "ended")
      if ring != given.ring {
        fail error.forbidden("that key is for another ring", code: "wrong_ring")
      }
    }

    OnRing { caller: by, ring: given.ring }
  }
}

// An admin has to give their password, so that a stolen session can't add an account that outlasts
// it.
pub fn permission_to_add(
  request: http.Request,
  admin: http.Staff<Text>,
  password: Password,
) -> members.Permission {
  members.confirm_password(request, http.caller_of_staff(admin), password, database)
  members.as_staff(admin)
}

// An admin may remove anyone else, even another admin who has left. So there's always one admin.
pub fn permission_to_remove(admin: http.Staff<Text>, id: Str) -> members.Permission {
  if id == admin.id {
    fail error.forbidden("admins can't remove themselves", code: "is_self")
  }

  members.allowed_by_app()
}
