// Who may do what.
import error
import server/http
import server/members
import server/verbs

// Each role may do all that those before it may. Its rank is what server/members stores.
pub table Role | rank: Int {
  engineer     | 0
  planner      | 1
  admin        | 2
}

pub type Planner = verbs.HasRole<Text, 1>

// An admin may remove anyone else, even another admin who has left. So there's always one admin.
pub fn permission_to_remove(admin: http.Staff<Text>, id: Str) -> members.Permission {
  if id == admin.id {
    fail error.forbidden("admins can't remove themselves", code: "is_self")
  }

  members.allowed_by_app()
}
