// Who may do what.
import server/verbs

// Each role may do all that those before it may. Its rank is what server/members stores.
pub table Role | rank: Int {
  engineer     | 0
  planner      | 1
  admin        | 2
}

pub type Planner = verbs.HasRole<Text, 1>
