// Who may do what. A handler's first parameter is one of these callers, or `SignedIn` for anyone
// who has an account.
import server/verbs

// Each role may do all that the earlier ones may. Accounts store the rank, so it mustn't change.
pub table Role | rank: Int {
  interviewer  | 0
  coordinator  | 1
  lead         | 2
  admin        | 3
}

pub type Coordinator = verbs.HasRole<Text, 1>
