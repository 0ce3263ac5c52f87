// Who may do what. A handler's first parameter is one of these callers, or `SignedIn` for anyone
// who has an account.
import server/http
import server/verbs

// Each role may do all that the earlier ones may. Accounts store the rank, so it mustn't change.
pub table Role | rank: Int {
  interviewer  | 0
  coordinator  | 1
  lead         | 2
  admin        | 3
}

pub type Coordinator = verbs.HasRole<Text, 1>
pub type Lead = verbs.HasRole<Text, 2>

// Only an admin manages accounts. Whoever invites someone could sign in as them, so a lead who
// could invite would be able to confirm other people's moves.
pub type Admin = http.Staff<Text>
