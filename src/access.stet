// Who may do what. A handler's first parameter is one of these callers, or `SignedIn` for anyone
// who has an account.
import server/http
import server/members { Member }
import server/verbs

// Each role may do all that the earlier ones may. Accounts store the rank, so it mustn't change.
pub table Role | rank: Int {
  interviewer  | 0
  coordinator  | 1
  lead         | 2
  admin        | 3
}

// The accounts from ADMIN_NAME rank above `admin`, and are admins too.
pub fn role_of(account: Member) -> Role {
  Role.all.last_where(role => role.rank <= account.role) else panic("no rank is below 0")
}

// Whether an account came from ADMIN_NAME, still has that power, and isn't dismissed.
pub fn is_working_top_admin(account: Member) -> Bool {
  Role.admin.rank < account.role and not account.disabled
}

pub type Coordinator = verbs.HasRole<Text, 1>
pub type Lead = verbs.HasRole<Text, 2>

// Only an admin manages accounts. Whoever invites someone could sign in as them, so a lead who
// could invite would be able to confirm other people's moves.
pub type Admin = http.Staff<Text>

// The rank for a new account from ADMIN_NAME. An admin can manage only the accounts of a lower
// rank, and no route gives one above `Role.admin`'s.
pub fn rank_above(accounts: [Member]) -> Int {
  claim Role.admin.rank < result and every account in accounts { account.role < result }

  var highest = Role.admin.rank
  for account in accounts { highest = max(highest, account.role) }
  highest + 1
}
