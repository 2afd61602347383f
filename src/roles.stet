// Each account has one role, which is saved as its rank (`user.role`). A higher rank doesn't
// include a lower one, so access.stet says what each may do.
import server/members { Members }

// The gap is for roles that are added later, since a saved rank can't change its meaning.
pub table Role | rank: Int | title: Str {
  reader       | 0         | "Reader"
  programmer   | 1         | "Programmer"
  engineer     | 2         | "Mechanical engineer"
  admin        | 5         | "Admin"
}

// A rank that has no role gets the least access.
pub table with_rank(rank: Int) -> Role {
  1    => :programmer
  2    => :engineer
  5    => :admin
  else => :reader
}

claim every role: Role { with_rank(role.rank) == role }

// Whether someone is disabled or isn't an engineer, and so can't see to their own objections.
pub fn is_away(accounts: Members, id: Str) -> Bool {
  member = accounts.get(id) else return true
  member.disabled or member.role != Role.engineer.rank
}
