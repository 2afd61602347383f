// Each account has one role, which is saved as its rank (`user.role`). A higher rank doesn't
// include a lower one, so access.stet says what each may do.

// The gap is for roles that are added later, since a saved rank can't change its meaning.
pub table Role | rank: Int | title: Str {
  reader       | 0         | "Reader"
  programmer   | 1         | "Programmer"
  engineer     | 2         | "Mechanical engineer"
  admin        | 5         | "Admin"
}

// A rank that has no role gets the least access.
pub table with_rank(rank: Int) -> Role {
  1    => :programmer
  2    => :engineer
  5    => :admin
  else => :reader
}

claim every role: Role { with_rank(role.rank) == role }
