// Each account has one role, which is saved as its rank (`user.role`). An export that takes `Staff`
// in place of `User` refuses anyone whose rank is below the staff's.

pub type Role = customer | staff | admin

// These numbers are in saved accounts, so they can't be changed, even to close the gap.
pub table Role.rank(self) -> Int {
  :customer => 0
  :staff    => 1
  :admin    => 5
}

pub fn with_rank(rank: Int) -> Role {
  Role.all.filter(role => role.rank() <= rank).max_by(role => role.rank()) else :customer
}
