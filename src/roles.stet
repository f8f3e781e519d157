// Each account has one role, which is saved as its rank (`user.role`). An export that takes `Staff`
// in place of `User` refuses anyone whose rank is below a mason's.

pub type Role = builder | mason | admin

// These numbers are in the saved accounts, so they can't change.
pub table Role.rank(self) -> Int {
  :builder => 0
  :mason   => 1
  :admin   => 5
}

pub fn with_rank(rank: Int) -> Role {
  Role.all.filter(role => role.rank() <= rank).max_by(role => role.rank()) else :builder
}
