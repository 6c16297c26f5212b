// Each account has one role, which is saved as its rank (`user.role`). Being in a household is
// separate, so an attendant or a manager can have guests too.

pub type Role = member | attendant | manager

// The gap is for roles that are added later, since a saved rank can't change its meaning.
pub table Role.rank(self) -> Int {
  :member    => 0
  :attendant => 1
  :manager   => 5
}

pub fn with_rank(rank: Int) -> Role {
  Role.all.filter(role => role.rank() <= rank).max_by(role => role.rank()) else :member
}
