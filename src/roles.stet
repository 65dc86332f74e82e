// Each account has one role, which is saved as its rank (`user.role`). To find out whether a rank
// is a roofer's or an owner's, ask src/access.stet.

pub type Role = customer | roofer | owner

// The gap is for roles that you add later, since a saved rank can't change its meaning.
pub table Role.rank(self) -> Int {
  :customer => 0
  :roofer   => 1
  :owner    => 5
}

pub fn with_rank(rank: Int) -> Role {
  Role.all.filter(role => role.rank() <= rank).max_by(role => role.rank()) else :customer
}
