// Each account has one role, which is saved as its rank (`user.role`). A higher rank doesn't
// include a lower one, so access.stet says what each may do. An export that takes `Staff` in place
// of `User` is only for managers.

import ../share/amounts { Side }

// Everyone who joins by themselves waits for a manager to give them a role.
pub type Role = waiting | farmer | mill | manager

// The gap is for roles that are added later, since a saved rank can't change its meaning.
pub table Role.rank(self) -> Int {
  :waiting => 0
  :farmer  => 1
  :mill    => 2
  :manager => 5
}

pub table Role.side(self) -> Side? {
  :farmer              => :offer
  :mill                => :bid
  :waiting or :manager => none
}

pub fn with_rank(rank: Int) -> Role {
  claim every role: Role {
    if role.rank() == rank { result == role }
  }

  claim result.rank() == rank or result is :waiting

  Role.all.first_where(role => role.rank() == rank) else :waiting
}
