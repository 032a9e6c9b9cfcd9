// Each account has one role, which is saved as its rank (`user.role`). An export that takes `Staff`
// in place of `User` refuses passengers. access.stet says what each role may do.

pub type Role = passenger | clerk | controller | admin

// The gap is for roles that are added later, since a saved rank can't change its meaning.
pub table Role.rank(self) -> Int {
  :passenger  => 0
  :clerk      => 1
  :controller => 2
  :admin      => 5
}

pub table with_rank(rank: Int) -> Role {
  1    => :clerk
  2    => :controller
  5    => :admin
  else => :passenger
}

claim every role: Role { with_rank(role.rank()) == role }
