// Each account has one role, which is saved as its rank (`user.role`). access.stet says what each
// may do.

pub type Role = viewer | bookkeeper | illustrator

// The gap is for roles that are added later, since a saved rank can't change its meaning.
pub table Role.rank(self) -> Int {
  :viewer      => 0
  :bookkeeper  => 1
  :illustrator => 5
}

pub fn with_rank(rank: Int) -> Role {
  if rank >= Role.illustrator.rank() { return :illustrator }
  if rank >= Role.bookkeeper.rank() { :bookkeeper } else { :viewer }
}

// The rules about who may do what compare ranks, so they only mean what they say if this is true.
claim Role.viewer.rank() < Role.bookkeeper.rank() < Role.illustrator.rank()
claim every role: Role { with_rank(role.rank()) == role }
