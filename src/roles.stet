// Each account has one role, which is saved as its rank (`user.role`). access.stet says what each
// may do.

pub type Role = viewer | bookkeeper | illustrator

// The gap is for roles that are added later, since a saved rank can't change its meaning.
pub table Role.rank(self) -> Int {
  :viewer      => 0
  :bookkeeper  => 1
  :illustrator => 5
}

pub fn with_rank(rank: Int) -> Role {
  if rank >= Role.illustrator.rank() { return :illustrator }
  if rank >= Role.bookkeeper.rank() { :bookkeeper } else { :viewer }
}
