// Each account has one role, which is saved as its rank (`user.role`). access.stet says what each
// may do. An export that takes `Staff` in place of `User` is for managers alone.

pub type Role = researcher | field_staff | manager

// The gap is for roles that are added later, since a saved rank can't change its meaning.
pub table Role.rank(self) -> Int {
  :researcher  => 0
  :field_staff => 1
  :manager     => 5
}

pub fn with_rank(rank: Int) -> Role {
  if rank >= Role.manager.rank() { return :manager }
  if rank >= Role.field_staff.rank() { :field_staff } else { :researcher }
}
