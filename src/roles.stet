// Each account has one role, which is saved as its rank (`user.role`). An export that takes `Staff`
// in place of `User` refuses everyone but a producer.
pub type Role = assistant | producer

// The gap is for roles that are added later, since a saved rank can't change its meaning.
pub table Role.rank(self) -> Int {
  :assistant => 0
  :producer  => 5
}

// The rules know a producer by her rank, so they'd all still be proved if an assistant had it too.
claim every role: Role { (role.rank() >= Role.producer.rank()) == (role is :producer) }

pub fn with_rank(rank: Int) -> Role {
  if rank >= Role.producer.rank() { :producer } else { :assistant }
}
