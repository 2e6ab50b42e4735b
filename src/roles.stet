// Each account has one role, which is saved as its rank. A role may do all that lower ones may.
pub type Role = planner | evaluator | editor | admin

// The gap is for roles that are added later, since a saved rank can't change its meaning.
pub table Role.rank(self) -> Int {
  :planner   => 0
  :evaluator => 1
  :editor    => 2
  :admin     => 5
}

pub fn with_rank(rank: Int) -> Role {
  Role.all.filter(role => role.rank() <= rank).max_by(role => role.rank()) else :planner
}
