// Each account has one role, which is saved as its rank (`user.role`). An export that takes `Staff`
// in place of `User` refuses anyone below a chef.
import calls

pub table Role | label: Str {
  cook         | "Cook"
  chef         | "Chef"
  manager      | "Manager"
}

// The gap is for roles that are added later, since a saved rank can't change its meaning.
pub table Role.rank(self) -> Int {
  :cook    => 0
  :chef    => 1
  :manager => 5
}

pub fn with_rank(rank: Int) -> Role {
  Role.all.filter(role => role.rank() <= rank).max_by(role => role.rank()) else :cook
}

pub fn check_may_give_roles(rank: Int) {
  if rank < Role.manager.rank() { fail calls.forbidden("Only a manager can give out roles.") }
}
