// Each account has one role, which is saved as its rank (`user.role`). An export that takes `Staff`
// in place of `User` refuses anyone whose rank is below a curator's.
import calls

pub type Role = scholar | curator | admin

// These are saved, so none can change its meaning.
pub table Role.rank(self) -> Int {
  :scholar => 0
  :curator => 1
  :admin   => 5
}

// The rules and `Staff` both go by a curator's rank, so they'd agree even if it let scholars in.
// A new account starts at the rank 0.
claim Role.scholar.rank() == 0 and 0 < Role.curator.rank() < Role.admin.rank()

pub fn Role.outranks(self, other: Role) -> Bool { @rank() > other.rank() }

// Menus list the cases in order, from the lowest role up.
claim every a: Role, b: Role { (Int(a) < Int(b)) == b.outranks(a) }

pub fn with_rank(rank: Int) -> Role {
  Role.all.filter(role => role.rank() <= rank).max_by(role => role.rank()) else :scholar
}

pub fn check_at_least(rank: Int, least: Role) {
  if rank < least.rank() { fail calls.forbidden("You aren't allowed to do that.") }
}
