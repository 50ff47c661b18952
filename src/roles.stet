// Each account has one role, which is saved as its rank (`user.role`). An export that takes `Staff`
// in place of `User` refuses anyone whose rank is below the staff's.
import calls

// A reviewer answers for one client. Staff and admins work for the agency.
pub type Role = reviewer | staff | admin

// These numbers are saved with each account, so none can change its meaning.
pub table Role.rank(self) -> Int {
  :reviewer => 0
  :staff    => 1
  :admin    => 5
}

pub fn is_agency(rank: Int) -> Bool { rank >= Role.staff.rank() }

pub fn with_rank(rank: Int) -> Role {
  Role.all.filter(role => role.rank() <= rank).max_by(role => role.rank()) else :reviewer
}

pub fn check_at_least(rank: Int, least: Role) {
  if rank < least.rank() { fail calls.forbidden("You aren't allowed to do that.") }
}

// Only an admin puts someone on the agency's team, or changes their role there.
pub fn check_may_give(rank: Int, role: Role) {
  check_at_least(rank, :admin)
  if role is :reviewer {
    fail calls.invalid("Reviewers are invited on their client's page.")
  }
}
