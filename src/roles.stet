// Each account has one role, which is saved as its rank (`user.role`). An export that takes `Staff`
// in place of `User` refuses anyone below a clerk. Being a party or a lawyer isn't a role, since
// one person can be a lawyer in one case and a party in another.
import calls

// The gap is for roles that are added later, since a saved rank can't change its meaning.
pub table Role | rank: Int | label: Str {
  member       | 0         | "Member"
  clerk        | 1         | "Clerk"
  chief_clerk  | 5         | "Chief clerk"
}

pub fn with_rank(rank: Int) -> Role {
  Role.all.filter(role => role.rank <= rank).max_by(role => role.rank) else :member
}

pub fn check_is_chief(rank: Int) {
  if rank < Role.chief_clerk.rank { fail calls.forbidden("Only the chief clerk can do that.") }
}
