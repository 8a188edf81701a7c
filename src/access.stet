// Who may see and do what. Queries and mutations get their rows from these functions, and don't
// test the user themselves.
import server/backend { User }
import ./model/court_case { Case }
import ./roles { Role }
import ./state { State }

// The cases that the user may see, with their ids.
pub fn cases(db: State, user: User) -> List<(Text, Case)> {
  if user.role >= Role.clerk.rank { db.cases.all().to_list() } else { [] }
}
