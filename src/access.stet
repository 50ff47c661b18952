// Who may see and do what. Queries and mutations get their rows from these functions, and don't
// test the user themselves.
import calls
import server/backend { User }
import ./roles { Role }
import ./state { Client, State }

pub fn check_agency(user: User) {
  if user.role < Role.staff.rank() { fail calls.forbidden("Only the agency can do that.") }
}

// The clients that this user may see, by id.
pub fn clients(db: State, user: User) -> Map<Text, Client> {
  check_agency(user)
  db.clients.all().to_map()
}
