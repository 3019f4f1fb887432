// Who may see and do what. Queries and mutations get their rows from these functions, and don't
// test the user themselves.
import calls
import server/backend { Staff }
import ../share/roles
import ./state { Party, State }

pub fn check_organizer(staff: Staff) { roles.check_at_least(staff.role, :organizer) }

pub fn party(db: State, id: Int) -> Party {
  db.parties.get(id) else fail calls.not_found("There's no such party.")
}
