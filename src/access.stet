// Who may do what. Queries and mutations get their rows from these functions, and don't test the
// user themselves.
import calls
import server/backend { Staff }
import ./roles { Role }

pub fn check_is_owner(staff: Staff) {
  if staff.role < Role.owner.rank() { fail calls.forbidden("Only an owner can do that.") }
}
