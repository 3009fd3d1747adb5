// Who may see and do what. Queries and mutations get their rows from these functions, and don't
// test the user themselves.
import calls
import server/backend { User }
import server/private_rows { Private }
import ./roles { Role }
import ./state { State }

pub fn check_office(user: User) {
  if not roles.is_office(user.role) { fail calls.forbidden("Only the office can do that.") }
}

fn acts_for(db: State, user: User, company_id: Str) -> Bool {
  roles.is_office(user.role) or db.employers.get(user.id) == company_id
}

// The one way into a private row for a query or a mutation.
pub fn open<T>(db: State, user: User, stored: Private<T>) -> read T? {
  from stored

  claim (result is not none)
    == (user.role >= Role.staff.rank() or db.employers.row(user.id) == stored.owner)

  if not acts_for(db, user, stored.owner) { return none }
  stored.read(private_rows.read_as(stored.owner))
}
