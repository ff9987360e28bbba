// Who may see and do what. Queries and mutations get their rows from these functions, and don't
// test the user themselves. An export that takes `Staff` is for the office alone.
import calls
import server/backend { User }
import ../share/roles { Role }
import ./records { Workshop }
import ./state { State }

pub fn role_of(user: User) -> Role { roles.with_rank(user.role) }

// Architects and the office read every record.
fn reads_everything(user: User) -> Bool { role_of(user) != :head }

// ## Workshops

pub fn workshop_ids(db: State, user: User) -> List<Text> {
  if reads_everything(user) { db.workshops.all().keys() } else { [] }
}

pub fn workshop(db: State, user: User, id: Str) -> Workshop {
  if reads_everything(user) and db.workshops.get(id) is some(saved) { return saved }
  fail calls.not_found("There's no such workshop among those that you can see.")
}
