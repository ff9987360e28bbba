// Who may see and do what. Queries and mutations get their rows from these functions, and don't
// test the user themselves. An export that takes `Staff` is for the office alone.
import calls
import server/backend { User }
import ../share/roles { Role }
import ./records { Repair, Workshop }
import ./state { State }

pub fn role_of(user: User) -> Role { roles.with_rank(user.role) }

// ## Workshops

// Architects and the office read every workshop's records, and a head reads only their own.
fn may_read(db: State, user: User, workshop_id: Str) -> Bool {
  role_of(user) != :head or db.workshop_headed_by(user.id) == workshop_id
}

pub fn workshop_ids(db: State, user: User) -> List<Text> {
  db.workshops.all().keys().filter(id => may_read(db, user, id))
}

pub fn workshop(db: State, user: User, id: Str) -> Workshop {
  if may_read(db, user, id) and db.workshops.get(id) is some(saved) { return saved }
  fail calls.not_found("There's no such workshop among those that you can see.")
}

// ## Repairs

pub fn repair_ids(db: State, user: User) -> List<Text> {
  workshop_ids(db, user).flat_map(id => db.repairs.all_with_key(it => it.workshop, id).keys())
}

pub fn repair(db: State, user: User, id: Str) -> Repair {
  if db.repairs.get(id) is some(saved) and may_read(db, user, saved.details.work.workshop_id) {
    return saved
  }

  fail calls.not_found("There's no such repair among those that you can see.")
}
