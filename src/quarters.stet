// The quarters of the city. They have no table: a quarter is whatever was typed for a repair or a
// workshop, exactly as it was saved. A head mustn't learn where others work, so this is all the
// office's.
import calls
import unicode
import server/backend { Staff }
import ./records { Name }
import ./state { State }

export query in_use(_: Staff, db: State) -> List<Name> {
  names_in_use(db).sorted_by(name => unicode.name_key(name))
}

// A struck-out repair can't be renamed, so its spelling would otherwise be offered for ever.
fn names_in_use(db: State) -> List<Name> {
  standing = db.repairs.all().values().filter(repair => repair.strike is none)
  of_workshops = db.workshops.all().values().map(workshop => workshop.profile.quarter)
  Set.of(standing.map(repair => repair.details.quarter) + of_workshops).into_list()
}

// How many took the new name, and how many struck-out repairs kept the old one.
pub data Renamed { repairs: Size, workshops: Size, struck_out: Size }

// `may_merge` is whether the office was told that the two will become one, which can't be undone.
export mutation rename(
  _: Staff,
  edit db: State,
  old_name: Name,
  new_name: Name,
  may_merge: Bool,
) -> Renamed {
  check_names(db, old_name, new_name, may_merge)

  repairs = db.repairs.all().to_list().filter(((_, it)) => it.details.quarter == old_name)
  standing = repairs.filter(((_, it)) => it.strike is none)
  for (id, _) in standing {
    _ = db.repairs.update(id, repair => { repair.details.quarter = new_name })
  }

  workshops = db.workshops.all().to_list().filter(((_, it)) => it.profile.quarter == old_name)
  for (id, _) in workshops {
    _ = db.workshops.update(id, workshop => { workshop.profile.quarter = new_name })
  }

  Renamed {
    repairs: standing.size,
    workshops: workshops.size,
    struck_out: repairs.size - standing.size,
  }
}

fn check_names(db: State, old_name: Name, new_name: Name, may_merge: Bool) {
  names = names_in_use(db)
  if not names.has(old_name) {
    fail calls.invalid(
      "That quarter is no longer in use. It may have been renamed since you opened this form.",
      field: "old_name",
    )
  }

  if new_name == old_name {
    fail calls.invalid("Enter a name that differs from the old one.", field: "new_name")
  }

  if names.has(new_name) and not may_merge {
    fail calls.invalid(
      "That name has just come into use, so nothing was renamed. Try again if the two should become one.",
      field: "new_name",
    )
  }
}
