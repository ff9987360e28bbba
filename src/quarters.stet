// The quarters of the city. They have no table: a quarter is whatever was typed for a repair or a
// workshop, exactly as it was saved. A head mustn't learn where others work, so this is all the
// office's.
import calls
import unicode
import server/backend { Staff }
import ../share/repair_details { Details }
import ../share/texts { Name }
import ./records { Profile, Repair, Workshop }
import ./state { State }

spec fn is_in_use(db: State, name: Str) -> Bool {
  (any id: Text { db.workshops.row(id)?.profile.quarter == name }) or any id: Text {
    db.repairs.row(id) is some(it) and it.strike is none and it.details.quarter == name
  }
}

export query in_use(_: Staff, db: State) -> List<Name> {
  claim succeeds and every name: Name { result.has(name) == is_in_use(db, name) }

  names_in_use(db).sorted_by(name => unicode.name_key(name))
}

// A struck-out repair can't be renamed, so its spelling would otherwise be offered for ever.
fn names_in_use(db: State) -> List<Name> {
  claim every name: Name { result.has(name) == is_in_use(db, name) }

  (workshops, repairs) = (db.workshops.all().to_list(), db.repairs.all().to_list())
  of_workshops = workshops.map(((_, it)) => it.profile.quarter)
  of_repairs = repairs.filter(((_, it)) => it.strike is none).map(((_, it)) => it.details.quarter)
  prove every name in of_workshops { is_in_use(db, name) }
  prove every name in of_repairs { is_in_use(db, name) }
  prove every id: Text {
    if db.workshops.row(id) is some(it) {
      workshops.has((id, it)) and of_workshops.has(it.profile.quarter)
    }
  }

  prove every id: Text {
    if db.repairs.row(id) is some(it) and it.strike is none {
      repairs.has((id, it)) and of_repairs.has(it.details.quarter)
    }
  }

  Set.of(of_workshops + of_repairs).into_list()
}

// How many took the new name, and how many struck-out repairs kept the old one.
pub data Renamed { repairs: Size, workshops: Size, struck_out: Size }

// `may_merge` is whether the office was told that the two will become one, which can't be undone.
export mutation rename(
  _: Staff,
  edit db: State,
  old_name: Name,
  new_name: Name,
  may_merge: Bool,
) -> Renamed {
  claim succeeds
    == (is_in_use(old db, old_name)
      and new_name != old_name
      and (may_merge or not is_in_use(old db, new_name)))
  claim if fails { identical(db, old db) }

  // The repairs and workshops in that quarter take the new name, and no others.
  claim if succeeds {
    every id: Text {
      if (old db).repairs.row(id) is some(saved) {
        is_moved = saved.details.quarter == old_name and saved.strike is none
        db.repairs.row(id)?.details.quarter
          == (if is_moved { new_name } else { saved.details.quarter })
      }
    }
  }

  claim if succeeds {
    every id: Text {
      saved = (old db).workshops.row(id)?.profile.quarter
      db.workshops.row(id)?.profile.quarter
        == (if saved == old_name { some(new_name) } else { saved })
    }
  }

  claim if succeeds { not is_in_use(db, old_name) }

  // Nothing else changes, so no score, place, visit, loss, note or link does.
  claim differs_only_in_quarters(old db, db)

  claim if succeeds {
    repairs = (old db).repairs.entries()
    result.repairs
        == repairs.count(((_, it)) => it.details.quarter == old_name and it.strike is none)
      and result.struck_out
        == repairs.count(((_, it)) => it.details.quarter == old_name and it.strike is not none)
      and result.workshops
        == (old db).workshops.entries().count(((_, it)) => it.profile.quarter == old_name)
  }

  check_names(db, old_name, new_name, may_merge)
  (repairs, struck_out) = move_repairs(edit db, old_name, new_name)
  Renamed { repairs, workshops: move_workshops(edit db, old_name, new_name), struck_out }
}

spec fn moved_repair(saved: Repair, old_name: Name, new_name: Name) -> Repair {
  if saved.details.quarter != old_name or saved.strike is not none { return saved }
  Repair { ..saved, details: Details { ..saved.details, quarter: new_name } }
}

// Returns how many were moved, and how many were left because they're struck out.
fn move_repairs(edit db: State, old_name: Name, new_name: Name) -> (Size, Size) {
  claim identical(db, State { ..old db, repairs: db.repairs })
  claim every id: Text {
    if (old db).repairs.row(id) is some(saved) {
      db.repairs.row(id) == moved_repair(saved, old_name, new_name)
    } else {
      db.repairs.row(id) is none
    }
  }

  claim result.0 == (old db).repairs.entries()
    .count(((_, it)) => it.details.quarter == old_name and it.strike is none)
  claim result.1 == (old db).repairs.entries()
    .count(((_, it)) => it.details.quarter == old_name and it.strike is not none)

  rows = db.repairs.all().to_list()
  for done, (id, saved) in rows {
    invariant every i in 0..done {
      db.repairs.row(rows[i].0) == moved_repair(rows[i].1, old_name, new_name)
    }

    invariant every i in done..rows.size { db.repairs.row(rows[i].0) == rows[i].1 }

    if saved.details.quarter == old_name and saved.strike is none {
      db.repairs.put(id, Repair {
        ..saved,
        details: Details { ..saved.details, quarter: new_name },
      })
    }
  }

  found = rows.filter(((_, it)) => it.details.quarter == old_name)
  (found.count(((_, it)) => it.strike is none), found.count(((_, it)) => it.strike is not none))
}

spec fn moved_workshop(saved: Workshop, old_name: Name, new_name: Name) -> Workshop {
  if saved.profile.quarter != old_name { return saved }
  Workshop { profile: Profile { ..saved.profile, quarter: new_name } }
}

fn move_workshops(edit db: State, old_name: Name, new_name: Name) -> Size {
  claim identical(db, State { ..old db, workshops: db.workshops })
  claim every id: Text {
    if (old db).workshops.row(id) is some(saved) {
      db.workshops.row(id) == moved_workshop(saved, old_name, new_name)
    } else {
      db.workshops.row(id) is none
    }
  }

  claim result == (old db).workshops.entries().count(((_, it)) => it.profile.quarter == old_name)

  rows = db.workshops.all().to_list()
  for done, (id, saved) in rows {
    invariant every i in 0..done {
      db.workshops.row(rows[i].0) == moved_workshop(rows[i].1, old_name, new_name)
    }

    invariant every i in done..rows.size { db.workshops.row(rows[i].0) == rows[i].1 }

    if saved.profile.quarter == old_name {
      db.workshops.put(id, Workshop { profile: Profile { ..saved.profile, quarter: new_name } })
    }
  }

  rows.count(((_, it)) => it.profile.quarter == old_name)
}

spec fn differs_only_in_quarters(before: State, after: State) -> Bool {
  State { names, workshops, heads, repairs, reviews, replies, withdrawals } = after
  has_same_repairs = every id: Text {
    if before.repairs.row(id) is some(saved) {
      repairs.row(id) is some(now)
        and now
          == Repair { ..saved, details: Details { ..saved.details, quarter: now.details.quarter } }
    } else {
      repairs.row(id) is none
    }
  }

  has_same_workshops = every id: Text {
    if before.workshops.row(id) is some(saved) {
      workshops.row(id) is some(now)
        and now == Workshop { profile: Profile { ..saved.profile, quarter: now.profile.quarter } }
    } else {
      workshops.row(id) is none
    }
  }

  has_same_repairs
    and has_same_workshops
    and identical(reviews, before.reviews)
    and identical(replies, before.replies)
    and identical(withdrawals, before.withdrawals)
    and identical(heads, before.heads)
    and identical(names, before.names)
}

fn check_names(db: State, old_name: Name, new_name: Name, may_merge: Bool) {
  names = names_in_use(db)
  if not names.has(old_name) {
    fail calls.invalid(
      "That quarter is no longer in use. It may have been renamed since you opened this form.",
      field: "old_name",
    )
  }

  if new_name == old_name {
    fail calls.invalid("Enter a name that differs from the old one.", field: "new_name")
  }

  if names.has(new_name) and not may_merge {
    fail calls.invalid(
      "That name has just come into use, so nothing was renamed. Try again if the two should become one.",
      field: "new_name",
    )
  }
}
