// The register of repairs, which the office keeps.
import calls { Edit, Seen }
import json { Json }
import time { Date }
import server/backend { Now, Staff, Tx, User }
import ../share/ages { Age }
import ../share/direction { isolated }
import ../share/repair_details { Details, Ending, Work }
import ../share/roles
import ../share/visits { Visit }
import ./access
import ./account
import ./calendar
import ./records { Remarks, Repair, Strike }
import ./state { database, State }

// A repair as someone saw it when they chose to act on it.
pub data RepairEntry { key id: Text, details: Details, ending: Ending? = none }

pub RepairEntry is Json { ending as "retirement" }

pub fn RepairEntry.new(id: Str, repair: Repair) -> RepairEntry {
  RepairEntry { id, details: repair.details, ending: repair.ending }
}

// Returns the repair that the office was looking at, if it's unchanged and may still be changed.
pub fn as_seen(db: State, staff: Staff, seen: Seen<RepairEntry>) -> Repair {
  saved = access.repair_to_change(db, staff, seen.value.id)
  seen.check_unchanged(RepairEntry(seen.value.id, saved))
  saved
}

pub data ListedStrike { day: Date, reason: Remarks, by: Text }

pub fn strike_of(db: State, repair: Repair) -> ListedStrike? {
  Strike { day, reason, by_id } = try repair.strike
  ListedStrike { day, reason, by: account.name_of(db, by_id) }
}

pub data ListedRepair {
  entry: RepairEntry,
  strike: ListedStrike?,
  workshop: Text,
  commissioner: Text,
  schedule: List<Visit>,
  is_fixed: Bool,  // whether it's too late to delete it, or to change its Work
  is_my_commission: Bool,
  may_rate_at: Age?,  // the age at which the user may add a review today
}

// Whether this is a repair that `user` may read, with its own details and its whole schedule.
spec fn is_for(db: State, user: User, today: Date, listed: ListedRepair) -> Bool {
  id = listed.entry.id
  access.reads_repair(db, user, id)
    and db.repairs.row(id) is some(repair)
    and listed.entry.details == repair.details
    and listed.entry.ending == repair.ending
    and listed.strike?.day == repair.strike?.day
    and listed.strike?.reason == repair.strike?.reason
    and listed.schedule == repair.schedule(db.ratings_of(id), today)
}

export query list(user: User, now: Now, db: State) -> List<ListedRepair> {
  claim if succeeds {
    every listed in result { is_for(db, user, calendar.today(now), listed) }
  }

  // No repair is left out, and so no visit that's due.
  claim succeeds and every id: Text {
    if access.is_listed(db, user, id) {
      any listed in result { listed.entry.id == id }
    }
  }

  today = calendar.today(now)
  access.repair_ids(db, user).map(id => describe(db, user, id, today))
}

export query by_workshop(user: User, now: Now, db: State, workshop_id: Text) -> List<ListedRepair> {
  claim if succeeds {
    every listed in result { is_for(db, user, calendar.today(now), listed) }
  }

  claim if succeeds {
    every id: Text {
      (any listed in result { listed.entry.id == id })
        == (db.repairs.row(id)?.details.work.workshop_id == workshop_id)
    }
  }

  today = calendar.today(now)
  access.repair_ids_of(db, user, workshop_id).map(id => describe(db, user, id, today))
}

export query get(user: User, now: Now, db: State, id: Text) -> ListedRepair {
  claim if succeeds {
    result.entry.id == id and is_for(db, user, calendar.today(now), result)
  }

  describe(db, user, id, calendar.today(now))
}

fn describe(db: State, user: User, id: Str, today: Date) -> ListedRepair {
  claim succeeds == access.is_listed(db, user, id)
  claim if succeeds { result.entry.id == id and is_for(db, user, today, result) }

  // Its visits are worked out from its own saved reviews, and no other repair's.
  claim if succeeds and db.repairs.row(id) is some(saved) {
    (finished, ratings) = (result.entry.details.work.finished_on, db.saved_ratings(id))
    last_day = saved.ending?.day else saved.strike?.day else today
    every visit in result.schedule {
      if visit.outcome == :lost {
        saved.lost_since() is not none
          and visits.is_true_loss(visit, finished, last_day, ratings, today)
      } else {
        visits.is_true_visit(visit, finished, saved.recorded_on, ratings, last_day)
      }
    }
  }

  // Unless its visits were ended or it was struck out, none is left out, from new work up to the
  // next to come.
  claim if succeeds and result.entry.ending is none and result.strike is none {
    (every age, visit in result.schedule { visit.age == age })
      and result.schedule.last() is some(next)
      and today < next.window.opens
  }

  repair = access.repair(db, user, id)
  work = repair.details.work
  ListedRepair {
    entry: RepairEntry(id, repair),
    strike: strike_of(db, repair),
    workshop: access.workshop(db, user, work.workshop_id).profile.name,
    commissioner: account.name_of(db, work.commissioner_id),
    schedule: repair.schedule(db.ratings_of(id), today),
    is_fixed: why_fixed(db, id, repair, today) is not none,
    is_my_commission: work.commissioner_id == user.id,
    may_rate_at: access.age_to_rate(db, user, id, today),
  }
}

// Returns why it's too late to delete a repair or to change its Work, or none if it isn't.
fn why_fixed(db: State, id: Str, repair: Repair, today: Date) -> Text? {
  claim (result is not none)
    == (db.was_ever_rated(id) or repair.has_closed_visit(today) or repair.has_failed())

  if db.was_ever_rated(id) { return "This repair has been rated" }
  if repair.has_closed_visit(today) { return "A visit has closed since this repair was recorded" }
  if repair.has_failed() { return "This repair has failed" }
  none
}

const remedy = "If it's wrong, strike it out and record it again."

// Two people may share a name, so `label` has their email address too.
pub data Commissioner { key id: Text, label: Text }

// The people who can be named as having commissioned a repair. Those who have left are among them,
// since their repairs may be recorded later.
export query commissioners(_: Staff) -> List<Commissioner> {
  people = database.members().list().items.filter(member => roles.with_rank(member.role) != :head)
  people
    .map(member => Commissioner {
      id: member.id,
      label: "{isolated(account.name_of(database.state(), member.id))} ({isolated(member.name)})",
    })
    .sorted_by(commissioner => direction.without_isolates(commissioner.label))
}

export mutation add(_: Staff, edit db: State, edit tx: Tx, details: Details) -> Text {
  record(edit db, edit tx, details)
}

pub fn record(edit db: State, edit tx: Tx, details: Details, replaces: Text? = none) -> Text {
  check_work(db, tx, details.work)
  check_date_against_replaced(db, replaces, details.work.finished_on)
  check_commissioner(tx, details.work.commissioner_id)
  id = tx.new_id()
  db.repairs.insert(id, Repair { details, recorded_on: calendar.today(tx.now), replaces })
  id
}

export mutation update(
  staff: Staff,
  edit db: State,
  edit tx: Tx,
  id: Text,
  change: Edit<Details>,
) -> Details {
  saved = access.repair_to_change(db, staff, id)
  details = change.over(saved.details)
  if details.work != saved.details.work {
    if why_fixed(db, id, saved, calendar.today(tx.now)) is some(reason) {
      fail calls.invalid(
        "{reason}, so its workshop, craft, date and commissioner are fixed. {remedy}"
      )
    }

    check_work(db, tx, details.work)
    check_corrected_date(db, saved, details.work.finished_on)
  }

  // Whoever is on record did commission it, whatever their role has since become.
  if details.work.commissioner_id != saved.details.work.commissioner_id {
    check_commissioner(tx, details.work.commissioner_id)
  }

  db.repairs.put(id, Repair { ..saved, details })
  details
}

export mutation remove(staff: Staff, edit db: State, edit tx: Tx, seen: Seen<RepairEntry>) {
  (id, saved) = (seen.value.id, as_seen(db, staff, seen))
  if why_fixed(db, id, saved, calendar.today(tx.now)) is some(reason) {
    fail calls.invalid("{reason}, so it can't be deleted. {remedy}")
  }

  db.repairs.remove(id)
}

// This is final. The repair stays on show, with its reviews, but no longer counts.
export mutation strike_out(
  staff: Staff,
  edit db: State,
  edit tx: Tx,
  seen: Seen<RepairEntry>,
  reason: Remarks,
) {
  saved = as_seen(db, staff, seen)
  strike = Strike { day: calendar.today(tx.now), reason, by_id: tx.user_id }
  db.repairs.put(seen.value.id, Repair { ..saved, strike })
}

fn check_work(db: State, tx: Tx, work: Work) {
  if not db.workshops.has(work.workshop_id) {
    fail calls.invalid("Choose a workshop from the register.", field: "work.workshop_id")
  }

  if work.finished_on > calendar.today(tx.now) {
    fail calls.invalid(
      "Record a repair once it's finished, and not before.",
      field: "work.finished_on",
    )
  }
}

fn check_corrected_date(db: State, saved: Repair, finished_on: Date) {
  // An earlier release may have saved a date that would now be refused, and that one can stay.
  if finished_on == saved.details.work.finished_on { return }
  check_date_against_replaced(db, saved.replaces, finished_on)

  // A later date would put off a visit that's about to be missed.
  if finished_on > saved.recorded_on {
    fail calls.invalid(
      "This repair was recorded on {saved.recorded_on}, so it can't have been finished later.",
      field: "work.finished_on",
    )
  }
}

fn check_date_against_replaced(db: State, replaces: Text?, finished_on: Date) {
  failed_id = replaces else return
  first_day =
    db.replaceable_from(failed_id) else panic("a repair that has a replacement isn't deleted")
  if finished_on < first_day {
    fail calls.invalid(
      "The repair that it replaces was finished or last reviewed on {first_day}, so it can't be earlier.",
      field: "work.finished_on",
    )
  }
}

fn check_commissioner(tx: Tx, id: Str) {
  if tx.members.get(id) is some(member) and roles.with_rank(member.role) != :head { return }
  fail calls.invalid(
    "Choose an architect, or someone in the office.",
    field: "work.commissioner_id",
  )
}
