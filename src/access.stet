// Who may see and do what. Queries and mutations get their rows from these functions, and don't
// test the user themselves. An export that takes `Staff` is for the office alone.
import calls
import time { Date }
import server/backend { Staff, User }
import server/private_rows { Private }
import ../share/ages { Age }
import ../share/roles { Role }
import ./records { Repair, Review, ReviewKey, Workshop }
import ./state { State }

pub fn role_of(user: User) -> Role { roles.with_rank(user.role) }

// ## Workshops

// Architects and the office read every workshop's records, and a head reads only their own.
pub spec fn is_reader(db: State, user: User, workshop_id: Str) -> Bool {
  user.role == Role.office.rank
    or user.role == Role.architect.rank
    or db.heads.row(user.id)?.workshop_id == workshop_id
}

pub fn may_read(db: State, user: User, workshop_id: Str) -> Bool {
  claim result == is_reader(db, user, workshop_id)

  role_of(user) != :head or db.workshop_headed_by(user.id) == workshop_id
}

pub fn workshop_ids(db: State, user: User) -> List<Text> {
  claim every id: Text {
    result.has(id) == (db.workshops.row(id) is not none and is_reader(db, user, id))
  }

  db.workshops.all().keys().filter(id => may_read(db, user, id))
}

pub fn workshop(db: State, user: User, id: Str) -> Workshop {
  claim succeeds == (db.workshops.row(id) is not none and is_reader(db, user, id))
  claim if succeeds { db.workshops.row(id) == result }

  if may_read(db, user, id) and db.workshops.get(id) is some(saved) { return saved }
  fail calls.not_found("There's no such workshop among those that you can see.")
}

// ## Repairs

pub spec fn reads_repair(db: State, user: User, id: Str) -> Bool {
  db.repairs.row(id) is some(saved) and is_reader(db, user, saved.details.work.workshop_id)
}

// Whether a list of repairs has to have this one. State.invariants keeps each repair's workshop in
// the register.
pub spec fn is_listed(db: State, user: User, id: Str) -> Bool {
  reads_repair(db, user, id)
    and db.repairs.row(id) is some(saved)
    and db.workshops.row(saved.details.work.workshop_id) is not none
}

pub fn repair_ids(db: State, user: User) -> List<Text> {
  claim succeeds and every id in result { is_listed(db, user, id) }
  claim succeeds and every id: Text {
    if is_listed(db, user, id) { result.has(id) }
  }

  workshop_ids(db, user).flat_map(id => repair_ids_of(db, user, id))
}

pub fn repair_ids_of(db: State, user: User, workshop_id: Str) -> List<Text> {
  claim if succeeds {
    every id in result { is_listed(db, user, id) }
  }

  claim if succeeds {
    every id: Text {
      result.has(id) == (db.repairs.row(id)?.details.work.workshop_id == workshop_id)
    }
  }

  _ = workshop(db, user, workshop_id)
  db.repairs.all_with_key(it => it.workshop, workshop_id).keys()
}

pub fn repair(db: State, user: User, id: Str) -> Repair {
  claim succeeds == reads_repair(db, user, id)
  claim if succeeds { db.repairs.row(id) == result }

  if db.repairs.get(id) is some(saved) and may_read(db, user, saved.details.work.workshop_id) {
    return saved
  }

  fail calls.not_found("There's no such repair among those that you can see.")
}

const struck_out = "This repair has been struck out, so nothing about it can change."

pub fn repair_to_change(db: State, staff: Staff, id: Str) -> Repair {
  saved = repair(db, User.of_staff(staff), id)
  if saved.strike is not none { fail calls.invalid(struck_out) }
  saved
}

// Others can read which of their repairs need attention, but can do nothing about it.
pub fn may_follow_up(user: User) -> Bool { role_of(user) == :office }

// ## Reviews

pub fn review_keys(db: State, user: User, repair_id: Str) -> List<ReviewKey> {
  claim succeeds == reads_repair(db, user, repair_id)

  _ = repair(db, user, repair_id)
  db.reviews.all().under(repair_id).keys()
}

pub fn all_review_keys(db: State, user: User) -> List<ReviewKey> {
  claim if succeeds {
    every key in result { reads_repair(db, user, key.0) }
  }

  repair_ids(db, user).flat_map(id => db.reviews.all().under(id).keys())
}

pub fn review(db: State, user: User, key: ReviewKey) -> Review {
  claim succeeds == (reads_repair(db, user, key.0) and db.reviews.row(key) is not none)
  claim if succeeds { identical(db.reviews.row(key), some(result)) }

  _ = repair(db, user, key.0)
  db.reviews.get(key) else fail calls.not_found("That review has been withdrawn.")
}

// This is the only way to read the words and photographs that belong to a workshop.
pub fn open<T: Copy + Owned>(db: State, user: User, hidden: Private<T>) -> T {
  claim succeeds == is_reader(db, user, hidden.owner)

  if not may_read(db, user, hidden.owner) { fail calls.not_found() }
  hidden.read(private_rows.read_as(hidden.owner)) else panic("that's its owner's Reader")
}

pub spec fn is_rater(user: User, rated: Repair, age: Age, today: Date) -> Bool {
  user.role == Role.architect.rank
    and rated.ending is none
    and rated.strike is none
    and user.id != rated.details.work.commissioner_id
    and ages.age_on(rated.details.work.finished_on, today) == age
}

// Returns why `user` may not rate this repair at `age` today, or none if they may. The screens ask
// this too, so they offer only what the server would allow.
pub fn rating_refusal(user: User, rated: Repair, age: Age, today: Date) -> Text? {
  // The rules would all hold if every review were refused, so this says exactly when one isn't.
  claim (result is none) == is_rater(user, rated, age, today)

  if role_of(user) != :architect { return "Only architects rate repairs." }
  if rated.strike is not none { return struck_out }
  if user.id == rated.details.work.commissioner_id {
    return "You commissioned this repair, so another architect has to rate it."
  }

  if rated.ending is not none { return "The office has ended this repair's visits." }
  if rated.age_on(today) != age {
    return "That visit isn't open today. A repair is only rated at the age that it has now."
  }

  none
}

// Fresh work is never judged at the age of the work that it replaced.
pub proof fn replaced_is_never_rated(
  db: State,
  id: Text,
  failed_id: Text,
  user: User,
  age: Age,
  today: Date,
) {
  require db.is_valid() and db.is_replacement(id, failed_id)
  claim db.repairs.row(failed_id) is some(failed) and not is_rater(user, failed, age, today)
}

// The age at which `user` may add a review of this repair today, if there is one.
pub fn age_to_rate(db: State, user: User, repair_id: Str, today: Date) -> Age? {
  rated = try db.repairs.get(repair_id)
  age = try rated.age_on(today)
  is_first = not db.reviews.has((repair_id, age, user.id))
  if is_first and rating_refusal(user, rated, age, today) is none { age } else { none }
}

// Like rating_refusal, but for correcting a review or withdrawing it.
pub fn change_refusal(db: State, user: User, key: ReviewKey, today: Date) -> Text? {
  claim (result is none)
    == (key.2 == user.id
      and db.replies.row(key) is none
      and db.repairs.row(key.0) is some(saved)
      and is_rater(user, saved, key.1, today))

  (repair_id, age, architect_id) = key
  if architect_id != user.id { return "Only its author can change a review." }
  rated = db.repairs.get(repair_id) else return "That repair has been deleted."
  if rated.age_on(today) != age { return "That visit has closed, so its reviews are final." }
  if db.replies.has(key) { return "The workshop has replied, so this review is final." }
  rating_refusal(user, rated, age, today)
}

pub fn permit_change(db: State, user: User, key: ReviewKey, today: Date) {
  _ = review(db, user, key)
  if change_refusal(db, user, key, today) is some(reason) { fail calls.forbidden(reason) }
}

// ## Replies

pub fn may_reply(db: State, user: User, answered: Repair) -> Bool {
  claim result
    == (user.role == Role.head.rank
      and answered.strike is none
      and db.heads.row(user.id)?.workshop_id == answered.details.work.workshop_id)

  user.role == Role.head.rank
    and answered.strike is none
    and db.workshop_headed_by(user.id) == answered.details.work.workshop_id
}

// Returns the id of the workshop whose repair this review is of, if `user` may reply for it.
pub fn workshop_to_reply_for(db: State, user: User, key: ReviewKey) -> Text {
  _ = review(db, user, key)
  answered = repair(db, user, key.0)
  if answered.strike is not none { fail calls.forbidden(struck_out) }
  if not may_reply(db, user, answered) {
    fail calls.forbidden("Only the workshop's head can reply.")
  }

  answered.details.work.workshop_id
}
