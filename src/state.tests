// These tests break each rule on purpose. The mutations never do, so nothing else would notice if a
// rule were weakened or removed.

import error
import server/attachments
import server/backend_uploads { SavedFile }
import server/private_rows { Private }
import ../share/ages { date }
import ../share/repair_details { Details, Ending, Work }
import ./records { Photo, Profile }

fn workshop_named(name: Str) -> Workshop { Workshop { profile: Profile { name, quarter: "Rcif" } } }

// Karim commissioned it.
fn repair_by(workshop_id: Str, recorded_on: Str = "2026-06-10") -> Repair {
  work = Work {
    workshop_id,
    craft: :tile,
    finished_on: date("2026-06-10"),
    commissioner_id: "karim",
  }

  details = Details { title: "Fountain", building: "Dar Adiyel", quarter: "Rcif", work }
  Repair { details, recorded_on: date(recorded_on) }
}

// Nothing but its failure fixes this one.
fn failed_repair() -> Repair {
  ended = Ending { day: date("2027-05-25"), reason: "It sank", cause: :failed }
  Repair { ..repair_by("bennani", recorded_on: "2027-05-20"), ending: ended }
}

fn replacement_for(failed_id: Str, finished_on: Str = "2027-05-22") -> Repair {
  var repair = Repair { ..repair_by("bennani", recorded_on: test_day), replaces: failed_id }
  repair.details.work.finished_on = date(finished_on)
  repair
}

fn review_on(day: Str) -> Review {
  Review {
    score: 4,
    made_on: date(day),
    remarks: Private<records.Remarks>("bennani", "Even joints."),
  }
}

// Today's review, with a photograph filed under each of these workshops.
fn review_with_photos(workshop_ids: [Str]) -> Review {
  file = SavedFile { file: attachments.fake_file(), name: "a.png", media_type: "image/png" }
  photos = workshop_ids.map(owner => Photo { id: "crack", file: Private(owner, file) })
  Review { ..review_on(test_day), photos }
}

fn reply_by(head_id: Str) -> Reply {
  Reply {
    head_id,
    made_on: date(test_day),
    words: Private<records.Remarks>("bennani", "Thank you."),
  }
}

fn strike_by(by_id: Str, day: Str) -> records.Strike {
  records.Strike { day: date(day), reason: "Wrong commissioner", by_id }
}

fn watch_by(by_id: Str, day: Str) -> records.Watch {
  records.Watch { day: date(day), note: "It hasn't spread.", by_id, age: 0, score: 2 }
}

const answered: ReviewKey = ("fountain", 1, "nadia")
const unanswered: ReviewKey = ("fountain", 1, "yasmin")
const fresh: ReviewKey = ("fountain", 1, "leila")

// The fountain was rated when it was new, and today it has been through one rainy season. The gate
// and the wall missed that first visit, and the roof was recorded just too late for it.
const test_day = "2027-06-01"

fn sample_state() -> State {
  var sample = State {}
  sample.workshops.insert("bennani", workshop_named("Bennani"))
  sample.repairs.insert("fountain", repair_by("bennani"))
  sample.reviews.insert(("fountain", 0, "salma"), review_on("2026-06-20"))
  sample.heads.insert("driss", Head { workshop_id: "bennani" })
  sample.workshops.insert("alami", workshop_named("Alami"))
  sample.heads.insert("anas", Head { workshop_id: "alami" })
  sample.reviews.insert(answered, review_on(test_day))
  sample.replies.insert(answered, reply_by("driss"))
  sample.reviews.insert(unanswered, review_on("2027-05-31"))
  sample.reviews.insert(fresh, review_on(test_day))
  ended = Ending { day: date(test_day), reason: "Replaced" }
  sample.repairs.insert("gate", Repair { ..repair_by("bennani"), ending: ended })
  sample.repairs.insert("wall", repair_by("bennani"))
  sample.repairs.insert("arch", Repair {
    ..repair_by("bennani"),
    watches: [watch_by("bo", "2026-06-21")],
  })

  sample.repairs.insert("roof", repair_by("bennani", recorded_on: "2026-07-11"))
  sample.repairs.insert("lintel", repair_by("bennani", recorded_on: "2027-05-20"))
  sample.reviews.insert(("lintel", 1, "salma"), review_on(test_day))
  sample.repairs.insert("shutter", repair_by("bennani", recorded_on: "2027-05-20"))
  sample.withdrawals.insert("shutter", ())
  var sill = repair_by("bennani", recorded_on: "2027-05-20")
  sill.details.work.finished_on = date("2027-05-25")
  sample.repairs.insert("sill", sill)
  sample.repairs.insert("step", failed_repair())
  sample.repairs.insert("basin", failed_repair())
  sample.reviews.insert(("basin", 1, "salma"), review_on("2027-05-22"))
  sample.repairs.insert("new basin", replacement_for("basin"))
  sample.repairs.insert("spout", Repair { ..failed_repair(), strike: strike_by("ann", test_day) })
  sample.repairs.insert("pool", Repair {
    ..repair_by("bennani"),
    strike: strike_by("ann", test_day),
  })

  sample.reviews.insert(("pool", 1, "nadia"), review_on(test_day))
  sample.replies.insert(("pool", 1, "nadia"), reply_by("driss"))
  sample.reviews.insert(("pool", 1, "yasmin"), review_on(test_day))
  sample
}

// Returns the name of the rule that this edit breaks, if there is one.
fn broken_rule(user_id: Str, role: Role, make_edit: fn(edit State)) -> Text? {
  before = sample_state()
  var after = copy before
  var tx = saved_state.fake_tx(user_id, date(test_day).start_of_day() + 12h, role.rank)
  make_edit(edit after)
  saved_state.run_rules(before, after, edit tx)
  tx.broken_rule.map(broken => "{broken.text()}")
}

test "only the office can set someone else's name" {
  expect broken_rule("ann", :head, db => db.names.put("ann", "Ann")) is none
  expect broken_rule("bo", :office, db => db.names.put("ann", "Ann")) is none
  expect broken_rule("bo", :architect, db => db.names.put("ann", "Ann"))
    == "only the office can set someone else's name"
}

test "only the office keeps the register" {
  (outsider, rule) = (each(Role.head, Role.architect), "only the office keeps the register")
  workshop = workshop_named("Tazi")
  expect broken_rule("ann", :office, db => db.workshops.put("tazi", workshop)) is none
  expect broken_rule(
    "ann",
    outsider,
    db => db.repairs.put("door", repair_by("bennani", recorded_on: test_day)),
  ) == rule
  expect broken_rule("ann", outsider, db => db.heads.put("ann", Head { workshop_id: "bennani" }))
    == rule
  expect broken_rule("ann", outsider, db => db.workshops.put("tazi", workshop)) == rule
}

test "a repair's workshop is in the register" {
  rule = "a repair's workshop is in the register"
  expect broken_rule(
    "ann",
    :office,
    db => db.repairs.put("door", repair_by("tazi", recorded_on: test_day)),
  ) == rule
  expect broken_rule("ann", :office, db => db.workshops.remove("bennani")) == rule
}

test "only an architect writes a review, in their own name" {
  (review, rule) = (review_on(test_day), "only an architect writes a review, in their own name")
  key: ReviewKey = ("fountain", 1, "salma")
  expect broken_rule("salma", :architect, db => db.reviews.put(key, review)) is none
  expect broken_rule("omar", :architect, db => db.reviews.put(key, review)) == rule
  expect broken_rule("salma", each(Role.head, Role.office), db => db.reviews.put(key, review))
    == rule
}

test "a review is only written while its visit is open" {
  rule = "a review is only written while its visit is open"
  for (age, day) in [(0, "2026-06-20"), (1, "2027-05-20"), (2, "2028-06-01")] {
    key: ReviewKey = ("fountain", age, "omar")
    expect broken_rule("omar", :architect, db => db.reviews.put(key, review_on(day))) == rule
  }

  expect broken_rule("salma", :architect, db => db.reviews.remove(("fountain", 0, "salma"))) == rule

  // The gate is as old as the fountain, but its visits have been ended.
  review = review_on(test_day)
  expect broken_rule("omar", :architect, db => db.reviews.put(("gate", 1, "omar"), review)) == rule
}

test "a repair that has been rated always counts as such" {
  rule = "a repair that has been rated always counts as such"
  only_review: ReviewKey = ("lintel", 1, "salma")
  expect broken_rule("salma", :architect, db => {
    db.reviews.remove(only_review)
    db.withdrawals.put("lintel", ())
  }) is none

  expect broken_rule("salma", :architect, db => db.reviews.remove(only_review)) == rule
  expect broken_rule("ann", :office, db => db.withdrawals.remove("shutter")) == rule
}

test "only a repair that had a review has one withdrawn" {
  expect broken_rule("salma", :architect, db => db.withdrawals.put("roof", ()))
    == "only a repair that had a review has one withdrawn"
}

test "a rated repair keeps the facts that it was rated on" {
  rule = "a rated repair keeps the facts that it was rated on"

  // These have a review, a review that was withdrawn, and just a note from an earlier release.
  id = each("fountain", "shutter", "arch")
  var changed = sample_state().repairs.get(id) else never
  changed.details.title = "Basin"
  expect broken_rule("ann", :office, db => db.repairs.put(id, changed)) is none
  work = changed.details.work
  changed.details.work = each(
    Work { ..work, commissioner_id: "salma" },
    Work { ..work, workshop_id: "alami" },
    Work { ..work, craft: :timber },
    Work { ..work, finished_on: date("2025-06-10") },
  )
  expect broken_rule("ann", :office, db => db.repairs.put(id, changed)) == rule
  expect broken_rule("ann", :office, db => db.repairs.remove(id)) == rule
}

test "a repair keeps its facts once a visit has closed" {
  id = each("wall", "gate", "roof")
  rule: Text? = if id == "roof" { none } else { "a repair keeps its facts once a visit has closed" }
  var changed = sample_state().repairs.get(id) else never
  changed.details.title = "Basin"
  expect broken_rule("ann", :office, db => db.repairs.put(id, changed)) is none
  work = changed.details.work
  changed.details.work = each(
    Work { ..work, commissioner_id: "salma" },
    Work { ..work, workshop_id: "alami" },
    Work { ..work, craft: :timber },
    Work { ..work, finished_on: date("2026-07-11") },
  )
  expect broken_rule("ann", :office, db => db.repairs.put(id, changed)) == rule
  expect broken_rule("ann", :office, db => db.repairs.remove(id)) == rule
}

test "a failed repair keeps its facts" {
  rule = "a failed repair keeps its facts"
  var changed = failed_repair()
  changed.ending = changed.ending.map(ended => Ending { ..ended, cause: :other })
  expect broken_rule("ann", :office, db => db.repairs.put("step", changed)) is none
  changed.details.work.workshop_id = "alami"
  expect broken_rule("ann", :office, db => db.repairs.put("step", changed)) == rule
  expect broken_rule("ann", :office, db => db.repairs.remove("step")) == rule
}

test "a repair is recorded, and its visits are ended, as of that day" {
  rule = "a repair is recorded, and its visits are ended, as of that day"
  (earlier, todays) = (repair_by("bennani"), repair_by("bennani", recorded_on: test_day))
  expect broken_rule("ann", :office, db => db.repairs.put("door", todays)) is none
  expect broken_rule("ann", :office, db => db.repairs.put("door", earlier)) == rule
  expect broken_rule("ann", :office, db => db.repairs.put("wall", todays)) == rule

  ended = Ending { day: date(test_day), reason: "Replaced" }
  backdated = Ending { ..ended, day: date("2026-07-01") }
  expect broken_rule("ann", :office, db => db.repairs.put("wall", Repair {
    ..earlier,
    ending: ended,
  })) is none

  expect broken_rule("ann", :office, db => db.repairs.put(each("wall", "gate"), Repair {
    ..earlier,
    ending: backdated,
  })) == rule

  reworded = failed_repair().ending.map(it => Ending { ..it, reason: "It rose" })
  expect broken_by_repair("step", Repair { ..failed_repair(), ending: reworded }) == rule
}

test "a finish date isn't put after the day of recording" {
  var roof = sample_state().repairs.get("roof") else never
  roof.details.work.finished_on = date("2026-07-12")
  expect broken_rule("ann", :office, db => db.repairs.put("roof", roof))
    == "a finish date isn't put after the day of recording"

  // An earlier release let the sill have such a date.
  var sill = sample_state().repairs.get("sill") else never
  sill.details.work.craft = :timber
  expect broken_rule("ann", :office, db => db.repairs.put("sill", sill)) is none
}

test "a struck-out repair never changes" {
  rule = "a struck-out repair never changes"
  var renamed = sample_state().repairs.get("pool") else never
  renamed.details.title = "Basin"
  expect broken_rule("ann", :office, db => db.repairs.put("pool", renamed)) == rule
  expect broken_rule("ann", :office, db => db.repairs.put("pool", repair_by("bennani"))) == rule

  harsher = Review { ..review_on(test_day), score: 1 }
  expect broken_rule("omar", :architect, db => db.reviews.put(("pool", 1, "omar"), harsher)) == rule
  expect broken_rule("yasmin", :architect, db => db.reviews.put(("pool", 1, "yasmin"), harsher))
    == rule
  expect broken_rule("yasmin", :architect, db => db.reviews.remove(("pool", 1, "yasmin"))) == rule

  reply = Reply { ..reply_by("driss"), words: Private<records.Remarks>("bennani", "Unfair.") }
  expect broken_rule(
    "driss",
    :head,
    db => db.replies.put(("pool", 1, each("nadia", "yasmin")), reply),
  ) == rule
}

test "a repair is struck out in one's own name, as of that day" {
  rule = "a repair is struck out in one's own name, as of that day"
  struck = Repair { ..repair_by("bennani"), strike: strike_by("ann", test_day) }
  backdated = Repair { ..struck, strike: strike_by("ann", "2026-07-01") }
  expect broken_rule("ann", :office, db => db.repairs.put("wall", struck)) is none
  expect broken_rule("bo", :office, db => db.repairs.put("wall", struck)) == rule
  expect broken_rule("ann", :office, db => db.repairs.put("wall", backdated)) == rule
}

test "a note is only added, in one's own name, as of that day" {
  (earlier, todays) = (watch_by("bo", "2026-06-21"), watch_by("ann", test_day))
  var arch = Repair { ..repair_by("bennani"), watches: [earlier, todays] }
  expect broken_rule("ann", :office, db => db.repairs.put("arch", arch)) is none
  arch.watches = each(
    [],
    [todays],
    [records.Watch { ..earlier, note: "It has spread." }, todays],
    [earlier, watch_by("bo", test_day)],
    [earlier, watch_by("ann", "2027-05-31")],
  )
  expect broken_rule("ann", :office, db => db.repairs.put("arch", arch))
    == "a note is only added, in one's own name, as of that day"
}

fn broken_by_repair(id: Str, repair: Repair) -> Text? {
  broken_rule("ann", :office, db => db.repairs.put(id, repair))
}

test "only a new repair becomes a replacement, and not of a struck-out one" {
  rule = "only a new repair becomes a replacement, and not of a struck-out one"
  expect broken_by_repair("door", replacement_for("step")) is none
  expect broken_by_repair("door", replacement_for(each("spout", "nothing"))) == rule
  expect broken_by_repair("new basin", replacement_for("step")) == rule
  expect broken_by_repair("new basin", Repair { ..replacement_for("basin"), replaces: none })
    == rule
}

test "a replacement isn't dated before the work that it replaces" {
  rule = "a replacement isn't dated before the work that it replaces"
  expect broken_by_repair("door", replacement_for("step", finished_on: "2026-06-10")) is none
  expect broken_by_repair("door", replacement_for("step", finished_on: "2026-06-09")) == rule
  expect broken_by_repair("new basin", replacement_for("basin", finished_on: "2027-05-21")) == rule
}

test "a repair that has a replacement stands as failed" {
  rule = "a repair that has a replacement stands as failed"
  expect broken_by_repair("door", replacement_for(each("wall", "gate"))) == rule
  corrected = failed_repair().ending.map(ended => Ending { ..ended, cause: :other })
  freed = Repair { ..failed_repair(), ending: each(none, corrected) }
  expect broken_by_repair("step", freed) is none
  expect broken_by_repair("basin", freed) == rule
}

test "nobody rates a repair that they commissioned" {
  expect broken_rule(
    "karim",
    :architect,
    db => db.reviews.put(("fountain", 1, "karim"), review_on(test_day)),
  ) == "nobody rates a repair that they commissioned"
}

test "only a workshop's head replies for it, in their own name" {
  rule = "only a workshop's head replies for it, in their own name"
  key: ReviewKey = ("fountain", 0, "salma")
  expect broken_rule("driss", :head, db => db.replies.put(key, reply_by("driss"))) is none
  expect broken_rule("driss", :head, db => db.replies.put(key, reply_by("hassan"))) == rule
  expect broken_rule("hassan", each(Role.all), db => db.replies.put(key, reply_by("hassan")))
    == rule
  for role in [Role.architect, Role.office] {
    expect broken_rule("driss", role, db => db.replies.put(key, reply_by("driss"))) == rule
  }

  expect broken_rule("driss", :head, db => db.replies.remove(answered)) == rule
}

test "a review is first answered on a later day than its own" {
  expect broken_rule("driss", :head, db => db.replies.put(unanswered, reply_by("driss"))) is none
  expect broken_rule("driss", :head, db => db.replies.put(fresh, reply_by("driss")))
    == "a review is first answered on a later day than its own"

  // An earlier release let this one be written on its review's own day.
  reworded = Reply { ..reply_by("driss"), words: Private<records.Remarks>("bennani", "Unfair.") }
  expect broken_rule("driss", :head, db => db.replies.put(answered, reworded)) is none
}

test "a review that has been answered is final" {
  rule = "a review that has been answered is final"
  harsher = Review { ..review_on(test_day), score: 1 }
  expect broken_rule("nadia", :architect, db => db.reviews.put(answered, harsher)) == rule
  expect broken_rule("nadia", :architect, db => db.reviews.remove(answered)) == rule
}

test "a review is filed under its repair's workshop" {
  rule = "a review is filed under its repair's workshop"
  author = each("yasmin", "salma")  // One edits a review, and the other adds one.
  stray_words = Private<records.Remarks>("tazi", "Even joints.")
  expect broken_by_review(author, review_with_photos(["bennani", "bennani"])) is none
  expect broken_by_review(author, review_with_photos(["bennani", "tazi"])) == rule
  expect broken_by_review(author, Review { ..review_on(test_day), remarks: stray_words }) == rule
}

fn broken_by_review(author: Str, review: Review) -> Text? {
  broken_rule(author, :architect, db => db.reviews.put(("fountain", 1, author), review))
}

test "a reply is filed under its repair's workshop" {
  stray = Reply { ..reply_by("driss"), words: Private<records.Remarks>("tazi", "Thank you.") }
  key = each(answered, unanswered)
  expect broken_rule("driss", :head, db => db.replies.put(key, stray))
    == "a reply is filed under its repair's workshop"
}

// Like broken_rule, where the office edits the rows or the role of someone who has a real account.
// They start with the role of head, and head Alami.
fn broken_for_head(make_edit: fn(edit State, edit Tx, Text) fails error.Error) -> Text? {
  var tx = saved_state.fake_tx("ann", date(test_day).start_of_day(), Role.office.rank)
  id = members.add_account(edit tx, "hassan", members.no_password(), database).id
  var before = sample_state()
  before.heads.insert(id, Head { workshop_id: "alami" })
  var after = copy before
  make_edit(edit after, edit tx, id)
  saved_state.run_rules(before, after, edit tx)
  tx.broken_rule.map(broken => "{broken.text()}")
}

fn give_role(edit tx: Tx, id: Str, role: Role) {
  members.set_role(edit tx, id, role.rank, members.allowed_by_app(), database)
}

test "a head's workshop is in the register" {
  rule = "a head's workshop is in the register"
  expect broken_for_head((db, _, id) => db.heads.put(id, Head { workshop_id: "bennani" })) is none
  expect broken_for_head((db, _, id) => db.heads.put(id, Head { workshop_id: "tazi" })) == rule
  expect broken_rule("ann", :office, db => db.workshops.remove("alami")) == rule
}

test "whoever heads a workshop has the role of head" {
  (other, rule) =
    (each(Role.architect, Role.office), "whoever heads a workshop has the role of head")
  expect broken_for_head((_, tx, id) => give_role(edit tx, id, :head)) is none
  expect broken_for_head((_, tx, id) => give_role(edit tx, id, other)) == rule
  expect broken_for_head((db, tx, id) => {
    give_role(edit tx, id, other)
    db.heads.remove(id)
  }) is none

  expect broken_rule("ann", :office, db => db.heads.put("nobody", Head { workshop_id: "alami" }))
    == rule
}

test "a reply has a review" {
  key: ReviewKey = ("fountain", 1, "omar")
  expect broken_rule("driss", :head, db => db.replies.put(key, reply_by("driss")))
    == "a reply has a review"
}

test "a review has at most four photographs" {
  author = each("yasmin", "salma")
  expect broken_by_review(author, review_with_photos(["bennani"; 4])) is none
  expect broken_by_review(author, review_with_photos(["bennani"; 5]))
    == "a review has at most four photographs"
}
