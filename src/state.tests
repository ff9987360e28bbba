// These tests break each rule on purpose. The mutations never do, so nothing else would notice if a
// rule were weakened or removed.

import ../share/ages { date }
import ./records { Details, Profile, Work }

fn workshop_named(name: Str) -> Workshop { Workshop { profile: Profile { name, quarter: "Rcif" } } }

// Karim commissioned it.
fn repair_by(workshop_id: Str) -> Repair {
  work = Work {
    workshop_id,
    craft: :tile,
    finished_on: date("2026-06-10"),
    commissioner_id: "karim",
  }

  Repair { details: Details { title: "Fountain", building: "Dar Adiyel", quarter: "Rcif", work } }
}

fn sample_state() -> State {
  var sample = State {}
  sample.workshops.insert("bennani", workshop_named("Bennani"))
  sample.repairs.insert("fountain", repair_by("bennani"))
  sample
}

// Returns the name of the rule that this edit breaks, if there is one.
fn broken_rule(user_id: Str, role: Role, make_edit: fn(edit State)) -> Text? {
  before = sample_state()
  var after = copy before, tx = saved_state.fake_tx(user_id, Moment.epoch(), role.rank)
  make_edit(edit after)
  saved_state.run_rules(before, after, edit tx)
  tx.broken_rule.map(error => "{error.text()}")
}

test "only the office can set someone else's name" {
  expect broken_rule("ann", :head, db => db.names.put("ann", "Ann")) is none
  expect broken_rule("bo", :office, db => db.names.put("ann", "Ann")) is none
  expect broken_rule("bo", :architect, db => db.names.put("ann", "Ann"))
    == "only the office can set someone else's name"
}

test "only the office keeps the register" {
  (outsider, rule) = (each(Role.head, Role.architect), "only the office keeps the register")
  workshop = workshop_named("Tazi")
  expect broken_rule("ann", :office, db => db.workshops.put("tazi", workshop)) is none
  expect broken_rule("ann", outsider, db => db.repairs.put("door", repair_by("bennani"))) == rule
  expect broken_rule("ann", outsider, db => db.heads.put("ann", Head { workshop_id: "bennani" }))
    == rule
  expect broken_rule("ann", outsider, db => db.workshops.put("tazi", workshop)) == rule
}

test "a repair's workshop is in the register" {
  rule = "a repair's workshop is in the register"
  expect broken_rule("ann", :office, db => db.repairs.put("door", repair_by("tazi"))) == rule
  expect broken_rule("ann", :office, db => db.workshops.remove("bennani")) == rule
}
