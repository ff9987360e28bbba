import ../share/ages { date }

fn old_door() -> Details {
  work = Work {
    workshop_id: "tazi",
    craft: :tile,
    finished_on: date("2020-06-10"),
    commissioner_id: "karim",
  }

  Details { title: "Door", building: "Dar Adiyel", quarter: "Rcif", work }
}

test "a repair that an earlier release saved counts as recorded on its finish date" {
  details = old_door()
  retirement = Retirement { day: date("2022-06-01"), reason: "Replaced" }
  repair = Repair.upgrade(RepairV1 { details, retirement })
  expect repair == Repair { details, recorded_on: date("2020-06-10"), retirement }
  expect repair.schedule([], date("2027-03-01")).map(it => it.outcome) == [:missed, :missed]
  expect repair.has_closed_visit(date("2027-03-01"))
}

test "an ending that an earlier release saved loses nothing until its cause is corrected" {
  var repair = Repair {
    details: old_door(),
    recorded_on: date("2020-06-10"),
    retirement: Retirement { day: date("2021-06-01"), reason: "Replaced" },
  }

  today = date("2022-05-01")
  expect repair.retirement?.cause.label == "Another cause"
  expect repair.schedule([], today).map(it => it.outcome) == [:missed]
  repair.retirement = repair.retirement.map(ended => Retirement { ..ended, cause: :failed })
  expect repair.schedule([], today).map(it => it.outcome) == [:missed, :lost, :lost]
}
