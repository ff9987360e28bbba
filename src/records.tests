import ../share/ages { date }

test "a repair that an earlier release saved counts as recorded on its finish date" {
  work = Work {
    workshop_id: "tazi",
    craft: :tile,
    finished_on: date("2020-06-10"),
    commissioner_id: "karim",
  }

  details = Details { title: "Door", building: "Dar Adiyel", quarter: "Rcif", work }
  retirement = Retirement { day: date("2022-06-01"), reason: "Replaced" }
  repair = Repair.upgrade(RepairV1 { details, retirement })
  expect repair == Repair { details, recorded_on: date("2020-06-10"), retirement }
  expect repair.schedule([], date("2027-03-01")).map(it => it.outcome) == [:missed, :missed]
  expect repair.has_closed_visit(date("2027-03-01"))
}
