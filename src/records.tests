import ../share/ages { date }
import ../share/repair_details { Work }

fn old_door() -> Details {
  work = Work {
    workshop_id: "tazi",
    craft: :tile,
    finished_on: date("2020-06-10"),
    commissioner_id: "karim",
  }

  Details { title: "Door", building: "Dar Adiyel", quarter: "Rcif", work }
}

test "a repair that an earlier release saved counts as recorded on its finish date" {
  details = old_door()
  ending = Ending { day: date("2022-06-01"), reason: "Replaced" }
  repair = Repair.upgrade(RepairV1 { details, ending })
  expect repair == Repair { details, recorded_on: date("2020-06-10"), ending }
  expect repair.schedule([], date("2027-03-01")).map(it => it.outcome) == [:missed, :missed]
  expect repair.has_closed_visit(date("2027-03-01"))
}

test "an ending that an earlier release saved loses nothing until its cause is corrected" {
  var repair = Repair {
    details: old_door(),
    recorded_on: date("2020-06-10"),
    ending: Ending { day: date("2021-06-01"), reason: "Replaced" },
  }

  today = date("2022-05-01")
  expect repair.ending?.cause.label == "Another cause"
  expect repair.schedule([], today).map(it => it.outcome) == [:missed]
  repair.ending = repair.ending.map(ended => Ending { ..ended, cause: :failed })
  expect repair.schedule([], today).map(it => it.outcome) == [:missed, :lost, :lost]
}
