import ./ages { date }

fn outcomes(ratings: [Rating], on: Str, recorded: Str = "2025-06-10") -> List<Outcome> {
  schedule(date("2025-06-10"), date(recorded), ratings, date(on)).map(visit => visit.outcome)
}

test "a visit is due from the day that it opens, and missed the day after it closes" {
  expect outcomes([], each("2025-06-10", "2025-07-10")) == [:due, :to_come]
  expect outcomes([], each("2025-07-11", "2026-04-30")) == [:missed, :to_come]
  expect outcomes([], each("2026-05-01", "2026-10-31")) == [:missed, :due, :to_come]
  expect outcomes([], "2026-11-01") == [:missed, :missed, :to_come]
}

test "a missed visit stays empty between two that were made" {
  ratings = [Rating { age: 2, score: 3 }, Rating { age: 0, score: 5 }, Rating { age: 2, score: 2 }]
  expect outcomes(ratings, "2027-06-01") == [:rated(500), :missed, :rated(250), :to_come]
}

test "a visit isn't missed if it closed before the day on which its repair was recorded" {
  expect outcomes([], "2026-11-01", recorded: "2025-07-10") == [:missed, :missed, :to_come]
  expect outcomes([], "2026-11-01", recorded: each("2025-07-11", "2026-10-31"))
    == [:before_recorded, :missed, :to_come]
  expect outcomes([], "2026-11-01", recorded: "2026-11-01")
    == [:before_recorded, :before_recorded, :to_come]
}

fn lost_ages(ratings: [Rating], failed_on: Str, on: Str) -> List<Age> {
  losses(date("2025-06-10"), date(failed_on), ratings, date(on)).map(visit => visit.age)
}

test "a visit is lost from the day that it opens, unless it was rated or had closed" {
  expect lost_ages([], "2025-07-10", each("2025-07-10", "2026-04-30")) == [0]
  expect lost_ages([], "2025-07-11", "2026-04-30").is_empty()
  expect lost_ages([], "2025-07-11", "2026-05-01") == [1]
  expect lost_ages([Rating { age: 1, score: 1 }], "2026-06-01", "2028-11-01") == [2, 3]
  expect lost_ages([], "2026-11-01", "2126-05-01").size == 100
}
