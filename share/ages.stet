// How old a repair is, and when it can be rated. The rains run from November to April, and visits
// are made in the dry months between.
import time { Date }

// The number of rainy seasons that a repair has been through. At 0 it's new.
pub type Age = Int where it >= 0

pub const days_new = 30

const first_dry_month = 5
const last_dry_month = 10

pub fn is_dry(day: Date) -> Bool { first_dry_month <= day.month <= last_dry_month }

// The year of a repair's first visit after the rains. A season only counts for work that stood
// through its second half, so work from February onwards waits for the next one.
fn first_visit_year(finished: Date) -> Int {
  if finished.month == 1 { finished.year } else { finished.year + 1 }
}

// The age at which a repair is rated on `day`, or none if that falls between two visits.
pub fn age_on(finished: Date, day: Date) -> Age? {
  spec days = day.day_number() - finished.day_number()
  spec months_by_may = (day.year - finished.year) * 12 + 5 - finished.month

  // Work counts as new for its first 30 days, and at no other time.
  claim (result == some(0)) == (0 <= days <= 30)

  // Weathered work is never rated during the rains, and two repairs that are rated at the same age
  // in the same month are less than a year apart.
  claim if result is some(age) and age > 0 {
    5 <= day.month <= 10 and 12 * age - 8 <= months_by_may <= 12 * age + 3
  }

  // From its first visit on, a repair can be rated on every day of the dry months.
  claim if 5 <= day.month <= 10 and months_by_may >= 4 { result is not none }

  if 0 <= day.day_number() - finished.day_number() <= days_new { return 0 }
  seasons = day.year - first_visit_year(finished) + 1
  if is_dry(day) and seasons >= 1 { seasons } else { none }
}

// Once a visit has closed, no later day counts for it.
pub proof fn visits_never_reopen(finished: Date, first: Date, between: Date, last: Date) {
  require first.day_number() <= between.day_number() <= last.day_number()
  claim if age_on(finished, first) is some(age) and age_on(finished, last) == some(age) {
    age_on(finished, between) == some(age)
  }
}

// The days on which a repair can be rated at one age. Both ends count.
pub data Window { opens: Date, closes: Date }

pub fn window(finished: Date, age: Age) -> Window {
  // The days that are shown for a visit are just those on which a review counts for its age.
  claim every day: Date {
    (result.opens <= day <= result.closes) == (age_on(finished, day) == age)
  }

  claim result.opens <= result.closes

  if age > 0 { return dry_months(first_visit_year(finished) + age - 1) }
  Window { opens: finished, closes: Date.from_day_number(finished.day_number() + days_new) }
}

pub fn dry_months(year: time.Year) -> Window {
  Window {
    opens: Date { year, month: first_dry_month, day: 1 },
    closes: Date { year, month: last_dry_month, day: 31 },
  }
}

// As in "After 2 rainy seasons".
pub fn describe(age: Age) -> Text {
  if age == 0 { "When new" } else { "After {age.with_noun("rainy season", "rainy seasons")}" }
}

// As in "2 seasons", for where there's little room.
pub fn label(age: Age) -> Text {
  if age == 0 { "New" } else { age.with_noun("season", "seasons") }
}
