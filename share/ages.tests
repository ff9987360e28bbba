pub fn date(text: Str) -> Date { Date.parse(text) else panic("not a date") }

fn age_of(finished: Str, on: Str) -> Age? { age_on(date(finished), date(on)) }

test "a repair is new from the day that it's finished until 30 days later" {
  expect age_of("2026-06-10", "2026-06-09") is none
  expect age_of("2026-06-10", each("2026-06-10", "2026-07-10")) == 0
  expect age_of("2026-06-10", "2026-07-11") is none
}

test "a repair is visited in the dry months after each rainy season" {
  expect age_of("2026-06-10", each("2027-04-30", "2027-11-01", "2028-04-30")) is none
  expect age_of("2026-06-10", each("2027-05-01", "2027-10-31")) == 1
  expect age_of("2026-06-10", "2028-05-01") == 2
  expect age_of("2026-06-10", "2126-08-15") == 100
}

test "a season counts only for work that was finished by the end of January" {
  expect age_of(each("2026-11-01", "2026-12-31", "2027-01-31"), "2027-05-01") == 1
  expect age_of("2027-02-01", "2027-05-01") is none
  expect age_of("2027-02-01", "2028-05-01") == 1
  expect age_of("2027-04-30", "2027-05-01") == 0
}

test "a visit's window has just the days that count for its age" {
  finished = date("2027-01-01").plus_days(each(0..731)) else never
  windows = [0, 1, 2, 3].map(age => window(finished, age))
  for day in date("2026-12-01").through(date("2029-12-31")) {
    expect age_on(finished, day) == windows.find_where(it => it.opens <= day <= it.closes)
  }
}

expect describe(0) == "When new" and describe(2) == "After 2 rainy seasons"
expect label(0) == "New" and label(1) == "1 season"
