// Days begin and end by the clock in Morocco, wherever the server or the reader is.
import time { Date }
import tzdata

pub fn today(now: Moment) -> Date {
  zone = tzdata.load("Africa/Casablanca") else panic("Stet comes with this zone")
  zone.to_local(now).date
}

// Morocco is an hour ahead of UTC in that month.
expect today(time.parse("2025-10-31T23:30:00Z") else never)
  == Date { year: 2025, month: 11, day: 1 }
