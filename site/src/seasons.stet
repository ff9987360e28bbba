// The year as a band of wet and dry months, with today's place in it.
import icons { Icon }
import locale
import time { Date }
import ../../share/ages

pub view Seasons(today: Date) {
  live is_dry = ages.is_dry(today)

  // The band starts with the rains, in the November before these dry months.
  live dry_year = if today.month >= 11 { today.year + 1 } else { today.year }
  live dry = ages.dry_months(@dry_year)
  live months =
    [11, 12, 1, 2, 3, 4, 5, 6, 7, 8, 9, 10].map(month => Date { year: @dry_year, month, day: 1 })

  <div class="card seasons">
    <p>
      <Icon name={if @is_dry { icons.sun } else { icons.cloud_rain }}/>
      <span>
        if @is_dry {
          <strong>"The rains are over. "</strong>
          "Weathered repairs can be rated until {locale.date(@dry.closes, :long)}."
        } else {
          <strong>"It's the rainy season. "</strong>
          "Only new repairs are rated until {locale.date(@dry.opens, :long)}."
        }
      </span>
    </p>
    <ol aria-hidden="true">
      for month in @months key month.month {
        <li class.dry={ages.is_dry(month)} class.now={month.month == today.month}>
          {locale.date(month, :short_month).first_bytes(3)}
        </li>
      }
    </ol>
  </div>
}
