// The visits that a repair has had, has missed, has lost and is waiting for.
import time { Date }
import ./ages { Age, Window }
import ./scores { Average, Score }

pub data Rating { age: Age, score: Score }

// A visit that closed before its repair was recorded isn't missed, since nobody could have made it.
// Nor is one that's lost, which is one that the work failed too soon for.
pub type Outcome = rated(Average) | due | missed | lost | before_recorded | to_come
pub data Visit { key age: Age, window: Window, outcome: Outcome }

// Whether `visit` is a true account, as of `today`, of a repair that has these ratings and has
// stood until then.
pub spec fn is_true_visit(
  visit: Visit,
  finished: Date,
  recorded: Date,
  ratings: [Rating],
  today: Date,
) -> Bool {
  made_then = ratings.filter(rating => rating.age == visit.age).map(rating => rating.score)
  has_its_days = every day: Date {
    (visit.window.opens <= day <= visit.window.closes) == (ages.age_on(finished, day) == visit.age)
  }

  has_its_outcome = match visit.outcome {
    :rated(average) => made_then.size > 0 and scores.is_average(average, [made_then])
    :due => made_then.size == 0 and ages.age_on(finished, today) == visit.age
    :missed => made_then.size == 0 and recorded <= visit.window.closes < today
    :lost => false
    :before_recorded =>
      made_then.size == 0 and visit.window.closes < today and visit.window.closes < recorded
    :to_come => made_then.size == 0 and today < visit.window.opens
  }

  visit.window.opens <= visit.window.closes and has_its_days and has_its_outcome
}

// Every visit that has opened, and then the next one. Each is at the index of its age.
pub fn schedule(finished: Date, recorded: Date, ratings: [Rating], today: Date) -> List<Visit> {
  claim every age, visit in result { visit.age == age }
  claim every visit in result { is_true_visit(visit, finished, recorded, ratings, today) }
  claim result.size > 0
  claim every age, visit in result { (today < visit.window.opens) == (age == result.size - 1) }

  // No visit that has opened is left out, so none that's due or missed goes unlisted.
  claim every day: Date {
    if day <= today and ages.age_on(finished, day) is some(age) { age < result.size }
  }

  var visits = List<Visit>()
  loop {
    invariant every visit in visits { is_true_visit(visit, finished, recorded, ratings, today) }

    age = visits.size
    window = ages.window(finished, age)
    visits.push(Visit { age, window, outcome: outcome_at(age, window, recorded, ratings, today) })
    if today < window.opens { return visits }
  }
}

fn outcome_at(age: Age, window: Window, recorded: Date, ratings: [Rating], today: Date) -> Outcome {
  // A visit has a score only if the repair was rated at that very age.
  claim (result is :rated(_)) == (any rating in ratings { rating.age == age })

  // The score comes from those ratings alone.
  claim if result is :rated(average) {
    scores.is_average(average, [ratings.filter(it => it.age == age).map(it => it.score)])
  }

  made_then = ratings.filter(rating => rating.age == age).map(rating => rating.score)
  if scores.average([made_then]) is some(average) { return :rated(average) }
  if today < window.opens { return :to_come }
  if today <= window.closes { return :due }
  if window.closes < recorded { :before_recorded } else { :missed }
}

// Whether a repair with these ratings, which was ended as failed on `failed_on`, has lost `visit`.
pub spec fn is_true_loss(
  visit: Visit,
  finished: Date,
  failed_on: Date,
  ratings: [Rating],
  today: Date,
) -> Bool {
  has_its_days = every day: Date {
    (visit.window.opens <= day <= visit.window.closes) == (ages.age_on(finished, day) == visit.age)
  }

  has_its_days
    and visit.window.opens <= visit.window.closes
    and visit.window.opens <= today
    and failed_on <= visit.window.closes
    and not ratings.any(rating => rating.age == visit.age)
}

// The visits that a failed repair has lost so far, from the youngest.
pub fn losses(finished: Date, failed_on: Date, ratings: [Rating], today: Date) -> List<Visit> {
  claim every visit in result {
    visit.outcome == :lost and is_true_loss(visit, finished, failed_on, ratings, today)
  }

  claim result.all_distinct(visit => visit.age)
  claim every day: Date {
    if failed_on <= day <= today
        and ages.age_on(finished, day) is some(age)
        and not ratings.any(rating => rating.age == age) {
      any visit in result { visit.age == age }
    }
  }

  // Had it been recorded at once and stood until today, each would be due or missed.
  whole = schedule(finished, finished, ratings, today)
  unmade =
    whole.filter(visit => visit.outcome is :due | :missed and failed_on <= visit.window.closes)
  prove every visit in unmade { is_true_visit(visit, finished, finished, ratings, today) }
  prove every visit in unmade { not ratings.any(rating => rating.age == visit.age) }
  prove every visit in unmade {
    visit.window.opens <= today and failed_on <= visit.window.closes
  }

  prove every day: Date {
    if failed_on <= day <= today
        and ages.age_on(finished, day) is some(age)
        and not ratings.any(rating => rating.age == age) {
      age < whole.size
        and whole[age].age == age
        and whole[age].outcome is :due | :missed
        and failed_on <= whole[age].window.closes
    }
  }

  unmade.map(visit => Visit { ..visit, outcome: :lost })
}
