// The visits that a repair has had, has missed and is waiting for.
import time { Date }
import ./ages { Age, Window }
import ./scores { Average, Score }

pub data Rating { age: Age, score: Score }
pub type Outcome = rated(Average) | due | missed | to_come
pub data Visit { key age: Age, window: Window, outcome: Outcome }

// Every visit that has opened, and then the next one. Each is at the index of its age.
pub fn schedule(finished: Date, ratings: [Rating], today: Date) -> List<Visit> {
  var visits = List<Visit>()
  loop {
    age = visits.size
    window = ages.window(finished, age)
    visits.push(Visit { age, window, outcome: outcome_at(age, window, ratings, today) })
    if today < window.opens { return visits }
  }
}

fn outcome_at(age: Age, window: Window, ratings: [Rating], today: Date) -> Outcome {
  // A visit has a score only if the repair was rated at that very age.
  claim (result is :rated(_)) == (any rating in ratings { rating.age == age })

  made_then = ratings.filter(rating => rating.age == age).map(rating => rating.score)
  if scores.average([made_then]) is some(average) { return :rated(average) }
  if today < window.opens { :to_come } else if today <= window.closes { :due } else { :missed }
}
