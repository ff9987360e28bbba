// Ranks the workshops of one craft at one age.
import ./ages { Age }
import ./crafts { Craft }
import ./scores { Average, Score }

// One architect's score for one repair.
pub data Mark { workshop_id: Text, repair_id: Text, craft: Craft, age: Age, score: Score }

pub data Standing { workshop_id: Text, average: Average, repair_count: Size }

// Workshops that tie share a place, and the next place is skipped.
pub data Placing { place: Int, standing: Standing }

// A place that rests on fewer repairs than this is marked.
pub const enough_repairs = 3

// Whether `placings` ranks the workshops on just these marks. A workshop is in it if, and only if,
// it has one of them.
pub spec fn is_ranking(placings: [Placing], marks: [Mark]) -> Bool {
  has_each_once = placings.all_distinct(placing => placing.standing.workshop_id)
    and every mark in marks {
      any placing in placings { placing.standing.workshop_id == mark.workshop_id }
    }

  has_true_figures = every placing in placings { is_standing(placing.standing, marks) }
  has_true_places = every placing in placings {
    placing.place == 1 + placings.count(other => other.standing.average > placing.standing.average)
  }

  is_best_first = every i in 1..placings.size {
    placings[i - 1].standing.average >= placings[i].standing.average
  }

  has_each_once and has_true_figures and has_true_places and is_best_first
}

// Whether its workshop has marks among these, and its figures come from those alone.
spec fn is_standing(standing: Standing, marks: [Mark]) -> Bool {
  own = marks.filter(mark => mark.workshop_id == standing.workshop_id)
  own.size > 0
    and standing.repair_count == repair_ids(own).size
    and scores.is_average(standing.average, repair_ids(own).map(id => scores_of(id, own)))
}

spec fn scores_of(repair_id: Text, marks: [Mark]) -> List<Score> {
  marks.filter(mark => mark.repair_id == repair_id).map(mark => mark.score)
}

// Each repair that has a mark, once.
spec fn repair_ids(marks: [Mark]) -> [Text] {
  claim result.all_distinct(id => id)
  claim every id: Text { result.has(id) == marks.any(mark => mark.repair_id == id) }

  last = marks.last() else return []
  earlier = repair_ids(marks[..marks.size - 1])
  if earlier.has(last.repair_id) { earlier } else { earlier + [last.repair_id] }
}

pub fn rank(marks: [Mark], craft: Craft, age: Age) -> List<Placing> {
  claim is_ranking(result, marks.filter(mark => mark.craft == craft and mark.age == age))

  in_order(standings(marks.filter(mark => mark.craft == craft and mark.age == age)))
}

// Ratings that were made at another age, or in another craft, make no difference to a ranking. So
// fresh work never competes with weathered work, and no other age stands in for a missed one.
pub proof fn only_its_own_age_counts(marks: [Mark], others: [Mark], craft: Craft, age: Age) {
  require identical(
    marks.filter(mark => mark.craft == craft and mark.age == age),
    others.filter(mark => mark.craft == craft and mark.age == age),
  )
  claim rank(marks, craft, age) == rank(others, craft, age)
}

// ## Working it out

// What callers are promised is above. The claims from here on are steps towards `is_ranking`.

fn standings(marks: [Mark]) -> List<Standing> {
  claim result.all_distinct(standing => standing.workshop_id)
  claim every standing in result { is_standing(standing, marks) }
  claim every mark in marks {
    any standing in result { standing.workshop_id == mark.workshop_id }
  }

  workshop_ids(marks).map(id => standing_of(id, marks.filter(mark => mark.workshop_id == id)))
}

fn workshop_ids(marks: [Mark]) -> List<Text> {
  claim every id in result {
    any mark in marks { mark.workshop_id == id }
  }

  claim every mark in marks { result.has(mark.workshop_id) }
  claim result.all_distinct(id => id)

  var ids = List<Text>()
  for mark in marks {
    if not ids.has(mark.workshop_id) { ids.push(mark.workshop_id) }
  }

  ids
}

fn standing_of(workshop_id: Str, marks: [Mark]) -> Standing {
  claim result.workshop_id == workshop_id
  claim result.repair_count == repair_ids(marks).size
  claim scores.is_average(result.average, repair_ids(marks).map(id => scores_of(id, marks)))

  var by_repair = Map<Text, List<Score>>()
  for at, mark in marks {
    invariant by_repair.keys() == repair_ids(marks[..at])
    invariant every id: Text { (by_repair.get(id) else []) == scores_of(id, marks[..at]) }

    by_repair.get_or_insert(mark.repair_id, []).push(mark.score)
  }

  prove identical(by_repair.values(), repair_ids(marks).map(id => scores_of(id, marks)))
  average = scores.average(by_repair.values()) else panic("its id came from one of its marks")
  Standing { workshop_id, average, repair_count: by_repair.size }
}

fn in_order(unsorted: [Standing]) -> List<Placing> {
  claim is_permutation(result.map(placing => placing.standing), unsorted)

  // The best average comes first, and a workshop is only ever placed behind those that did better.
  claim every i in 1..result.size { result[i - 1].standing.average >= result[i].standing.average }
  claim every placing in result {
    placing.place == 1 + result.count(other => other.standing.average > placing.standing.average)
  }

  best_first = unsorted.sorted_by(standing => -standing.average)
  best_first.map(standing => Placing {
    place: 1 + best_first.count(other => other.average > standing.average),
    standing,
  })
}
