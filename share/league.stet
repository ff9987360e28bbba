// One craft's rankings at every age.
import ./ages { Age }
import ./crafts { Craft }
import ./losses { Tally }
import ./ranking { Mark, Placing }

// A workshop that has done work in the craft. Each list has the age of each of its visits that was
// missed, is lost or is due.
pub data Contender {
  key id: Text,
  name: Text,
  missed: List<Age> = [],
  lost: List<Age> = [],
  due: List<Age> = [],
  may_open: Bool = false,
}

pub data Ranking { key age: Age, placings: List<Placing> }

// `rankings` has just the ages at which something has been rated, from the youngest.
pub data League { key craft: Craft, contenders: List<Contender>, rankings: List<Ranking> }

// Whether each age that has marks in its craft has one ranking, which is of those marks alone.
pub spec fn League.is_ranked_on(self, marks: [Mark]) -> Bool {
  has_each_age = every mark in marks {
    if mark.craft == @craft {
      any at_age in @rankings { at_age.age == mark.age }
    }
  }

  has_ages_in_order = every i in 1..@rankings.size { @rankings[i - 1].age < @rankings[i].age }
  keeps_ages_apart = every at_age in @rankings { at_age.is_of_its_age(marks, @craft) }
  has_each_age and has_ages_in_order and keeps_ages_apart
}

spec fn Ranking.is_of_its_age(self, marks: [Mark], craft: Craft) -> Bool {
  opaque

  made_then = marks.filter(mark => mark.craft == craft and mark.age == @age)
  made_then.size > 0 and ranking.is_ranking(@placings, made_then)
}

pub fn League.new(craft: Craft, contenders: List<Contender>, marks: [Mark]) -> League {
  claim result.craft == craft and result.contenders == contenders
  claim result.is_ranked_on(marks)

  var rankings = List<Ranking>()
  for age in Set.of(marks.filter(mark => mark.craft == craft).map(mark => mark.age)) {
    invariant every at_age in rankings { at_age.is_of_its_age(marks, craft) }

    rankings.push(Ranking { age, placings: ranking.rank(marks, craft, age) })
  }

  prove rankings.all_distinct(it => it.age)
  prove every mark in marks {
    if mark.craft == craft {
      any at_age in rankings { at_age.age == mark.age }
    }
  }

  rankings.sort_by(it => it.age)
  League { craft, contenders, rankings }
}

pub fn League.placings_at(self, age: Int) -> List<Placing> {
  // An age that has no ranking doesn't get another's.
  claim if @rankings.any(it => it.age == age) {
    any at_age in @rankings { at_age.age == age and result == at_age.placings }
  } else {
    result.is_empty()
  }

  @rankings.first_where(it => it.age == age)?.placings else []
}

pub fn League.placing_of(self, workshop_id: Str, age: Int) -> Placing? {
  claim if result is some(placing) {
    placing.standing.workshop_id == workshop_id and @placings_at(age).has(placing)
  } else {
    every placing in @placings_at(age) { placing.standing.workshop_id != workshop_id }
  }

  @placings_at(age).first_where(placing => placing.standing.workshop_id == workshop_id)
}

// The ages at which something has been rated or lost, from the youngest.
pub fn League.ages(self) -> List<Age> {
  claim every age: Age {
    result.has(age)
      == (@rankings.any(it => it.age == age) or @contenders.any(it => it.lost.has(age)))
  }

  Set.of(@rankings.map(it => it.age) + @contenders.flat_map(it => it.lost)).into_list().sorted()
}

pub fn League.tally_of(self, contender: Contender, age: Age) -> Tally {
  Tally {
    lost: contender.lost.count(it => it == age),
    rated: @placing_of(contender.id, age)?.standing.repair_count else 0,
    due: contender.due.count(it => it == age),
  }
}
