// One craft's rankings at every age.
import ./ages { Age }
import ./crafts { Craft }
import ./ranking { Mark, Placing }

// A workshop that has done work in the craft. `missed` has the age of each visit that was missed.
pub data Contender { key id: Text, name: Text, missed: List<Age> = [], may_open: Bool = false }

pub data Ranking { key age: Age, placings: List<Placing> }

// `rankings` has just the ages at which something has been rated, from the youngest.
pub data League { key craft: Craft, contenders: List<Contender>, rankings: List<Ranking> }

pub fn League.new(craft: Craft, contenders: List<Contender>, marks: [Mark]) -> League {
  var rankings = List<Ranking>()
  for age in Set.of(marks.filter(mark => mark.craft == craft).map(mark => mark.age)) {
    rankings.push(Ranking { age, placings: ranking.rank(marks, craft, age) })
  }

  League { craft, contenders, rankings: rankings.sorted_by(it => it.age) }
}

pub fn League.placings_at(self, age: Int) -> List<Placing> {
  @rankings.first_where(it => it.age == age)?.placings else []
}

pub fn League.placing_of(self, workshop_id: Str, age: Int) -> Placing? {
  @placings_at(age).first_where(placing => placing.standing.workshop_id == workshop_id)
}

pub fn League.has_contender(self, workshop_id: Str) -> Bool {
  @contenders.any(it => it.id == workshop_id)
}
