// Made-up ratings, for the guide. They exist only in the page, and are never saved.
import ../../share/ages { Age }
import ../../share/league { Contender, League }
import ../../share/ranking { Mark }

// Each repair's scores, from new onwards. An x is a missed visit, and a ! is a lost one.
const histories: List<(Text, List<Text>)> = [
  ("The polisher", ["5432", "5421", "533", "51!!"]),
  ("The steady hand", ["4444", "4x43", "544"]),
  ("The far quarter", ["54x3", "44x3", "43x"]),
]

pub fn example_league() -> League {
  var contenders = List<Contender>(), marks = List<Mark>()
  for (name, repairs) in histories {
    var missed = List<Age>(), lost = List<Age>()
    for number, history in repairs {
      for age, visit in history.bytes {
        if visit.to_digit(10) is some(score) {
          marks.push(Mark { workshop_id: name, repair_id: "{number}", craft: :tile, age, score })
        } else if visit == '!' {
          lost.push(age)
        } else {
          missed.push(age)
        }
      }
    }

    contenders.push(Contender { id: name, name, missed, lost })
  }

  League(:tile, contenders, marks)
}
