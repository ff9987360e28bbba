// The rankings, which everyone who is signed in may see. They hold averages and counts, and nothing
// about any one repair.
import time { Date }
import server/backend { Now, User }
import ../share/ages { Age }
import ../share/crafts { Craft }
import ../share/league { Contender, League }
import ../share/ranking { Mark }
import ../share/visits { Visit }
import ./access
import ./calendar
import ./records { Repair }
import ./state { State }

export query leagues(user: User, now: Now, db: State) -> List<League> {
  today = calendar.today(now)
  Craft.all.map(craft => league_of(db, user, craft, today))
}

fn league_of(db: State, user: User, craft: Craft, today: Date) -> League {
  var contenders = List<Contender>(), marks = List<Mark>()
  for workshop in db.workshops.all() {
    id = workshop.key()
    repairs = repairs_in(db, id, craft)
    if repairs.is_empty() { continue }
    var missed = List<Age>()
    for (repair_id, repair) in repairs {
      ratings = db.ratings_of(repair_id)
      marks.append(ratings.map(rating => Mark {
        workshop_id: id,
        repair_id,
        craft,
        age: rating.age,
        score: rating.score,
      }))

      missed.append(missed_ages(repair.schedule(ratings, today)))
    }

    (name, may_open) = (workshop.value().profile.name, access.may_read(db, user, id))
    contenders.push(Contender { id, name, missed: missed.sorted(), may_open })
  }

  League(craft, contenders, marks)
}

// A workshop's repairs in one craft, each with its id.
fn repairs_in(db: State, workshop_id: Str, craft: Craft) -> List<(Text, Repair)> {
  repairs = db.repairs.all_with_key(it => it.workshop, workshop_id).to_list()
  repairs.filter(((_, repair)) => repair.details.work.craft == craft)
}

fn missed_ages(schedule: [Visit]) -> List<Age> {
  schedule.filter(visit => visit.outcome == :missed).map(visit => visit.age)
}
