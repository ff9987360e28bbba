// The rankings, which everyone who is signed in may see. They hold averages and counts, and nothing
// about any one repair.
import time { Date }
import server/backend { Now, User }
import ../share/ages { Age }
import ../share/crafts { Craft }
import ../share/league { Contender, League }
import ../share/ranking { Mark }
import ../share/visits
import ./access
import ./calendar
import ./records { Work }
import ./state { State }

export query leagues(user: User, now: Now, db: State) -> List<League> {
  today = calendar.today(now)
  Craft.all.map(craft => league_of(db, user, craft, today))
}

fn league_of(db: State, user: User, craft: Craft, today: Date) -> League {
  var contenders = List<Contender>(), marks = List<Mark>()
  for workshop in db.workshops.all() {
    id = workshop.key()
    works = works_of(db, id, craft)
    if works.is_empty() { continue }
    marks.append(works.flat_map(((repair_id, work)) => marks_of(db, repair_id, work)))
    contenders.push(Contender {
      id,
      name: workshop.value().profile.name,
      missed: works
        .flat_map(((repair_id, work)) => missed_ages(db, repair_id, work, today))
        .sorted(),
      may_open: access.may_read(db, user, id),
    })
  }

  League(craft, contenders, marks)
}

// A workshop's repairs in one craft, each with its id.
fn works_of(db: State, workshop_id: Str, craft: Craft) -> List<(Text, Work)> {
  repairs = db.repairs.all_with_key(it => it.workshop, workshop_id)
  repairs
    .map(row => (row.key(), row.value().details.work))
    .filter(((_, work)) => work.craft == craft)
}

fn marks_of(db: State, repair_id: Str, work: Work) -> List<Mark> {
  db.ratings_of(repair_id).map(rating => Mark {
    workshop_id: work.workshop_id,
    repair_id,
    craft: work.craft,
    age: rating.age,
    score: rating.score,
  })
}

fn missed_ages(db: State, repair_id: Str, work: Work, today: Date) -> List<Age> {
  schedule = visits.schedule(work.finished_on, db.ratings_of(repair_id), today)
  schedule.filter(visit => visit.outcome == :missed).map(visit => visit.age)
}
