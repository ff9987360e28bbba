// The rankings, which everyone who is signed in may see. They hold averages and counts, and never
// say which repair those came from.
import time { Date }
import server/backend { Now, User }
import ../share/ages { Age }
import ../share/crafts { Craft }
import ../share/league { Contender, League }
import ../share/ranking { Mark }
import ../share/visits { Outcome, Rating, Visit }
import ./access
import ./calendar
import ./records { Repair }
import ./state { State }

export query leagues(user: User, now: Now, db: State) -> List<League> {
  claim succeeds and result.map(it => it.craft) == Craft.all
  claim succeeds and every served in result { served.is_ranked_on(saved_marks(db, served.craft)) }

  claim succeeds and every served in result {
    every contender in served.contenders {
      has_own_visits(db, contender, served.craft, calendar.today(now))
    }
  }

  today = calendar.today(now)
  Craft.all.map(craft => league_of(db, user, craft, today))
}

// One mark for each saved review of each workshop's repairs in this craft, apart from those that
// are struck out.
spec fn saved_marks(db: State, craft: Craft) -> [Mark] {
  db.workshops.entries().flat_map(((id, _)) => workshop_marks(db, id, craft))
}

spec fn workshop_marks(db: State, workshop_id: Text, craft: Craft) -> [Mark] {
  saved_repairs(db, workshop_id, craft)
    .flat_map(((repair_id, _)) => repair_marks(db, workshop_id, repair_id, craft))
}

spec fn repair_marks(db: State, workshop_id: Text, repair_id: Text, craft: Craft) -> [Mark] {
  db.saved_ratings(repair_id)
    .map(Rating { age, score } => Mark { workshop_id, repair_id, craft, age, score })
}

spec fn saved_repairs(db: State, workshop_id: Str, craft: Craft) -> [(Text, Repair)] {
  db.repairs.entries()
    .filter(((_, repair)) => repair.details.work.workshop_id == workshop_id)
    .filter(((_, repair)) => repair.details.work.craft == craft and repair.strike is none)
}

spec fn visits_to(db: State, repairs: [(Text, Repair)], today: Date) -> [Visit] {
  repairs.flat_map(((id, repair)) => repair.schedule(db.ratings_of(id), today))
}

spec fn has_own_visits(db: State, contender: Contender, craft: Craft, today: Date) -> Bool {
  opaque

  own = visits_to(db, saved_repairs(db, contender.id, craft), today)
  is_permutation(contender.missed, own.filter(it => it.outcome == :missed).map(it => it.age))
    and is_permutation(contender.lost, own.filter(it => it.outcome == :lost).map(it => it.age))
    and is_permutation(contender.due, own.filter(it => it.outcome == :due).map(it => it.age))
}

fn league_of(db: State, user: User, craft: Craft, today: Date) -> League {
  claim result.craft == craft and result.is_ranked_on(saved_marks(db, craft))

  // A workshop whose repairs in this craft have all been struck out isn't even named.
  claim every contender in result.contenders { saved_repairs(db, contender.id, craft).size > 0 }

  // The page names a placing by its contender, so each needs one.
  claim every (id, _) in db.workshops.entries() {
    if saved_repairs(db, id, craft).size > 0 {
      any contender in result.contenders { contender.id == id }
    }
  }

  claim every contender in result.contenders {
    db.workshops.row(contender.id)?.profile.name == contender.name
  }

  // Its misses, losses and due visits are those in its own repairs' schedules.
  claim every contender in result.contenders { has_own_visits(db, contender, craft, today) }

  var contenders = List<Contender>(), marks = List<Mark>()
  workshops = db.workshops.all().to_list()
  for done, (id, workshop) in workshops {
    invariant identical(
      marks,
      workshops[..done].flat_map(((it, _)) => workshop_marks(db, it, craft)),
    )

    invariant every it in contenders { has_own_visits(db, it, craft, today) }

    repairs = repairs_in(db, id, craft)
    if repairs.is_empty() { continue }
    var all_visits = List<Visit>()
    spec earlier = marks
    for at, (repair_id, repair) in repairs {
      invariant identical(
        marks,
        earlier + repairs[..at].flat_map(((it, _)) => repair_marks(db, id, it, craft)),
      )

      invariant identical(all_visits, visits_to(db, repairs[..at], today))

      ratings = db.ratings_of(repair_id)
      marks.append(ratings.map(rating => Mark {
        workshop_id: id,
        repair_id,
        craft,
        age: rating.age,
        score: rating.score,
      }))

      all_visits.append(repair.schedule(ratings, today))
    }

    contender = Contender {
      id,
      name: workshop.profile.name,
      missed: ages_with(:missed, all_visits),
      lost: ages_with(:lost, all_visits),
      due: ages_with(:due, all_visits),
      may_open: access.may_read(db, user, id),
    }

    prove identical(all_visits, visits_to(db, saved_repairs(db, id, craft), today))
    prove has_own_visits(db, contender, craft, today)
    contenders.push(contender)
  }

  League(craft, contenders, marks)
}

// The repairs that count for a workshop in one craft, each with its id.
fn repairs_in(db: State, workshop_id: Str, craft: Craft) -> List<(Text, Repair)> {
  claim identical(result, saved_repairs(db, workshop_id, craft))

  repairs = db.repairs.all_with_key(it => it.workshop, workshop_id).to_list()

  // The index and the filter have the same rows, and both are in the order of their keys.
  spec saved =
    db.repairs.entries().filter(((_, repair)) => repair.details.work.workshop_id == workshop_id)
  prove every row in repairs { saved.has(row) }
  prove every (id, repair) in saved {
    identical(db.repairs.row(id), some(repair)) and repair.details.work.workshop_id == workshop_id
  }

  prove every (id, _) in saved { db.repairs.rows_with(it => it.workshop, workshop_id).has(id) }
  prove every row in saved { repairs.has(row) }
  proof same_members_sorted(repairs, saved, (a, b) => a.0 < b.0)
  repairs.filter(((_, repair)) => repair.details.work.craft == craft and repair.strike is none)
}

// They're sorted, so that they don't tell which visits were to the same repair.
fn ages_with(outcome: Outcome, all_visits: [Visit]) -> List<Age> {
  claim is_permutation(result, all_visits.filter(it => it.outcome == outcome).map(it => it.age))

  all_visits.filter(visit => visit.outcome == outcome).map(visit => visit.age).sorted()
}
