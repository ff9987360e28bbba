// The repairs that were rated badly, and that the office has yet to act on.
import calls { Seen }
import time { Date }
import server/backend { Staff, Tx, User }
import ../share/ages { Age }
import ../share/scores { Score }
import ./access
import ./account
import ./calendar
import ./records { Remarks, Repair, ReviewKey, Watch }
import ./repairs { RepairEntry }
import ./state { State }

// Of the reviews at a repair's latest rated age, the oldest that gives the lowest score.
pub data WorstReview { age: Age, score: Score, made_on: Date }

pub data Concern { entry: RepairEntry, workshop: Text, worst: WorstReview }

const highest_bad_score = 2

spec fn is_worst(db: State, repair_id: Str, worst: WorstReview) -> Bool {
  opaque

  is_saved = any key: ReviewKey {
    key.0 == repair_id
      and key.1 == worst.age
      and db.reviews.row(key) is some(review)
      and review.score == worst.score
      and review.made_on == worst.made_on
  }

  is_saved and every key: ReviewKey {
    if key.0 == repair_id and db.reviews.row(key) is some(review) {
      key.1 <= worst.age
        and (key.1 < worst.age or worst.score <= review.score)
        and (key.1 < worst.age or worst.score < review.score or worst.made_on <= review.made_on)
    }
  }
}

// Whether a repair that has this as its worst review needs attention.
spec fn needs_attention(repair: Repair, worst: WorstReview) -> Bool {
  repair.ending is none
    and repair.strike is none
    and worst.score is 1 | 2
    and every watched in repair.watches {
      worst.age > watched.age or (worst.age == watched.age and worst.score < watched.score)
    }
}

spec fn is_concern(db: State, user: User, concern: Concern) -> Bool {
  id = concern.entry.id
  access.reads_repair(db, user, id)
    and db.repairs.row(id) is some(repair)
    and concern.entry.details == repair.details
    and is_worst(db, id, concern.worst)
    and needs_attention(repair, concern.worst)
}

export query list(user: User, db: State) -> List<Concern> {
  claim succeeds and every concern in result { is_concern(db, user, concern) }

  // No repair that needs attention is left out.
  claim succeeds and every id: Text, worst: WorstReview {
    if access.is_listed(db, user, id)
        and db.repairs.row(id) is some(repair)
        and is_worst(db, id, worst)
        and needs_attention(repair, worst) {
      any concern in result { concern.entry.id == id }
    }
  }

  claim succeeds and every i in 1..result.size {
    (first, next) = (result[i - 1].worst, result[i].worst)
    first.score < next.score or (first.score == next.score and first.made_on <= next.made_on)
  }

  ids = access.repair_ids(db, user)
  found = ids.filter_map(id => concern_about(db, user, id))
  prove every id in ids {
    if concern_about(db, user, id) returns some(concern) { found.has(concern) }
  }

  prove every id in ids {
    every worst: WorstReview {
      if db.repairs.row(id) is some(repair)
          and is_worst(db, id, worst)
          and needs_attention(repair, worst) {
        any concern in found { concern.entry.id == id }
      }
    }
  }

  found.sorted_by(it => (it.worst.score, it.worst.made_on.day_number(), it.entry.id[..]))
}

pub fn concern_about(db: State, user: User, id: Str) -> Concern? {
  claim if access.is_listed(db, user, id) { succeeds }
  claim if succeeds and result is some(concern) {
    concern.entry.id == id and is_concern(db, user, concern)
  }

  claim if succeeds and result is none and db.repairs.row(id) is some(saved) {
    every worst: WorstReview {
      not (is_worst(db, id, worst) and needs_attention(saved, worst))
    }
  }

  repair = access.repair(db, user, id)
  if repair.ending is not none or repair.strike is not none { return none }
  worst = try worst_review(db, id)
  if worst.score > highest_bad_score or repair.watches.any(it => covers(it, worst)) { return none }
  workshop = access.workshop(db, user, repair.details.work.workshop_id).profile.name
  Concern { entry: RepairEntry(id, repair), workshop, worst }
}

// The latest rated age is earlier than the one that was watched if that one's reviews were
// withdrawn.
fn covers(watched: Watch, worst: WorstReview) -> Bool {
  worst.age < watched.age or (worst.age == watched.age and worst.score >= watched.score)
}

fn worst_review(db: State, repair_id: Str) -> WorstReview? {
  claim if result is some(found) {
    is_worst(db, repair_id, found)
  } else {
    not db.has_reviews(repair_id)
  }

  rows = db.reviews.all().under(repair_id).to_list()
  given = rows.map(((key, review)) => WorstReview {
    age: key.1,
    score: review.score,
    made_on: review.made_on,
  })

  prove every key: ReviewKey {
    if key.0 == repair_id and db.reviews.row(key) is some(review) {
      given.has(WorstReview { age: key.1, score: review.score, made_on: review.made_on })
    }
  }

  given.min_by(it => (-it.age, it.score, it.made_on.day_number()))
}

// ## Watching

// `seen` has the score that the office was shown, so a lower one can't be put aside unread.
export mutation watch(
  staff: Staff,
  edit db: State,
  edit tx: Tx,
  seen: Seen<Concern>,
  note: Remarks,
) {
  id = seen.value.entry.id
  saved = access.repair_to_change(db, staff, id)
  concern = concern_about(db, User.of_staff(staff), id)
    else fail calls.invalid("This repair doesn't need attention now.")
  seen.check_unchanged(concern)
  WorstReview { age, score, .. } = concern.worst
  watched = Watch { day: calendar.today(tx.now), note, by_id: tx.user_id, age, score }
  db.repairs.put(id, Repair { ..saved, watches: saved.watches + [watched] })
}

pub data ListedNote { day: Date, words: Remarks, by: Text }

export query notes(user: User, db: State, repair_id: Text) -> List<ListedNote> {
  claim succeeds == access.reads_repair(db, user, repair_id)
  claim if succeeds and db.repairs.row(repair_id) is some(saved) {
    result.map(it => (it.day, it.words)) == saved.watches.map(it => (it.day, it.note))
  }

  access.repair(db, user, repair_id).watches
    .map(it => ListedNote { day: it.day, words: it.note, by: account.name_of(db, it.by_id) })
}
