// The repairs that were rated badly, and that the office has yet to act on.
import calls { Seen }
import time { Date }
import server/backend { Staff, Tx, User }
import ../share/ages { Age }
import ../share/scores { Score }
import ./access
import ./account
import ./calendar
import ./records { Remarks, Repair, Watch }
import ./repairs { Entry }
import ./state { State }

// Of the reviews at a repair's latest rated age, the oldest that gives the lowest score.
pub data WorstReview { age: Age, score: Score, made_on: Date }

pub data Concern { entry: Entry, workshop: Text, worst: WorstReview }

const highest_bad_score = 2

export query list(user: User, db: State) -> List<Concern> {
  found = access.repair_ids(db, user).filter_map(id => concern_about(db, user, id))
  found.sorted_by(it => (it.worst.score, it.worst.made_on.day_number(), it.entry.id[..]))
}

pub fn concern_about(db: State, user: User, id: Str) -> Concern? {
  repair = access.repair(db, user, id)
  if repair.retirement is not none or repair.strike is not none { return none }
  worst = try worst_review(db, id)
  if worst.score > highest_bad_score or repair.watches.any(it => covers(it, worst)) { return none }
  workshop = access.workshop(db, user, repair.details.work.workshop_id).profile.name
  Concern { entry: Entry(id, repair), workshop, worst }
}

// The latest rated age is earlier than the one that was watched if that one's reviews were
// withdrawn.
fn covers(watched: Watch, worst: WorstReview) -> Bool {
  worst.age < watched.age or (worst.age == watched.age and worst.score >= watched.score)
}

fn worst_review(db: State, repair_id: Str) -> WorstReview? {
  var worst: WorstReview? = none
  for (key, review) in db.reviews.all().under(repair_id).to_list() {
    next = WorstReview { age: key.1, score: review.score, made_on: review.made_on }
    if worst is some(so_far) and not next.comes_before(so_far) { continue }
    worst = next
  }

  worst
}

fn WorstReview.comes_before(self, other: WorstReview) -> Bool {
  if @age != other.age { return @age > other.age }
  if @score != other.score { return @score < other.score }
  @made_on < other.made_on
}

// ## Watching

// `seen` has the score that the office was shown, so a lower one can't be put aside unread.
export mutation watch(
  staff: Staff,
  edit db: State,
  edit tx: Tx,
  seen: Seen<Concern>,
  note: Remarks,
) {
  id = seen.value.entry.id
  saved = access.repair_to_change(db, staff, id)
  concern = concern_about(db, User.of_staff(staff), id)
    else fail calls.invalid("This repair doesn't need attention now.")
  seen.check_unchanged(concern)
  WorstReview { age, score, .. } = concern.worst
  watched = Watch { day: calendar.today(tx.now), note, by_id: tx.user_id, age, score }
  db.repairs.put(id, Repair { ..saved, watches: saved.watches + [watched] })
}

pub data ListedNote { day: Date, words: Remarks, by: Text }

export query notes(user: User, db: State, repair_id: Text) -> List<ListedNote> {
  access.repair(db, user, repair_id).watches
    .map(it => ListedNote { day: it.day, words: it.note, by: account.name_of(db, it.by_id) })
}
