// Architects' reviews. A review is dated on the day that it's saved, and that decides its age.
import calls { Edit, Seen }
import time { Date }
import server/backend { Now, Tx, User }
import server/private_rows { Private }
import ../share/ages { Age }
import ../share/scores { Score }
import ./access
import ./account
import ./calendar
import ./records { Remarks, Repair, Review, ReviewKey }
import ./state { State }

pub data ReviewId { repair_id: Text, age: Age, architect_id: Text }

pub fn ReviewId.as_key(self) -> ReviewKey { (@repair_id, @age, @architect_id) }

pub data Opinion { score: Score, remarks: Remarks }

// A review as someone saw it when they chose to act on it.
pub data ReviewEntry { id: ReviewId, opinion: Opinion, photo_ids: List<Text> = [] }

pub data ListedReply { head: Text, made_on: Date, words: Remarks }

pub data ListedReview {
  entry: ReviewEntry,
  architect: Text,
  made_on: Date,
  reply: ListedReply?,
  may_change: Bool,
  may_reply: Bool,        // or reword the reply, if there is one
  may_reply_from: Date?,  // for a head who has to wait
}

// Gives a repair's reviews, from the youngest age to the oldest.
export query of_repair(user: User, now: Now, db: State, repair_id: Text) -> List<ListedReview> {
  claim if succeeds {
    access.reads_repair(db, user, repair_id)
      and every listed in result { listed.entry.id.repair_id == repair_id }
  }

  claim if succeeds {
    every key: ReviewKey {
      if key.0 == repair_id and db.reviews.row(key) is not none {
        any listed in result { listed.entry.id.as_key() == key }
      }
    }
  }

  today = calendar.today(now)
  access.review_keys(db, user, repair_id).map(key => describe(db, user, key, today))
}

pub fn describe(db: State, user: User, key: ReviewKey, today: Date) -> ListedReview {
  claim if succeeds { result.entry.id.as_key() == key }

  (repair_id, _, architect_id) = key
  review = access.review(db, user, key)
  is_replier = access.may_reply(db, user, access.repair(db, user, repair_id))
  is_too_soon = not db.replies.has(key) and today < review.replies_open_on()
  ListedReview {
    entry: entry_at(db, user, key),
    architect: account.name_of(db, architect_id),
    made_on: review.made_on,
    reply: reply_to(db, user, key),
    may_change: access.change_refusal(db, user, key, today) is none,
    may_reply: is_replier and not is_too_soon,
    may_reply_from: if is_replier and is_too_soon { review.replies_open_on() } else { none },
  }
}

pub fn entry_at(db: State, user: User, key: ReviewKey) -> ReviewEntry {
  (repair_id, age, architect_id) = key
  review = access.review(db, user, key)
  opinion = Opinion { score: review.score, remarks: access.open(db, user, review.remarks) }
  ReviewEntry {
    id: ReviewId { repair_id, age, architect_id },
    opinion,
    photo_ids: review.photos.map(it => it.id),
  }
}

fn reply_to(db: State, user: User, key: ReviewKey) -> ListedReply? {
  reply = try db.replies.get(key)
  words = access.open(db, user, reply.words)
  ListedReply { head: account.name_of(db, reply.head_id), made_on: reply.made_on, words }
}

// `age` is the one that the architect was shown. If their form has been open since that visit, the
// review is refused, and isn't counted for another.
export mutation add(
  user: User,
  edit db: State,
  edit tx: Tx,
  repair_id: Text,
  age: Age,
  opinion: Opinion,
) {
  // A review that the rules allow is accepted, with the score that was given.
  spec own_key = (repair_id, age, user.id)
  claim succeeds
    == ((old db).reviews.row(own_key) is none
      and (old db).repairs.row(repair_id) is some(rated)
      and access.is_rater(user, rated, age, calendar.today(tx.now)))
  claim if succeeds { db.reviews.row(own_key)?.score == opinion.score }
  claim db.reviews.differs_only_at((old db).reviews, own_key)

  today = calendar.today(tx.now)
  repair = access.repair(db, user, repair_id)
  if access.rating_refusal(user, repair, age, today) is some(reason) {
    fail calls.forbidden(reason)
  }

  key: ReviewKey = (repair_id, age, user.id)
  if db.reviews.has(key) {
    fail calls.invalid("You've already reviewed this repair at this age.")
  }

  db.reviews.insert(key, review_of(repair, opinion, today))
}

export mutation correct(
  user: User,
  edit db: State,
  edit tx: Tx,
  id: ReviewId,
  change: Edit<Opinion>,
) -> Opinion {
  claim if succeeds { db.reviews.row(id.as_key())?.score == result.score }

  today = calendar.today(tx.now)
  access.permit_change(db, user, id.as_key(), today)
  saved = entry_at(db, user, id.as_key()).opinion
  opinion = change.over(saved)
  if opinion != saved {
    corrected = review_of(access.repair(db, user, id.repair_id), opinion, today)
    photos = access.review(db, user, id.as_key()).photos
    db.reviews.put(id.as_key(), Review { ..corrected, photos })
  }

  opinion
}

export mutation withdraw(user: User, edit db: State, edit tx: Tx, seen: Seen<ReviewEntry>) {
  key = seen.value.id.as_key()
  access.permit_change(db, user, key, calendar.today(tx.now))
  seen.check_unchanged(entry_at(db, user, key))
  db.reviews.remove(key)
  db.withdrawals.put(key.0, ())  // so that the repair stays fixed
}

fn review_of(repair: Repair, opinion: Opinion, today: Date) -> Review {
  remarks = Private(repair.details.work.workshop_id, opinion.remarks)
  Review { score: opinion.score, made_on: today, remarks }
}
