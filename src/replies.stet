// A workshop's replies. Each review can have one, which any head of that workshop may reword.
import calls { Edit, Seen }
import server/backend { Tx, User }
import server/private_rows { Private }
import ./access
import ./calendar
import ./records { Remarks, Reply }
import ./reviews { ReviewEntry, ReviewId }
import ./state { State }

// `seen` is the review as the head read it, so they can't answer words that have since changed.
export mutation add(
  user: User,
  edit db: State,
  edit tx: Tx,
  seen: Seen<ReviewEntry>,
  words: Remarks,
) {
  id = seen.value.id
  workshop_id = access.workshop_to_reply_for(db, user, id.as_key())
  seen.check_unchanged(reviews.entry_at(db, user, id.as_key()))
  if db.replies.has(id.as_key()) {
    fail calls.invalid("Your workshop has already replied to this.")
  }

  if calendar.today(tx.now) < access.review(db, user, id.as_key()).replies_open_on() {
    fail calls.invalid("Replies open on the day after a review was written or last corrected.")
  }

  db.replies.insert(id.as_key(), signed(tx, workshop_id, words))
}

export mutation reword(
  user: User,
  edit db: State,
  edit tx: Tx,
  id: ReviewId,
  change: Edit<Remarks>,
) -> Remarks {
  workshop_id = access.workshop_to_reply_for(db, user, id.as_key())
  reply = db.replies.get(id.as_key()) else fail calls.not_found("There's no reply to reword.")
  saved = access.open(db, user, reply.words)
  words = change.over(saved)
  if words != saved { db.replies.put(id.as_key(), signed(tx, workshop_id, words)) }
  words
}

fn signed(tx: Tx, workshop_id: Str, words: Remarks) -> Reply {
  Reply { head_id: tx.user_id, made_on: calendar.today(tx.now), words: Private(workshop_id, words) }
}
