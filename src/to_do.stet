// What's waiting for the user, which the page counts beside its links.
import time { Date }
import server/backend { Now, User }
import ./access
import ./attention
import ./calendar
import ./state { State }

pub data ToDo { visits: Int, replies: Int, attention: Int }

// A head needn't reply, so a review stops being counted after this long.
const days_counted = 30

export query counts(user: User, now: Now, db: State) -> ToDo {
  today = calendar.today(now)
  ToDo {
    visits: visits_to_make(db, user, today),
    replies: reviews_to_answer(db, user, today),
    attention: repairs_to_follow_up(db, user),
  }
}

fn reviews_to_answer(db: State, user: User, today: Date) -> Int {
  if db.workshop_headed_by(user.id) is none { return 0 }
  access.all_review_keys(db, user).count(key => {
    review = access.review(db, user, key)
    not db.replies.has(key)
      and access.may_reply(db, user, access.repair(db, user, key.0))
      and review.replies_open_on() <= today
      and time.days_between(review.made_on, today) <= days_counted
  })
}

// The repairs that are due a visit which this user may make.
fn visits_to_make(db: State, user: User, today: Date) -> Int {
  access.repair_ids(db, user).count(id => {
    age = access.age_to_rate(db, user, id, today) else return false
    not db.ratings_of(id).any(rating => rating.age == age)
  })
}

fn repairs_to_follow_up(db: State, user: User) -> Int {
  if not access.may_follow_up(user) { return 0 }
  access.repair_ids(db, user).count(id => attention.concern_about(db, user, id) is not none)
}
