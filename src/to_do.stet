// What's waiting for the user, which the page counts beside its links.
import server/backend { Now, User }
import ./access
import ./calendar
import ./state { State }

// The repairs that are due a visit which this user may make.
export query visits(user: User, now: Now, db: State) -> Int {
  today = calendar.today(now)
  access.repair_ids(db, user).count(id => {
    age = access.age_to_rate(db, user, id, today) else return false
    not db.ratings_of(id).any(rating => rating.age == age)
  })
}
