// The reviews that a user may read, with the latest news first.
import time { Date }
import server/backend { Now, User }
import ./access
import ./calendar
import ./records { ReviewKey }
import ./repairs { ListedStrike }
import ./reviews { ListedReview }
import ./state { State }

pub type Filter = latest | mine | unanswered | answered

pub data FeedItem {
  review: ListedReview,
  title: Text,
  building: Text,
  workshop: Text,
  strike: ListedStrike?,
}

// `number` starts at 1. It's the nearest that there is to the one that was asked for.
pub data FeedPage { items: List<FeedItem>, number: Size, page_count: Size }

const page_size = 20

export query page(user: User, now: Now, db: State, filter: Filter, wanted: Int) -> FeedPage {
  claim if succeeds {
    every item in result.items {
      access.reads_repair(db, user, item.review.entry.id.repair_id)
    }
  }

  keys = access.all_review_keys(db, user).filter(key => passes(db, user, key, filter))
  newest_first = keys.sorted_by(key => last_news(db, user, key)).reversed()
  page_count = max(1, keys.size.ceil_div(page_size))
  number = wanted.clamp(1, page_count)
  shown = newest_first[(number - 1) * page_size..min(number * page_size, keys.size)]
  today = calendar.today(now)
  FeedPage { items: shown.map(key => item_at(db, user, key, today)), number, page_count }
}

fn passes(db: State, user: User, key: ReviewKey, filter: Filter) -> Bool {
  match filter {
    :latest => true
    :mine => key.2 == user.id
    :unanswered => not db.replies.has(key)
    :answered => db.replies.has(key)
  }
}

// A reply brings an old review back to the top, so that its architect sees it.
fn last_news(db: State, user: User, key: ReviewKey) -> Int {
  day = db.replies.get(key)?.made_on else access.review(db, user, key).made_on
  day.day_number()
}

fn item_at(db: State, user: User, key: ReviewKey, today: Date) -> FeedItem {
  repair = access.repair(db, user, key.0)
  details = repair.details
  FeedItem {
    review: reviews.describe(db, user, key, today),
    title: details.title,
    building: details.building,
    workshop: access.workshop(db, user, details.work.workshop_id).profile.name,
    strike: repairs.strike_of(db, repair),
  }
}
