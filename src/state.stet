// What the server saves, and the rules that it follows. Rows are held in memory, and each change is
// synced to a log on disk before the reply is sent.
import time { Date }
import server/members
import server/saved_state { Checks, Tx }
import server/store { InMemory, Table }
import ../share/roles { Role }
import ../share/visits { Rating }
import ./calendar
import ./records {
  Head, HeadIndexes, Repair, RepairIndexes, Reply, Review, ReviewKey, UserName, Workshop,
  WorkshopIndexes,
}

pub type State {
  // By user id. Show these to others, and not email addresses.
  pub names: Table<Text, UserName> = Table(),
  pub workshops: Table<Text, Workshop, InMemory, WorkshopIndexes> = Table(),
  pub heads: Table<Text, Head, InMemory, HeadIndexes> = Table(),  // by user id
  pub repairs: Table<Text, Repair, InMemory, RepairIndexes> = Table(),
  pub reviews: Table<ReviewKey, Review> = Table(),
  pub replies: Table<ReviewKey, Reply> = Table(),
  pub withdrawals: Table<Text, ()> = Table(),  // by the id of a repair whose review was withdrawn
}

pub State is store.Tables

// ## Reading the tables

// The rules and the mutations both call the functions in this section, so only a function's own
// claims would notice a mistake in it.

pub fn State.workshop_headed_by(self, user_id: Str) -> Text? {
  claim result == @heads.row(user_id)?.workshop_id

  @heads.get(user_id)?.workshop_id
}

// Withdrawing them makes this false again, so ask `was_ever_rated` whether a repair is fixed.
pub fn State.has_reviews(self, repair_id: Str) -> Bool {
  claim result == (any key: ReviewKey { key.0 == repair_id and @reviews.row(key) is not none })

  @reviews.count_under(repair_id) > 0
}

// This never becomes false again. Earlier releases kept no trace of a withdrawal, but only a rated
// repair is given a note.
pub fn State.was_ever_rated(self, repair_id: Str) -> Bool {
  claim result
    == (@has_reviews(repair_id)
      or @withdrawals.row(repair_id) is not none
      or (@repairs.row(repair_id) is some(saved) and not saved.watches.is_empty()))

  @has_reviews(repair_id)
    or @withdrawals.has(repair_id)
    or (@repairs.get(repair_id)?.watches.size else 0) > 0
}

// One rating for each saved review of this repair.
pub spec fn State.saved_ratings(self, repair_id: Str) -> [Rating] {
  @reviews.entries()
    .filter(((key, _)) => key.0 == repair_id)
    .map(((key, review)) => Rating { age: key.1, score: review.score })
}

pub fn State.ratings_of(self, repair_id: Str) -> List<Rating> {
  claim identical(result, @saved_ratings(repair_id))

  found = @reviews.all().under(repair_id).to_list()

  // The walk and the filter have the same rows, and both are in the order of their keys.
  spec saved = @reviews.entries().filter(((key, _)) => key.0 == repair_id)
  prove every (key, review) in found {
    key.0 == repair_id and identical(@reviews.row(key), some(review))
  }

  prove every row in found { @reviews.entries().has(row) }
  prove every row in found { saved.has(row) }
  prove every row in saved { found.has(row) }
  proof same_members_sorted(found, saved, (a, b) => a.0 < b.0)
  found.map(((key, review)) => Rating { age: key.1, score: review.score })
}

// Whether the first of these repairs stands as the second's replacement.
pub spec fn State.is_replacement(self, id: Str, failed_id: Str) -> Bool {
  @repairs.row(id) is some(repair) and repair.strike is none and repair.replaces == failed_id
}

// State.invariants keeps this true.
pub spec fn State.is_valid(self) -> Bool {
  every id: Text {
    if @repairs.row(id) is some(repair)
        and repair.strike is none
        and repair.replaces is some(failed_id) {
      @repairs.row(failed_id)?.ending?.cause == :failed
    }
  }
}

pub proof fn new_state_is_valid() { claim State {}.is_valid() }

// The id of the repair that stands as this one's replacement.
pub fn State.replacement_of(self, repair_id: Str) -> Text? {
  claim if result is some(id) { @is_replacement(id, repair_id) }
  claim every id: Text {
    if @is_replacement(id, repair_id) { result is not none }
  }

  @repairs.find(it => it.replaces, repair_id)?.0
}

// The first day on which this repair's replacement can have been finished.
pub fn State.replaceable_from(self, repair_id: Str) -> Date? {
  claim (result is none) == (@repairs.row(repair_id) is none)
  claim if result is some(day) and @repairs.row(repair_id) is some(repair) {
    finished_on = repair.details.work.finished_on
    finished_on <= day
      and (every key: ReviewKey {
        if key.0 == repair_id and @reviews.row(key) is some(review) { review.made_on <= day }
      })
      and (day == finished_on
        or any key: ReviewKey { key.0 == repair_id and @reviews.row(key)?.made_on == day })
  }

  var latest: Date = (try @repairs.get(repair_id)).details.work.finished_on
  for (_, review) in @reviews.all().under(repair_id).to_list() {
    if review.made_on > latest { latest = review.made_on }
  }

  latest
}

// ## The store

pub const database = saved_state.Database<State>.new()

// Users sign in with an email address that they've shown is theirs. Their session is in a cookie.
pub const store_options: saved_state.Options = saved_state.Options {
  members: members.Options {
    token_transport: :cookie,
    names: :confirmed_emails,
    top_role: Role.office.rank,  // so that someone who leaves the office can be removed by another
  },
}

pub State is saved_state.Stored {
  keeps_members = true
  keeps_jobs = true
  keeps_files = true
  staff_role = Role.office.rank  // An export that takes `Staff` is for the office alone.

  // This runs after every change, whichever mutation or job made it. If a rule is broken, nothing
  // is saved. Each `proved require` has the prover show that no mutation can break one.
  fn rules(before: State, after: State, edit tx: Tx) {
    // A new table won't compile until it's listed here, as a reminder to give it rules.
    State { names: _, workshops: _, heads: _, repairs, reviews, replies, withdrawals: _ } = after

    // This rule is about repairs, reviews and replies alike. Unless one `proved require` stays
    // here, the prover can't pass those in the functions below on to each mutation.
    stays_struck = repairs.all_changes(
      before.repairs,
      (_, old_repair, _) => old_repair?.strike is none,
    )
      and reviews.all_changes(before.reviews, ((id, _, _), _, _) => repairs.get(id)?.strike is none)
      and replies.all_changes(before.replies, ((id, _, _), _, _) => repairs.get(id)?.strike is none)
    kept_struck = tx.keeps_rule("a struck-out repair never changes", stays_struck)
    proved require kept_struck

    register_rules(before, after, edit tx)
    fixed_repair_rules(before, after, edit tx)
    repair_history_rules(before, after, edit tx)
    replacement_rules(before, after, edit tx)
    review_rules(before, after, edit tx)
    reply_rules(before, after, edit tx)
  }

  // These are true of all the rows, so a new release also tests them on the rows that it finds.
  fn invariants(before: State, after: State, edit checks: Checks) {
    register_invariants(before, after, edit checks)
    replacement_invariants(before, after, edit checks)
    review_invariants(before, after, edit checks)
    reply_invariants(before, after, edit checks)

    proved require if before.is_valid() and checks.have_passed() { after.is_valid() }
  }
}

// ## People and the register

fn register_rules(before: State, after: State, edit tx: Tx) {
  State { names, workshops, heads, repairs, .. } = after
  is_office = tx.role >= Role.office.rank

  only_own_name = names.all_changes(before.names, (id, _, _) => id == tx.user_id)
  kept_names =
    tx.keeps_rule("only the office can set someone else's name", only_own_name or is_office)
  proved require kept_names

  only_office = workshops.all_changes(before.workshops, (_, _, _) => is_office)
    and heads.all_changes(before.heads, (_, _, _) => is_office)
    and repairs.all_changes(before.repairs, (_, _, _) => is_office)
  kept_register = tx.keeps_rule("only the office keeps the register", only_office)
  proved require kept_register

  // The prover doesn't follow the library's accounts, so this one is only checked as it runs.
  roles_fit = heads.all_changes(before.heads, (id, _, head) => {
    head is none or tx.members.get(id)?.role == Role.head.rank
  })
    and tx.members.new_roles().all(given => given.role == Role.head.rank or not heads.has(given.id))
  tx.guard_rule("whoever heads a workshop has the role of head", roles_fit)
}

fn register_invariants(before: State, after: State, edit checks: Checks) {
  State { workshops, heads, repairs, .. } = after

  has_workshop = repairs.all_new_values(
    before.repairs,
    repair => repair.details.work.workshop_id,
    id => workshops.has(id),
  )
    and workshops.all_changes(before.workshops, (id, _, workshop) => {
      workshop is not none or repairs.count_by(it => it.workshop, id) == 0
    })

  kept_workshops = checks.keeps_rule("a repair's workshop is in the register", has_workshop)
  proved require kept_workshops

  heads_a_workshop = heads.all_new_values(
    before.heads,
    head => head.workshop_id,
    id => workshops.has(id),
  )
    and workshops.all_changes(before.workshops, (id, _, workshop) => {
      workshop is not none or heads.count_by(it => it.workshop, id) == 0
    })

  kept_headed = checks.keeps_rule("a head's workshop is in the register", heads_a_workshop)
  proved require kept_headed
}

// ## Repairs

// When a repair is fixed, so that it keeps its Work and can't be deleted.
fn fixed_repair_rules(before: State, after: State, edit tx: Tx) {
  State { repairs, .. } = after
  today = calendar.today(tx.now)

  rated_facts_stay = repairs.all_changes(before.repairs, (id, old_repair, new_repair) => {
    old_repair is none
      or old_repair?.details.work == new_repair?.details.work
      or not (before.was_ever_rated(id) or after.was_ever_rated(id))
  })

  kept_rated_facts =
    tx.keeps_rule("a rated repair keeps the facts that it was rated on", rated_facts_stay)
  proved require kept_rated_facts

  // `misses_stay` in src/records.stet rests on this, and shows that no edit can then hide a miss.
  closed_facts_stay = repairs.all_changes(before.repairs, (_, old_repair, new_repair) => {
    saved = old_repair else return true
    new_repair?.details.work == saved.details.work or not saved.has_closed_visit(today)
  })

  kept_closed_facts =
    tx.keeps_rule("a repair keeps its facts once a visit has closed", closed_facts_stay)
  proved require kept_closed_facts

  failed_facts_stay = repairs.all_changes(before.repairs, (_, old_repair, new_repair) => {
    old_repair?.ending?.cause != :failed or new_repair?.details.work == old_repair?.details.work
  })

  kept_failed_facts = tx.keeps_rule("a failed repair keeps its facts", failed_facts_stay)
  proved require kept_failed_facts
}

// The days and names on a repair's record are true.
fn repair_history_rules(before: State, after: State, edit tx: Tx) {
  State { repairs, .. } = after
  today = calendar.today(tx.now)

  // Either day, if it could be chosen, would turn a missed visit into one that wasn't.
  has_true_days = repairs.all_changes(before.repairs, (_, old_repair, new_repair) => {
    repair = new_repair else return true
    repair.recorded_on == (old_repair?.recorded_on else today)
      and ((repair.ending?.day == old_repair?.ending?.day
          and repair.ending?.reason == old_repair?.ending?.reason)
        or (repair.ending?.day else today) == today)
  })

  kept_days =
    tx.keeps_rule("a repair is recorded, and its visits are ended, as of that day", has_true_days)
  proved require kept_days

  was_finished = repairs.all_changes(before.repairs, (_, old_repair, new_repair) => {
    repair = new_repair else return true
    finished_on = repair.details.work.finished_on
    finished_on <= repair.recorded_on or finished_on == old_repair?.details.work.finished_on
  })

  kept_finished = tx.keeps_rule("a finish date isn't put after the day of recording", was_finished)
  proved require kept_finished

  is_signed = repairs.all_changes(before.repairs, (_, _, new_repair) => {
    strike = new_repair?.strike else return true
    strike.day == today and strike.by_id == tx.user_id
  })

  kept_signed = tx.keeps_rule("a repair is struck out in one's own name, as of that day", is_signed)
  proved require kept_signed

  notes_stay = repairs.all_changes(before.repairs, (_, old_repair, new_repair) => {
    watches = new_repair?.watches else return true
    earlier = old_repair?.watches else []
    watches == earlier
      or (watches.last() is some(added)
        and added.day == today
        and added.by_id == tx.user_id
        and watches[..watches.size - 1] == earlier)
  })

  kept_notes = tx.keeps_rule("a note is only added, in one's own name, as of that day", notes_stay)
  proved require kept_notes
}

// ## Replacements

fn replacement_rules(before: State, after: State, edit tx: Tx) {
  State { repairs, .. } = after

  links_stay = repairs.all_changes(before.repairs, (_, old_repair, new_repair) => {
    repair = new_repair else return true
    if old_repair is some(saved) { return repair.replaces == saved.replaces }
    failed_id = repair.replaces else return true
    before.repairs.get(failed_id) is some(failed) and failed.strike is none
  })

  kept_links = tx.keeps_rule(
    "only a new repair becomes a replacement, and not of a struck-out one",
    links_stay,
  )
  proved require kept_links

  came_after = repairs.all_changes(before.repairs, (_, old_repair, new_repair) => {
    repair = new_repair else return true
    failed_id = repair.replaces else return true
    finished_on = repair.details.work.finished_on
    finished_on == old_repair?.details.work.finished_on
      or (before.replaceable_from(failed_id) is some(first_day) and first_day <= finished_on)
  })

  kept_order =
    tx.keeps_rule("a replacement isn't dated before the work that it replaces", came_after)
  proved require kept_order
}

fn replacement_invariants(before: State, after: State, edit checks: Checks) {
  State { repairs, .. } = after

  // Its visits have then been ended, so it can't be rated.
  stands_failed = repairs.all_new_values(
    before.repairs,
    repair => repair.stands_in_for(),
    replaced => replaced is none
      or (replaced is some(id) and repairs.get(id)?.ending?.cause == :failed),
  )
    and repairs.all_changes(before.repairs, (id, old_repair, new_repair) => {
      old_repair?.ending?.cause != :failed
        or new_repair?.ending?.cause == :failed
        or after.replacement_of(id) is none
    })

  kept_failed = checks.keeps_rule("a repair that has a replacement stands as failed", stands_failed)
  proved require kept_failed
}

// ## Reviews

fn review_rules(before: State, after: State, edit tx: Tx) {
  State { repairs, reviews, withdrawals, .. } = after
  today = calendar.today(tx.now)

  only_author = reviews.all_changes(before.reviews, ((_, _, architect_id), _, _) => {
    architect_id == tx.user_id and tx.role == Role.architect.rank
  })

  kept_authors = tx.keeps_rule("only an architect writes a review, in their own name", only_author)
  proved require kept_authors

  in_time = reviews.all_changes(before.reviews, ((repair_id, age, _), _, review) => {
    repairs.get(repair_id) is some(repair)
      and repair.ending is none
      and repair.age_on(today) == age
      and (review?.made_on else today) == today
  })

  kept_in_time = tx.keeps_rule("a review is only written while its visit is open", in_time)
  proved require kept_in_time

  is_unanswered = reviews.all_changes(before.reviews, (key, old_review, _) => {
    old_review is none or not before.replies.has(key)
  })

  kept_answered = tx.keeps_rule("a review that has been answered is final", is_unanswered)
  proved require kept_answered

  // Otherwise one change could free a repair, and the next alter it.
  stays_rated = reviews.all_changes(before.reviews, ((id, _, _), _, _) => after.was_ever_rated(id))
    and withdrawals.all_changes(before.withdrawals, (id, _, _) => after.was_ever_rated(id))
  kept_rated = tx.keeps_rule("a repair that has been rated always counts as such", stays_rated)
  proved require kept_rated

  was_reviewed = withdrawals.all_changes(before.withdrawals, (id, _, _) => before.has_reviews(id))
  kept_withdrawals =
    tx.keeps_rule("only a repair that had a review has one withdrawn", was_reviewed)
  proved require kept_withdrawals
}

fn review_invariants(before: State, after: State, edit checks: Checks) {
  State { repairs, reviews, .. } = after

  // The rules keep a repair's commissioner and date from changing under these two.
  is_impartial = reviews.all_changes(before.reviews, ((repair_id, _, architect_id), _, review) => {
    review is none
      or (repairs.get(repair_id) is some(repair)
        and repair.details.work.commissioner_id != architect_id)
  })

  kept_impartial = checks.keeps_rule("nobody rates a repair that they commissioned", is_impartial)
  proved require kept_impartial

  has_true_age = reviews.all_changes(before.reviews, ((repair_id, age, _), _, new_review) => {
    review = new_review else return true
    repairs.get(repair_id)?.age_on(review.made_on) == age
  })

  kept_ages = checks.keeps_rule("a review counts for the age at which it was made", has_true_age)
  proved require kept_ages

  // This doesn't use max_photos, so that a slip there would be noticed. An edit only has to keep
  // it true, and at a start there are no old rows to excuse one.
  has_few_photos = reviews.all_changes(before.reviews, (_, old_review, review) => {
    (review?.photos.size else 0) <= max(4, old_review?.photos.size else 0)
  })

  kept_photos = checks.keeps_rule("a review has at most four photographs", has_few_photos)
  proved require kept_photos

  // access.open goes by where words and photographs are filed. An edit keeps a review's older
  // photographs, so it only has to keep this true. At a start there are no old rows to excuse
  // one.
  is_review_filed = reviews.all_changes(
    before.reviews,
    ((repair_id, _, _), old_review, new_review) => {
      review = new_review else return true
      workshop_id = repairs.get(repair_id)?.details.work.workshop_id else return false
      review.is_filed_under(workshop_id) or old_review?.is_filed_under(workshop_id) == false
    },
  )

  kept_reviews_filed =
    checks.keeps_rule("a review is filed under its repair's workshop", is_review_filed)
  proved require kept_reviews_filed
}

// ## Replies

fn reply_rules(before: State, after: State, edit tx: Tx) {
  State { repairs, reviews, replies, .. } = after
  today = calendar.today(tx.now)

  only_head = replies.all_changes(before.replies, ((repair_id, _, _), _, reply) => {
    reply?.head_id == tx.user_id
      and tx.role == Role.head.rank
      and repairs.get(repair_id) is some(repair)
      and before.workshop_headed_by(tx.user_id) == repair.details.work.workshop_id
  })

  kept_heads = tx.keeps_rule("only a workshop's head replies for it, in their own name", only_head)
  proved require kept_heads

  has_waited = replies.all_changes(before.replies, (key, old_reply, _) => {
    review = reviews.get(key) else return true  // `reply_invariants` refuses this.
    old_reply is not none or review.made_on < today
  })

  kept_waiting = tx.keeps_rule("a review is first answered on a later day than its own", has_waited)
  proved require kept_waiting
}

fn reply_invariants(before: State, after: State, edit checks: Checks) {
  State { repairs, reviews, replies, .. } = after

  has_review = replies.all_changes(
    before.replies,
    (key, _, reply) => reply is none or reviews.has(key),
  )
    and reviews.all_changes(
      before.reviews,
      (key, _, review) => review is not none or not replies.has(key),
    )
  kept_reviews = checks.keeps_rule("a reply has a review", has_review)
  proved require kept_reviews

  is_reply_filed = replies.all_changes(before.replies, ((repair_id, _, _), _, new_reply) => {
    reply = new_reply else return true
    repairs.get(repair_id)?.details.work.workshop_id == reply.words.owner
  })

  kept_replies_filed =
    checks.keeps_rule("a reply is filed under its repair's workshop", is_reply_filed)
  proved require kept_replies_filed
}
