// The rows that the server saves. A form shows the message that follows each `where`.
import time { Date }
import unicode
import server/backend_uploads { SavedFile }
import server/private_rows { Private }
import server/store
import ../share/ages { Age }
import ../share/repair_details { Details, Ending }
import ../share/scores { Score }
import ../share/texts { Name, Notes }
import ../share/visits { Rating, Visit }

pub type UserName = Text
  where not it.is_blank() and it.char_count() <= 100, "Enter a name of up to 100 characters."

// ## Workshops

pub data Profile { name: Name, quarter: Name, notes: Notes = "" }
pub data Workshop { profile: Profile }

// A ranking shows workshops by name, so no two may share one.
pub data WorkshopIndexes { name: store.Index<Text> }

pub WorkshopIndexes is store.Indexes<Text, Workshop> {
  fn add_keys(edit self, _id: Text, workshop: Workshop) {
    @name.add_unique(unicode.name_key(workshop.profile.name))
  }
}

// That someone heads a workshop. A workshop may have several heads, such as a father and a son.
pub data Head { workshop_id: Text }

pub data HeadIndexes { workshop: store.Index<Text> }

pub HeadIndexes is store.Indexes<Text, Head> {
  fn add_keys(edit self, _user_id: Text, head: Head) { @workshop.add(head.workshop_id) }
}

// ## Repairs

// That the office has found a repair's record to be wrong. It stays on show, and counts for
// nothing.
pub data Strike { day: Date, reason: Remarks, by_id: Text }

// That the office chose to keep watching a repair, whose lowest score at `age` was then `score`.
pub data Watch { day: Date, note: Remarks, by_id: Text, age: Age, score: Score }

pub data Repair {
  details: Details,
  recorded_on: Date,
  ending: Ending? = none,
  strike: Strike? = none,
  watches: List<Watch> = [],  // from the oldest
  replaces: Text? = none,     // the id of the failed repair that it was recorded as replacing
}

pub Repair is store.Row {
  version = 2
  ending as "retirement"

  fn upgrade(take old: RepairV1) -> Repair {
    recorded_on = old.details.work.finished_on
    Repair { details: old.details, recorded_on, ending: old.ending }
  }
}

// A repair from before the day of recording was kept. It counts as recorded on its finish date.
data RepairV1 { details: Details, ending: Ending? = none }

pub RepairV1 is store.Row { ending as "retirement" }

pub fn Repair.age_on(self, day: Date) -> Age? { ages.age_on(@details.work.finished_on, day) }

pub fn Repair.has_failed(self) -> Bool { @ending?.cause == :failed }

// The id of the repair that it stands as replacing. Striking it out frees that one.
pub fn Repair.stands_in_for(self) -> Text? {
  if @strike is none { @replaces } else { none }
}

// The day from which it loses its visits. A struck-out repair loses none.
pub fn Repair.lost_since(self) -> Date? {
  claim result == (if @ending?.cause == :failed and @strike is none { @ending?.day } else { none })

  if @has_failed() and @strike is none { @ending?.day } else { none }
}

// Time stops for a repair on the day that its visits are ended, or else that it's struck out.
pub fn Repair.stopped_on(self) -> Date? {
  if @ending is some(ended) { ended.day } else { @strike?.day }
}

// Whether a visit has closed on or after the day that it was recorded, even if its visits had been
// ended. From then on, a change to its facts could hide a miss.
pub fn Repair.has_closed_visit(self, today: Date) -> Bool {
  claim result == (any day: Date {
    @recorded_on <= day < today and @age_on(day) is not none and @age_on(day) != @age_on(today)
  })

  if_unrated = visits.schedule(@details.work.finished_on, @recorded_on, [], today)
  prove every day: Date {
    if @recorded_on <= day < today and @age_on(day) is some(age) and @age_on(today) != age {
      age < if_unrated.size and if_unrated[age].outcome == :missed
    }
  }

  if_unrated.any(visit => visit.outcome == :missed)
}

pub fn Repair.schedule(self, ratings: [Rating], today: Date) -> List<Visit> {
  spec finished = @details.work.finished_on

  // Each age has one outcome, so it's at most one of rated, missed and lost.
  claim result.all_distinct(visit => visit.age)

  // A loss takes the place of no visit that was made or missed.
  claim every visit in @visits_while_standing(ratings, today) { result.has(visit) }
  claim every visit in result {
    if visit.outcome == :lost {
      @lost_since() is some(failed_on)
        and visits.is_true_loss(visit, finished, failed_on, ratings, today)
    } else {
      @visits_while_standing(ratings, today).has(visit)
    }
  }

  // Once it has failed, each visit that could have been made since is lost, unless it was made.
  claim every day: Date {
    if @lost_since() is some(failed_on)
        and failed_on <= day <= today
        and @age_on(day) is some(age)
        and not ratings.any(it => it.age == age) {
      any visit in result { visit.age == age and visit.outcome == :lost }
    }
  }

  standing = @visits_while_standing(ratings, today)
  failed_on = @lost_since() else return standing
  standing + visits.losses(@details.work.finished_on, failed_on, ratings, today)
}

// Its schedule without its losses. This is the same whatever the cause of its ending.
pub fn Repair.visits_while_standing(self, ratings: [Rating], today: Date) -> List<Visit> {
  spec last_day = @ending?.day else @strike?.day else today
  claim every visit in result {
    visits.is_true_visit(visit, @details.work.finished_on, @recorded_on, ratings, last_day)
  }

  claim result.all_distinct(visit => visit.age)

  // Once its visits are ended or it's struck out, it's never due, and it misses no more visits.
  claim if @ending is not none or @strike is not none {
    every visit in result {
      visit.outcome is :rated(_)
        or (visit.outcome is :missed | :before_recorded and visit.window.closes < last_day)
    }
  }

  // Neither hides a visit that was made or missed.
  claim every visit in visits.schedule(@details.work.finished_on, @recorded_on, ratings, last_day) {
    if @stopped_on() is none or visit.outcome is not :due | :to_come { result.has(visit) }
  }

  // A visit that could have been made since it was recorded, and that closed unrated, is missed.
  claim every day: Date {
    if @recorded_on <= day < last_day
        and @age_on(day) is some(age)
        and @age_on(last_day) != age
        and not ratings.any(it => it.age == age) {
      any visit in result { visit.age == age and visit.outcome == :missed }
    }
  }

  whole =
    visits.schedule(@details.work.finished_on, @recorded_on, ratings, @stopped_on() else today)
  prove every day: Date {
    if @recorded_on <= day < last_day
        and @age_on(day) is some(age)
        and @age_on(last_day) != age
        and not ratings.any(it => it.age == age) {
      age < whole.size and whole[age].age == age and whole[age].outcome == :missed
    }
  }

  if @stopped_on() is none { return whole }
  whole.filter(visit => visit.outcome is not :due | :to_come)
}

// A repair that has missed a visit is fixed, and no edit that State.rules then allows hides the
// miss or lets the visit be rated.
pub proof fn misses_stay(
  before: Repair,
  after: Repair,
  ratings: [Rating],
  today: Date,
  visit: Visit,
) {
  require visit.outcome == :missed and before.schedule(ratings, today).has(visit)
  require before.strike is none and (before.ending?.day else today) <= today
  require if before.has_closed_visit(today) { after.details.work == before.details.work }
  require after.recorded_on == before.recorded_on
  require after.ending?.day == before.ending?.day or (after.ending?.day else today) == today
  require (after.strike?.day else today) == today
  claim before.has_closed_visit(today) and after.age_on(today) != visit.age
  claim if after.schedule(ratings, today) returns schedule {
    any later in schedule { later.age == visit.age and later.outcome == :missed }
  }

  prove before.age_on(visit.window.closes) == visit.age
  prove before.has_closed_visit(today)
  prove after.age_on(visit.window.closes) == visit.age
  prove after.age_on(after.stopped_on() else today) != visit.age
}

pub data RepairIndexes {
  workshop: store.Index<Text>,
  commissioner: store.Index<Text>,
  replaces: store.Index<Text>,
}

pub RepairIndexes is store.Indexes<Text, Repair> {
  fn add_keys(edit self, _id: Text, repair: Repair) {
    @workshop.add(repair.details.work.workshop_id)
    @commissioner.add(repair.details.work.commissioner_id)

    // A repair has one replacement at a time.
    if repair.stands_in_for() is some(failed_id) { @replaces.add_unique(failed_id) }
  }
}

// ## Reviews

pub type Remarks = Text
  where not it.is_blank() and it.char_count() <= 2_000,
    "Write a few words, in up to 2,000 characters."

// The repair's id, its age and the architect's id. So an architect has one review for each visit.
pub type ReviewKey = (Text, Age, Text)

pub data Photo { id: Text, file: Private<SavedFile> }

// The score goes into rankings that everyone sees. The rest belongs to the repair's workshop.
pub data Review { score: Score, made_on: Date, remarks: Private<Remarks>, photos: List<Photo> = [] }

pub fn Review.is_filed_under(self, workshop_id: Str) -> Bool {
  @remarks.owner == workshop_id and @photos.all(photo => photo.file.owner == workshop_id)
}

// A reply makes a review final, so its architect first has the rest of the day to finish it.
pub fn Review.replies_open_on(self) -> Date {
  claim result.day_number() == @made_on.day_number() + 1

  Date.from_day_number(@made_on.day_number() + 1)
}

// A reply has the key of the review that it answers.
pub data Reply { head_id: Text, made_on: Date, words: Private<Remarks> }
