// Plays generated histories on the server and on a plain model, and compares what each then shows.
// The model is written from NOTES.md, and calls none of the app's calendar or ranking.
import calls { Seen }
import server/scenarios { TestClient }
import ../share/causes { Cause }
import ../share/crafts { Craft }
import ../share/scores { Score }
import ../share/ages
import ./attention { Concern }
import ./cast { Cast, add_workshop, as_typed, details_of, rate, reviews_of, to_replace }
import ./main { play }
import ./quarters { Renamed }
import ./rankings
import ./repairs
import ./replacements
import ./replies
import ./retiring
import ./reviews { ReviewEntry }
import ./to_do
import ./workshops

// `new_until` is a repair's last day as new work, and `first_year` that of its first visit after.
table Job | craft: Craft | finished: Str | new_until: Str | first_year: Int {
  door    | :tile        | "2027-01-31"  | "2027-03-02"   | 2027
  step    | :tile        | "2027-02-01"  | "2027-03-03"   | 2028
  beam    | :timber      | "2027-01-30"  | "2027-03-01"   | 2027
  pool    | :tile        | "2026-06-10"  | "2026-07-10"   | 2027
}

const recorded_on: Text = "2027-03-01"

fn Job.workshop(self) -> Text {
  if self == :pool { "Bennani" } else { "Tazi" }
}

fn Job.days_at(self, age: Int) -> (Text, Text) {
  year = @first_year + age - 1
  if age == 0 { (@finished, @new_until) } else { ("{year}-05-01", "{year}-10-31") }
}

// Each is at the edge of a visit, or of the 30 days for which a head's reviews are counted.
const days: List<Text> = [
  "2027-03-02", "2027-03-03", "2027-05-01", "2027-05-31", "2027-06-01", "2027-10-31", "2027-11-01",
  "2028-05-01",
]

table Architect | label: Str {
  salma         | "Salma"
  omar          | "Omar"
}

// Repairs are recorded in the first, and workshops in the second.
table Quarter | spelling: Str {
  seghira     | "Talaa Seghira"
  kebira      | "Talaa Kebira"
  lower_case  | "talaa seghira"
}

type Action = rate(Architect, Job, Score) | withdraw(u8) | reply(u8) | end_or_resume(Job, Cause)

type FollowUp = end_as_failed(Job) | correct_cause(Job, Cause) | watch(u8) | replace_or_free(Job)

// Ratings are drawn apart from the other actions as well, so that every history has plenty.
data DayPlan {
  ratings: [(Architect, Job, Score); 2],
  actions: [Action; 2],
  follow_up: FollowUp?,
  renaming: (Quarter, Quarter),
}

data Note { by: Architect, job: Job, age: Int, score: Int, day: Text, is_answered: Bool = false }

data Model {
  today: Text = "",
  notes: List<Note> = [],
  ever_rated: Set<Job> = Set(),
  ended_on: Map<Job, Text> = Map(),
  struck_on: Map<Job, Text> = Map(),
  failed: Set<Job> = Set(),
  watched: Map<Job, (Int, Int)> = Map(),  // the age and the score
  replacement_ids: Map<Job, Text> = Map(),
  quarters: Map<Text, Quarter> = Map(),  // by the repair's id, for replacements too
  struck_ids: Set<Text> = Set(),
  workshops_quarter: Quarter = :kebira,
}

fn Model.open_age(self, job: Job) -> Int? {
  if @ended_on.has(job) or @struck_on.has(job) { return none }
  [0, 1, 2].find_where(age => job.days_at(age).0 <= @today <= job.days_at(age).1)
}

fn Model.scores(self, job: Job, age: Int) -> List<Int> {
  @notes.filter(note => note.job == job and note.age == age).map(note => note.score)
}

fn Model.is_due(self, job: Job) -> Bool {
  @open_age(job) is some(age) and @scores(job, age).is_empty()
}

fn Model.missed(self, job: Job) -> List<Int> {
  last_day = @ended_on.get(job) else @struck_on.get(job) else @today
  [0, 1, 2].filter(
    age => recorded_on <= job.days_at(age).1 < last_day and @scores(job, age).is_empty()
  )
}

fn Model.is_lost(self, job: Job, age: Int) -> Bool {
  if not @failed.has(job) or @struck_on.has(job) { return false }
  (opens, closes) = job.days_at(age)
  opens <= @today
    and @scores(job, age).is_empty()
    and not (closes < (@ended_on.get(job) else never))
}

// The review for which a repair needs attention, if it does.
fn Model.bad_note(self, job: Job) -> Note? {
  if @ended_on.has(job) or @struck_on.has(job) { return none }
  age = try [2, 1, 0].first_where(it => not @scores(job, it).is_empty())
  bad = @notes.filter(it => it.job == job and it.age == age and it.score is 1 | 2)
  note = try bad.sorted_by(it => (it.score, it.day[..])).first()
  (watched_age, watched_score) = @watched.get(job) else return note
  is_back = (age == watched_age and note.score < watched_score) or age > watched_age
  if is_back { note } else { none }
}

fn Model.needing_attention(self) -> List<Note> {
  Job.all.filter_map(job => @bad_note(job)).sorted_by(it => (it.score, it.day[..]))
}

fn Model.is_fixed(self, job: Job) -> Bool {
  @failed.has(job)
    or @ever_rated.has(job)
    or [0, 1, 2].any(age => recorded_on <= job.days_at(age).1 < @today)
}

// In hundredths. With two architects and two repairs at most, nothing needs rounding.
fn Model.average(self, jobs: [Job], age: Int) -> Int? {
  rated = jobs.map(job => @scores(job, age)).filter(given => not given.is_empty())
  if rated.is_empty() { return none }
  rated.sum(given => given.sum() * 100 / given.size) / rated.size
}

test "the server agrees with a plain model, through two rainy seasons" (
  plans: [DayPlan; 8],
  strikes: [(u8, Job)?; 2],
) with scenarios {
  set_time_limit(2m)
  play(() => {
    var cast = Cast(), model = Model {}
    bennani = add_workshop(cast.office, "Bennani")
    alami = add_workshop(cast.office, "Alami")
    ids = Job.all.map(job => {
      by = if job.workshop() == "Tazi" { cast.tazi } else { bennani }
      cast.record(job.name, by: by, craft: job.craft, finished_on: job.finished)
    })

    for id in ids { model.quarters[id] = :seghira }
    for i, plan in plans {
      cast.skip_to(days[i])
      model.today = days[i]
      for (by, job, score) in plan.ratings { act(cast, ids, edit model, :rate(by, job, score)) }
      for action in plan.actions { act(cast, ids, edit model, action) }
      if plan.follow_up is some(step) { follow_up(cast, ids, edit model, step, alami) }

      // These are drawn apart, and few, so that most repairs go on counting.
      for (day, job) in strikes.filter_map(it => it) {
        if day % days.size == i { strike_out(cast, ids, edit model, job) }
      }

      // This comes last, and the model's scores, visits and notes take no notice of it.
      rename_quarter(cast, edit model, plan.renaming.0, plan.renaming.1)
      compare_visits(cast, ids, model)
      compare_leagues(cast, model)
      compare_attention(cast, ids, model)
    }
  })
}

// Takes the action in both, and expects the server to refuse just what the model does.
fn act(cast: Cast, ids: [Text], edit model: Model, action: Action) {
  architects = [cast.salma, cast.omar]
  match action {
    :rate(by, job, score) => for age in 0..=2 {
      is_first = not model.notes.any(it => it.by == by and it.job == job and it.age == age)
      is_allowed = is_first and model.open_age(job) == age
      expect (rate(architects[Int(by)], ids[Int(job)], age, score) fails _) != is_allowed
      if is_allowed {
        model.notes.push(Note { by, job, age, score, day: model.today })
        model.ever_rated.add(job)
      }
    }
    :withdraw(choice) => if not model.notes.is_empty() {
      at = choice % model.notes.size
      note = model.notes[at]
      is_allowed = not note.is_answered and model.open_age(note.job) == note.age
      reply = architects[Int(note.by)].post_call(Server.reviews.withdraw(seen(cast, ids, note)))
      expect reply.status() == if is_allowed { 200 } else { 403 }
      if is_allowed { model.notes.remove(at) }
    }
    :reply(choice) => if not model.notes.is_empty() {
      edit note = model.notes[choice % model.notes.size]
      reply = cast.driss.post_call(Server.replies.add(seen(cast, ids, note), "Noted."))
      expected = if note.job.workshop() != "Tazi" {
        404
      } else if model.struck_on.has(note.job) {
        403
      } else if note.is_answered or note.day == model.today {
        400
      } else {
        200
      }

      expect reply.status() == expected
      if expected == 200 { note.is_answered = true }
    }
    :end_or_resume(job, cause) => {
      entry = cast.seen(ids[Int(job)])
      if model.struck_on.has(job) or model.replacement_ids.has(job) {
        expect cast.office.post_call(Server.retiring.retire(entry, "Replaced", cause)).status()
          == 400
        expect cast.office.post_call(Server.retiring.resume(entry)).status() == 400
      } else if model.ended_on.swap_remove(job) is none {
        cast.office.send(Server.retiring.retire(entry, "Replaced", cause))
        model.ended_on[job] = model.today
        if cause == :failed { model.failed.add(job) }
      } else {
        cast.office.send(Server.retiring.resume(entry))
        _ = model.failed.swap_remove(job)
      }
    }
  }
}

fn follow_up(cast: Cast, ids: [Text], edit model: Model, step: FollowUp, alami: Str) {
  match step {
    :end_as_failed(job) => if not model.ended_on.has(job) {
      act(cast, ids, edit model, :end_or_resume(job, :failed))
    }
    :correct_cause(job, cause) => {
      is_allowed = model.ended_on.has(job)
        and not model.struck_on.has(job)
        and not model.replacement_ids.has(job)
      reply = cast.office.post_call(Server.retiring.correct_cause(cast.seen(ids[Int(job)]), cause))
      expect reply.status() == if is_allowed { 200 } else { 400 }
      if not is_allowed { return }
      if cause == :failed { model.failed.add(job) } else { _ = model.failed.swap_remove(job) }
    }
    :watch(choice) => {
      notes = model.needing_attention()
      if notes.is_empty() { return }
      at = choice % notes.size
      cast.office.send(Server.attention.watch(Seen.of(concerns(cast.office)[at]), "It may settle."))
      model.watched[notes[at].job] = (notes[at].age, notes[at].score)
    }
    :replace_or_free(job) => if model.replacement_ids.swap_remove(job) is some(id) {
      cast.office.send(Server.repairs.strike_out(cast.seen(id), "Wrong"))
      model.struck_ids.add(id)
    } else {
      replace_job(cast, ids, edit model, job, alami)
    }
  }
}

// The replacement is Alami's, and is ended at once, so that it's in nothing else that's compared.
fn replace_job(cast: Cast, ids: [Text], edit model: Model, job: Job, alami: Str) {
  details = details_of("Redone", alami, cast.karim_id, finished_on: model.today)
  adding = Server.replacements.add(to_replace(cast.seen(ids[Int(job)])), as_typed(details))
  if not model.failed.has(job) or model.struck_on.has(job) {
    expect cast.office.post_call(adding).status() == 400
    return
  }

  id = cast.office.send(adding)
  cast.office.send(Server.retiring.retire(cast.seen(id), "Covered up", :other))
  model.replacement_ids[job] = id
  model.quarters[id] = :seghira
}

fn rename_quarter(cast: Cast, edit model: Model, chosen: Quarter, typed: Quarter) {
  var expected = Renamed { repairs: 0, workshops: 0, struck_out: 0 }
  var moved = List<Text>()
  for id, quarter in model.quarters {
    if quarter != chosen { continue }
    if model.struck_ids.has(id) { expected.struck_out += 1 } else { moved.push(id) }
  }

  expected.repairs = moved.size
  if model.workshops_quarter == chosen { expected.workshops = 3 }
  renaming = Server.quarters.rename(chosen.spelling, typed.spelling, true)
  if chosen == typed or expected.repairs + expected.workshops == 0 {
    expect cast.office.post_call(renaming).status() == 400
  } else {
    expect cast.office.send(renaming) == expected
    for id in moved { model.quarters[id] = typed }
    if model.workshops_quarter == chosen { model.workshops_quarter = typed }
  }

  for listed in cast.office.send(Server.repairs.list()) {
    expect listed.entry.details.quarter == model.quarters.get(listed.entry.id)?.spelling
  }

  for listed in cast.office.send(Server.workshops.list()) {
    expect listed.profile.quarter == model.workshops_quarter.spelling
  }
}

fn concerns(reader: TestClient) -> List<Concern> { reader.send(Server.attention.list()) }

fn compare_attention(cast: Cast, ids: [Text], model: Model) {
  notes = model.needing_attention()
  expect concerns(cast.salma)
      .map(it => "{it.entry.id} {it.worst.age} {it.worst.score} {it.worst.made_on}")
    == notes.map(it => "{ids[Int(it.job)]} {it.age} {it.score} {it.day}")
  expect concerns(cast.driss) == concerns(cast.office).filter(it => it.workshop == "Tazi")
}

fn strike_out(cast: Cast, ids: [Text], edit model: Model, job: Job) {
  reply = cast.office.post_call(Server.repairs.strike_out(cast.seen(ids[Int(job)]), "Wrong"))
  expect reply.status() == if model.struck_on.has(job) { 400 } else { 200 }
  _ = model.struck_on.get_or_insert(job, model.today)
  model.struck_ids.add(ids[Int(job)])
}

fn seen(cast: Cast, ids: [Text], note: Note) -> Seen<ReviewEntry> {
  found = reviews_of(cast.office, ids[Int(note.job)])
    .filter(it => it.architect == note.by.label and it.entry.id.age == note.age)
  expect found.size == 1
  Seen.of(found[0].entry)
}

fn compare_visits(cast: Cast, ids: [Text], model: Model) {
  listed = cast.office.send(Server.repairs.list()).filter(it => it.workshop != "Alami")
  expect listed.map(it => it.entry.id) == ids
  for job in Job.all {
    schedule = listed[Int(job)].schedule
    expect schedule.filter(it => it.outcome == :missed).map(it => Int(it.age)) == model.missed(job)
    expect schedule.filter(it => it.outcome == :lost).map(it => Int(it.age))
      == [0, 1, 2].filter(age => model.is_lost(job, age))
    expect schedule.any(it => it.outcome == :due) == model.is_due(job)
    expect listed[Int(job)].is_fixed == model.is_fixed(job)
  }

  waiting = model.notes.count(note => {
    is_recent = 1 <= ages.date(model.today).day_number() - ages.date(note.day).day_number() <= 30
    is_recent
      and note.job.workshop() == "Tazi"
      and not note.is_answered
      and not model.struck_on.has(note.job)
  })

  counts =
    [cast.salma, cast.karim, cast.driss, cast.office].map(it => it.send(Server.to_do.counts()))
  expect counts.map(it => it.visits) == [Job.all.count(job => model.is_due(job)), 0, 0, 0]
  expect counts.map(it => it.replies) == [0, 0, waiting, 0]
  expect counts.map(it => it.attention) == [0, 0, 0, model.needing_attention().size]
}

fn compare_leagues(cast: Cast, model: Model) {
  for league in cast.driss.send(Server.rankings.leagues()) {
    for name in ["Tazi", "Bennani"] {
      jobs = Job.all
        .filter(job => job.craft == league.craft and job.workshop() == name)
        .filter(job => not model.struck_on.has(job))
      found = league.contenders.filter(it => it.name == name)
      expect found.size == min(1, jobs.size)
      contender = found.first() else continue
      expect contender.missed.map(age => Int(age))
        == jobs.flat_map(job => model.missed(job)).sorted()
      for age in 0..=2 {
        shown = league.placing_of(contender.id, age).map(it => Int(it.standing.average))
        expect shown == model.average(jobs, age)
        tally = league.tally_of(contender, age)
        expect tally.lost == jobs.count(job => model.is_lost(job, age))
        expect tally.rated == jobs.count(job => not model.scores(job, age).is_empty())
        expect tally.due == jobs.count(job => model.is_due(job) and model.open_age(job) == age)
      }
    }
  }
}
