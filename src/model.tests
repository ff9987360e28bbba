// Plays generated histories on the server and on a plain model, and compares what each then shows.
// The model is written from NOTES.md, and calls none of the app's calendar or ranking.
import calls { Seen }
import server/scenarios
import ../share/crafts { Craft }
import ../share/scores { Score }
import ./cast { Cast, rate, reviews_of }
import ./main { play }
import ./rankings
import ./repairs
import ./replies
import ./retiring
import ./reviews { Entry }
import ./to_do
import ./workshops { add_workshop }
import ../share/ages

// `new_until` is a repair's last day as new work, and `first_year` that of its first visit after.
table Job | craft: Craft | finished: Str | new_until: Str | first_year: Int {
  door    | :tile        | "2027-01-31"  | "2027-03-02"   | 2027
  step    | :tile        | "2027-02-01"  | "2027-03-03"   | 2028
  beam    | :timber      | "2027-01-30"  | "2027-03-01"   | 2027
  pool    | :tile        | "2026-06-10"  | "2026-07-10"   | 2027
}

const recorded_on: Text = "2027-03-01"

fn Job.workshop(self) -> Text {
  if self == :pool { "Bennani" } else { "Tazi" }
}

fn Job.days_at(self, age: Int) -> (Text, Text) {
  year = @first_year + age - 1
  if age == 0 { (@finished, @new_until) } else { ("{year}-05-01", "{year}-10-31") }
}

// Each is at the edge of a visit, or of the 30 days for which a head's reviews are counted.
const days: List<Text> = [
  "2027-03-02", "2027-03-03", "2027-05-01", "2027-05-31", "2027-06-01", "2027-10-31", "2027-11-01",
  "2028-05-01",
]

table Architect | label: Str {
  salma         | "Salma"
  omar          | "Omar"
}

type Action = rate(Architect, Job, Score) | withdraw(u8) | reply(u8) | end_or_resume(Job)

// Ratings are drawn apart from the other actions as well, so that every history has plenty.
data DayPlan { ratings: [(Architect, Job, Score); 2], actions: [Action; 2] }

data Note { by: Architect, job: Job, age: Int, score: Int, day: Text, is_answered: Bool = false }

data Model {
  today: Text = "",
  notes: List<Note> = [],
  ended_on: Map<Job, Text> = Map(),
  struck_on: Map<Job, Text> = Map(),
}

fn Model.open_age(self, job: Job) -> Int? {
  if @ended_on.has(job) or @struck_on.has(job) { return none }
  [0, 1, 2].find_where(age => job.days_at(age).0 <= @today <= job.days_at(age).1)
}

fn Model.scores(self, job: Job, age: Int) -> List<Int> {
  @notes.filter(note => note.job == job and note.age == age).map(note => note.score)
}

fn Model.is_due(self, job: Job) -> Bool {
  @open_age(job) is some(age) and @scores(job, age).is_empty()
}

fn Model.missed(self, job: Job) -> List<Int> {
  last_day = @ended_on.get(job) else @struck_on.get(job) else @today
  [0, 1, 2].filter(
    age => recorded_on <= job.days_at(age).1 < last_day and @scores(job, age).is_empty()
  )
}

fn Model.is_fixed(self, job: Job) -> Bool {
  @notes.any(note => note.job == job)
    or [0, 1, 2].any(age => recorded_on <= job.days_at(age).1 < @today)
}

// In hundredths. With two architects and two repairs at most, nothing needs rounding.
fn Model.average(self, jobs: [Job], age: Int) -> Int? {
  rated = jobs.map(job => @scores(job, age)).filter(given => not given.is_empty())
  if rated.is_empty() { return none }
  rated.sum(given => given.sum() * 100 / given.size) / rated.size
}

test "the server agrees with a plain model, through two rainy seasons" (
  plans: [DayPlan; 8],
  strikes: [(u8, Job)?; 2],
) with scenarios {
  set_time_limit(2m)
  play(() => {
    var cast = Cast(), model = Model {}
    bennani = add_workshop(cast.office, "Bennani")
    ids = Job.all.map(job => {
      by = if job.workshop() == "Tazi" { cast.tazi } else { bennani }
      cast.record(job.name, by: by, craft: job.craft, finished_on: job.finished)
    })

    for i, plan in plans {
      cast.skip_to(days[i])
      model.today = days[i]
      for (by, job, score) in plan.ratings { act(cast, ids, edit model, :rate(by, job, score)) }
      for action in plan.actions { act(cast, ids, edit model, action) }

      // These are drawn apart, and few, so that most repairs go on counting.
      for (day, job) in strikes.filter_map(it => it) {
        if day % days.size == i { strike_out(cast, ids, edit model, job) }
      }

      compare_visits(cast, ids, model)
      compare_leagues(cast, model)
    }
  })
}

// Takes the action in both, and expects the server to refuse just what the model does.
fn act(cast: Cast, ids: [Text], edit model: Model, action: Action) {
  architects = [cast.salma, cast.omar]
  match action {
    :rate(by, job, score) => for age in 0..=2 {
      is_first = not model.notes.any(it => it.by == by and it.job == job and it.age == age)
      is_allowed = is_first and model.open_age(job) == age
      expect (rate(architects[Int(by)], ids[Int(job)], age, score) fails _) != is_allowed
      if is_allowed {
        model.notes.push(Note { by, job, age, score, day: model.today })
      }
    }
    :withdraw(choice) => if not model.notes.is_empty() {
      at = choice % model.notes.size
      note = model.notes[at]
      is_allowed = not note.is_answered and model.open_age(note.job) == note.age
      reply = architects[Int(note.by)].post_call(Server.reviews.withdraw(seen(cast, ids, note)))
      expect reply.status() == if is_allowed { 200 } else { 403 }
      if is_allowed { model.notes.remove(at) }
    }
    :reply(choice) => if not model.notes.is_empty() {
      edit note = model.notes[choice % model.notes.size]
      reply = cast.driss.post_call(Server.replies.add(seen(cast, ids, note), "Noted."))
      expected = if note.job.workshop() != "Tazi" {
        404
      } else if model.struck_on.has(note.job) {
        403
      } else if note.is_answered or note.day == model.today {
        400
      } else {
        200
      }

      expect reply.status() == expected
      if expected == 200 { note.is_answered = true }
    }
    :end_or_resume(job) => {
      entry = cast.seen(ids[Int(job)])
      if model.struck_on.has(job) {
        expect cast.office.post_call(Server.retiring.retire(entry, "Replaced", :other)).status()
          == 400
        expect cast.office.post_call(Server.retiring.resume(entry)).status() == 400
      } else if model.ended_on.swap_remove(job) is none {
        cast.office.send(Server.retiring.retire(entry, "Replaced", :other))
        model.ended_on[job] = model.today
      } else {
        cast.office.send(Server.retiring.resume(entry))
      }
    }
  }
}

fn strike_out(cast: Cast, ids: [Text], edit model: Model, job: Job) {
  reply = cast.office.post_call(Server.repairs.strike_out(cast.seen(ids[Int(job)]), "Wrong"))
  expect reply.status() == if model.struck_on.has(job) { 400 } else { 200 }
  _ = model.struck_on.get_or_insert(job, model.today)
}

fn seen(cast: Cast, ids: [Text], note: Note) -> Seen<Entry> {
  found = reviews_of(cast.office, ids[Int(note.job)])
    .filter(it => it.architect == note.by.label and it.entry.id.age == note.age)
  expect found.size == 1
  Seen.of(found[0].entry)
}

fn compare_visits(cast: Cast, ids: [Text], model: Model) {
  listed = cast.office.send(Server.repairs.list())
  expect listed.map(it => it.entry.id) == ids
  for job in Job.all {
    schedule = listed[Int(job)].schedule
    expect schedule.filter(it => it.outcome == :missed).map(it => Int(it.age)) == model.missed(job)
    expect schedule.any(it => it.outcome == :due) == model.is_due(job)
    expect listed[Int(job)].is_fixed == model.is_fixed(job)
  }

  waiting = model.notes.count(note => {
    is_recent = 1 <= ages.date(model.today).day_number() - ages.date(note.day).day_number() <= 30
    is_recent
      and note.job.workshop() == "Tazi"
      and not note.is_answered
      and not model.struck_on.has(note.job)
  })

  counts =
    [cast.salma, cast.karim, cast.driss, cast.office].map(it => it.send(Server.to_do.counts()))
  expect counts.map(it => it.visits) == [Job.all.count(job => model.is_due(job)), 0, 0, 0]
  expect counts.map(it => it.replies) == [0, 0, waiting, 0]
}

fn compare_leagues(cast: Cast, model: Model) {
  for league in cast.driss.send(Server.rankings.leagues()) {
    for name in ["Tazi", "Bennani"] {
      jobs = Job.all
        .filter(job => job.craft == league.craft and job.workshop() == name)
        .filter(job => not model.struck_on.has(job))
      found = league.contenders.filter(it => it.name == name)
      expect found.size == min(1, jobs.size)
      contender = found.first() else continue
      expect contender.missed.map(age => Int(age))
        == jobs.flat_map(job => model.missed(job)).sorted()
      for age in 0..=2 {
        shown = league.placing_of(contender.id, age).map(it => Int(it.standing.average))
        expect shown == model.average(jobs, age)
      }
    }
  }
}
