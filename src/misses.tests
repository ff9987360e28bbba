// Whatever the office does to a repair, a visit that it has missed stays on its workshop's record.
import calls { Seen }
import server/scenarios
import ../share/ages { date }
import ../share/causes { Cause }
import ../share/crafts { Craft }
import ./cast { Cast, add_workshop, rate, repair_edit }
import ./logins { id_of }
import ./main { play }
import ./rankings
import ./repairs { ListedRepair }
import ./retiring

with scenarios

type Deed =
  | redate(days_ago: u8)
  | move
  | change_craft(Craft)
  | recommission
  | delete
  | end_or_resume(Cause)
  | correct_cause(Cause)

// These are on both sides of the days on which the repairs' visits close.
const days: List<Text> = [
  "2027-03-02", "2027-03-27", "2027-03-28", "2027-04-20", "2027-10-31", "2027-11-01", "2028-06-01",
]

const finish_dates: List<Text> = ["2020-06-10", "2027-01-29", "2027-01-30", "2027-02-25"]

test "once a visit has been missed, nothing that the office does hides that or lets it be rated" (
  plans: [[Deed?; 4]; 7],
) {
  set_time_limit(3m)
  play(() => {
    var cast = Cast()
    bennani = add_workshop(cast.office, "Bennani")
    ids = finish_dates.map(day => cast.record("Door", finished_on: day))
    for i, deeds in plans {
      cast.skip_to(days[i])
      before = cast.office.send(Server.repairs.list())
      for repair in before {
        deed = deeds[ids.find(repair.entry.id) else never] else continue
        attempt(cast, repair, deed, days[i], bennani)
      }

      for repair in before { expect_misses_to_stay(cast, repair) }
    }
  })
}

// The server may refuse, but a 500 would mean that only State.rules had stopped it.
fn attempt(cast: Cast, repair: ListedRepair, deed: Deed, today: Str, other_workshop: Str) {
  (office, seen) = (cast.office, Seen.of(repair.entry))
  reply = match deed {
    :redate(days_ago) => {
      day = date(today).plus_days(-Int(days_ago)) else never
      office.post_call(repair_edit(seen, it => { it.work.finished_on = day }))
    }
    :move => office.post_call(repair_edit(seen, it => { it.work.workshop_id = other_workshop }))
    :change_craft(craft) => office.post_call(repair_edit(seen, it => { it.work.craft = craft }))
    :recommission => {
      omar = id_of(office, "omar")
      office.post_call(repair_edit(seen, it => { it.work.commissioner_id = omar }))
    }
    :delete => office.post_call(Server.repairs.remove(seen))
    :end_or_resume(cause) if repair.entry.retirement is none =>
      office.post_call(Server.retiring.retire(seen, "Replaced", cause))
    :end_or_resume(_) => office.post_call(Server.retiring.resume(seen))
    :correct_cause(cause) => office.post_call(Server.retiring.correct_cause(seen, cause))
  }

  expect reply.status() is 200 | 400
}

fn expect_misses_to_stay(cast: Cast, before: ListedRepair) {
  (id, work) = (before.entry.id, before.entry.details.work)
  for visit in before.schedule.filter(it => it.outcome == :missed) {
    expect rate(cast.salma, id, visit.age, 5) fails e and e.kind is :forbidden
    after = cast.office.send(Server.repairs.get(id))
    expect after.entry.details.work == work and after.schedule.has(visit)
    expect cast.driss.send(Server.rankings.leagues())[Int(work.craft)].contenders
      .any(it => it.id == work.workshop_id and it.missed.has(visit.age))
  }
}
