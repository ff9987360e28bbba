// Whatever the office does to a repair, a visit that it has missed stays on its workshop's record.
import calls { Seen }
import test_tabs { css }
import server/scenarios
import ../share/ages { date }
import ../share/causes { Cause }
import ../share/crafts { Craft }
import ../share/repair_details { Work }
import ./cast { Cast, add_workshop, details_of, missed_in_tile, rate, repair_edit }
import ./logins { id_of }
import ./main { play }
import ./rankings
import ./repairs { ListedRepair }
import ./retiring

with scenarios

test "a missed visit can't be filled in by giving the repair a later date" {
  play(() => {
    var cast = Cast()
    door = cast.record("Door", finished_on: "2027-02-25")
    cast.skip_to("2027-04-20")
    expect cast.edit_repair(door, it => { it.work.finished_on = date("2027-04-10") }) fails e
      and e.message.contains("are fixed")
    expect rate(cast.salma, door, 0, 5) fails e and e.message.starts_with("That visit isn't open")
    expect cast.office.send(Server.repairs.get(door)).schedule[0].outcome == :missed
  })
}

test "a miss can't be put off by a finish date that's after the day of recording" {
  play(() => {
    var cast = Cast()
    door = cast.record("Door", finished_on: "2027-02-25")
    cast.skip_to("2027-03-27")
    expect cast.edit_repair(door, it => { it.work.finished_on = date("2027-03-02") }) fails e
      and e.message
        == "This repair was recorded on 2027-03-01, so it can't have been finished later."
    _ = cast.edit_repair(door, it => { it.work.finished_on = date("2027-03-01") })
    expect cast.seen(door).value.details.work.finished_on == date("2027-03-01")
  })
}

test "a repair is fixed the day after its visit closes, even if its visits were ended"
    with test_tabs {
  play(() => {
    var cast = Cast()
    (door, bennani) =
      (cast.record("Door", finished_on: "2027-02-25"), add_workshop(cast.office, "Bennani"))
    if each(false, true) {
      cast.skip_to("2027-03-20")
      cast.office.send(Server.retiring.retire(cast.seen(door), "Replaced", :other))
    }

    cast.skip_to("2027-03-27")
    saved = details_of("Door", bennani, cast.karim_id, finished_on: "2027-02-25")
    expect cast.edit_repair(door, it => { it.work.workshop_id = bennani }) == saved

    cast.skip_to("2027-03-28")
    for work in [
      Work { ..saved.work, finished_on: date("2027-03-20") },
      Work { ..saved.work, workshop_id: cast.tazi },
      Work { ..saved.work, craft: :timber },
      Work { ..saved.work, commissioner_id: id_of(cast.office, "omar") },
    ] {
      expect cast.edit_repair(door, it => { it.work = work }) fails e
        and e.message
          == "A visit has closed since this repair was recorded, so its workshop, craft, date and commissioner are fixed. If it's wrong, strike it out and record it again."
    }

    expect cast.office.send(Server.repairs.remove(cast.seen(door))) fails e
      and e.message
        == "A visit has closed since this repair was recorded, so it can't be deleted. If it's wrong, strike it out and record it again."

    tab = cast.office.open_tab("/repairs/{door}")
    expect not tab.is_visible("Delete")
    tab.click("Edit")
    expect tab.is_disabled("Finished on")
    tab.type("What was repaired", "Gate")
    tab.click("Save")
    expect tab.texts(css("h1")) == ["Gate"]
  })
}

test "an old repair hasn't missed the visits from before it was recorded" with test_tabs {
  play(() => {
    var cast = Cast()
    door = cast.record("Door", finished_on: "2020-06-10")
    tab = cast.driss.open_tab("/repairs/{door}")
    expect tab.texts(css(".timeline p")).join(", ")
      == "Opens on 1 May 2027" + ", Before it was recorded".repeat(7)
    tab.visit("/repairs")
    expect tab.attribute(css(".strip > :last-child"), "aria-label")
      == "After 6 rainy seasons: before it was recorded"
    tab.visit("/visits")
    expect tab.texts(css("[role=tab]")) == ["Due now (0)", "Coming up (1)", "Missed (0)"]
    expect missed_in_tile(cast).is_empty()

    cast.skip_to("2027-10-31")
    due = cast.office.send(Server.repairs.get(door))
    expect due.schedule[7].outcome == :due and not due.is_fixed

    cast.skip_to("2027-11-01")
    expect missed_in_tile(cast) == [7] and cast.office.send(Server.repairs.get(door)).is_fixed
    expect cast.office.open_tab("/visits").is_visible("Missed (1)")
  })
}

test "a visit that closes on the day of recording can be missed, and one from the day before can't" {
  play(() => {
    var cast = Cast()
    ids = ["2027-01-29", "2027-01-30"].map(day => cast.record("Door", finished_on: day))
    expect cast.office.send(Server.repairs.list()).map(it => it.schedule[0].outcome)
      == [:before_recorded, :due]

    cast.skip_to("2027-03-02")
    listed = cast.office.send(Server.repairs.list())
    expect listed.map(it => it.schedule[0].outcome) == [:before_recorded, :missed]
    expect listed.map(it => it.is_fixed) == [false, true] and missed_in_tile(cast) == [0]
    cast.office.send(Server.repairs.remove(cast.seen(ids[0])))
    expect cast.office.send(Server.repairs.remove(cast.seen(ids[1]))) fails e
      and e.message.contains("can't be deleted")
  })
}

// ## Generated histories

type Deed =
  | redate(days_ago: u8)
  | move
  | change_craft(Craft)
  | recommission
  | delete
  | end_or_resume(Cause)
  | correct_cause(Cause)

// These are on both sides of the days on which the repairs' visits close.
const days: List<Text> = [
  "2027-03-02", "2027-03-27", "2027-03-28", "2027-04-20", "2027-10-31", "2027-11-01", "2028-06-01",
]

const finish_dates: List<Text> = ["2020-06-10", "2027-01-29", "2027-01-30", "2027-02-25"]

test "once a visit has been missed, nothing that the office does hides that or lets it be rated" (
  plans: [[Deed?; 4]; 7],
) {
  set_time_limit(3m)
  play(() => {
    var cast = Cast()
    bennani = add_workshop(cast.office, "Bennani")
    ids = finish_dates.map(day => cast.record("Door", finished_on: day))
    for i, deeds in plans {
      cast.skip_to(days[i])
      before = cast.office.send(Server.repairs.list())
      for repair in before {
        deed = deeds[ids.find(repair.entry.id) else never] else continue
        attempt(cast, repair, deed, days[i], bennani)
      }

      for repair in before { expect_misses_to_stay(cast, repair) }
    }
  })
}

// The server may refuse, but a 500 would mean that only State.rules had stopped it.
fn attempt(cast: Cast, repair: ListedRepair, deed: Deed, today: Str, other_workshop: Str) {
  (office, seen) = (cast.office, Seen.of(repair.entry))
  reply = match deed {
    :redate(days_ago) => {
      day = date(today).plus_days(-Int(days_ago)) else never
      office.post_call(repair_edit(seen, it => { it.work.finished_on = day }))
    }
    :move => office.post_call(repair_edit(seen, it => { it.work.workshop_id = other_workshop }))
    :change_craft(craft) => office.post_call(repair_edit(seen, it => { it.work.craft = craft }))
    :recommission => {
      omar = id_of(office, "omar")
      office.post_call(repair_edit(seen, it => { it.work.commissioner_id = omar }))
    }
    :delete => office.post_call(Server.repairs.remove(seen))
    :end_or_resume(cause) if repair.entry.ending is none =>
      office.post_call(Server.retiring.retire(seen, "Replaced", cause))
    :end_or_resume(_) => office.post_call(Server.retiring.resume(seen))
    :correct_cause(cause) => office.post_call(Server.retiring.correct_cause(seen, cause))
  }

  expect reply.status() is 200 | 400
}

fn expect_misses_to_stay(cast: Cast, before: ListedRepair) {
  (id, work) = (before.entry.id, before.entry.details.work)
  for visit in before.schedule.filter(it => it.outcome == :missed) {
    expect rate(cast.salma, id, visit.age, 5) fails e and e.kind is :forbidden
    after = cast.office.send(Server.repairs.get(id))
    expect after.entry.details.work == work and after.schedule.has(visit)
    expect cast.driss.send(Server.rankings.leagues())[Int(work.craft)].contenders
      .any(it => it.id == work.workshop_id and it.missed.has(visit.age))
  }
}
