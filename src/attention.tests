import calls { Edit }
import test_tabs { css }
import server/scenarios { TestClient }
import ./cast { Cast, SmallCast, add_workshop, first_concern, race, rate, reviews_of, watch_first }
import ./histories { one_bad_season }
import ./logins { invited }
import ./main { play }
import ./retiring
import ./reviews { Opinion }
import ./to_do

with scenarios, test_tabs

const listed = css("td .repair")
const count = css("nav [href='/attention'] .badge")

fn titles(reader: TestClient) -> List<Text> {
  reader.send(Server.attention.list()).map(it => it.entry.details.title)
}

// Corrects the review that this architect may still change.
fn rescore(architect: TestClient, repair_id: Str, score: Score) {
  entry = reviews_of(architect, repair_id).filter(it => it.may_change)[0].entry
  change = Edit.of(entry.opinion, Opinion { ..entry.opinion, score })
  _ = architect.send(Server.reviews.correct(entry.id, change))
}

test "the office is told of badly rated repairs until it ends them, and a head sees only their own" {
  play(() => {
    var cast = Cast()
    ids = one_bad_season(edit cast)
    (rival, _) =
      invited("Hassan", :head, workshop_id: cast.seen(ids[3]).value.details.work.workshop_id)
    expect rival.open_tab("/attention").is_visible("No repair needs attention.")
    for reader in [cast.driss, cast.salma] {
      theirs = reader.open_tab("/")
      theirs.click("Needs attention")
      expect theirs.texts(listed) == ["Step", "Sill"] and theirs.count(count) == 0
      expect theirs.count(css("td button")) == 0
        and reader.send(Server.to_do.counts()).attention == 0
    }

    cast.skip_to("2027-06-01")
    tab = cast.office.open_tab("/attention")
    expect tab.texts(count) == ["2"]
    expect tab.texts(css("tr:first-child .worst :is(.star, small)")) == ["1", "10 May 2027"]
    for title in ["Step", "Sill"] {
      tab.click("End its visits: {title}")
      tab.type("Why", "The tiles lifted")
      tab.click("The work failed")
      tab.click("End them")
    }

    expect tab.is_visible("No repair needs attention.") and tab.count(count) == 0
    expect ids.map(id => cast.seen(id).value.ending?.cause == :failed)
      == [false, true, true, false, false, false]
  })
}

test "the lowest score comes first, and then the oldest review that gives it" {
  play(() => {
    var cast = Cast()
    [door, step, sill, pool] =
      ["Door", "Step", "Sill", "Pool"].map(it => cast.record(it)) else never
    rate(cast.omar, door, 0, 2)
    rate(cast.salma, sill, 0, 2)
    rate(cast.salma, pool, 0, 3)
    cast.skip_to("2027-03-02")
    rate(cast.salma, step, 0, 1)
    rate(cast.omar, pool, 0, 2)
    cast.skip_to("2027-03-03")
    rate(cast.salma, door, 0, 1)
    rate(cast.omar, step, 0, 1)
    expect cast.salma.open_tab("/attention").texts(listed) == ["Step", "Door", "Sill", "Pool"]
  })
}

test "of repairs with the same score on the same day, the one that was recorded first comes first" {
  play(() => {
    cast = Cast()
    bennani = add_workshop(cast.office, "Bennani")
    fountain = cast.record("Fountain", by: bennani)
    door = cast.record("Door")
    frieze = cast.record("Frieze", by: bennani)
    for id in [frieze, door, fountain] { rate(cast.salma, id, 0, 2) }
    expect cast.office.open_tab("/attention").texts(listed) == ["Fountain", "Door", "Frieze"]
  })
}

test "only the latest rated age counts, and only while a repair is neither ended nor struck out" {
  play(() => {
    var cast = Cast()
    [door, step, sill] = ["Door", "Step", "Sill"].map(it => cast.record(it)) else never
    for id in [door, step, sill] { rate(cast.salma, id, 0, 2) }
    cast.skip_to("2029-05-01")
    expect titles(cast.office) == ["Door", "Step", "Sill"]

    rate(cast.salma, door, 2, 3)
    cast.office.send(Server.retiring.retire(cast.seen(step), "Demolished", :other))
    cast.office.send(Server.repairs.strike_out(cast.seen(sill), "Recorded twice"))
    expect titles(cast.office).is_empty()

    cast.office.send(Server.retiring.resume(cast.seen(step)))
    rescore(cast.salma, door, 1)
    expect titles(cast.office) == ["Door", "Step"]
  })
}

// ## Watching

test "watching takes a repair off the list until it's scored lower, or badly at a later age" {
  play(() => {
    var cast = Cast()
    door = cast.record("Door", finished_on: "2027-02-25", commissioner_id: cast.office_id)
    rate(cast.salma, door, 0, 2)
    rate(cast.omar, door, 0, 4)
    expect cast.office.send(Server.repairs.get(door)).schedule[0].outcome == :rated(300)
    for outsider in [cast.salma, cast.driss] {
      expect watch_first(outsider, "It's fine.") fails e and e.kind is :forbidden
    }

    tab = cast.office.open_tab("/attention")
    tab.click("Keep watching: Door")
    tab.type("Note", "  ")
    tab.click("Save the note")
    expect tab.count(css(".field-error")) == 1 and titles(cast.office) == ["Door"]
    tab.type("Note", "The crack hasn't grown.")
    tab.click("Save the note")
    expect tab.is_visible("No repair needs attention.") and tab.count(count) == 0
    expect titles(cast.driss).is_empty()

    cast.skip_to("2027-03-02")
    rate(cast.karim, door, 0, 2)
    expect titles(cast.office).is_empty()
    rescore(cast.karim, door, 1)
    expect titles(cast.office) == ["Door"]
    watch_first(cast.office, "We'll see after the rains.")
    expect titles(cast.office).is_empty()

    cast.skip_to("2028-05-10")
    rate(cast.salma, door, 1, 2)
    expect titles(cast.office) == ["Door"]
    rescore(cast.salma, door, 3)
    expect titles(cast.office).is_empty()
    for reader in [cast.driss, cast.omar, cast.office] {
      expect reader.open_tab("/repairs/{door}").texts(css(".notes :is(p, small)")) == [
        "The crack hasn't grown.",
        "Conservation office chose to keep watching on 1 Mar 2027",
        "We'll see after the rains.",
        "Conservation office chose to keep watching on 2 Mar 2027",
      ]
    }
  })
}

test "a repair stays watched through an edit, an ending and the withdrawal of its review" {
  play(() => {
    var cast = Cast()
    door = cast.record("Door")
    rate(cast.salma, door, 0, 1)
    cast.skip_to("2028-05-10")
    rate(cast.salma, door, 1, 2)
    seen = first_concern(cast.office)
    cast.office.send(Server.attention.watch(seen, "It's no worse."))
    expect cast.office.send(Server.attention.watch(seen, "Again.")) fails e
      and e.message == "This repair doesn't need attention now."

    _ = cast.edit_repair(door, it => { it.title = "Gate" })
    cast.end_as_failed(door)
    cast.office.send(Server.retiring.resume(cast.seen(door)))
    cast.salma.send(Server.reviews.withdraw(Seen.of(reviews_of(cast.salma, door)[1].entry)))
    expect titles(cast.office).is_empty()
    expect cast.driss.send(Server.attention.notes(door)).map(it => it.words) == ["It's no worse."]
  })
}

test "a lower score that's sent as a repair is watched always needs attention" {
  play(() => {
    SmallCast { office, salma, door, .. } = SmallCast()
    rate(salma, door, 0, 2)
    entry = reviews_of(salma, door)[0].entry
    harsher = Edit.of(entry.opinion, Opinion { ..entry.opinion, score: 1 })
    statuses = race([
      office.new_call(Server.attention.watch(first_concern(office), "It's only a 2.")),
      salma.new_call(Server.reviews.correct(entry.id, harsher)),
    ])
    expect statuses == [200, 200] or statuses == [400, 200]
    expect titles(office) == ["Door"]
    expect office.send(Server.attention.notes(door)).size == if statuses[0] == 200 { 1 } else { 0 }
  })
}
