import calls { Edit, Seen }
import test_tabs { css }
import server/scenarios { TestClient }
import ./cast { Cast, rate, reviews_of }
import ./losses { one_bad_season }
import ./main { play }
import ./people { invited }
import ./retiring
import ./reviews { Opinion }
import ./to_do

with scenarios, test_tabs

const listed = css("td .repair")
const count = css("nav [href='/attention'] .badge")

fn titles(reader: TestClient) -> List<Text> {
  reader.send(Server.attention.list()).map(it => it.entry.details.title)
}

// Corrects the review that this architect may still change.
fn rescore(architect: TestClient, repair_id: Str, score: Score) {
  entry = reviews_of(architect, repair_id).filter(it => it.may_change)[0].entry
  change = Edit.of(entry.opinion, Opinion { ..entry.opinion, score })
  _ = architect.send(Server.reviews.correct(entry.id, change))
}

test "the office is told of badly rated repairs until it ends them, and a head sees only their own" {
  play(() => {
    var cast = Cast()
    ids = one_bad_season(edit cast)
    (rival, _) =
      invited("Hassan", :head, workshop_id: cast.seen(ids[3]).value.details.work.workshop_id)
    expect rival.open_tab("/attention").is_visible("No repair needs attention.")
    for reader in [cast.driss, cast.salma] {
      theirs = reader.open_tab("/")
      theirs.click("Needs attention")
      expect theirs.texts(listed) == ["Step", "Sill"] and theirs.count(count) == 0
      expect theirs.count(css("td button")) == 0
        and reader.send(Server.to_do.counts()).attention == 0
    }

    cast.skip_to("2027-06-01")
    tab = cast.office.open_tab("/attention")
    expect tab.texts(count) == ["2"]
    expect tab.texts(css("tr:first-child .worst :is(.star, small)")) == ["1", "10 May 2027"]
    for title in ["Step", "Sill"] {
      tab.click("End its visits: {title}")
      tab.type("Why", "The tiles lifted")
      tab.click("The work failed")
      tab.click("End them")
    }

    expect tab.is_visible("No repair needs attention.") and tab.count(count) == 0
    expect ids.map(id => cast.seen(id).value.retirement?.cause == :failed)
      == [false, true, true, false, false, false]
  })
}

test "the lowest score comes first, and then the oldest review that gives it" {
  play(() => {
    var cast = Cast()
    [door, step, sill, pool] =
      ["Door", "Step", "Sill", "Pool"].map(it => cast.record(it)) else never
    rate(cast.omar, door, 0, 2)
    rate(cast.salma, sill, 0, 2)
    rate(cast.salma, pool, 0, 3)
    cast.skip_to("2027-03-02")
    rate(cast.salma, step, 0, 1)
    rate(cast.omar, pool, 0, 2)
    cast.skip_to("2027-03-03")
    rate(cast.salma, door, 0, 1)
    rate(cast.omar, step, 0, 1)
    expect cast.salma.open_tab("/attention").texts(listed) == ["Step", "Door", "Sill", "Pool"]
  })
}

test "only the latest rated age counts, and only while a repair is neither ended nor struck out" {
  play(() => {
    var cast = Cast()
    [door, step, sill] = ["Door", "Step", "Sill"].map(it => cast.record(it)) else never
    for id in [door, step, sill] { rate(cast.salma, id, 0, 2) }
    cast.skip_to("2029-05-01")
    expect titles(cast.office) == ["Door", "Step", "Sill"]

    rate(cast.salma, door, 2, 3)
    cast.office.send(Server.retiring.retire(cast.seen(step), "Demolished", :other))
    cast.office.send(Server.repairs.strike_out(cast.seen(sill), "Recorded twice"))
    expect titles(cast.office).is_empty()

    cast.office.send(Server.retiring.resume(cast.seen(step)))
    rescore(cast.salma, door, 1)
    expect titles(cast.office) == ["Door", "Step"]
  })
}
