// Repairs that have failed, and the visits that they lose.
import calls
import test_tabs { BrowserTab, css }
import server/scenarios { TestClient }
import ../share/ages { date }
import ../share/visits { Outcome }
import ./cast { Cast, add_workshop, rate }
import ./histories { one_bad_season }
import ./main { play }
import ./repairs
import ./retiring

with scenarios, test_tabs

fn outcomes(cast: Cast, repair_id: Str) -> List<Outcome> {
  cast.driss.send(Server.repairs.get(repair_id)).schedule.map(visit => visit.outcome)
}

test "a visit that's still open when the work fails is lost, and one that has closed is missed" {
  play(() => {
    var cast = Cast()
    [first, second] =
      ["Door", "Step"].map(it => cast.record(it, finished_on: "2027-01-15")) else never
    cast.skip_to("2027-10-31")
    cast.end_as_failed(first)
    cast.skip_to("2027-11-01")
    cast.end_as_failed(second)

    cast.skip_to("2028-04-30")
    expect outcomes(cast, first) == [:before_recorded, :lost]
    expect outcomes(cast, second) == [:before_recorded, :missed]
    cast.skip_to("2028-05-01")
    expect outcomes(cast, second) == [:before_recorded, :missed, :lost]

    cast.skip_to("2028-11-01")
    expect outcomes(cast, first) == [:before_recorded, :lost, :lost]
    cast.office.send(Server.retiring.resume(cast.seen(first)))
    expect outcomes(cast, first) == [:before_recorded, :missed, :missed, :to_come]
  })
}

test "a failed repair is marked, and its screen says from which age it's lost, once it is" {
  play(() => {
    var cast = Cast()
    (door, step) = (cast.record("Door"), cast.record("Step", finished_on: "2027-02-10"))
    rate(cast.salma, door, 0, 1)
    cast.end_as_failed(door)
    cast.office.send(Server.retiring.retire(cast.seen(step), "Demolished", :other))
    ended = "Its visits were ended on 1 Mar 2027: The tiles lifted"
    expect cast.driss.open_tab("/repairs/{door}").texts(css(".ended p")) == [ended]

    cast.skip_to("2029-05-01")
    tab = cast.driss.open_tab("/repairs/{door}")
    expect tab.texts(css(".ended p"))
      == [ended, "It counts as lost after 1 rainy season, and at every later age."]
    expect tab.texts(css(".timeline > li > .star")) == ["×", "×", "1"]
    row = css(".row-link, td .badge, td .star")
    for address in ["/repairs", "/workshops/{cast.tazi}"] {
      tab.visit(address)
      expect tab.texts(row) == ["Door", "Failed", "1", "×", "×", "Step"]
    }

    cast.office.send(Server.repairs.strike_out(cast.seen(door), "Wrong workshop"))
    tab.reload()
    expect tab.texts(row) == ["Door", "Struck out", "Step"]
    expect outcomes(cast, door) == [:rated(100)]
  })
}

// ## In the rankings

const ranked = css("td .place, td .name, td .losses, td .average")
const unranked = css(".unranked .name, .unranked .losses")
const age_choices = css("[aria-label=Age] button")
const places = css(".places a, .places small, .places .losses, .places strong")

fn end_the_bad_ones(edit cast: Cast, ids: [Text]) {
  cast.skip_to("2027-06-01")
  for id in ids[1..3] { cast.end_as_failed(id) }
}

fn rate_the_rest(edit cast: Cast, ids: [Text]) {
  cast.skip_to("2028-05-10")
  for (i, score) in [(0, 5), (3, 4), (4, 4), (5, 4)] { rate(cast.salma, ids[i], 2, score) }
}

fn shown(tab: BrowserTab, target: Str) -> Text { tab.texts(target).join(", ") }

test "failed work stays in the later rankings, as losses that change no average or place" {
  play(() => {
    var cast = Cast()
    ids = one_bad_season(edit cast)
    end_the_bad_ones(edit cast, ids)
    cast.skip_to("2028-04-30")
    before = cast.driss.open_tab("/")
    expect shown(before, ranked)
      == "1, Bennani, 0 of 3 lost (0%), 4.00, 2, Tazi, 0 of 3 lost (0%), 2.33"
    expect before.texts(age_choices) == ["1 season"] and before.count(css(".loss-mark")) == 0

    cast.skip_to("2028-05-01")
    opened = cast.driss.open_tab("/")
    opened.click("2 seasons")
    expect opened.texts(ranked).is_empty()
    expect shown(opened, unranked) == "Tazi, 2 of 2 lost (100%) · 1 still due, Bennani, 3 still due"
    opened.click("Workshop")
    expect opened.texts(places)[4..]
      == ["After 2 rainy seasons", "No rating, so no place", "2 of 2 lost (100%) · 1 still due"]

    rate_the_rest(edit cast, ids)
    for reader in [cast.driss, cast.salma, cast.office] {
      tab = reader.open_tab("/?age=2")
      expect shown(tab, ranked)
        == "1†, Tazi, 2 of 3 lost (67%), 5.00, 2, Bennani, 0 of 3 lost (0%), 4.00"
      tab.click("Tazi")
      expect tab.texts(places) == [
        "After 1 rainy season", "Place 2 of 2, on 3 repairs", "0 of 3 lost (0%)", "2.33",
        "After 2 rainy seasons", "Place 1† of 2, on 1 repair", "2 of 3 lost (67%)", "5.00",
      ]
    }
  })
}

// Each point's tooltip, and its height as a percentage down from the top.
fn points(tab: BrowserTab) -> List<Text> {
  var found = List<Text>()
  for line in 1..=tab.count(css(".trace:not(.faint)")) {
    trace = "g:nth-child({line} of .trace:not(.faint))"
    for at in 1..=tab.count(css("{trace} [data-tip]")) {
      point = css("{trace} > :nth-child({at} of [data-tip])")
      found.push(
        "{tab.attribute(point, "data-tip") else ""} at {tab.attribute(point, "cy") else ""}"
      )
    }
  }

  found
}

test "the chart marks an average that has losses, and can switch to the share lost" {
  play(() => {
    var cast = Cast()
    ids = one_bad_season(edit cast)
    end_the_bad_ones(edit cast, ids)
    cast.skip_to("2028-05-01")
    early = cast.driss.open_tab("/")
    expect early.count(css(".ring")) == 0
    early.click("Share lost")
    expect points(early) == [
      "Tazi: 0 of 3 lost (0%) after 1 rainy season at 100%",
      "Tazi: 2 of 2 lost (100%) after 2 rainy seasons at 0%",
      "Bennani: 0 of 3 lost (0%) after 1 rainy season at 100%",
    ]

    rate_the_rest(edit cast, ids)
    tab = cast.driss.open_tab("/")
    marked = css(".ring + .dagger + circle")
    expect tab.attribute(marked, "data-tip")
      == "Tazi: 5.00 after 2 rainy seasons, with 2 of 3 lost (67%)"
    expect tab.attribute(css(".ring"), "cx") == tab.attribute(marked, "cx")
    tab.click("Share lost")
    expect tab.texts(css("text.score")) == ["100%", "75%", "50%", "25%", "0%"]
    expect points(tab) == [
      "Tazi: 0 of 3 lost (0%) after 1 rainy season at 100%",
      "Tazi: 2 of 3 lost (67%) after 2 rainy seasons at 33%",
      "Bennani: 0 of 3 lost (0%) after 1 rainy season at 100%",
      "Bennani: 0 of 3 lost (0%) after 2 rainy seasons at 100%",
    ]

    tab.click("Workshop")
    expect tab.attribute(marked, "data-tip")
      == "Average: 5.00 after 2 rainy seasons, with 2 of 3 lost (67%)"
    tab.click("Share lost")
    expect tab.count(css(".faint")) == 0
      and points(tab) == [
        "Share lost: 0 of 3 lost (0%) after 1 rainy season at 100%",
        "Share lost: 2 of 3 lost (67%) after 2 rainy seasons at 33%",
      ]
  })
}

test "the line of losses breaks at an age where nothing was rated or lost" {
  play(() => {
    var cast = Cast()
    door = cast.record("Door")
    rate(cast.salma, door, 0, 4)
    cast.skip_to("2028-11-01")
    cast.end_as_failed(door)
    cast.skip_to("2030-05-01")
    tab = cast.office.open_tab("/")
    expect tab.is_visible("Tile when new")
      and tab.texts(age_choices) == ["New", "2 seasons", "3 seasons"]
    tab.click("Share lost")
    expect tab.count(css(".trace circle")) == 3 and tab.attribute(css(".trace line"), "y1") == "0%"
  })
}

test "a failure whose cause is corrected, or that's struck out, is no longer a loss" {
  play(() => {
    var cast = Cast()
    ids = one_bad_season(edit cast)
    end_the_bad_ones(edit cast, ids)
    rate_the_rest(edit cast, ids)
    cast.office.send(Server.retiring.correct_cause(cast.seen(ids[1]), :other))
    expect cast.seen(ids[1]).value.ending?.day == date("2027-06-01")
    tab = cast.office.open_tab("/?age=2")
    expect shown(tab, ranked).starts_with("1†, Tazi, 1 of 2 lost (50%), 5.00")

    cast.office.send(Server.repairs.strike_out(cast.seen(ids[2]), "Wrong workshop"))
    tab.reload()
    expect shown(tab, ranked).starts_with("1, Tazi, 0 of 1 lost (0%), 5.00")
    expect tab.count(css(".loss-mark, .some-lost")) == 0
    tab.click("1 season")
    expect tab.texts(css("td .name, td .average")) == ["Bennani", "4.00", "Tazi", "3.00"]
  })
}

test "new work that fails unrated is lost when new, and only the office can say that it failed" {
  play(() => {
    var cast = Cast()
    ids = List.filled_by(8, _ => cast.record("Door", finished_on: "2027-03-01"))
    for id in ids[..7] { rate(cast.salma, id, 0, 4) }
    cast.skip_to("2027-03-05")
    ending = Server.retiring.retire(cast.seen(ids[7]), "It split", :failed)
    for outsider in [cast.salma, cast.driss] {
      expect outsider.send(ending) fails e and e.kind is :forbidden
    }

    cast.office.send(ending)
    expect cast.driss.open_tab("/").texts(css("td .place, td small, td .losses, td .average"))
      == ["1†", "7 repairs rated", "1 of 8 lost (13%)", "4.00"]

    bennani = add_workshop(cast.office, "Bennani")
    expect cast.edit_repair(ids[7], it => { it.work.workshop_id = bennani }) fails e
      and e.message.contains("are fixed")
    expect cast.office.send(Server.repairs.remove(cast.seen(ids[7]))) fails e
      and e.message.contains("can't be deleted")
  })
}

test "a loss is shown even if nothing has ever been rated" {
  play(() => {
    var cast = Cast()
    cast.end_as_failed(cast.record("Door", finished_on: "2027-01-15"))
    bennani = add_workshop(cast.office, "Bennani")
    _ = cast.record("Pool", by: bennani, finished_on: "2027-01-15")
    cast.skip_to("2027-05-01")
    tab = cast.driss.open_tab("/")
    expect tab.is_visible("Tile after 1 rainy season") and tab.texts(age_choices) == ["1 season"]
    expect shown(tab, unranked) == "Tazi, 1 of 1 lost (100%), Bennani, 1 still due"
    tab.click("Workshop")
    expect shown(tab, places) == "After 1 rainy season, No rating, so no place, 1 of 1 lost (100%)"
    expect shown(cast.office.open_tab("/workshops/{bennani}"), places)
      == "After 1 rainy season, No rating, so no place, 1 still due"
  })
}

// ## On Workshops

// Each star on the reader's cards, with any mark, and its tip.
fn card_stars(reader: TestClient) -> List<Text> {
  tab = reader.open_tab("/workshops")
  var found = List<Text>()
  for card in 1..=tab.count(css(".cards > li")) {
    strip = ".cards > :nth-child({card}) .strip"
    for at in 1..=tab.count(css("{strip} > *")) {
      star = "{strip} > :nth-child({at})"
      found.push(
        "{tab.texts(css("{star} > *")).join("")} {tab.attribute(css(star), "data-tip") else ""}"
      )
    }
  }

  found
}

test "a workshop's card marks a star that has losses, and shows an age with only losses as lost" {
  play(() => {
    var cast = Cast()
    ids = one_bad_season(edit cast)
    end_the_bad_ones(edit cast, ids)
    cast.skip_to("2028-05-01")
    unrated: Text = "– When new: no rating"
    bennanis: List<Text> = [unrated, "4 After 1 rainy season: 4.00"]
    tazis: List<Text> = [unrated, "2.3 After 1 rainy season: 2.33"]
    expect card_stars(cast.salma)
      == bennanis + tazis + ["× After 2 rainy seasons: no rating, with 2 of 2 lost (100%)"]

    cast.skip_to("2028-05-10")
    rate(cast.salma, ids[0], 2, 5)
    tip = "After 2 rainy seasons: 5.00, with 2 of 3 lost (67%)"
    expect card_stars(cast.salma) == bennanis + tazis + ["5† {tip}"]
    expect card_stars(cast.driss) == tazis + ["5† {tip}"]
    expect cast.office.open_tab("/workshops").attribute(css(".strip .loss-mark"), "data-tip") == tip
  })
}

test "a card shows losses even if nothing was rated, and drops them if the repair is struck out" {
  play(() => {
    var cast = Cast()
    (door, _) = (cast.record("Door"), cast.record("Step"))
    cast.end_as_failed(door)
    cast.skip_to("2028-05-01")
    expect card_stars(cast.driss) == [
      "× When new: no rating, with 1 of 1 lost (100%)",
      "× After 1 rainy season: no rating, with 1 of 1 lost (100%)",
    ]

    cast.office.send(Server.repairs.strike_out(cast.seen(door), "Wrong workshop"))
    expect card_stars(cast.driss) == ["– When new: no rating"]
  })
}
