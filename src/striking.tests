// Striking out a repair whose record is wrong.
import calls { Edit, Seen }
import test_tabs { css }
import server/scenarios
import ../share/crafts { Craft }
import ./cast {
  Cast, SmallCast, add_workshop, missed_in_tile, race, rate, repair_edit, reviews_of, seen_by,
}
import ./feed
import ./logins { invited }
import ./main { play }
import ./photos
import ./pictures { attach, first_photo, png, upload }
import ./rankings
import ./repairs
import ./replies
import ./retiring
import ./reviews { Opinion }
import ./to_do

with scenarios

const refusal = "This repair has been struck out, so nothing about it can change."

// Each workshop's place in new tile, its average and its count of repairs.
fn new_tile(cast: Cast) -> List<Text> {
  league = cast.driss.send(Server.rankings.leagues())[Int(Craft.tile)]
  league.contenders.map(workshop => {
    placing = league.placing_of(workshop.id, 0) else return "{workshop.name} unranked"
    "{workshop.name} {placing.place}: {placing.standing.average} on {placing.standing.repair_count}"
  })
}

test "only the office strikes out a repair, which stops counting but can still be read" {
  play(() => {
    var cast = Cast()
    bennani = add_workshop(cast.office, "Bennani")
    (door, step, pool) =
      (cast.record("Door"), cast.record("Step"), cast.record("Pool", by: bennani))
    for (id, score) in [(door, 5), (step, 3), (pool, 4)] { rate(cast.salma, id, 0, score) }
    expect new_tile(cast) == ["Tazi 1: 400 on 2", "Bennani 1: 400 on 1"]

    striking = Server.repairs.strike_out(cast.seen(door), "Wrong commissioner")
    for outsider in [cast.salma, cast.driss] {
      expect outsider.send(striking) fails e and e.kind is :forbidden
    }

    cast.office.send(striking)
    expect new_tile(cast) == ["Tazi 2: 300 on 1", "Bennani 1: 400 on 1"]

    cast.skip_to("2027-03-02")
    strike = cast.driss.send(Server.repairs.get(door)).strike else panic("not struck out")
    expect "{strike.day}, {strike.by}: {strike.reason}"
      == "2027-03-01, Conservation office: Wrong commissioner"
    review = reviews_of(cast.driss, door)[0]
    expect review.entry.opinion.score == 5 and not review.may_reply
    expect cast.driss.send(Server.replies.add(Seen.of(review.entry), "Thanks.")) fails e
      and e.message == refusal
    expect cast.driss.send(Server.to_do.counts()).replies == 1

    (rival, _) = invited("Hassan", :head, workshop_id: bennani)
    expect rival.send(Server.repairs.get(door)) fails e and e.kind is :not_found
    expect reviews_of(rival, door) fails e and e.kind is :not_found
    expect rival.send(Server.feed.page(:latest, 1)).items.map(it => it.title) == ["Pool"]

    // The new record starts with nothing.
    expect reviews_of(cast.office, cast.record("Door")).is_empty()
    expect new_tile(cast) == ["Tazi 2: 300 on 1", "Bennani 1: 400 on 1"]

    cast.skip_to("2028-05-01")
    expect cast.salma.send(Server.repairs.get(door)).schedule.map(it => it.outcome) == [:rated(500)]
    expect rate(cast.salma, door, 1, 5) fails e and e.message == refusal
    expect cast.salma.send(Server.to_do.counts()).visits == 3
  })
}

test "a struck-out repair's reviews, photographs and replies stay as they are" {
  play(() => {
    var cast = Cast()
    door = cast.record("Door")
    for architect in [cast.salma, cast.omar] { rate(architect, door, 0, 5) }
    attach(cast.salma, reviews_of(cast.salma, door)[0].entry.id, png())
    cast.skip_to("2027-03-02")
    [salmas, omars] = reviews_of(cast.office, door).map(it => it.entry) else never
    cast.driss.send(Server.replies.add(Seen.of(omars), "Thanks."))
    cast.office.send(Server.repairs.strike_out(cast.seen(door), "Wrong workshop"))
    before = reviews_of(cast.office, door)

    correction = Edit.of(salmas.opinion, Opinion { ..salmas.opinion, score: 1 })
    for call in [
      cast.salma.new_call(Server.reviews.correct(salmas.id, correction)),
      cast.salma.new_call(Server.reviews.withdraw(Seen.of(salmas))),
      cast.salma.new_call(Server.photos.add(salmas.id, upload(png()))),
      cast.salma.new_call(Server.photos.remove(salmas.id, salmas.photo_ids[0])),
      cast.driss.new_call(Server.replies.add(Seen.of(salmas), "Thanks.")),
      cast.driss.new_call(Server.replies.reword(omars.id, Edit.of("Thanks.", "Unfair."))),
    ] {
      reply = call.send()
      expect reply.status() == 403 and reply.contains(refusal)
    }

    expect reviews_of(cast.office, door) == before
      and not reviews_of(cast.salma, door)[0].may_change
    expect cast.driss.get(first_photo(cast.driss, door)).bytes() == png()
  })
}

test "a struck-out repair can't be edited, deleted, ended, resumed or struck out again" {
  play(() => {
    cast = Cast()
    door = cast.record("Door")
    if each(false, true) {
      cast.office.send(Server.retiring.retire(cast.seen(door), "Replaced", :other))
    }

    cast.office.send(Server.repairs.strike_out(cast.seen(door), "Recorded twice"))
    (office, seen) = (cast.office, cast.seen(door))
    for call in [
      office.new_call(repair_edit(seen, it => { it.title = "Gate" })),
      office.new_call(Server.repairs.remove(seen)),
      office.new_call(Server.retiring.retire(seen, "Replaced", :other)),
      office.new_call(Server.retiring.correct_cause(seen, :failed)),
      office.new_call(Server.retiring.resume(seen)),
      office.new_call(Server.repairs.strike_out(seen, "Another reason")),
    ] {
      reply = call.send()
      expect reply.status() == 400 and reply.contains(refusal)
    }

    expect new_tile(cast).is_empty()
  })
}

test "a repair isn't struck out from a screen that's out of date" {
  play(() => {
    cast = Cast()
    seen = cast.seen(cast.record("Door"))
    _ = cast.edit_repair(seen.value.id, it => { it.title = "Gate" })
    expect cast.office.send(Server.repairs.strike_out(seen, "Wrong title")) fails e
      and e.code == "changed_elsewhere"
  })
}

test "a rating that's sent as its repair is struck out never counts" {
  play(() => {
    SmallCast { office, salma, door, .. } = SmallCast()
    seen = seen_by(office, door)
    statuses = race([
      office.new_call(Server.repairs.strike_out(seen, "Recorded twice")),
      salma.new_call(Server.reviews.add(door, 0, Opinion { score: 5, remarks: "Crisp." })),
    ])
    expect statuses == [200, 200] or statuses == [200, 403]
    expect reviews_of(office, door).size == if statuses[1] == 200 { 1 } else { 0 }
    expect office.send(Server.rankings.leagues()).all(league => league.rankings.is_empty())
  })
}

// ## Through the page

const notice = css(".struck strong, .struck .prose")

test "the office gives a reason and confirms, and the repair is marked wherever it's read"
    with test_tabs {
  play(() => {
    var cast = Cast()
    (door, step) = (cast.record("Door"), cast.record("Step"))
    for (id, score) in [(door, 5), (step, 3)] { rate(cast.salma, id, 0, score) }
    expect not cast.salma.open_tab("/repairs/{door}").is_visible("Strike out")

    tab = cast.office.open_tab("/repairs/{door}")
    tab.click("Strike out")
    tab.type("Why", "  ")
    tab.click("Strike it out for good")
    expect tab.count(css(".field-error")) == 1
    expect cast.office.send(Server.repairs.get(door)).strike is none

    tab.type("Why", "Wrong commissioner")
    tab.click("Strike it out for good")
    mark: List<Text> = ["Struck out on 1 Mar 2027 by Conservation office", "Wrong commissioner"]
    expect tab.texts(notice) == mark and tab.count(css("main button, main .button")) == 0
    tab.visit("/repairs/{door}/edit")
    expect tab.texts(notice) == mark and not tab.is_visible("Save")

    cast.skip_to("2027-03-02")
    for reader in [cast.driss, cast.salma, cast.omar] {
      theirs = reader.open_tab("/repairs/{door}")
      expect theirs.texts(notice) == mark and theirs.texts(css(".review .star")) == ["5"]
      expect theirs.count(css("main button")) == 0
      theirs.visit("/reviews")
      expect theirs.texts(notice) == mark
      expect theirs.texts(css(".feed-row:has(.struck) h2")) == ["Door"]
    }

    workshop = cast.driss.open_tab("/workshops/{cast.tazi}")
    expect workshop.is_visible(
      "1 repair. Faint lines are single repairs, and the bold line is the average."
    )
    expect workshop.count(css(".faint circle")) == 1
      and workshop.texts(css(".places strong")) == ["3.00"]
    expect workshop.texts(css(".row-link, td .badge, td .star"))
      == ["Door", "Struck out", "Step", "3"]
  })
}

test "striking out takes a missed visit off the lists, and leaves it on the repair's own screen"
    with test_tabs {
  play(() => {
    var cast = Cast()
    door = cast.record("Door", finished_on: "2027-03-01")
    _ = cast.record("Step", finished_on: "2020-06-10")
    cast.skip_to("2027-04-01")
    tab = cast.driss.open_tab("/visits?show=missed")
    expect tab.texts(css("[role=tab]")) == ["Due now (0)", "Coming up (2)", "Missed (1)"]
    expect tab.texts(css(".row-link")) == ["Door"] and missed_in_tile(cast) == [0]

    cast.office.send(Server.repairs.strike_out(cast.seen(door), "Wrong date"))
    tab.reload()
    expect tab.texts(css("[role=tab]")) == ["Due now (0)", "Coming up (1)", "Missed (0)"]
    expect missed_in_tile(cast).is_empty()
    tab.visit("/repairs")
    expect tab.texts(css(".row-link, td .badge")) == ["Door", "Struck out", "Step"]
    expect tab.texts(css("td s")) == ["Door"]
    tab.click("Door")
    expect tab.texts(css(".timeline > li > .star")) == ["–"]
  })
}
