import tasks
import test_tabs { css }
import server/scenarios { anonymous, becomes_true, kill, move_clock, start, wait }
import ../share/repair_details { Details, Work }
import ./cast { Cast, SmallCast, details_of, race, rate, repair_edit, reviews_of, seen_by }
import ./main { play }
import ./photos
import ./pictures { attach, png }
import ./repairs
import ./replies

with scenarios

const cracked = Opinion { score: 2, remarks: "Cracked." }

test "only an architect who didn't commission a repair can rate it, and only once a visit" {
  play(() => {
    cast = Cast()
    door = cast.record("Door")
    expect rate(cast.karim, door, 0, 5) fails e and e.message.starts_with("You commissioned this")
    expect rate(cast.office, door, 0, 5) fails e and e.message == "Only architects rate repairs."
    expect rate(cast.driss, door, 0, 5) fails e and e.message == "Only architects rate repairs."
    expect rate(anonymous(), door, 0, 5) fails e and e.kind is :signed_out

    rate(cast.salma, door, 0, 4)
    expect rate(cast.salma, door, 0, 1) fails e and e.message.starts_with("You've already reviewed")
    expect reviews_of(cast.driss, door).map(it => it.entry.opinion.score) == [4]
  })
}

test "a visit can't be made early, or filled in once it's been missed" {
  play(() => {
    var cast = Cast()
    door = cast.record("Door", finished_on: "2027-01-31")
    for (day, open_age) in [
      ("2027-03-02", some(0)),
      ("2027-03-03", none),
      ("2027-04-30", none),
      ("2027-10-31", some(1)),
      ("2027-11-01", none),
      ("2029-05-01", some(3)),
    ] {
      cast.skip_to(day)
      for age in 0..=4 {
        expect (rate(cast.salma, door, age, 3) fails _) == (open_age != age)
      }
    }

    expect reviews_of(cast.office, door).map(it => "{it.entry.id.age} on {it.made_on}")
      == ["0 on 2027-03-02", "1 on 2027-10-31", "3 on 2029-05-01"]
  })
}

test "only its author can change a review, and only until the visit closes" {
  play(() => {
    var cast = Cast()
    door = cast.record("Door")
    rate(cast.salma, door, 0, 5)
    first = reviews_of(cast.salma, door)[0].entry
    correction = Server.reviews.correct(first.id, Edit.of(first.opinion, cracked))
    for other in [cast.omar, cast.office, cast.driss] {
      expect not reviews_of(other, door)[0].may_change
      expect other.send(correction) fails e and e.message == "Only its author can change a review."
      expect other.send(Server.reviews.withdraw(Seen.of(first))) fails e and e.kind is :forbidden
    }

    expect cast.salma.send(correction) == cracked
    expect cast.salma.send(Server.reviews.withdraw(Seen.of(first))) fails e
      and e.code == "changed_elsewhere"

    cast.skip_to("2028-05-01")
    closed = reviews_of(cast.salma, door)[0]
    expect closed.entry.opinion == cracked and not closed.may_change
    expect cast.salma.send(
      Server.reviews.correct(first.id, Edit.of(cracked, first.opinion))
    ) fails e and e.message == "That visit has closed, so its reviews are final."
    expect cast.salma.send(Server.reviews.withdraw(Seen.of(closed.entry))) fails e
      and e.kind is :forbidden
  })
}

// There are few choices, so that many of these change nothing.
type Revision = correct(Bool) | add_photo | remove_photo(u8) | reply(Bool)

test "a review and its reply are each dated on the last day that they changed" (
  revisions: [Revision; 12],
) {
  set_time_limit(2m)
  play(() => {
    var cast = Cast(), every_photo: List<Text> = ["never added"]
    door = cast.record("Door")
    rate(cast.salma, door, 0, 2, remarks: cracked.remarks)

    // A reply makes the review final, so those come last.
    for i, revision in revisions.sorted_by(it => it is :reply(_)) {
      today = ages.date("2027-03-02").plus_days(i) else never
      cast.skip_to("{today}")
      before = copy reviews_of(cast.office, door)[0]
      revise(cast, before, revision, every_photo)
      after = copy reviews_of(cast.office, door)[0]
      every_photo.extend(after.entry.photo_ids)
      expect after.made_on == if after.entry == before.entry { before.made_on } else { today }
      expect after.reply?.made_on
        == if after.reply?.words == before.reply?.words { before.reply?.made_on } else { today }
    }
  })
}

fn revise(cast: Cast, review: ListedReview, revision: Revision, every_photo: [Text]) {
  ReviewEntry { id, opinion, photo_ids } = review.entry
  match revision {
    :correct(is_milder) => {
      corrected = Opinion { ..cracked, score: if is_milder { 3 } else { 2 } }
      _ = cast.salma.send(Server.reviews.correct(id, Edit.of(opinion, corrected)))
    }
    :add_photo => if photo_ids.size < 4 { attach(cast.salma, id, png()) }
    :remove_photo(choice) => {
      cast.salma.send(Server.photos.remove(id, every_photo[choice % every_photo.size]))
    }
    :reply(agrees) => {
      words: Remarks = if agrees { "Agreed." } else { "Unfair." }
      if review.reply is some(saved) {
        _ = cast.driss.send(Server.replies.reword(id, Edit.of(saved.words, words)))
      } else {
        cast.driss.send(Server.replies.add(Seen.of(review.entry), words))
      }
    }
  }
}

test "a rated repair can be renamed, but not redated or deleted" {
  play(() => {
    cast = Cast()
    door = cast.record("Door")
    rate(cast.salma, door, 0, 1)
    expect cast.edit_repair(door, it => { it.work.finished_on = ages.date("2025-02-20") }) fails e
      and e.message.contains("are fixed")
    expect cast.office.send(Server.repairs.remove(cast.seen(door))) fails e
      and e.message.contains("has been rated")
    expect cast.edit_repair(door, it => { it.title = "Gate" })
      == details_of("Gate", cast.tazi, cast.karim_id)
  })
}

test "if the office names an architect as commissioner while they rate, just one succeeds" {
  play(() => {
    SmallCast { office, salma, salma_id, door, .. } = SmallCast()
    seen = seen_by(office, door)
    details = seen.value.details
    hers = Details { ..details, work: Work { ..details.work, commissioner_id: salma_id } }
    statuses = race([
      office.new_call(repair_edit(seen, it => { it.work = hers.work })),
      salma.new_call(Server.reviews.add(door, 0, cracked)),
    ])
    expect statuses == [200, 403] or statuses == [400, 200]

    saved = office.send(Server.repairs.get(door))
    expect saved.is_fixed == (statuses[1] == 200)
    expect saved.entry.details == if saved.is_fixed { details } else { hers }
  })
}

test "a review is saved once, even if the server crashes or its disk fails" {
  play(() => {
    cast = Cast()
    door = cast.record("Door")
    same_call = cast.salma.with_header("idempotency-key", "first-review")
    _ = simulate(() => same_call.post_call(Server.reviews.add(door, 0, cracked)))
    same_call.send(Server.reviews.add(door, 0, cracked))
    kill()
    start([])
    expect reviews_of(cast.driss, door).map(it => it.entry.opinion) == [cracked]
  })
}

// ## Through the page

test "an architect writes a review, corrects it and withdraws it" with test_tabs {
  play(() => {
    cast = Cast()
    door = cast.record("Door")
    (tab, heads_tab) =
      (cast.salma.open_tab("/repairs/{door}"), cast.driss.open_tab("/repairs/{door}"))
    tab.type("What you saw", "Tight joints.")
    tab.click("Save my review")
    expect tab.count(css(".field-error")) == 1 and reviews_of(cast.salma, door).is_empty()

    tab.click(css("input[aria-label=Good]"))
    tab.click("Save my review")
    expect tab.texts(css(".review .star, .review strong, .review small, .review p"))
      == ["4", "Good", "Salma, 1 Mar 2027", "Tight joints."]
    expect not tab.is_visible("Save my review")
    expect becomes_true(15s, () => heads_tab.is_visible("Tight joints."))
    expect not heads_tab.is_visible("Amend") and not heads_tab.is_visible("Save my review")

    tab.click("Amend")
    tab.click(css("input[aria-label=Fair]"))
    tab.click("Save the correction")
    expect tab.texts(css(".review .star")) == ["3"]

    tab.click("Withdraw")
    tab.click("Withdraw it")
    expect tab.count(css(".review")) == 0 and tab.is_visible("Save my review")
  })
}

test "the architect who commissioned a repair is told why they have no form" with test_tabs {
  play(() => {
    cast = Cast()
    tab = cast.karim.open_tab("/repairs/{cast.record("Door")}")
    expect tab.is_visible("You commissioned this repair, so another architect has to rate it.")
    expect not tab.is_visible("Save my review")
  })
}

test "the timeline puts each review under its own age, and leaves a missed one empty"
    with test_tabs {
  play(() => {
    var cast = Cast()
    door = cast.record("Door")
    rate(cast.salma, door, 0, 5, remarks: "Crisp.")
    cast.skip_to("2029-06-01")
    rate(cast.omar, door, 2, 2, remarks: "Split.")
    rate(cast.salma, door, 2, 3, remarks: "Gray.")
    tab = cast.office.open_tab("/repairs/{door}")
    expect tab.texts(css(".timeline > li > .star")) == ["", "2.5", "–", "5"]
    expect tab.texts(css(".timeline h2, .timeline p")) == [
      "After 3 rainy seasons",
      "Opens on 1 May 2030",
      "After 2 rainy seasons",
      "1 May 2029 to 31 Oct 2029",
      "Gray.",
      "Split.",
      "After 1 rainy season",
      "Nobody rated it between 1 May 2028 and 31 Oct 2028, so this age stays empty.",
      "When new",
      "20 Feb 2027 to 22 Mar 2027",
      "Crisp.",
    ]
    expect not tab.is_visible("Delete")
    tab.click("Edit")
    expect tab.is_disabled("Commissioned by")
  })
}

test "a review that arrives just after its visit's last midnight is refused, with the reason"
    with test_tabs {
  play(() => {
    cast = Cast()
    door = cast.record("Door", finished_on: "2027-01-30")

    // Morocco's clocks agree with UTC that night.
    move_clock(ages.date("2027-03-02").start_of_day() - 5s - Clock.now())
    tab = cast.salma.open_tab("/repairs/{door}")
    tab.click(css("input[aria-label=Sound]"))
    tab.type("What you saw", "Crisp.")
    tab.set_network(:offline)
    tab.click("Save my review")
    wait(10s)
    tab.set_network(:ok)
    wait(20s)
    expect tab.has_text(css("body"), "That visit isn't open today.")
    expect reviews_of(cast.office, door).is_empty()
  })
}

test "a review is saved once, whatever the network does" with test_tabs {
  play(() => {
    cast = Cast()
    tab = cast.salma.open_tab("/repairs/{cast.record("Door")}")
    tab.click(css("input[aria-label=Sound]"))
    tab.type("What you saw", "Crisp.")
    tab.set_network(each(:lost_request(1), :lost_reply(1), :repeat(5s)))
    tab.click("Save my review")
    wait(45s)
    expect tab.texts(css(".review p")) == ["Crisp."]
    expect not tab.has_text(css("body"), "already reviewed")
  })
}
