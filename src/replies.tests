import tasks
import test_tabs { css }
import server/scenarios { move_clock }
import ../share/ages { date }
import ./attention
import ./cast { Cast, SmallCast, add_workshop, race, rate, reviews_of, skip_to_tomorrow }
import ./logins { change_role, id_of, invited }
import ./main { play }
import ./people { Post }
import ./pictures { attach, png }
import ./reviews { Opinion }
import ./workshops

with scenarios

test "a head replies and rewords the reply, and the architect reads it" with test_tabs {
  play(() => {
    var cast = Cast()
    address = "/repairs/{cast.reviewed_door(2, remarks: "It sticks.").id.repair_id}"
    cast.skip_to("2027-03-02")
    tab = cast.driss.open_tab(address)
    tab.click("Reply")
    tab.type("Your reply", "The cedar swelled.")
    tab.click("Send the reply")
    tab.click("Reword")
    tab.type("Your reply", "We'll plane it on Monday.")
    tab.click("Save the reply")

    theirs = cast.salma.open_tab(address)
    expect theirs.texts(css(".reply small, .reply p"))
      == ["Driss replied on 2 Mar 2027", "We'll plane it on Monday."]
    expect theirs.count(css(".review button")) == 0
  })
}

const too_soon = "Replies open on the day after a review was written or last corrected."

test "replies open on the day after a review's date, which a correction moves" with test_tabs {
  play(() => {
    var cast = Cast()
    door = cast.record("Door")
    rate(cast.salma, door, 0, 5)
    first = reviews_of(cast.driss, door)[0].entry
    expect cast.driss.send(Server.replies.add(Seen.of(first), "Thanks.")) fails e
      and e.message == too_soon
    tab = cast.driss.open_tab(each("/reviews", "/repairs/{door}"))
    expect tab.is_visible("As seen.") and tab.is_visible("You can reply from 2 Mar 2027.")
    expect not tab.is_visible("Reply") and tab.count(css("nav .badge")) == 0
    expect reviews_of(cast.salma, door)[0].may_reply_from is none

    cast.skip_to("2027-03-02")
    tab.reload()
    expect tab.is_visible("Reply") and tab.texts(css("nav .badge")) == ["1"]
    expect not tab.has_text(css(".review"), "You can reply from")

    corrected = ReviewEntry { ..first, opinion: Opinion { ..first.opinion, score: 2 } }
    _ = cast.salma.send(Server.reviews.correct(first.id, Edit.of(first.opinion, corrected.opinion)))
    replying = Server.replies.add(Seen.of(corrected), "Unfair.")
    expect cast.driss.send(replying) fails e and e.message == too_soon
    tab.reload()
    expect tab.is_visible("You can reply from 3 Mar 2027.") and tab.count(css("nav .badge")) == 0

    cast.skip_to("2027-03-03")
    cast.driss.send(replying)
    expect cast.salma.send(Server.reviews.withdraw(Seen.of(corrected))) fails e
      and e.message == "The workshop has replied, so this review is final."
  })
}

test "replies open at midnight in Morocco, and a photograph delays them too" {
  play(() => {
    var cast = Cast()
    cast.skip_to("2026-06-01")
    door = cast.record("Door", finished_on: "2026-06-01")
    rate(cast.salma, door, 0, 5)

    // In June 2026, Morocco was an hour ahead of UTC.
    move_clock(date("2026-06-02").start_of_day() - 61m - Clock.now())
    expect not reviews_of(cast.driss, door)[0].may_reply
    move_clock(2m)
    expect reviews_of(cast.driss, door)[0].may_reply

    attach(cast.salma, reviews_of(cast.salma, door)[0].entry.id, png())
    review = reviews_of(cast.driss, door)[0]
    expect review.may_reply_from == date("2026-06-03")
    expect cast.driss.send(Server.replies.add(Seen.of(review.entry), "Thanks.")) fails e
      and e.message == too_soon
  })
}

test "if a head replies while the architect corrects, just one succeeds" {
  play(() => {
    SmallCast { salma, tazi, door, .. } = SmallCast()
    (driss, _) = invited("Driss", :head, workshop_id: tazi)
    rate(salma, door, 0, 5)
    skip_to_tomorrow()
    entry = reviews_of(salma, door)[0].entry
    statuses = race([
      driss.new_call(Server.replies.add(Seen.of(entry), "Thanks.")),
      salma.new_call(Server.reviews.correct(entry.id, Edit.of(entry.opinion, Opinion {
        ..entry.opinion,
        score: 2,
      }))),
    ])
    saved = reviews_of(salma, door)[0]
    expect (statuses == [200, 403] and saved.reply is not none and saved.entry == entry)
      or (statuses == [400, 200] and saved.reply is none and saved.entry.opinion.score == 2)
  })
}

test "nobody but the workshop's own head can reply" {
  play(() => {
    var cast = Cast()
    entry = cast.reviewed_door(2, remarks: "It sticks.")
    cast.skip_to("2027-03-02")
    (rival, _) = invited("Hassan", :head, workshop_id: add_workshop(cast.office, "Bennani"))
    replying = Server.replies.add(Seen.of(entry), "Ours never stick.")
    expect rival.send(replying) fails e and e.kind is :not_found
    expect cast.salma.send(replying) fails e and e.message == "Only the workshop's head can reply."
    expect cast.office.send(replying) fails e and e.message == "Only the workshop's head can reply."
    expect reviews_of(cast.driss, entry.id.repair_id)[0].reply is none
  })
}

test "a head who is moved loses their old workshop, and its new head can reword their reply" {
  play(() => {
    var cast = Cast()
    entry = cast.reviewed_door(2, remarks: "It sticks.")
    cast.skip_to("2027-03-02")
    cast.driss.send(Server.replies.add(Seen.of(entry), "It's the damp."))
    post = Post { name: "Driss", role: :head, workshop_id: cast.tazi }
    moved = Post { ..post, workshop_id: add_workshop(cast.office, "Bennani") }
    _ = cast.office.send(Server.people.update(id_of(cast.office, "driss"), Edit.of(post, moved)))

    rewording = Server.replies.reword(entry.id, Edit.of("It's the damp.", "We'll mend it."))
    expect reviews_of(cast.driss, entry.id.repair_id) fails e and e.kind is :not_found
    expect cast.driss.send(rewording) fails e and e.kind is :not_found
    _ = invited("Anas", :head, workshop_id: cast.tazi).0.send(rewording)
    reply = reviews_of(cast.salma, entry.id.repair_id)[0].reply
    expect reply?.head == "Anas" and reply?.words == "We'll mend it."
  })
}

test "a head who becomes an architect can rate the repair that he answered for, but not reword"
    with test_tabs {
  play(() => {
    var cast = Cast()
    entry = cast.reviewed_door(2)
    door = entry.id.repair_id
    cast.skip_to("2027-03-02")
    cast.driss.send(Server.replies.add(Seen.of(entry), "It's the damp."))
    change_role(cast.office, "driss", :architect)
    rate(cast.driss, door, 0, 5)

    expect cast.office.send(Server.workshops.get(cast.tazi)).heads.is_empty()
    tab = cast.office.open_tab("/?age=0")
    expect tab.texts(css("td .name, td small, td .average"))
      == ["Tazi", "Only 1 repair rated", "3.50"]
    expect cast.office.send(Server.attention.list()).map(it => it.worst.score) == [2]
    tab.visit("/repairs/{door}")
    expect tab.texts(css(".reply small")) == ["Driss replied on 2 Mar 2027"]
    expect cast.driss.send(
      Server.replies.reword(entry.id, Edit.of("It's the damp.", "It's fine."))
    ) fails e and e.message == "Only the workshop's head can reply."
  })
}

test "a reply always sits under the words that it answered" {
  play(() => {
    var cast = Cast()
    entry = cast.reviewed_door(2, remarks: "It sticks.")
    cast.skip_to("2027-03-02")
    milder = Opinion { score: 3, remarks: "It sticks a little." }
    _ = cast.salma.send(Server.reviews.correct(entry.id, Edit.of(entry.opinion, milder)))
    expect cast.driss.send(Server.replies.add(Seen.of(entry), "Unfair.")) fails e
      and e.code == "changed_elsewhere"

    cast.skip_to("2027-03-03")
    corrected = Seen.of(ReviewEntry { ..entry, opinion: milder })
    cast.driss.send(Server.replies.add(corrected, "Agreed."))
    final = "The workshop has replied, so this review is final."
    expect cast.salma.send(Server.reviews.withdraw(corrected)) fails e and e.message == final
    expect cast.salma.send(Server.reviews.correct(entry.id, Edit.of(milder, entry.opinion))) fails e
      and e.message == final
  })
}

test "of two replies and a withdrawal that are sent at once, exactly one succeeds" {
  play(() => {
    SmallCast { salma, tazi, door, .. } = SmallCast()
    (driss, _) = invited("Driss", :head, workshop_id: tazi)
    (son, _) = invited("Anas", :head, workshop_id: tazi)
    rate(salma, door, 0, 2)
    skip_to_tomorrow()
    seen = Seen.of(reviews_of(salma, door)[0].entry)
    statuses = race([
      driss.new_call(Server.replies.add(seen, "It's the damp.")),
      son.new_call(Server.replies.add(seen, "We'll mend it.")),
      salma.new_call(Server.reviews.withdraw(seen)),
    ])
    saved = reviews_of(salma, door).map(it => it.reply?.words else "")
    expect (statuses == [200, 400, 403] and saved == ["It's the damp."])
      or (statuses == [400, 200, 403] and saved == ["We'll mend it."])
      or (statuses == [404, 404, 200] and saved.is_empty())
  })
}
