import tasks
import test_tabs { css }
import server/scenarios
import ./cast { Cast, SmallCast, race, rate, reviews_of }
import ./main { play }
import ./people { Post, id_of, invited }
import ./reviews { Opinion }
import ./workshops { add_workshop }

with scenarios

// Has Salma review a new repair of Tazi's, and returns her review.
fn reviewed_door(cast: Cast) -> Entry {
  door = cast.record("Door")
  rate(cast.salma, door, 0, 2, remarks: "It sticks.")
  copy reviews_of(cast.salma, door)[0].entry
}

test "a head replies and rewords the reply, and the architect reads it" with test_tabs {
  play(() => {
    cast = Cast()
    address = "/repairs/{reviewed_door(cast).id.repair_id}"
    tab = cast.driss.open_tab(address)
    tab.click("Reply")
    tab.type("Your reply", "The cedar swelled.")
    tab.click("Send the reply")
    tab.click("Reword")
    tab.type("Your reply", "We'll plane it on Monday.")
    tab.click("Save the reply")

    theirs = cast.salma.open_tab(address)
    expect theirs.texts(css(".reply small, .reply p"))
      == ["Driss replied on 1 Mar 2027", "We'll plane it on Monday."]
    expect theirs.count(css(".review button")) == 0
  })
}

test "nobody but the workshop's own head can reply" {
  play(() => {
    cast = Cast()
    entry = reviewed_door(cast)
    (rival, _) = invited("Hassan", :head, workshop_id: add_workshop(cast.office, "Bennani"))
    replying = Server.replies.add(Seen.of(entry), "Ours never stick.")
    expect rival.send(replying) fails e and e.kind is :not_found
    expect cast.salma.send(replying) fails e and e.message == "Only the workshop's head can reply."
    expect cast.office.send(replying) fails e and e.message == "Only the workshop's head can reply."
    expect reviews_of(cast.driss, entry.id.repair_id)[0].reply is none
  })
}

test "a head who is moved loses their old workshop, and its new head can reword their reply" {
  play(() => {
    cast = Cast()
    entry = reviewed_door(cast)
    cast.driss.send(Server.replies.add(Seen.of(entry), "It's the damp."))
    post = Post { name: "Driss", role: :head, workshop_id: cast.tazi }
    moved = Post { ..post, workshop_id: add_workshop(cast.office, "Bennani") }
    _ = cast.office.send(Server.people.update(id_of(cast.office, "driss"), Edit.of(post, moved)))

    rewording = Server.replies.reword(entry.id, Edit.of("It's the damp.", "We'll mend it."))
    expect reviews_of(cast.driss, entry.id.repair_id) fails e and e.kind is :not_found
    expect cast.driss.send(rewording) fails e and e.kind is :not_found
    _ = invited("Anas", :head, workshop_id: cast.tazi).0.send(rewording)
    reply = reviews_of(cast.salma, entry.id.repair_id)[0].reply
    expect reply?.head == "Anas" and reply?.words == "We'll mend it."
  })
}

test "a reply always sits under the words that it answered" {
  play(() => {
    cast = Cast()
    entry = reviewed_door(cast)
    milder = Opinion { score: 3, remarks: "It sticks a little." }
    _ = cast.salma.send(Server.reviews.correct(entry.id, Edit.of(entry.opinion, milder)))
    expect cast.driss.send(Server.replies.add(Seen.of(entry), "Unfair.")) fails e
      and e.code == "changed_elsewhere"

    corrected = Seen.of(Entry { ..entry, opinion: milder })
    cast.driss.send(Server.replies.add(corrected, "Agreed."))
    final = "The workshop has replied, so this review is final."
    expect cast.salma.send(Server.reviews.withdraw(corrected)) fails e and e.message == final
    expect cast.salma.send(Server.reviews.correct(entry.id, Edit.of(milder, entry.opinion))) fails e
      and e.message == final
  })
}

test "of two replies and a withdrawal that are sent at once, exactly one succeeds" {
  play(() => {
    SmallCast { salma, tazi, door, .. } = SmallCast()
    (driss, _) = invited("Driss", :head, workshop_id: tazi)
    (son, _) = invited("Anas", :head, workshop_id: tazi)
    rate(salma, door, 0, 2)
    seen = Seen.of(reviews_of(salma, door)[0].entry)
    statuses = race([
      driss.new_call(Server.replies.add(seen, "It's the damp.")),
      son.new_call(Server.replies.add(seen, "We'll mend it.")),
      salma.new_call(Server.reviews.withdraw(seen)),
    ])
    saved = reviews_of(salma, door).map(it => it.reply?.words else "")
    expect (statuses == [200, 400, 403] and saved == ["It's the damp."])
      or (statuses == [400, 200, 403] and saved == ["We'll mend it."])
      or (statuses == [404, 404, 200] and saved.is_empty())
  })
}
