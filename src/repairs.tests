import test_tabs { css }
import server/scenarios { TestClient, becomes_true, kill, start }
import ../share/ages { date }
import ../share/crafts { Craft }
import ../share/repair_details { Work }
import ../share/roles { Role }
import ./cast { Cast, add_workshop, details_of, rate, repair_edit, seen_by }
import ./logins { change_role, id_of, invited, signed_in }
import ./main { play }
import ./people { Post }
import ./records { Watch }
import ./workshops

// Returns the office, and the details of a repair that it could record.
fn office_with_details() -> (TestClient, Details) {
  office = signed_in("admin")
  details = details_of("Fountain", add_workshop(office, "Tazi"), id_of(office, "admin"))
  (office, details)
}

test "a repair is recorded once, even if it's sent again after a restart" with scenarios {
  play(() => {
    (office, details) = office_with_details()
    same_call = office.with_header("idempotency-key", "k1")
    id = same_call.send(Server.repairs.add(details))
    kill()
    start([])
    expect same_call.send(Server.repairs.add(details)) == id
    expect office.send(Server.repairs.list()).map(it => it.entry) == [RepairEntry { id, details }]
  })
}

test "a repair needs a workshop, a commissioner and a date that has come" with scenarios {
  play(() => {
    (office, details) = office_with_details()
    work = details.work
    id = office.send(Server.repairs.add(details))
    for (wrong, reason) in [
      (Work { ..work, workshop_id: "gone" }, "Choose a workshop"),
      (Work { ..work, commissioner_id: "" }, "Choose an architect"),
      (Work { ..work, commissioner_id: invited("driss").1 }, "Choose an architect"),
      (Work { ..work, finished_on: date("2027-03-02") }, "Record a repair once it's finished"),
    ] {
      expect office.send(Server.repairs.add(Details { ..details, work: wrong })) fails e
        and e.message.starts_with(reason)
      expect office.send(repair_edit(seen_by(office, id), it => { it.work = wrong })) fails e
        and e.message.starts_with(reason)
    }
  })
}

test "a repair's date can be corrected after its commissioner has become a head" with scenarios {
  play(() => {
    cast = Cast()
    door = cast.record("Door")
    change_role(cast.office, "karim", :head)
    expect cast.edit_repair(door, it => { it.work.finished_on = date("2027-02-10") })
      == details_of("Door", cast.tazi, cast.karim_id, finished_on: "2027-02-10")
  })
}

test "a repair from an earlier release is fixed by a note, though its review has gone" {
  today = date("2027-03-01")
  var db = State {}
  var door = Repair { details: details_of("Door", "tazi", "karim"), recorded_on: today }
  db.repairs.put("door", door)
  expect why_fixed(db, "door", door, today) is none
  door.watches.push(Watch { day: today, note: "It may settle.", by_id: "ann", age: 0, score: 2 })
  db.repairs.put("door", door)
  expect why_fixed(db, "door", door, today) == "This repair has been rated"
}

test "a date that an earlier release put after the day of recording can stay, but not move there" {
  details = details_of("Door", "tazi", "karim", finished_on: "2027-03-20")
  saved = Repair { details, recorded_on: date("2027-03-01") }
  expect check_corrected_date(State {}, saved, date(each("2027-03-20", "2027-03-01"))) succeeds
  expect check_corrected_date(State {}, saved, date("2027-03-19")) fails _
}

type Correction = left_alone | valid | invalid

fn Correction.choose<T: Copy + Owned>(self, saved: T, valid: T, invalid: T) -> T {
  match self {
    :left_alone => saved
    :valid => valid
    :invalid => invalid
  }
}

test "an unrated repair's correction is saved just if each fact that it changes is valid" (
  corrections: [(Correction, Craft, Correction, Correction); 8],
) with scenarios {
  set_time_limit(3m)
  play(() => {
    cast = Cast()
    (bennani, doors) =
      (add_workshop(cast.office, "Bennani"), corrections.map(_ => cast.record("Door")))
    saved = details_of("Door", cast.tazi, cast.karim_id)
    (salma, driss) = (id_of(cast.office, "salma"), id_of(cast.office, "driss"))
    change_role(cast.office, "karim", each(Role.all))
    if each(false, true) {
      cast.office.send(Server.people.set_disabled(cast.karim_id, true))
    }

    for i, (workshop, craft, day, commissioner) in corrections {
      corrected = details_of(
        "Door",
        workshop.choose<Text>(cast.tazi, bennani, "gone"),
        commissioner.choose<Text>(cast.karim_id, salma, driss),
        craft: craft,
        finished_on: day.choose<Text>("2027-02-20", "2027-03-01", "2027-03-02"),
      )

      is_valid = not [workshop, day, commissioner].has(:invalid)
      reply = cast.office.post_call(repair_edit(cast.seen(doors[i]), it => { it = corrected }))
      expect reply.status() == if is_valid { 200 } else { 400 }
      expect cast.seen(doors[i]).value.details == if is_valid { corrected } else { saved }
    }
  })
}

test "a repair isn't edited or deleted from a screen that's out of date" with scenarios {
  play(() => {
    (office, details) = office_with_details()
    seen = seen_by(office, office.send(Server.repairs.add(details)))
    _ = office.send(repair_edit(seen, it => { it.title = "Basin" }))
    expect office.send(repair_edit(seen, it => { it.title = "Spout" })) fails e
      and e.code == "changed_elsewhere"
    expect office.send(Server.repairs.remove(seen)) fails e and e.code == "changed_elsewhere"
  })
}

test "a repair keeps its workshop and its commissioner on record" with scenarios {
  play(() => {
    (office, tazi) = (signed_in("admin"), add_workshop(signed_in("admin"), "Tazi"))
    office.send(Server.people.invite("karim@example.com", Post { name: "Karim", role: :architect }))
    karim = id_of(office, "karim")
    _ = office.send(Server.repairs.add(details_of("Fountain", tazi, karim)))
    expect office.send(Server.people.withdraw(karim)) fails e and e.message.contains("commissioned")
    expect office.send(
      Server.workshops.remove(Seen.of(office.send(Server.workshops.get(tazi))))
    ) fails e and e.message.contains("has repairs on record")
  })
}

// ## Through the page

test "the office records a repair, corrects it and deletes it" with scenarios, test_tabs {
  play(() => {
    (office, (_, karim)) = (signed_in("admin"), invited("Karim", :architect))
    tazi = add_workshop(office, "Tazi")
    tab = office.open_tab("/repairs")
    tab.click("Record a repair")
    tab.type("What was repaired", "Cedar door")
    tab.type("Building", "Fondouk Nejjarine")
    tab.type("Quarter", "Nejjarine")
    tab.type("Workshop", tazi)
    tab.type("Craft", "timber")
    tab.type("Commissioned by", karim)
    for (typed, reason) in [
      ("1927-02-10", "Enter a date from 1950 or later."),
      ("2027-03-02", "Record a repair once it's finished, and not before."),
    ] {
      tab.type("Finished on", typed)
      tab.click("Save")
      expect tab.texts(css(".field-error")) == [reason]
    }

    tab.type("Finished on", "2027-03-01")
    tab.click("Save")
    expect tab.texts(css(".facts dd")) == ["Tazi", "Timber", "1 Mar 2027", "Karim"]

    tab.click("Edit")
    tab.type("What was repaired", "Cedar lintel")
    tab.click("Save")
    expect tab.texts(css("h1")) == ["Cedar lintel"]

    tab.click("Delete")
    tab.click("Delete the repair")
    expect tab.is_visible("No repairs have been recorded yet.")
  })
}

test "the office can tell which of two namesakes it names as commissioner"
    with scenarios, test_tabs {
  play(() => {
    (office, _) = office_with_details()
    for email in ["alaoui@example.com", "m.alaoui@example.com"] {
      office.send(Server.people.invite(email, Post { name: "Mohammed Alaoui", role: :architect }))
    }

    offered = office.open_tab("/repairs/new").texts(css("option", showing: "Mohammed"))
    expect offered.size == 2 and offered[0] != offered[1]
  })
}

test "commissioners are offered in the order of their names, with no head among them"
    with scenarios, test_tabs {
  play(() => {
    (office, _) = office_with_details()
    _ = invited("Salma", :architect)
    for (login, name, role) in [
      ("selma", "سلمى", Role.architect),
      ("zineb", "Zineb", Role.architect),
      ("ali", "Ali علي", Role.architect),
      ("driss", "Driss", Role.head),
    ] {
      office.send(Server.people.invite("{login}@example.com", Post { name, role }))
    }

    offered = office.open_tab("/repairs/new").texts(css("fieldset > :last-child option"))
    expect offered.map(it => direction.without_isolates(it)) == [
      "Choose…",
      "Ali علي (ali@example.com)",
      "Conservation office (admin@example.com)",
      "Salma (salma@example.com)",
      "Zineb (zineb@example.com)",
      "سلمى (selma@example.com)",
    ]
  })
}

// Two of these read alike, and the last is the first account's name too.
const common_names: List<Text> = ["Karim", "Karim ", "Salma", "Conservation office"]

data Colleague { name_choice: u8, is_in_office: Bool, has_left: Bool }

// An address is the only thing about a person that the office knows and that nobody shares.
test "wherever the office chooses a commissioner, each choice shows that account's address" (
  colleagues: [Colleague; 3],
) with scenarios, test_tabs {
  set_time_limit(3m)
  play(() => {
    (office, details) = office_with_details()
    for i, Colleague { name_choice, is_in_office, has_left } in colleagues {
      role: Role = if is_in_office { :office } else { :architect }
      post = Post { name: common_names[name_choice % common_names.size], role }
      office.send(Server.people.invite("no{i}@example.com", post))
      if has_left {
        office.send(Server.people.set_disabled(id_of(office, "no{i}"), true))
      }
    }

    for address in ["/repairs/new", "/repairs/{office.send(Server.repairs.add(details))}/edit"] {
      tab = office.open_tab(address)
      for person in office.send(Server.people.list()) {
        choices = tab.texts(css("option[value='{person.id}']"))
        expect choices.size == 1 and choices[0].contains(person.post.name.trim())
        expect choices[0].contains(person.email)
      }
    }
  })
}

test "repairs are listed newest first, and a head sees only their own" with scenarios, test_tabs {
  play(() => {
    (office, details) = office_with_details()
    (bennani, admin) = (add_workshop(office, "Bennani"), details.work.commissioner_id)
    _ = office.send(
      Server.repairs.add(details_of("Floor", bennani, admin, finished_on: "2025-05-05"))
    )
    fountain = office.send(Server.repairs.add(details))
    _ = office.send(
      Server.repairs.add(details_of("Step", bennani, admin, finished_on: "2027-02-25"))
    )
    expect office.open_tab("/repairs").texts(css(".row-link")) == ["Step", "Fountain", "Floor"]

    tab = invited("driss", :head, workshop_id: bennani).0.open_tab("/repairs")
    expect tab.texts(css(".row-link")) == ["Step", "Floor"]
    expect not tab.is_visible("Record a repair")
    tab.visit("/repairs/{fountain}")
    expect tab.is_visible("There's no such repair among those that you can see.")
    expect tab.count(css(".doorway")) == 0
  })
}

test "each repair's row has a star for every visit so far" with scenarios, test_tabs {
  play(() => {
    var cast = Cast()
    door = cast.record("Door", finished_on: "2027-01-30")
    rate(cast.salma, door, 0, 5)
    rate(cast.omar, door, 0, 4)
    cast.skip_to("2028-05-01")
    tab = cast.driss.open_tab("/repairs")
    expect tab.texts(css(".star")) == ["4.5", "–", "?"]
    expect tab.attribute(css(".strip > :nth-child(2)"), "aria-label")
      == "After 1 rainy season: visit missed"
  })
}

test "if a repair is rated while it's being edited, the rest of the edit can still be saved"
    with scenarios, test_tabs {
  play(() => {
    cast = Cast()
    door = cast.record("Door")
    tab = cast.office.open_tab("/repairs/{door}/edit")
    tab.type("What was repaired", "Gate")
    tab.type("Craft", "timber")
    rate(cast.salma, door, 0, 4)
    expect becomes_true(15s, () => tab.is_disabled("Craft"))
    expect tab.value("Craft") == "tile"
    tab.click("Save")
    expect tab.texts(css("h1")) == ["Gate"]
  })
}
