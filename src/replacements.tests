import calls { Edit }
import test_tabs { BrowserTab, css }
import server/scenarios { wait }
import ../share/ages { date }
import ./cast {
  Cast, SmallCast, add_workshop, as_typed, details_of, race, rate, redo, rename_as, seen_by,
  to_replace,
}
import ./logins { invited }
import ./main { play }
import ./quarters
import ./repairs
import ./retiring

with scenarios

// Tazi's door is rated 1 on 10 May and ended as failed on 1 June, and it's now 1 July. Returns the
// door's id and Bennani's.
fn failed_door(edit cast: Cast) -> (Text, Text) {
  door = cast.record("Door", finished_on: "2027-01-15", commissioner_id: cast.office_id)
  cast.skip_to("2027-05-10")
  rate(cast.salma, door, 1, 1)
  cast.skip_to("2027-06-01")
  cast.end_as_failed(door)
  cast.skip_to("2027-07-01")
  (door, add_workshop(cast.office, "Bennani"))
}

const too_early =
  "The repair that it replaces was finished or last reviewed on 2027-05-10, so it can't be earlier."

const has_replacement = "This repair has a replacement. Delete that or strike it out first."

test "a replacement is new work, and holds the old repair as failed until it's gone" {
  play(() => {
    var cast = Cast()
    (door, bennani) = failed_door(edit cast)
    expect redo(cast, door, bennani, "2027-05-09") fails e and e.message == too_early
    gate = redo(cast, door, bennani, "2027-06-20")
    visit = cast.office.send(Server.repairs.get(gate)).schedule[0]
    expect visit.outcome == :due and visit.window.closes == date("2027-07-20")

    expect cast.edit_repair(gate, it => { it.work.finished_on = date("2027-05-09") }) fails e
      and e.message == too_early
    _ = cast.edit_repair(gate, it => { it.work.finished_on = date("2027-05-10") })
    expect redo(cast, door, cast.tazi, "2027-06-20") fails e
      and e.message == "This repair already has a replacement."
    expect cast.office.send(Server.retiring.resume(cast.seen(door))) fails e
      and e.message == has_replacement
    expect cast.office.send(Server.retiring.correct_cause(cast.seen(door), :other)) fails e
      and e.message == has_replacement
    expect rate(cast.omar, door, 1, 5) fails e and e.kind is :forbidden

    if each(false, true) {
      cast.office.send(Server.repairs.remove(cast.seen(gate)))
    } else {
      cast.office.send(Server.repairs.strike_out(cast.seen(gate), "Wrong workshop"))
    }

    expect cast.office.send(Server.replacements.links(door)).replaced_by is none
    if each(false, true) {
      cast.office.send(Server.retiring.resume(cast.seen(door)))
      rate(cast.omar, door, 1, 5)
    } else {
      _ = redo(cast, door, cast.tazi, "2027-06-20")
    }
  })
}

test "only the office records a replacement, and only of a failed repair that isn't struck out" {
  play(() => {
    cast = Cast()
    door = cast.record("Door")
    not_failed = "Only a repair that was ended as failed can have a replacement."
    expect redo(cast, door, cast.tazi, "2027-03-01") fails e and e.message == not_failed
    cast.office.send(Server.retiring.retire(cast.seen(door), "Demolished", :other))
    expect redo(cast, door, cast.tazi, "2027-03-01") fails e and e.message == not_failed

    cast.office.send(Server.retiring.correct_cause(cast.seen(door), :failed))
    adding = Server.replacements.add(
      to_replace(cast.seen(door)),
      as_typed(details_of("Gate", cast.tazi, cast.karim_id)),
    )
    for outsider in [cast.salma, cast.driss] {
      expect outsider.send(adding) fails e and e.kind is :forbidden
    }

    expect redo(cast, door, cast.tazi, "2027-02-19") fails e and e.message.contains("2027-02-20")
    expect redo(cast, door, cast.tazi, "2027-03-02") fails e
      and e.message.contains("once it's finished")
    cast.office.send(Server.repairs.strike_out(cast.seen(door), "Recorded twice"))
    expect cast.office.send(adding) fails e and e.message.contains("struck out")
  })
}

test "a replacement can fail and be replaced, and a struck-out one outlasts what it replaced" {
  play(() => {
    cast = Cast()
    door = cast.record("Door")
    cast.end_as_failed(door)
    gate = redo(cast, door, cast.tazi, "2027-02-20")
    cast.end_as_failed(gate)
    grille = redo(cast, gate, cast.tazi, "2027-02-25", title: "Grille")
    expect cast.driss.send(Server.replacements.links(gate)) == Links {
      replaces: :shown(Linked { id: door, title: "Door", workshop: "Tazi" }),
      replaced_by: :shown(Linked { id: grille, title: "Grille", workshop: "Tazi" }),
    }

    cast.office.send(Server.repairs.strike_out(cast.seen(gate), "Recorded twice"))
    cast.office.send(Server.retiring.resume(cast.seen(door)))
    cast.office.send(Server.repairs.remove(cast.seen(door)))
    expect cast.driss.send(Server.replacements.links(gate)).replaces is none
    _ = cast.edit_repair(grille, it => { it.work.finished_on = date("2027-02-26") })
    cast.office.send(Server.repairs.remove(cast.seen(grille)))
  })
}

test "of two replacements and a resuming that are sent at once, just one is saved" {
  play(() => {
    SmallCast { office, door, .. } = SmallCast()
    office.send(Server.retiring.retire(seen_by(office, door), "It split", :failed))
    seen = seen_by(office, door)
    statuses = race([
      office.new_call(Server.replacements.add(to_replace(seen), as_typed(seen.value.details))),
      office.new_call(Server.replacements.add(to_replace(seen), as_typed(seen.value.details))),
      office.new_call(Server.retiring.resume(seen)),
    ])
    expect statuses.sorted() == [200, 400, 400]
    expect office.send(Server.repairs.list()).map(it => it.entry.ending is none)
      == if statuses[2] == 200 { [true] } else { [false, true] }
  })
}

// ## Through the page

const link = css(".replacement")

test "the form starts from the old repair, and each screen then links to the other" with test_tabs {
  play(() => {
    var cast = Cast()
    (door, bennani) = failed_door(edit cast)
    expect not cast.salma.open_tab("/repairs/{door}").is_visible("Record its replacement")
    tab = cast.office.open_tab("/repairs/{door}")
    tab.click("Record its replacement")
    expect ["What was repaired", "Building", "Quarter", "Craft", "Workshop", "Finished on"].map(
      field => tab.value(field)
    ) == ["Door", "Dar Adiyel", "Talaa Seghira", "tile", "", ""]
    tab.type("What was repaired", "Gate")
    tab.type("Workshop", bennani)
    tab.type("Commissioned by", cast.karim_id)
    tab.type("Finished on", "2027-05-09")
    tab.click("Save")
    expect tab.texts(css(".field-error")) == [too_early]
    tab.type("Finished on", "2027-06-20")
    tab.click("Save")
    expect tab.texts(css(".facts dd")) == ["Bennani", "Tile", "20 Jun 2027", "Karim"]
    expect tab.is_visible("Due now, until 20 Jul 2027") and tab.count(css(".review")) == 0

    for reader in [cast.salma, cast.office] {
      theirs = reader.open_tab("/repairs/{door}")
      expect theirs.texts(link) == ["It was replaced by Gate (Bennani)."]
      theirs.click("Gate")
      expect theirs.texts(link) == ["It replaces Door (Tazi)."]
      theirs.click("Door")
      expect theirs.address() == "/repairs/{door}"
    }

    tab.click("Strike out")
    tab.type("Why", "Wrong workshop")
    other_tab = cast.office.open_tab("/repairs/{door}")
    expect other_tab.texts(css("main header .row > *")) == ["Edit", "Strike out"]
    tab.click("Strike it out for good")
    expect tab.texts(link) == ["It was recorded as replacing Door (Tazi)."]
    tab.click("Door")
    expect tab.texts(link).is_empty() and tab.is_visible("Resume its visits")
  })
}

test "each head is told only that the other repair is another workshop's, and each counts at its own age"
    with test_tabs {
  play(() => {
    var cast = Cast()
    (door, bennani) = failed_door(edit cast)
    gate = redo(cast, door, bennani, "2027-06-20")
    (hassan, _) = invited("Hassan", :head, workshop_id: bennani)

    tazis = cast.driss.open_tab("/repairs/{door}")
    expect tazis.texts(link) == ["It was replaced by another workshop's repair."]
    for secret in [gate, bennani, "Gate", "Bennani", "2027-06-20"] {
      expect not tazis.received_text().contains(secret)
    }

    bennanis = hassan.open_tab("/repairs/{gate}")
    expect bennanis.texts(link) == ["It replaces another workshop's repair."]
    for secret in [door, cast.tazi, "Door", "Tazi", "2027-01-15", "The tiles lifted"] {
      expect not bennanis.received_text().contains(secret)
    }

    cast.skip_to("2028-05-10")
    rate(cast.salma, gate, 1, 5)
    expect rate(cast.salma, door, 2, 5) fails e and e.kind is :forbidden
    tab = cast.driss.open_tab("/?age=1")
    expect tab.texts(css("td .name, td .average")) == ["Bennani", "5.00", "Tazi", "1.00"]
    tab.click("2 seasons")
    expect tab.texts(css("td .name, .unranked .name, .losses"))
      == ["Tazi", "1 of 1 lost (100%)", "Bennani"]
  })
}

test "a replacement in another craft is ranked there, and the loss stays in the old craft"
    with test_tabs {
  play(() => {
    cast = Cast()
    (door, bennani) =
      (cast.record("Door", finished_on: "2027-02-25"), add_workshop(cast.office, "Bennani"))
    cast.end_as_failed(door)
    rate(cast.salma, redo(cast, door, bennani, "2027-03-01", craft: :plaster), 0, 4)

    figures = css("main :is(.place, .name, .losses, .average, .unranked h3)")
    expect cast.office.open_tab("/?craft=plaster&age=0").texts(figures)
      == ["1", "Bennani", "0 of 1 lost (0%)", "4.00"]
    expect cast.office.open_tab("/?craft=tile&age=0").texts(figures)
      == ["No rating at this age, so no place", "Tazi", "1 of 1 lost (100%)"]
  })
}

// ## Its quarter

// Two repairs are in Blida. Returns the id of the one that has failed, and Bennani's.
fn failed_in_blida(cast: Cast) -> (Text, Text) {
  door = cast.record_in("Blida", count: 2)[0]
  cast.end_as_failed(door)
  (door, add_workshop(cast.office, "Bennani"))
}

fn come_back(tab: BrowserTab, failed_id: Str) {
  tab.visit("/repairs/{failed_id}")
  tab.click("Record its replacement")
  if tab.is_visible("Continue here") { tab.click("Continue here") }
}

// Fills in what's left, and presses Save once.
fn save(cast: Cast, tab: BrowserTab) {
  tab.type("Finished on", "2027-03-01")
  tab.type("Commissioned by", cast.karim_id)
  tab.click("Save")
}

fn quarter_of_replacement(cast: Cast, failed_id: Str) -> Text? {
  found = cast.office.send(Server.replacements.links(failed_id)).replaced_by
  if found is some(:shown(saved)) { cast.seen(saved.id).value.details.quarter } else { none }
}

test "a replacement that was begun before a rename takes the new name, unless a quarter is typed"
    with test_tabs {
  (typed_before, typed_after, expected): (Text?, Text?, Text) =
    each((none, none, "Lablida"), ("Rcif", none, "Rcif"), (none, "Blida", "Blida"))
  stays_open = each(false, true)
  play(() => {
    cast = Cast()
    (door, bennani) = failed_in_blida(cast)
    tab = cast.office.open_tab("/repairs/{door}")
    tab.click("Record its replacement")
    tab.type("Workshop", bennani)
    if typed_before is some(quarter) { tab.type("Quarter", quarter) }
    if not stays_open { tab.click("Repairs") }
    _ = rename_as(cast.office, "Blida", "Lablida")
    if stays_open { wait(5s) } else { come_back(tab, door) }

    if typed_after is some(quarter) { tab.type("Quarter", quarter) }
    expect tab.value("Workshop") == bennani and tab.value("Quarter") == expected
    save(cast, tab)
    expect quarter_of_replacement(cast, door) == expected
    expect cast.office.send(Server.quarters.in_use()).has("Blida") == (expected == "Blida")
  })
}

table Quarter | spelling: Str {
  blida       | "Blida"
  lablida     | "Lablida"
  rcif        | "Rcif"
}

// What may happen between opening the form and saving it.
type Meanwhile = rename_to(Quarter) | enter(Quarter) | choose_workshop | leave_and_return | reload

test "a replacement is only ever in the quarter that was last typed, or else in the failed repair's" (
  steps: [Meanwhile; 5],
  renamed_as_it_is_sent: Quarter?,
) with test_tabs {
  set_time_limit(3m)
  play(() => {
    cast = Cast()
    (door, bennani) = failed_in_blida(cast)
    tab = cast.office.open_tab("/repairs/{door}/replace")
    var current = Quarter.blida, typed: Quarter? = none
    for step in steps {
      match step {
        :rename_to(name) => if name != current {
          _ = rename_as(cast.office, current.spelling, name.spelling)
          current = name
        }
        :enter(name) => {
          tab.type("Quarter", name.spelling)
          typed = name
        }
        :choose_workshop => tab.type("Workshop", cast.tazi)
        :leave_and_return => {
          tab.click("Repairs")
          come_back(tab, door)
        }
        :reload => {
          tab.reload()
          if tab.is_visible("Continue here") { tab.click("Continue here") }
        }
      }

      wait(5s)
      expect tab.value("Quarter") == (typed else current).spelling
    }

    tab.type("Workshop", bennani)
    tab.set_network(:late_request(5s))
    save(cast, tab)
    last = renamed_as_it_is_sent else current
    if last != current { _ = rename_as(cast.office, current.spelling, last.spelling) }
    wait(10s)
    expect quarter_of_replacement(cast, door) == (typed else last).spelling
  })
}

test "a Quarter field that's cleared stays so and is refused, and a suggestion is saved as it's picked"
    with test_tabs {
  play(() => {
    cast = Cast()
    (door, bennani) = failed_in_blida(cast)
    tab = cast.office.open_tab("/repairs/{door}/replace")
    tab.type("Workshop", bennani)
    tab.type("Quarter", each("", " "))
    if each(false, true) { tab.reload() }
    expect tab.value("Quarter").is_blank()
    save(cast, tab)
    expect tab.count(css(".quarter .field-error")) == 1 and tab.is_focused("Quarter")
    expect quarter_of_replacement(cast, door) is none

    tab.type("Quarter", "keb")
    tab.click(css("[role=option]"))
    tab.click("Save")
    expect quarter_of_replacement(cast, door) == "Talaa Kebira"
  })
}

test "any other change to the failed repair stops the first Save" with test_tabs {
  play(() => {
    cast = Cast()
    (door, bennani) = failed_in_blida(cast)
    tab = cast.office.open_tab("/repairs/{door}/replace")
    tab.type("Workshop", bennani)
    (seen, saved) = (to_replace(cast.seen(door)), cast.seen(door).value.details)
    _ = cast.edit_repair(door, it => { it.title = "Gate" })
    expect cast.office.send(Server.replacements.add(seen, as_typed(saved))) fails e
      and e.message.contains("has changed")
    wait(5s)
    save(cast, tab)
    expect quarter_of_replacement(cast, door) is none
    tab.click("Save")
    expect quarter_of_replacement(cast, door) == "Blida"
  })
}
