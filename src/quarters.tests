import calls { Edit }
import test_tabs { BrowserTab, css }
import server/scenarios { TestClient, kill, start, wait }
import ../share/repair_details { Details }
import ./attention
import ./cast {
  Cast, SmallCast, add_workshop, as_typed, details_of, race, rate, rename_as, repair_edit,
  reviews_of, seen_by, to_replace, watch_first,
}
import ./logins { signed_in }
import ./main { play }
import ./rankings
import ./records { Profile }
import ./repairs
import ./replacements
import ./reviews { Opinion }
import ./workshops

with scenarios

// Moves Tazi to Batha, so that it's in none of the quarters that its repairs are in.
fn cast_in_batha() -> Cast {
  cast = Cast()
  move_workshop(cast.office, cast.tazi, "Batha")
  cast
}

fn move_workshop(office: TestClient, id: Str, quarter: Str) {
  saved = office.send(Server.workshops.get(id)).profile
  _ = office.send(Server.workshops.update(id, Edit.of(saved, Profile { ..saved, quarter })))
}

// Each repair's quarter, and then each workshop's.
fn saved_quarters(office: TestClient) -> List<Text> {
  office.send(Server.repairs.list()).map(it => it.entry.details.quarter)
    + office.send(Server.workshops.list()).map(it => it.profile.quarter)
}

test "each spelling is a quarter of its own, and only the chosen one is renamed" {
  play(() => {
    cast = cast_in_batha()
    spellings: List<Text> = ["blida", "Blida", "Blida ", "Blîda", "Blida\u{200f}", "El Blida"]
    for spelling in spellings { _ = cast.record_in(spelling, count: 2) }
    expect cast.office.send(Server.quarters.in_use()).sorted() == (spellings + ["Batha"]).sorted()

    chosen = spellings[each(0..spellings.size)]
    expect rename_as(cast.office, chosen, "Rcif")
      == Renamed { repairs: 2, workshops: 0, struck_out: 0 }
    expect saved_quarters(cast.office)
      == spellings.flat_map(it => List<Text>.filled(2, if it == chosen { "Rcif" } else { it }))
        + ["Batha"]
  })
}

test "a rename needs the office, and a new name that fits" {
  play(() => {
    cast = cast_in_batha()
    _ = cast.record_in("Blida")
    for name in ["", "  ", "ج".repeat(101)] {
      body = "\{\"old_name\": \"Blida\", \"new_name\": \"{name}\", \"may_merge\": true}"
      reply = cast.office.post("/_calls/quarters/rename", body)
      expect reply.status() == 400 and reply.body.contains("in up to 100 characters")
    }

    expect rename_as(cast.office, "Blida", "Blida", may_merge: each(false, true)) fails e
      and e.message == "Enter a name that differs from the old one."
    for outsider in [cast.salma, cast.driss] {
      expect rename_as(outsider, "Blida", "Rcif") fails e and e.kind is :forbidden
      expect outsider.send(Server.quarters.in_use()) fails e and e.kind is :forbidden
    }

    expect saved_quarters(cast.office) == ["Blida", "Batha"]
    expect rename_as(cast.office, "Blida", "BLIDA").repairs == 1
    expect rename_as(cast.office, "BLIDA", "ج".repeat(100)).repairs == 1
    expect saved_quarters(cast.office) == ["ج".repeat(100), "Batha"]
  })
}

test "two quarters become one only if the office was told" {
  play(() => {
    cast = cast_in_batha()
    _ = (cast.record_in("Blida"), cast.record_in("Rcif"))
    taken = each("Rcif", "Batha")
    expect rename_as(cast.office, "Blida", taken) fails e and e.message.contains("come into use")
    expect saved_quarters(cast.office) == ["Blida", "Rcif", "Batha"]
    expect rename_as(cast.office, "Blida", taken, may_merge: true).repairs == 1
    expect cast.office.send(Server.quarters.in_use()) == ["Batha", "Rcif"]
  })
}

test "a struck-out repair keeps the old name, which is then no longer in use" {
  play(() => {
    cast = cast_in_batha()
    ids = cast.record_in("Blida", count: 3)
    cast.office.send(Server.repairs.strike_out(cast.seen(ids[1]), "Recorded twice"))
    expect rename_as(cast.office, "Blida", "Rcif")
      == Renamed { repairs: 2, workshops: 0, struck_out: 1 }
    expect saved_quarters(cast.office) == ["Rcif", "Blida", "Rcif", "Batha"]
    expect cast.office.send(Server.quarters.in_use()) == ["Batha", "Rcif"]
    expect rename_as(cast.office, "Blida", "Rcif", may_merge: true) fails e
      and e.message.contains("no longer in use")
  })
}

test "a rename is saved whole or not at all, even if the server crashes or its disk fails" {
  play(() => {
    cast = cast_in_batha()
    _ = cast.record_in("Batha", count: 3)
    same_call = cast.office.with_header("idempotency-key", "first-rename")
    _ = simulate(() => same_call.post_call(Server.quarters.rename("Batha", "Rcif", false)))
    kill()
    start([])
    found = saved_quarters(cast.office)
    expect found == ["Batha"; 4] or found == ["Rcif"; 4]
    expect rename_as(same_call, "Batha", "Rcif")
      == Renamed { repairs: 3, workshops: 1, struck_out: 0 }
    kill()
    start([])
    expect saved_quarters(cast.office) == ["Rcif"; 4]
  })
}

test "of two renames at once just one is saved, and a rating that's sent with them is too" {
  play(() => {
    SmallCast { office, salma, door, .. } = SmallCast()
    statuses = race([
      office.new_call(Server.quarters.rename("Talaa Seghira", "Blida", false)),
      office.new_call(Server.quarters.rename("Talaa Seghira", "Rcif", false)),
      salma.new_call(Server.reviews.add(door, 0, Opinion { score: 5, remarks: "Crisp." })),
    ])
    expect statuses == [200, 400, 200] or statuses == [400, 200, 200]
    expect saved_quarters(office)[0] == if statuses[0] == 200 { "Blida" } else { "Rcif" }
    expect reviews_of(office, door).size == 1
  })
}

test "a correction that's sent with a rename never brings the old name back" {
  play(() => {
    SmallCast { office, door, .. } = SmallCast()
    seen = seen_by(office, door)
    statuses = race([
      office.new_call(Server.quarters.rename("Talaa Seghira", "Blida", false)),
      office.new_call(repair_edit(seen, it => { it.title = "Gate" })),
    ])
    expect statuses == [200, 200] or statuses == [200, 400]
    title = if statuses[1] == 200 { "Gate" } else { "Door" }
    expect seen_by(office, door).value.details
      == Details { ..seen.value.details, title, quarter: "Blida" }
  })
}

// ## Through the page

const merge_warning = css("dialog .alert")

fn open_rename_form(office: TestClient) -> BrowserTab {
  tab = office.open_tab("/repairs")
  tab.click("Rename a quarter")
  tab
}

fn fill_in(tab: BrowserTab, old_name: Str, new_name: Str) {
  tab.type("Quarter to rename", old_name)
  tab.type("New name", new_name)
}

// Renames it in a new tab, and returns what the office is then told.
fn rename_on_page(office: TestClient, old_name: Str, new_name: Str) -> Text {
  tab = open_rename_form(office)
  fill_in(tab, old_name, new_name)
  tab.click("Rename")
  tab.texts(css(".toast > span")).join(" ")
}

// What the Quarter filter on Visits offers, with its counts, and how many rows this choice gives.
fn due_in(architect: TestClient, quarter: Str) -> (List<Text>, Int) {
  tab = architect.open_tab("/visits")
  tab.click(css("main button:not(th *)", showing: "Quarter"))
  offered = tab.texts(css("[popover] label"))
  tab.click(css("[popover] label", showing: quarter))
  (offered, tab.count(css("td .row-link")))
}

test "three spellings become one, so that a walk leaves no repair out" with test_tabs {
  play(() => {
    cast = Cast()
    move_workshop(cast.office, cast.tazi, "Talâa Kbira")
    for (quarter, count) in [("Talaa Kebira", 2), ("Talâa Kbira", 3), ("talaa kebira", 1)] {
      _ = cast.record_in(quarter, count: count)
    }

    tab = open_rename_form(cast.office)
    expect tab.texts(css("dialog option"))
      == ["Choose…", "“Talaa Kebira”", "“talaa kebira”", "“Talâa Kbira”"]
    for unmerged in ["Talâa Kbira", "TALAA KEBIRA"] {
      fill_in(tab, "Talâa Kbira", unmerged)
      expect tab.count(merge_warning) == 0
    }

    tab.type("New name", "Talaa Kebira")
    expect tab.texts(merge_warning)
      == ["That name is already in use, so the two quarters will become one. This can't be undone."]
    tab.click("Rename")
    expect tab.is_visible("3 repairs and 1 workshop were changed.")
      and tab.count(css("dialog")) == 0
    expect due_in(cast.salma, "Talaa Kebira") == (["talaa kebira 1", "Talaa Kebira 5"], 5)

    expect rename_on_page(cast.office, "talaa kebira", "Talaa Kebira")
      == "1 repair and 0 workshops were changed."
    expect due_in(cast.salma, "Talaa Kebira") == (["Talaa Kebira 6"], 6)
  })
}

test "a rename reaches rated and ended repairs, and leaves their scores, notes and links"
    with test_tabs {
  play(() => {
    cast = cast_in_batha()
    bennani = add_workshop(cast.office, "Bennani")
    move_workshop(cast.office, bennani, "Batha")
    [good, watched, failed] = cast.record_in("Blida", count: 3) else never
    for (id, score) in [(good, 4), (watched, 2)] { rate(cast.salma, id, 0, score) }
    watch_first(cast.office, "Blida is damp.")
    cast.end_as_failed(failed)
    redone = Details {
      ..details_of("Blida gate", bennani, cast.office_id, finished_on: "2027-03-01"),
      building: "Blida",
      quarter: "Blida",
      notes: "Enter from Blida.",
    }

    gate =
      cast.office.send(Server.replacements.add(to_replace(cast.seen(failed)), as_typed(redone)))
    leagues = cast.office.send(Server.rankings.leagues())
    expect rename_on_page(cast.office, "Blida", "البليدة")
      == "4 repairs and 0 workshops were changed."
    expect cast.seen(gate).value.details == Details { ..redone, quarter: "البليدة" }
    expect cast.office.send(Server.rankings.leagues()) == leagues
    expect cast.office.send(Server.attention.list()).is_empty()

    tab = cast.office.open_tab("/")
    expect tab.texts(css("main .name, main .losses, main .average"))
      == ["Tazi", "1 of 3 lost (33%)", "3.00", "Bennani", "1 still due"]
    for (id, words) in [
      (watched, "Blida is damp."),
      (failed, "It was replaced by Blida gate (Bennani)."),
      (gate, "It replaces Door (Tazi)."),
    ] {
      tab.visit("/repairs/{id}")
      expect tab.is_visible(words)
    }

    expect cast.driss.open_tab("/repairs").count(css("td", text: "البليدة")) == 3
  })
}

test "only the office is offered a rename, and its form says why a name is refused" with test_tabs {
  play(() => {
    cast = cast_in_batha()
    _ = cast.record_in("Blida")
    for outsider in [cast.salma, cast.driss] {
      shown = outsider.open_tab("/repairs")
      expect shown.is_visible("Door") and not shown.is_visible("Rename a quarter")
    }

    tab = open_rename_form(cast.office)
    for (name, reason) in [
      (" ", "Fill this in, in up to 100 characters."),
      ("M".repeat(101), "Fill this in, in up to 100 characters."),
      ("Blida", "Enter a name that differs from the old one."),
    ] {
      fill_in(tab, "Blida", name)
      tab.click("Rename")
      expect tab.texts(css(".field-error")) == [reason]
    }

    expect saved_quarters(cast.office) == ["Blida", "Batha"]
  })
}

test "a second tab is refused a quarter that the first has renamed" with test_tabs {
  play(() => {
    cast = cast_in_batha()
    _ = cast.record_in("Blida")
    (second, has_begun) = (open_rename_form(cast.office), each(false, true))
    if has_begun { fill_in(second, "Blida", "El Blida") }
    expect rename_on_page(cast.office, "Blida", "Lablida")
      == "1 repair and 0 workshops were changed."
    wait(5s)
    if not has_begun { fill_in(second, "Blida", "El Blida") }
    second.click("Rename")
    expect second.texts(css(".field-error"))
      == ["That quarter is no longer in use. It may have been renamed since you opened this form."]
    expect saved_quarters(cast.office) == ["Lablida", "Batha"]

    second.type("Quarter to rename", "Lablida")
    second.click("Rename")
    expect saved_quarters(cast.office) == ["El Blida", "Batha"]
  })
}

test "the form warns of a merge if the new name comes into use while it's open" with test_tabs {
  play(() => {
    cast = cast_in_batha()
    tab = open_rename_form(cast.office)
    fill_in(tab, "Batha", "Rcif")
    _ = cast.record_in("Rcif")
    wait(5s)
    expect tab.count(merge_warning) == 1
    tab.click("Rename")
    expect tab.is_visible("0 repairs and 1 workshop were changed.")
  })
}

test "a spelling with a space at its end can be chosen, and struck-out repairs are reported"
    with test_tabs {
  play(() => {
    cast = cast_in_batha()
    [struck, _] = cast.record_in("Batha ", count: 2) else never
    cast.office.send(Server.repairs.strike_out(cast.seen(struck), "Recorded twice"))
    expect rename_on_page(cast.office, "Batha ", "Batha")
      == "1 repair and 0 workshops were changed. 1 struck-out repair kept the old name."
    expect saved_quarters(cast.office) == ["Batha ", "Batha", "Batha"]
  })
}

test "an empty register has no quarter to rename" with test_tabs {
  play(() => {
    tab = open_rename_form(signed_in("admin"))
    expect tab.is_visible("No quarter is in use yet.")
    tab.click("Close")
    expect tab.count(css("dialog")) == 0
  })
}

// ## Suggestions

const suggestions = css("[role=option]")

test "the form for a repair suggests the new name, and still takes the old one" with test_tabs {
  play(() => {
    cast = cast_in_batha()
    move_workshop(cast.office, add_workshop(cast.office, "Bennani"), "Batha")
    expect rename_on_page(cast.office, "Batha", "Bou Jeloud")
      == "0 repairs and 2 workshops were changed."

    tab = cast.office.open_tab("/repairs/new")
    tab.type("Quarter", "B")
    expect tab.texts(suggestions) == ["Bou Jeloud"]
    for (field, typed) in [
      ("Quarter", "Batha"),
      ("What was repaired", "Door"),
      ("Building", "Dar Adiyel"),
      ("Workshop", cast.tazi),
      ("Craft", "tile"),
      ("Finished on", "2027-02-25"),
      ("Commissioned by", cast.karim_id),
    ] {
      tab.type(field, typed)
    }

    tab.click("Save")
    expect saved_quarters(cast.office) == ["Batha", "Bou Jeloud", "Bou Jeloud"]
  })
}

test "a suggestion is found whatever its capitals and accents, and is saved just as it's spelled"
    with test_tabs {
  play(() => {
    cast = cast_in_batha()
    door = cast.record_in("Rcif")[0]
    for quarter in ["Talâa Kbira ", "Talaa Kebira"] { _ = cast.record_in(quarter) }

    tab = cast.office.open_tab("/repairs/{door}/edit")
    tab.type("Quarter", "talaa ")
    expect tab.texts(suggestions) == ["Talaa Kebira", "Talâa Kbira"]
    tab.click(css("[role=option]", showing: "Kbira"))
    tab.click("Save")
    expect cast.seen(door).value.details.quarter == "Talâa Kbira "

    // Enter sends what was typed, and doesn't take a suggestion in its place.
    tab.visit("/workshops/{cast.tazi}")
    tab.click("Edit")
    tab.type("Quarter", "Talaa")
    expect tab.texts(suggestions) == ["Talaa Kebira", "Talâa Kbira"]
    tab.press("enter")
    expect cast.office.send(Server.workshops.get(cast.tazi)).profile.quarter == "Talaa"
  })
}

test "the Quarter field says why a name is refused, and follows a rename while it's open"
    with test_tabs {
  play(() => {
    cast = cast_in_batha()
    door = cast.record_in("Blida")[0]
    tab = cast.office.open_tab("/repairs/{door}/edit")
    _ = rename_as(cast.office, "Blida", "Lablida")
    wait(5s)
    expect tab.value("Quarter") == "Lablida"

    tab.type("Quarter", "M".repeat(101))
    tab.click("Save")
    expect tab.texts(css(".field-error")) == ["Fill this in, in up to 100 characters."]
    expect tab.is_focused("Quarter") and saved_quarters(cast.office) == ["Lablida", "Batha"]
  })
}

test "each repair form's typing outlasts a suggestion and a reload, but not Cancel" with test_tabs {
  play(() => {
    cast = cast_in_batha()
    door = cast.record_in("Blida")[0]
    cast.end_as_failed(door)
    address = each("/repairs/new", "/repairs/{door}/edit", "/repairs/{door}/replace")
    tab = cast.office.open_tab(address)
    untouched = ["Building", "Quarter"].map(field => tab.value(field))
    tab.type("Building", "Fondouk")
    tab.type("Quarter", "bat")
    tab.click(suggestions)
    tab.reload()
    expect ["Building", "Quarter"].map(field => tab.value(field)) == ["Fondouk", "Batha"]

    tab.click("Cancel")
    tab.visit(address)
    expect ["Building", "Quarter"].map(field => tab.value(field)) == untouched
  })
}

test "a correction that was begun before a rename doesn't bring the old name back" with test_tabs {
  play(() => {
    cast = cast_in_batha()
    door = cast.record_in("Blida")[0]
    tab = cast.office.open_tab("/repairs/{door}/edit")
    tab.type("Building", "Fondouk")
    tab.click("Repairs")
    _ = rename_as(cast.office, "Blida", "Lablida")
    tab.visit("/repairs/{door}/edit")
    tab.click("Save")
    saved = cast.seen(door).value.details
    expect saved.building == "Fondouk" and saved.quarter == "Lablida"
  })
}
