import test_tabs { css }
import server/scenarios
import ./cast { Cast, add_workshop }
import ./histories { three_years }
import ./logins { invited, signed_in }
import ./main { play }

test "the office adds a workshop, corrects it and deletes it" with scenarios, test_tabs {
  play(() => {
    tab = signed_in("admin").open_tab("/workshops")
    tab.click("Add a workshop")
    tab.type("Name", "Atelier Benani")
    tab.type("Quarter", "Nejjarine")
    tab.click("Save")
    expect tab.texts(css("h1")) == ["Atelier Benani"]

    tab.click("Edit")
    tab.type("Name", "Atelier Bennani")
    tab.click("Save")
    expect tab.texts(css("h1")) == ["Atelier Bennani"]

    tab.click("Delete")
    tab.click("Delete the workshop")
    expect tab.is_visible("No workshops have been recorded yet.")
  })
}

test "no two workshops share a name, however it's capitalized" with scenarios {
  play(() => {
    office = signed_in("admin")
    (_, id) = (add_workshop(office, "Tazi Frères"), add_workshop(office, "Bennani"))
    expect add_workshop(office, " TAZI FRÈRES") fails e
      and e.message == "Another workshop has that name."

    saved = office.send(Server.workshops.get(id)).profile
    renaming = Edit.of(saved, Profile { ..saved, name: "tazi frères" })
    expect office.send(Server.workshops.update(id, renaming)) fails e
      and e.message == "Another workshop has that name."
  })
}

test "a workshop isn't added again with a double space, or a pasted direction mark" with scenarios {
  play(() => {
    office = signed_in("admin")
    _ = add_workshop(office, "Dar Tazi")
    expect add_workshop(office, each("Dar  Tazi", "Dar Tazi\u{200f}")) fails e
      and e.message == "Another workshop has that name."
  })
}

// Any of these reads as one space, and none of the marks can be seen.
const spaces: List<Text> = [" ", "  ", "\t", "\u{a0}", " \u{202f}", " \u{200f} "]
const marks: List<Text> = ["", "\u{200e}", "\u{200f}", "\u{61c}", "\u{202b}", "\u{200b}", "\u{ad}"]

// Each row has the ways to write one word. The last has the joined letters that a PDF gives.
const words: List<List<Text>> = [
  ["Dar", "DAR"],
  ["Frères", "fre\u{300}res"],
  ["Freres"],
  ["دار"],
  ["زليج", "\u{feaf}\u{fedf}\u{fef4}\u{fe9e}"],
]

data TypedWord { word: u8, spelling: u8, mark: u8, space: u8 }

fn TypedWord.text(self) -> Text {
  spellings = words[@word % words.size]
  spellings[@spelling % spellings.size] + marks[@mark % marks.size] + spaces[@space % spaces.size]
}

test "a workshop's name is refused just if it has the same words as another's, however typed" (
  names: [(TypedWord, TypedWord); 12],
) with scenarios {
  play(() => {
    (office, is_renamed) = (signed_in("admin"), each(false, true))
    var taken = Set<(Int, Int)>()
    for i, (first, second) in names {
      profile = Profile { name: first.text() + second.text(), quarter: "Rcif" }
      reply = if is_renamed {
        id = add_workshop(office, "No. {i}")
        saved = office.send(Server.workshops.get(id)).profile
        office.post_call(Server.workshops.update(id, Edit.of(saved, profile)))
      } else {
        office.post_call(Server.workshops.add(profile))
      }

      is_new = taken.add((first.word % words.size, second.word % words.size))
      expect reply.status() == if is_new { 200 } else { 400 }
    }
  })
}

test "an architect reads the workshops in order, but can't add one" with scenarios, test_tabs {
  play(() => {
    for name in ["Tazi", "bennani"] { _ = add_workshop(signed_in("admin"), name) }
    (architect, _) = invited("salma", :architect)
    tab = architect.open_tab("/workshops")
    expect tab.texts(css("main h2")) == ["bennani", "Tazi"]
    expect not tab.is_visible("Add a workshop")
    expect add_workshop(architect, "Mine") fails e and e.kind is :forbidden
  })
}

test "each workshop's card has its averages in each craft, with the gaps left"
    with scenarios, test_tabs {
  play(() => {
    var cast = Cast()
    three_years(edit cast)
    expect cast.salma.open_tab("/workshops")
        .texts(css("main h2, .craft > :first-child, .star"))
        .join(" ")
      == "Alami Tile 3 Bennani Timber 1 1 Tile 4 – 4 Tazi Tile 5 2.8 2"
  })
}

test "a head sees how each of their repairs has aged, and their place at each age"
    with scenarios, test_tabs {
  play(() => {
    var cast = Cast()
    three_years(edit cast)
    tab = cast.driss.open_tab("/")
    tab.click("Workshop")
    expect tab.texts(css("main h2")) == ["Tile", "Its repairs"]
    expect tab.texts(css(".row-link")) == ["Door", "Step"]
    expect tab.texts(css(".places strong")) == ["5.00", "2.75", "2.00"]
    expect tab.texts(css(".places small"))
      == ["Place 1 of 3, on 2 repairs", "Place 1 of 1, on 2 repairs", "Place 2 of 2, on 1 repair"]
    expect tab.count(css(".faint circle")) == 5 and tab.count(css(".faint line")) == 3
    for tip in ["Door: 3.50", "Step: 2.00", "Average: 2.75"] {
      expect tab.count(css("circle[data-tip='{tip} after 1 rainy season']")) == 1
    }

    expect not tab.is_visible("Edit")
    tab.click("After 2 rainy seasons")
    expect tab.is_visible("Tile after 2 rainy seasons")
  })
}

test "a workshop's crafts are charted apart" with scenarios, test_tabs {
  play(() => {
    var cast = Cast()
    three_years(edit cast)
    tab = cast.salma.open_tab("/workshops")
    tab.click("Bennani")
    expect tab.texts(css("main h2")) == ["Timber", "Tile", "Its repairs"]
    for (craft, title) in [("timber", "Ceiling"), ("tile", "Pool")] {
      points = "svg[aria-label*={craft}] .faint circle"
      expect tab.count(css(points)) == 2 and tab.count(css("{points}[data-tip^={title}]")) == 2
    }
  })
}
