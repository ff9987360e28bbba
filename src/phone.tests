// How the screens fit a phone. These tests need layout, so they run in Chromium.
import test_tabs { BrowserTab, css }
import server/scenarios { TestClient, wait }
import ./cast { Cast, add_workshop, rate }
import ./main { play }
import ./tour { fill_with, tour }

with scenarios, test_tabs

const phone_width = 390

fn on_phone(person: TestClient, address: Str) -> BrowserTab {
  tab = person.open_tab(address)
  tab.resize(phone_width, 800)
  tab
}

// Whether every match is whole, and within the screen's edges.
fn is_in_sight(tab: BrowserTab, target: Str) -> Bool {
  tab.bounding_boxes(target).all(box => box.x >= 0.0 and box.x + box.width <= F64(phone_width))
}

test "a long unbroken name leaves every average in sight, and fits its repair's screen" {
  play(() => {
    cast = Cast()
    name = "CooperativeArtisanaleDesMaitresZelligeursDeLaMedinaDeFes"
    pool = cast.record("Pool", by: add_workshop(cast.office, name))
    for (id, score) in [(pool, 5), (cast.record("Door"), 4)] { rate(cast.salma, id, 0, score) }

    tab = on_phone(cast.office, "/")
    expect tab.texts(css("td .name, td .average")) == [name, "5.00", "Tazi", "4.00"]
    expect is_in_sight(tab, css("td .name, td .average"))
      and not tab.overflows_horizontally(css("html"))

    tab.visit("/repairs/{pool}")
    expect tab.is_visible(name)
    expect is_in_sight(tab, css(".facts a")) and not tab.overflows_horizontally(css("html"))
  })
}

// Nothing that shows the word spills out, is cut off or has to be scrolled to. A data table's
// buttons overhang its boxes by a few pixels whatever the text, so only those boxes' edges count.
fn expect_to_fit(tab: BrowserTab, word: Str) {
  boxes: Text =
    ":is(main, dialog, [role=dialog], [role=menu]) :not(select, option, textarea, svg *)"
  expect not tab.overflows_horizontally(css("html"))
  if tab.count(css(boxes, showing: word)) == 0 { return }
  expect not tab.overflows_horizontally(
    css("{boxes}:not(table, tbody, tr, :has(table))", showing: word)
  )
  expect is_in_sight(tab, css(boxes, showing: word))
}

test "every screen and dialog fits a phone, with one long word in every text that people type" {
  set_time_limit(3m)
  word = each("M".repeat(30), "M".repeat(100))
  play(() => {
    tab = tour(word, phone_width, it => expect_to_fit(it, word))

    // Scrolling to a chart's point would close its tooltip, so the whole screen is in view.
    tab.resize(phone_width, 2_000)
    tab.visit("/")
    tab.hover(css("circle[data-tip]"))
    wait(2s)
    expect is_in_sight(tab, css("[role=tooltip]", showing: word))
      and not tab.overflows_horizontally(css("[role=tooltip]"))
  })
}

test "a rename with its warning, and the suggested quarters, fit a phone" {
  set_time_limit(2m)
  word = each("M".repeat(30), "M".repeat(100))
  play(() => {
    var cast = Cast()
    _ = fill_with(edit cast, word)
    tab = on_phone(cast.office, "/repairs")
    expect is_in_sight(tab, css("main > header :is(a, button)"))
    tab.click("Rename a quarter")
    tab.type("Quarter to rename", word)
    tab.type("New name", "Talaa Kebira")
    expect tab.count(css("dialog .alert")) == 1 and not tab.overflows_horizontally(css("dialog"))
    expect is_in_sight(tab, css("dialog :is(select, input[name=new_name], .alert, button)"))
    tab.click("Cancel")

    for (address, button) in [("/repairs/new", ""), ("/workshops", "Add a workshop")] {
      tab.visit(address)
      if not button.is_empty() { tab.click(button) }
      tab.type("Quarter", "mm")
      expect tab.texts(css("[role=option]")) == [word]
      expect_to_fit(tab, word)
    }
  })
}

test "a card's marked and lost stars, and their tips, fit a phone" {
  play(() => {
    var cast = Cast()
    rate(cast.salma, cast.record("Door"), 0, 5)
    cast.end_as_failed(cast.record("Step"))
    cast.skip_to("2037-05-01")
    tab = on_phone(cast.office, "/workshops")
    expect tab.texts(css(".strip .star, .strip .loss-mark")).join("") == "5†" + "×".repeat(10)
    expect is_in_sight(tab, css(".strip > *")) and not tab.overflows_horizontally(css("html"))
    tab.hover(css(".strip > :first-child"))
    wait(2s)
    expect tab.texts(css("[role=tooltip]")) == ["When new: 5.00, with 1 of 2 lost (50%)"]
    expect is_in_sight(tab, css("[role=tooltip]"))
  })
}

test "a marked place, its losses and all seven of the office's links are in sight" {
  play(() => {
    cast = Cast()
    rate(cast.salma, cast.record("Door"), 0, 2)
    for _ in 0..12 {
      cast.end_as_failed(cast.record("Step"))
      _ = cast.record("Sill")
    }

    tab = on_phone(cast.office, "/")
    figures = css("td .place, td .losses, td .average")
    expect tab.texts(figures) == ["1†", "12 of 13 lost (92%) · 12 still due", "2.00"]
    expect is_in_sight(tab, figures) and not tab.overflows_horizontally(css("html"))
    expect tab.count(css("nav a")) == 7 and tab.texts(css("nav .badge")) == ["1"]
    expect is_in_sight(tab, css("nav a")) and not tab.overflows_horizontally(css("nav a"))
  })
}

test "a count of missed visits stays on one line" {
  play(() => {
    var cast = Cast()
    rate(cast.salma, cast.record("Door"), 0, 4)
    for workshop_id in [cast.tazi, add_workshop(cast.office, "Alami")] {
      _ = cast.record("Step", by: workshop_id)
    }

    cast.skip_to("2027-04-01")
    tab = on_phone(cast.office, "/")
    expect tab.texts(css("main .missed")) == ["1 visit missed", "1 visit missed"]
    line = tab.bounding_box(css(".few")).height
    expect tab.bounding_boxes(css("main .missed")).all(box => box.height < 1.5 * line)
  })
}

test "an ordinary due visit takes four lines, and leaves nothing out" {
  play(() => {
    var cast = Cast()
    workshop_id = add_workshop(cast.office, "Atelier Bennani")
    _ = cast.record(
      "Courtyard fountain",
      by: workshop_id,
      craft: :plaster,
      finished_on: "2025-06-10",
    )
    cast.skip_to("2027-05-01")
    tab = on_phone(cast.karim, "/visits")
    expect tab.texts(css("td .row-link, td:first-child > div > small, .summary > div")) == [
      "Courtyard fountain",
      "Dar Adiyel, Talaa Seghira",
      "2 seasons · Plaster · Atelier Bennani",
      "Rate by 31 Oct 2027 · 184 days left · your commission",
    ]
    line = tab.bounding_box(css(".summary > :first-child")).height
    expect tab.texts(css("tbody td")).size == 1
      and tab.bounding_box(css("tbody td")).height < 4.5 * line

    // At any width, it's either that or the six columns.
    for width in [480, 600, 639, 640, 641, 700, 767, 768, 769, 1_280] {
      tab.resize(width, 800)
      expect (tab.texts(css("tbody td")).size, tab.texts(css(".summary")).size) is (1, 1) | (6, 0)
    }
  })
}
