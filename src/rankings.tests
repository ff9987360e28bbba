import test_tabs { BrowserTab, css, open_tab }
import server/scenarios { anonymous, becomes_true, checkpoint }
import ../share/ages
import ./cast { Cast, add_workshop, rate }
import ./histories { three_years }
import ./logins { id_of, mailed_code, sign_in_by_form, signed_in }
import ./main { play }
import ./workshops

with scenarios, test_tabs

const ranked = css("td .place, td .name, td small, td .average")
const unranked = css(".unranked .name, .unranked small")

test "each age has its own ranking, from only the ratings that were made at it" {
  play(() => {
    var cast = Cast()
    three_years(edit cast)
    tab = cast.office.open_tab("/?craft=tile")
    expect tab.is_visible("Tile after 1 rainy season")
    expect tab.texts(ranked) == ["1", "Tazi", "Only 2 repairs rated", "2.75"]
    expect tab.texts(unranked) == ["Bennani", "1 visit missed", "Alami", "1 visit missed"]

    tab.click("New")
    expect tab.texts(css("td .name, td .average"))
      == ["Tazi", "5.00", "Bennani", "4.00", "Alami", "3.00"]
    expect tab.texts(unranked).is_empty()

    tab.click("2 seasons")
    tab.reload()
    expect tab.texts(ranked).join(", ")
      == "1, Bennani, Only 1 repair rated, 4.00, 2, Tazi, Only 1 repair rated, 2.00"
    expect tab.texts(unranked) == ["Alami"]

    tab.click(css("[role=tab]", showing: "Timber"))
    expect tab.is_visible("Nothing has been rated at this age.")
    tab.click("1 season")
    expect tab.texts(css("td .name, td .average")) == ["Bennani", "1.00"]

    tab.click(css("[role=tab]", showing: "Plaster"))
    expect tab.is_visible("No plaster repair has been rated yet.")

    cast.skip_to("2029-11-01")
    expect cast.office.open_tab("/?craft=tile&age=2").texts(css("td small"))
      == ["Only 1 repair rated", "Only 1 repair rated · 1 visit missed"]
  })
}

test "a head watches the ranking change, and can open only their own workshop" {
  play(() => {
    cast = Cast()
    pool = cast.record("Pool", by: add_workshop(cast.office, "Bennani"))
    for title in ["Door", "Step", "Sill"] { rate(cast.salma, cast.record(title), 0, 4) }
    tab = cast.driss.open_tab("/")
    expect tab.texts(ranked) == ["1", "Tazi", "3 repairs rated", "4.00"]

    rate(cast.salma, pool, 0, 4)
    expect becomes_true(15s, () => tab.texts(css("td .place")) == ["=1", "=1"])
    expect tab.texts(css("a.name")) == ["Tazi"]
  })
}

test "the chart has a point for each average, and no line across a missed age" {
  play(() => {
    var cast = Cast()
    three_years(edit cast)
    tab = cast.office.open_tab("/?craft=tile")
    expect tab.texts(css(".legend li")) == ["Tazi", "Bennani", "Alami"]
    expect tab.texts(css("text.age")) == ["New", "1", "2"]

    // A height is a percentage down from 5 to 1. Tazi has 5, 2.75 and 2, and Bennani has 4 twice.
    // Tazi's line is the first of three, so it's 1.5 to the left of each age's middle.
    expect [0, 1, 2].map(color => tab.count(css(".trace.color-{color} circle"))) == [3, 2, 1]
    expect [0, 1, 2].map(color => tab.count(css(".trace.color-{color} line"))) == [2, 0, 0]
    for (tip, x, y) in [
      ("Tazi: 5.00 when new", "15.2", 0.0),
      ("Tazi: 2.75 after 1 rainy season", "48.5", 56.25),
      ("Tazi: 2.00 after 2 rainy seasons", "81.8", 75.0),
      ("Bennani: 4.00 after 2 rainy seasons", "83.3", 25.0),
    ] {
      point = css("circle[data-tip='{tip}']")
      expect percent(tab.attribute(point, "cx")).to_fixed(1) == x
        and percent(tab.attribute(point, "cy")) == y
    }

    expect percent(tab.attribute(css(".marked"), "x")).round() == 33.0
    tab.hover(css(".legend li", text: "Bennani"))
    expect tab.count(css(".faded")) == 2 and tab.count(css(".faded.color-1")) == 0
  })
}

test "a chart that reaches an old repair still has each point over its own age" {
  play(() => expect_points_over_their_ages([1, 1, 1, 1, 20]))
  play(() => expect_points_over_their_ages([0, 39]))
}

// No repair is older than this in 2027, since the register begins in 1950.
type PossibleAge = Int where 0 <= it <= 77

test "each point is over its own age, whatever the ages and however many workshops there are" (
  first_age: PossibleAge,
  other_ages: [PossibleAge?; 11],
) {
  set_time_limit(3m)
  rated_ages: List<Age> = [first_age] + other_ages.filter_map(age => age)
  play(() => expect_points_over_their_ages(rated_ages))
}

// Gives each of several workshops one repair, which is rated at that age. Then it chooses each age,
// and looks for the point in the band that's shaded.
fn expect_points_over_their_ages(rated_ages: [Age]) {
  var cast = Cast()
  cast.skip_to("2027-06-01")
  for i, age in rated_ages {
    finished_on = if age == 0 { "2027-06-01" } else { "{2027 - age}-06-01" }
    id = cast.record("Door", by: add_workshop(cast.office, "No. {i}"), finished_on: finished_on)
    rate(cast.salma, id, age, 3)
  }

  tab = cast.office.open_tab("/")
  for i, age in rated_ages {
    tab.click(ages.label(age))
    left = percent(tab.attribute(css(".marked"), "x"))
    right = left + percent(tab.attribute(css(".marked"), "width"))
    expect left < percent(tab.attribute(css("circle[data-tip^='No. {i}:']"), "cx")) < right
  }

  // Those places are percentages, so they're right at every width unless something moves them.
  expect tab.count(css(".trace[transform], .trace [transform]")) == 0
}

fn percent(attribute: Text?) -> F64 {
  attribute?.strip_suffix("%")?.to_float() else panic("not a percentage")
}

test "a new office is told where to begin, and can try a worked example" {
  play(() => {
    tab = signed_in("admin").open_tab("/")
    expect tab.is_visible("Add the workshops")
    tab.click("See a worked example")
    tab.click("New")
    expect tab.texts(css("td .name, td .average")).join(", ")
      == "The polisher, 5.00, The steady hand, 4.33, The far quarter, 4.33"
    tab.click("2 seasons")
    expect tab.texts(css("td .name, td .average"))
      == ["The steady hand", "4.00", "The polisher", "2.67"]
    expect tab.texts(unranked) == ["The far quarter", "3 visits missed"]
    expect tab.is_visible("Losses")
      and tab.texts(css("td .place, td .losses"))
        == ["1", "0 of 3 lost (0%)", "2†", "1 of 4 lost (25%)"]
  })
}

test "README.md's example leads from an empty register to a first ranking" {
  set_time_limit(2m)
  play(() => {
    (tab, since) = (open_tab("/"), checkpoint())
    sign_in_by_form(tab, "admin", "a-password")
    for name in ["Tazi", "Bennani"] {
      fill_in(tab, "Workshops", "Add a workshop", [("Quarter", "Blida"), ("Name", name)])
      tab.click("Save")
    }

    fill_in(tab, "People", "Invite someone", [("Email", "salma@example.com"), ("Name", "Salma")])
    tab.click("Send the invitation")
    office = signed_in("admin")
    for (title, name) in [("Fountain", "Tazi"), ("Floor", "Bennani")] {
      workshop =
        office.send(Server.workshops.list()).first_where(it => it.profile.name == name) else never
      fill_in(tab, "Repairs", "Record a repair", [
        ("What was repaired", title),
        ("Building", "Dar Adiyel"),
        ("Quarter", "Blida"),
        ("Workshop", workshop.id),
        ("Craft", "tile"),
        ("Finished on", "2027-02-28"),
        ("Commissioned by", id_of(office, "admin")),
      ])
      tab.click("Save")
    }

    tab.click("Sign out")
    tab.visit("/reset#{mailed_code("salma", since)}")
    tab.type("Password", "her-password")
    tab.click("Set password")
    tab.click("Sign in with it")
    sign_in_by_form(tab, "salma", "her-password")
    for (title, word) in [("Fountain", "Good"), ("Floor", "Fair")] {
      fill_in(tab, "Visits", title, [("What you saw", "Even joints.")])
      tab.click(css("input[aria-label={word}]"))
      tab.click("Save my review")
    }

    tab.click("Rankings")
    expect tab.is_visible("Tile when new") and tab.is_visible("How it works")
    expect tab.texts(ranked).join(", ")
      == "1, Tazi, Only 1 repair rated, 4.00, 2, Bennani, Only 1 repair rated, 3.00"
  })
}

fn fill_in(tab: BrowserTab, section: Str, opener: Str, fields: [(Text, Text)]) {
  tab.click(css("nav a", showing: section))
  tab.click(opener)
  for (field, typed) in fields { tab.type(field, typed) }
}

test "a visitor gets the sign-in form, and no ranking" {
  play(() => {
    cast = Cast()
    rate(cast.salma, cast.record("Door"), 0, 4)
    expect anonymous().send(Server.rankings.leagues()) fails e and e.kind is :signed_out
    tab = open_tab("/")
    expect tab.is_visible("Sign in") and not tab.received_text().contains("Tazi")
  })
}
