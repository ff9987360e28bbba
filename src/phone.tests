// How the screens fit a phone. These tests need layout, so they run in Chromium.
import test_tabs { BrowserTab, css }
import server/scenarios { TestClient }
import ./cast { Cast, rate }
import ./main { play }
import ./workshops { add_workshop }

with scenarios, test_tabs

const phone_width = 390

fn on_phone(person: TestClient, address: Str) -> BrowserTab {
  tab = person.open_tab(address)
  tab.resize(phone_width, 800)
  tab
}

// Whether every match is whole, and within the screen's edges.
fn is_in_sight(tab: BrowserTab, selector: Str) -> Bool {
  tab.bounding_boxes(css(selector))
    .all(box => box.x >= 0.0 and box.x + box.width <= F64(phone_width))
}

test "a long unbroken name leaves every average in sight, and fits its repair's screen" {
  play(() => {
    cast = Cast()
    name = "CooperativeArtisanaleDesMaitresZelligeursDeLaMedinaDeFes"
    pool = cast.record("Pool", by: add_workshop(cast.office, name))
    for (id, score) in [(pool, 5), (cast.record("Door"), 4)] { rate(cast.salma, id, 0, score) }

    tab = on_phone(cast.office, "/")
    expect tab.texts(css("td .name, td .average")) == [name, "5.00", "Tazi", "4.00"]
    expect is_in_sight(tab, "td .name, td .average") and not tab.overflows_horizontally(css("html"))

    tab.visit("/repairs/{pool}")
    expect tab.is_visible(name)
    expect is_in_sight(tab, ".facts a") and not tab.overflows_horizontally(css("html"))
  })
}
