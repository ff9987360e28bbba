// Names in Arabic, among words and figures that run from left to right. A text can be right and yet
// be drawn out of order, so what depends on that is tested in Chromium.
import calls { Edit }
import test_tabs { BrowserTab, css }
import server/scenarios { wait }
import ./cast { Cast, add_workshop, rate }
import ./logins { signed_in }
import ./main { play }
import ./people { Post }
import ./records { Profile }
import ./tour { tour }
import ./workshops

with scenarios, test_tabs

// What a plain text has around a part that takes its own direction.
fn marked(typed: Str) -> Text { "\u{2068}{typed}\u{2069}" }

// Whether `typed` is drawn at the left end of the line, so that no figure has jumped in front of
// it.
fn is_drawn_first(tab: BrowserTab, line: Str, typed: Str) -> Bool {
  tab.count(css("{line} > *", text: typed)) == 1
    and tab.bounding_box(css("{line} > *", text: typed)).x == tab.bounding_box(css(line)).x
}

fn tip_of(tab: BrowserTab, target: Str) -> List<Text> {
  tab.hover(target)
  wait(2s)
  tab.texts(css("[role=tooltip]"))
}

test "a name in Arabic comes before a review's date, and before the figures in a chart's tips" {
  (architect, workshop, width) = ("سلمى بناني", "ورشة الفاسي", each(390, 1_100))
  play(() => {
    cast = Cast()
    salma =
      cast.office.send(Server.people.list()).first_where(it => it.post.name == "Salma") else never
    _ = cast.office.send(Server.people.update(salma.id, Edit.of(salma.post, Post {
      ..salma.post,
      name: architect,
    })))

    by = add_workshop(cast.office, workshop)
    [door, step] =
      ["Door", "Step"].map(it => cast.record(it, by: by, finished_on: "2027-02-25")) else never
    rate(cast.salma, door, 0, 2)
    cast.end_as_failed(step)

    // Scrolling to a chart's point would close its tooltip, so the whole screen is in view.
    tab = cast.office.open_tab("/repairs/{door}")
    tab.resize(width, 1_400)
    tab.screenshot("arabic-review-{width}")
    expect tab.texts(css(".review small")) == ["{architect}, 1 Mar 2027"]
    expect is_drawn_first(tab, ".review small", architect)

    tab.visit("/")
    expect tip_of(tab, css("circle[data-tip]"))
      == ["{marked(workshop)}: 2.00 when new, with 1 of 2 lost (50%)"]
    tab.screenshot("arabic-average-{width}")
    height = tab.bounding_box(css("[role=tooltip]")).height
    tab.click("Share lost")
    expect tip_of(tab, css("circle[data-tip]"))
      == ["{marked(workshop)}: 1 of 2 lost (50%) when new"]
    tab.screenshot("arabic-share-lost-{width}")

    // The longer tip is on one line too.
    expect tab.bounding_box(css("[role=tooltip]")).height == height
  })
}

// Wherever the word shows, it's marked, or is all that's in a box or a `bdi`. In a tip it has to be
// marked. A table's filter draws its own labels, each in a box.
fn expect_to_be_set_apart(tab: BrowserTab, word: Str) {
  email = "{word}@example.com"
  shown = tab.texts(css("body, option")).join("\n")
  unmarked = shown.replace(marked(word), "").replace(marked(email), "")
  boxes = "bdi, p[dir=auto], select, option, [role=group] label > span"
  alone = [word, email].sum(it => tab.texts(css(boxes, text: it)).size)
  expect unmarked.split_text(word).list().size - 1 == alone
  expect tab.count(css("[data-tip*='{word}']:not([data-tip*='{marked(word)}'])")) == 0
}

test "on every screen and dialog, each text that people type is set apart from its neighbors" {
  set_time_limit(3m)
  word = "سلمى"
  play(() => {
    _ = tour(word, each(390, 1_100), it => expect_to_be_set_apart(it, word))
  })
}

test "a workshop's name is set apart in the messages about it, and is saved as it was typed" {
  (first, second) = ("ورشة 2 (القديمة)", "\u{2069}3 إخوة.")
  play(() => {
    office = signed_in("admin")
    id = add_workshop(office, first)
    tab = office.open_tab("/workshops/{id}")
    tab.click("Delete")
    expect tab.is_visible("Delete {marked(first)}?")
    tab.click("Cancel")

    // Stet writes this message, and site/catalogs/en-GB.json gives it the marks.
    tab.click("Edit")
    tab.type("Name", second)
    saved = office.send(Server.workshops.get(id)).profile
    _ = office.send(Server.workshops.update(id, Edit.of(saved, Profile {
      ..saved,
      name: "4 إخوة",
    })))

    wait(5s)
    tab.click("Save")
    expect tab.has_text(css(".field-error"), "This changed to “{marked("4 إخوة")}”")
    tab.click("Keep mine")
    tab.click("Save")
    expect office.send(Server.workshops.get(id)).profile.name == second
    expect tab.texts(css("h1 bdi")) == ["3 إخوة."]
  })
}
