// A walk through the office's screens and dialogs, for tests of how typed text is drawn.
import calls { Edit, Seen }
import test_tabs { BrowserTab, css, in_row }
import ../share/repair_details { Details }
import ./cast { Cast, add_workshop, details_of, rate, redo, reviews_of, watch_first }
import ./people { Post }
import ./records { Profile }
import ./repairs
import ./replies
import ./retiring
import ./workshops

// Puts `word` in every text that people type, and calls `look` on each screen and dialog. Returns
// the office's tab.
pub fn tour(word: Str, width: Int, look: fn(BrowserTab)) -> BrowserTab {
  var cast = Cast()
  (due, struck) = fill_with(edit cast, word)
  (replaced, failed) = follow_up_with(cast, word)
  tab = cast.office.open_tab("/")
  tab.resize(width, 800)
  for (address, button) in [
    ("/", "Share lost"),
    ("/attention", "End its visits"),
    ("/attention", "Keep watching"),
    ("/visits", ""),
    ("/visits?show=coming", "Quarter"),
    ("/reviews", ""),
    ("/repairs", "Workshop"),
    ("/repairs", "Rename a quarter"),
    ("/repairs/new", ""),
    ("/repairs/{due}", "Delete"),
    ("/repairs/{due}", "Strike out"),
    ("/repairs/{due}/edit", ""),
    ("/repairs/{struck}", ""),
    ("/repairs/{replaced}", ""),
    ("/repairs/{failed}", "Correct the cause"),
    ("/repairs/{failed}/replace", ""),
    ("/workshops", ""),
    ("/workshops/{cast.tazi}", "Edit"),
    ("/people", "Invite someone"),
    ("/account", ""),
    ("/guide", ""),
  ] {
    tab.visit(address)
    look(tab)
    if button.is_empty() { continue }
    tab.click(css("main button:not(th *)", showing: button))
    look(tab)
  }

  tab.visit("/people")
  tab.click(in_row("Invited", css("button")))
  look(tab)
  tab.click("Correct the address")
  look(tab)
  tab.click("Cancel")
  tab
}

// Puts `word` in every text that people type. Returns the ids of a repair that's due, and of one
// that has been reviewed, ended and struck out.
pub fn fill_with(edit cast: Cast, word: Str) -> (Text, Text) {
  office = copy cast.office
  for person in office.send(Server.people.list()) {
    _ = office.send(Server.people.update(person.id, Edit.of(person.post, Post {
      ..person.post,
      name: word,
    })))
  }

  office.send(Server.people.invite("{word.first_bytes(64)}@example.com", Post {
    name: word,
    role: :architect,
  }))

  profile = office.send(Server.workshops.get(cast.tazi)).profile
  _ = office.send(Server.workshops.update(cast.tazi, Edit.of(profile, Profile {
    name: word,
    quarter: word,
    notes: word,
  })))

  unranked = add_workshop(office, "{word.first_bytes(word.size - 1)}2")
  [due, rated, struck, _] = [cast.tazi, cast.tazi, cast.tazi, unranked].map(workshop_id => {
    details = details_of(word, workshop_id, cast.karim_id)
    office.send(Server.repairs.add(Details {
      ..details,
      building: word,
      quarter: word,
      notes: word,
    }))
  }) else never

  for id in [rated, struck] { rate(cast.salma, id, 0, 4, remarks: word) }
  cast.skip_to("2027-03-02")
  cast.driss.send(Server.replies.add(Seen.of(reviews_of(cast.driss, struck)[0].entry), word))
  cast.office.send(Server.retiring.retire(cast.seen(struck), word, :other))
  cast.office.send(Server.repairs.strike_out(cast.seen(struck), word))
  (due, struck)
}

// Leaves a repair that needs attention, and returns the ids of two that have failed. The first has
// a note and a replacement, and the second is lost when new.
fn follow_up_with(cast: Cast, word: Str) -> (Text, Text) {
  [replaced, failed, flagged] = List.filled_by(3, _ => cast.record(word)) else never
  rate(cast.salma, replaced, 0, 1)
  watch_first(cast.office, word)
  rate(cast.salma, flagged, 0, 2)
  for id in [replaced, failed] {
    cast.office.send(Server.retiring.retire(cast.seen(id), word, :failed))
  }

  _ = redo(cast, replaced, cast.tazi, "2027-03-02", title: word)
  (replaced, failed)
}
