import test_tabs { css }
import server/scenarios { TestClient }
import ./account { signed_in }
import ./main { play }
import ./people { invited }

pub fn add_workshop(office: TestClient, name: Str) -> Text {
  office.send(Server.workshops.add(Profile { name, quarter: "Talaa Kebira" }))
}

test "the office adds a workshop, corrects it and deletes it" with scenarios, test_tabs {
  play(() => {
    tab = signed_in("admin").open_tab("/workshops")
    tab.click("Add a workshop")
    tab.type("Name", "Atelier Benani")
    tab.type("Quarter", "Nejjarine")
    tab.click("Save")
    expect tab.texts(css("h1")) == ["Atelier Benani"]

    tab.click("Edit")
    tab.type("Name", "Atelier Bennani")
    tab.click("Save")
    expect tab.texts(css("h1")) == ["Atelier Bennani"]

    tab.click("Delete")
    tab.click("Delete the workshop")
    expect tab.is_visible("No workshops have been recorded yet.")
  })
}

test "no two workshops share a name, however it's capitalized" with scenarios {
  play(() => {
    office = signed_in("admin")
    (_, id) = (add_workshop(office, "Tazi Frères"), add_workshop(office, "Bennani"))
    expect add_workshop(office, " TAZI FRÈRES") fails e
      and e.message == "Another workshop has that name."

    saved = office.send(Server.workshops.get(id)).profile
    renaming = Edit.of(saved, Profile { ..saved, name: "tazi frères" })
    expect office.send(Server.workshops.update(id, renaming)) fails e
      and e.message == "Another workshop has that name."
  })
}

test "an architect reads the workshops in order, but can't add one" with scenarios, test_tabs {
  play(() => {
    for name in ["Tazi", "bennani"] { _ = add_workshop(signed_in("admin"), name) }
    (architect, _) = invited("salma", :architect)
    tab = architect.open_tab("/workshops")
    expect tab.texts(css("main h2")) == ["bennani", "Tazi"]
    expect not tab.is_visible("Add a workshop")
    expect add_workshop(architect, "Mine") fails e and e.kind is :forbidden
  })
}
