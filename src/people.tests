import test_tabs { css }
import server/scenarios { anonymous, checkpoint }
import ../share/roles { Role }
import ./account
import ./cast { add_workshop }
import ./logins { id_of, invited, mailed_code, signed_in }
import ./main { play }
import ./people
import ./reset
import ./workshops

test "the office invites a colleague, makes them an architect, and disables them"
    with scenarios, test_tabs {
  play(() => {
    (office, since) = (signed_in("admin").open_tab("/account"), checkpoint())
    office.click("People")
    office.click("Invite someone")
    expect office.has_text(css("dialog .alert"), "Don't invite anyone twice.")
    office.type("Name", "ann")
    office.type("Email", "ann@example.com")
    office.type("Role", "office")
    office.click("Send the invitation")
    anonymous().send(Server.reset.set_password(mailed_code("ann", since), "a-password"))

    ann = signed_in("ann")
    expect ann.send(Server.people.list()).size == 2
    office.click("Change ann")
    office.click("Edit")
    office.type("Role", "architect")
    office.click("Save")
    expect ann.send(Server.people.list()) fails e and e.kind is :forbidden
    office.click("Change ann")
    office.click("Disable")
    expect ann.send(Server.people.list()) fails e and e.kind is :signed_out
  })
}

test "nobody outside the office can invite, give a role or disable anyone" with scenarios {
  play(() => {
    (ann, _) = invited("ann", each(Role.head, Role.architect))
    inviting = Server.people.invite("cy@example.com", Post { name: "cy", role: :head })
    expect ann.send(inviting) fails e and e.kind is :forbidden
    for person in signed_in("admin").send(Server.people.list()) {
      promotion = Edit.of(person.post, Post { ..person.post, role: :office })
      expect ann.send(Server.people.update(person.id, promotion)) fails e and e.kind is :forbidden
      expect ann.send(Server.people.set_disabled(person.id, true)) fails e and e.kind is :forbidden
    }
  })
}

test "someone in the office can disable a colleague, but not themselves" with scenarios {
  play(() => {
    ((ann, ann_id), first) = (invited("ann", :office), signed_in("admin"))
    ann.send(Server.people.set_disabled(id_of(ann, "admin"), true))
    expect first.send(Server.people.list()) fails e and e.kind is :signed_out
    expect ann.send(Server.people.set_disabled(ann_id, true)) fails e and e.kind is :forbidden
  })
}

test "someone in the office can change their own name, but not their role" with scenarios {
  play(() => {
    office = signed_in("admin")
    me = office.send(Server.people.list())[0]
    demotion = Edit.of(me.post, Post { ..me.post, role: :architect })
    expect office.send(Server.people.update(me.id, demotion)) fails e
      and e.message == "Only a colleague can change your role."
    _ = office.send(Server.people.update(me.id, Edit.of(me.post, Post {
      ..me.post,
      name: "Amina",
    })))

    expect office.send(Server.account.me()).name == "Amina"
  })
}

test "a head reads only their own workshop, and loses it with their role"
    with scenarios, test_tabs {
  play(() => {
    office = signed_in("admin")
    (tazi, bennani) = (add_workshop(office, "Tazi"), add_workshop(office, "Bennani"))
    (driss, _) = invited("driss")
    expect driss.send(Server.workshops.list()).is_empty()

    tab = office.open_tab("/people")
    tab.click("Change driss")
    tab.click("Edit")
    tab.type("Workshop", tazi)
    tab.click("Save")
    expect tab.has_text(css("tbody"), "Tazi")
    expect driss.send(Server.workshops.list()).map(it => it.id) == [tazi]
    expect driss.send(Server.workshops.get(bennani)) fails e and e.kind is :not_found

    seen = calls.Seen.of(office.send(Server.workshops.get(tazi)))
    expect office.send(Server.workshops.remove(seen)) fails e
      and e.message.starts_with("Someone still heads")

    tab.click("Change driss")
    tab.click("Edit")
    tab.type("Role", "architect")
    tab.click("Save")
    expect office.send(Server.workshops.get(tazi)).heads.is_empty()
  })
}

test "the list says who is active, invited or disabled" with scenarios, test_tabs {
  play(() => {
    (office, (architect, _), (_, leaver_id)) =
      (signed_in("admin"), invited("Ann", :architect), invited("Bo", :architect))
    office.send(Server.people.set_disabled(leaver_id, true))
    for name in ["Di", "Ed"] {
      office.send(Server.people.invite("{name}@example.com", Post { name, role: :head }))
    }

    tab = office.open_tab("/people")
    tab.click("Change Ed")
    tab.click("Withdraw the invitation")
    expect tab.texts(css("td:nth-child(1), td:nth-child(3), td:nth-child(5)")).join(", ")
      == "Ann, Architect, Active, Bo, Architect, Disabled, Conservation office, Office, Active, Di, Workshop head, Invited"
    expect architect.open_tab("/people").texts(css("h1"))
      == ["You don't have permission to do that."]
  })
}
