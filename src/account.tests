import calls { Edit }
import test_tabs { css, open_tab }
import server/scenarios {
  Checkpoint, anonymous, becomes_true, checkpoint, kill, last_as_reply, start, wait,
}
import ./cast { Cast, race, rate, reviews_of }
import ./logins { code_for, id_of, invited, mailed_code, move_to, sign_in_by_form, signed_in }
import ./main { play }
import ./people { Post }
import ./reset
import ./reviews { Opinion }

test "signing in takes the right password, which its owner can change" with scenarios, test_tabs {
  play(() => {
    (_, tab) = (invited("ann").0, open_tab("/"))
    sign_in_by_form(tab, "ann", "a-wrong-one")
    expect tab.is_visible("Those details don't match an account.")
    sign_in_by_form(tab, "ann", "a-password")
    tab.visit("/account")
    tab.type("Current password", "a-password")
    tab.type("New password", "another-password")
    tab.click("Change password")
    expect tab.is_visible("Your password has been changed.")
  })
}

test "nobody joins without an invitation, and nothing is mailed to someone who tries"
    with scenarios, test_tabs {
  play(() => {
    office = signed_in("admin")
    (everyone, since) = (office.send(Server.people.list()), checkpoint())
    expect open_tab("/").texts(css("main :is(a, button)")) == ["Sign in", "Forgot your password?"]
    person = `"name": "Bo", "email": "bo@example.com", "password": "a-password"`
    for code in ["", `, "code": ""`, `, "code": "k7qm-2x9d-ht4b"`] {
      reply = anonymous().post("/_calls/account/join", "\{{person}{code}}")
      expect reply.status() == 403 and reply.text_at("message") == "You need an invitation to join."
    }

    wait(20s)
    expect since.outgoing_calls("MAIL").is_empty() and office.send(Server.people.list()) == everyone
    expect anonymous().send(Server.account.sign_in("bo@example.com", "a-password")) fails _
  })
}

// ## Changing an address

fn can_sign_in(login: Str) -> Bool {
  anonymous().post_call(Server.account.sign_in("{login}@example.com", "a-password")).status() == 200
}

// Whether that address is soon told that it has been given up.
fn is_told(login: Str, since: Checkpoint) -> Bool {
  to_them: Text = "MAIL {login}@example.com"
  becomes_true(20s, () => not since.outgoing_calls(to_them).is_empty())
    and last_as_reply(since.outgoing_calls(to_them)).body.contains("now has another email address")
}

test "an address changes only with the password and the mailed code, and the account stays the same"
    with scenarios {
  play(() => {
    cast = Cast()
    door = cast.record("Door")
    step = cast.record("Step", commissioner_id: id_of(cast.office, "omar"))
    rate(cast.karim, step, 0, 4)

    since = checkpoint()
    expect cast.karim.send(
      Server.account.change_email("new@example.com", "a-wrong-one", none)
    ) fails _
    wait(20s)
    expect since.outgoing_calls("MAIL").is_empty()

    (code, other_code) = (code_for(cast.karim, "new"), code_for(cast.karim, "other"))
    expect move_to(cast.karim, "new", code, password: "a-wrong-one") fails _
    for wrong in ["", "k7qm-2x9d-ht4b", other_code] {
      expect move_to(cast.karim, "new", wrong) fails e
        and e.message == "That code is wrong or has expired."
    }

    expect can_sign_in("karim") and not can_sign_in("new") and not is_told("karim", since)

    move_to(cast.karim, "new", code)
    expect is_told("karim", since) and not can_sign_in("karim")
    expect id_of(cast.office, "new") == cast.karim_id

    karim = signed_in("new")
    expect rate(karim, door, 0, 5) fails e and e.message.starts_with("You commissioned this")
    expect rate(karim, step, 0, 5) fails e and e.message.starts_with("You've already reviewed")
    entry = reviews_of(karim, step)[0].entry
    corrected = Opinion { ..entry.opinion, score: 3 }
    expect karim.send(Server.reviews.correct(entry.id, Edit.of(entry.opinion, corrected)))
      == corrected
  })
}

test "an address that's in use is refused, and only whoever reads its mail learns that"
    with scenarios {
  play(() => {
    (ann, office) = (invited("ann").0, signed_in("admin"))
    if each(false, true) {
      _ = invited("bo")
    } else {
      office.send(Server.people.invite("bo@example.com", Post { name: "Bo", role: :head }))
      wait(20s)
    }

    for code in [none, some("k7qm-2x9d-ht4b")] {
      [taken, free] = ["Bo", "cy"].map(login => {
        ann.post_call(Server.account.change_email("{login}@example.com", "a-password", code))
      }) else never

      expect taken.status() == free.status() and taken.bytes() == free.bytes()
    }

    expect move_to(ann, "Bo", code_for(ann, "Bo")) fails e and e.code == "taken"
    expect can_sign_in("ann")
  })
}

test "nobody is told of a change if they give the address that they have" with scenarios {
  play(() => {
    ann = invited("ann").0
    (code, since) = (code_for(ann, "ann"), checkpoint())
    move_to(ann, each("ann", "ANN"), code)
    expect not is_told("ann", since) and can_sign_in("ann")
  })
}

test "a reset link that went to the old address stops working" with scenarios {
  play(() => {
    (ann, since) = (invited("ann").0, checkpoint())
    anonymous().send(Server.reset.send_link("ann@example.com"))
    link = mailed_code("ann", since)
    move_to(ann, "new", code_for(ann, "new"))
    expect anonymous().send(Server.reset.set_password(link, "another-password")) fails _
    expect can_sign_in("new")
  })
}

test "a restart neither loses the notice, nor brings back the first admin's old address"
    with scenarios {
  play(() => {
    (office, since) = (signed_in("admin"), checkpoint())
    move_to(office, "new", code_for(office, "new"))
    kill()
    start([])
    expect is_told("admin", since) and not can_sign_in("admin")
    expect signed_in("new").send(Server.people.list()).size == 1
  })
}

test "of two people who move to one address at once, just one gets it" with scenarios {
  play(() => {
    (ann, office) = (invited("ann").0, signed_in("admin"))
    moving = Server.account.change_email("new@example.com", "a-password", code_for(ann, "new"))
    statuses = race([ann.new_call(moving), office.new_call(moving)])
    expect statuses.sorted() == [200, 400]
    expect can_sign_in("ann") == (statuses[0] != 200)
      and can_sign_in("admin") == (statuses[1] != 200)
  })
}

test "someone changes their own address, after a slip in typing it" with scenarios, test_tabs {
  play(() => {
    (tab, since) = (invited("ann").0.open_tab("/account"), checkpoint())
    tab.type("New email address", "mew@example.com")
    tab.type("Your password", "a-password")
    tab.click("Send a code")
    tab.click("Cancel")
    tab.type("New email address", "new@example.com")
    tab.click("Send a code")
    tab.type("Code", mailed_code("mew", since))
    tab.click("Change address")
    expect tab.texts(css(".field-error")) == ["That code is wrong or has expired."]

    tab.type("Code", mailed_code("new", since))
    if each(false, true) {
      tab.set_network(each(:lost_request(1), :lost_reply(1)))
      tab.click("Change address")
      expect becomes_true(45s, () => tab.has_text(css("main"), "may or may not have been saved"))
    }

    tab.click("Change address")
    expect tab.is_visible("You now sign in as new@example.com.")
    expect can_sign_in("new") and is_told("ann", since) and tab.value("Your password") == ""
  })
}
