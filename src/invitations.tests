// What the office does about an invitation that hasn't been accepted.
import calls { Edit, Seen }
import test_tabs { BrowserTab, css }
import server/scenarios {
  TestClient, anonymous, checkpoint, kill, move_clock, set_peer, start, wait,
}
import ../share/roles { Role }
import ./account
import ./cast { Cast, add_workshop, details_of, race, rate }
import ./logins { accept, code_for, id_of, mailed_code, move_to, signed_in }
import ./main { play }
import ./people { Post }
import ./repairs
import ./reset
import ./workshops

with scenarios

// Returns their id, and the code in the link that they're mailed.
fn invite(office: TestClient, login: Str, post: Post) -> (Text, Text) {
  since = checkpoint()
  office.send(Server.people.invite("{login}@example.com", post))
  (id_of(office, login), mailed_code(login, since))
}

const nadia = Post { name: "Nadia", role: :architect }

test "an architect whose address is corrected can't rate what she commissioned" with test_tabs {
  play(() => {
    cast = Cast()
    (id, first_link) = invite(cast.office, "nadai", nadia)
    door = cast.record("Door", finished_on: "2027-02-25", commissioner_id: id)
    rate(cast.salma, door, 0, 2)

    (tab, since) = (cast.office.open_tab("/people"), checkpoint())
    tab.click("Change Nadia")
    tab.click("Correct the address")
    expect tab.value("Email") == "nadai@example.com"
    tab.type("Email", "nadia@example.com")
    tab.click("Save and send the invitation")
    expect not accept(first_link) and accept(mailed_code("nadia", since))
    expect tab.count(css("td", text: "Nadia")) == 1 and tab.is_visible("nadia@example.com")

    her = signed_in("nadia")
    expect rate(her, door, 0, 5) fails e and e.message.starts_with("You commissioned this")
    her_tab = her.open_tab("/repairs/{door}")
    expect her_tab.is_visible("Your commission") and not her_tab.is_visible("Save my review")
    her_tab.visit("/")
    expect her_tab.texts(css("td .name, td .average")) == ["Tazi", "2.00"]
    rate(her, cast.record("Step", finished_on: "2027-02-25", commissioner_id: cast.office_id), 0, 5)
  })
}

// What may happen to an invitation before the office notices a slip in its address.
type Delay = nothing | link_expires | disabled_and_enabled | server_restarts

// Whoever the office has on record has to be able to get into that very account, or they'll be
// given a second one, of which the rules know nothing.
test "after any slips in an address, its owner gets the account that's on record, and nobody else does" (
  role: Role,
  first: Delay,
  later: [Delay?; 2],
) with test_tabs {
  set_time_limit(2m)
  play(() => {
    var office = signed_in("admin")
    tazi = add_workshop(office, "Tazi")
    post = Post { name: "Nadia", role, workshop_id: if role == :head { tazi } else { none } }
    (id, first_link) = invite(office, "slip", post)
    commissioner_id = if role == :head { id_of(office, "admin") } else { id }
    _ = office.send(Server.repairs.add(details_of("Door", tazi, commissioner_id)))

    var links: List<Text> = [first_link], login = ""
    for i, delay in [some(first), later[0], later[1]].filter_map(it => it) {
      match delay {
        :nothing => {}
        :link_expires => move_clock(8 * 24h)
        :disabled_and_enabled => for is_disabled in [true, false] {
          office.send(Server.people.set_disabled(id, is_disabled))
        }
        :server_restarts => {
          kill()
          start([])
        }
      }

      (office, login) = (signed_in("admin"), "nadia{i}")
      since = checkpoint()
      correct_on_page(office, "{login}@example.com").close()
      links.push(mailed_code(login, since))
    }

    expect links.map(accept) == List.filled(links.size - 1, false) + [true]
    expect office.send(Server.people.list()).filter(it => not it.is_me).map(it => (it.id, it.post))
      == [(id, post)]
    her = signed_in(login)
    expect her.send(Server.account.me()).role == role
    expect her.send(Server.repairs.list()).map(it => it.is_my_commission) == [role != :head]
  })
}

fn correct_on_page(office: TestClient, email: Str) -> BrowserTab {
  tab = office.open_tab("/people")
  tab.click("Change Nadia")
  tab.click("Correct the address")
  tab.type("Email", email)
  tab.click("Save and send the invitation")
  tab
}

// Corrects the address that Nadia was invited at.
fn correct(caller: TestClient, id: Str, email: Text) {
  _ = caller.send(Server.people.correct_address(id, Edit.of("nadai@example.com", email)))
}

test "a correction is refused for a bad or taken address, and from outside the office, and changes nothing"
    with test_tabs {
  play(() => {
    cast = Cast()
    (id, link) = invite(cast.office, "nadai", nadia)
    _ = invite(cast.office, "hassan", Post { name: "Hassan", role: :head })
    (everyone, since) = (cast.office.send(Server.people.list()), checkpoint())
    for taken in ["salma@example.com", "SALMA@example.com", "hassan@example.com"] {
      tab = correct_on_page(cast.office, taken)
      expect tab.texts(css(".field-error, .form-error"))
        == ["That name or email address already has an account."]
      tab.click("Cancel")
    }

    for invalid in ["nadia", "", "nadia@", "nadia @example.com", "a@example.com, b@example.com"] {
      expect correct(cast.office, id, invalid) fails e
        and e.message == "That isn't a valid name or email address."
    }

    for outsider in [cast.salma, cast.driss] {
      expect correct(outsider, id, "nadia@example.com") fails e and e.kind is :forbidden
    }

    wait(20s)
    expect cast.office.send(Server.people.list()) == everyone
    expect since.outgoing_calls("MAIL").is_empty() and accept(link)
  })
}

fn address_of(office: TestClient, id: Str) -> Text? {
  office.send(Server.people.list()).first_where(it => it.id == id)?.email
}

test "a correction is refused if they accept or are disabled while its form is open"
    with test_tabs {
  play(() => {
    office = signed_in("admin")
    (id, link) = invite(office, "nadai", nadia)
    tab = office.open_tab("/people")
    tab.click("Change Nadia")
    tab.click("Correct the address")
    tab.type("Email", "nadia@example.com")
    reason = if each(false, true) {
      expect accept(link)
      "They've already accepted their invitation."
    } else {
      office.send(Server.people.set_disabled(id, true))
      "They've been disabled. Enable them first."
    }

    since = checkpoint()
    wait(each(0s, 5s))
    tab.click("Save and send the invitation")
    expect tab.texts(css(".form-error")) == [reason]
    wait(20s)
    expect address_of(office, id) == "nadai@example.com" and since.outgoing_calls("MAIL").is_empty()
    tab.click("Cancel")
    tab.click("Change Nadia")
    expect tab.is_visible("Edit") and not tab.is_visible("Correct the address")
  })
}

test "of an acceptance and two corrections that are sent at once, just one is saved" {
  play(() => {
    office = signed_in("admin")
    (id, link) = invite(office, "nadai", nadia)
    addresses: [Text] = ["nadai@example.com", "nadia@example.com", "nadja@example.com"]
    statuses = race([
      anonymous().new_call(Server.reset.set_password(link, "a-password")),
      office.new_call(Server.people.correct_address(id, Edit.of(addresses[0], addresses[1]))),
      office.new_call(Server.people.correct_address(id, Edit.of(addresses[0], addresses[2]))),
    ])
    expect statuses.count(it => it == 200) == 1
    expect address_of(office, id) == addresses[statuses.find(200) else never]
  })
}

test "a mail that's still waiting doesn't go to the wrong address, which is then free" {
  play(() => {
    office = signed_in("admin")
    set_peer("smtp", :down)
    office.send(Server.people.invite("nadai@example.com", nadia))
    wait(5s)
    (id, since) = (id_of(office, "nadai"), checkpoint())
    correct(office, id, "nadia@example.com")
    set_peer("smtp", :ok)
    wait(1m)
    expect since.outgoing_calls("MAIL nadai@example.com").is_empty()
    expect accept(mailed_code("nadia", since))
    expect invite(office, "nadai", Post { name: "Nadai", role: :head }).0 != id
  })
}

test "someone whose address was corrected can ask for a lost link, before or after they accept" {
  play(() => {
    office = signed_in("admin")
    (id, _) = invite(office, "nadai", nadia)
    since = checkpoint()
    correct(office, id, "nadia@example.com")
    link = mailed_code("nadia", since)
    if each(false, true) { expect accept(link) }
    wait(11m)
    later = checkpoint()
    anonymous().send(Server.reset.send_link("nadia@example.com"))
    expect accept(mailed_code("nadia", later))
  })
}

test "a correction ends a reset link too, and nobody else can move to the corrected address" {
  play(() => {
    cast = Cast()
    (id, first_link) = invite(cast.office, "nadai", nadia)
    wait(11m)
    before_reset = checkpoint()
    anonymous().send(Server.reset.send_link("nadai@example.com"))
    reset_link = mailed_code("nadai", before_reset)

    before_correction = checkpoint()
    correct(cast.office, id, "nadia@example.com")
    new_link = mailed_code("nadia", before_correction)
    expect not accept(first_link) and not accept(reset_link)
    expect move_to(cast.salma, "nadia", code_for(cast.salma, "nadia")) fails e and e.code == "taken"
    expect accept(new_link) and signed_in("nadia").send(Server.account.me()).name == "Nadia"
  })
}

// ## Sending it again

test "a head who is invited again is refused, and is sent his invitation again as a head"
    with test_tabs {
  play(() => {
    var cast = Cast()
    bennani = add_workshop(cast.office, "Bennani")
    doors = [cast.tazi, bennani].map(it => cast.record("Door", by: it, finished_on: "2027-02-25"))
    post = Post { name: "Hassan", role: :head, workshop_id: cast.tazi }
    (id, first_link) = invite(cast.office, "hassan", post)
    cast.skip_to("2027-03-10")

    (tab, since) = (cast.office.open_tab("/people"), checkpoint())
    tab.click("Invite someone")
    tab.type("Email", "HASSAN@example.com")
    tab.type("Name", "Hassan")
    tab.click("Send the invitation")
    wait(20s)
    expect cast.office.send(Server.people.list()).first_where(it => it.id == id)?.post == post
    expect since.outgoing_calls("MAIL").is_empty()
    expect tab.has_text(css(".field-error"), "“Send the invitation again”")
    tab.click("Cancel")

    links = List.filled_by(2, _ => {
      before = checkpoint()
      tab.click("Change Hassan")
      tab.click("Send the invitation again")
      mailed_code("hassan", before)
    })

    tab.close()
    cast.skip_to("2027-03-16")
    expect [first_link, links[0], links[1]].map(accept) == [false, false, true]
    hassan = signed_in("hassan")
    expect hassan.send(Server.account.me()).workshop_id == cast.tazi
    expect hassan.send(Server.repairs.list()).map(it => it.entry.id) == [doors[0]]
    expect rate(hassan, doors[0], 0, 5) fails e and e.kind is :forbidden
    expect rate(hassan, doors[1], 0, 1) fails e and e.kind is :not_found

    later = cast.office.open_tab("/people")
    later.click("Change Hassan")
    expect later.texts(css("[role=menuitem]")) == ["Edit", "Disable"]
    expect cast.office.send(Server.people.resend(id)) fails e
      and e.message == "They've already accepted their invitation."
  })
}

test "only the office sends an invitation again, and not to someone who is disabled"
    with test_tabs {
  play(() => {
    cast = Cast()
    (id, _) = invite(cast.office, "nadia", nadia)
    since = checkpoint()
    for outsider in [cast.salma, cast.driss] {
      expect outsider.send(Server.people.resend(id)) fails e and e.kind is :forbidden
    }

    cast.office.send(Server.people.set_disabled(id, true))
    expect cast.office.send(Server.people.resend(id)) fails e
      and e.message == "They've been disabled. Enable them first."
    expect cast.office.send(Server.people.invite("nadia@example.com", nadia)) fails e
      and e.message.contains("enable them and then choose “Send the invitation again”")
    tab = cast.office.open_tab("/people")
    tab.click("Change Nadia")
    expect tab.texts(css("[role=menuitem]")) == ["Edit", "Enable", "Withdraw the invitation"]
    wait(20s)
    expect since.outgoing_calls("MAIL").is_empty()
  })
}

test "no spelling of an invited address invites it again" {
  play(() => {
    office = signed_in("admin")
    office.send(Server.people.invite("élise@example.com", Post { name: "Élise", role: :head }))
    everyone = office.send(Server.people.list())
    for email in [
      "ÉLISE@example.com", "élise@EXAMPLE.com", " élise@example.com", "élise@example.com ",
    ] {
      expect office.send(Server.people.invite(email, nadia)) fails _
    }

    expect office.send(Server.people.list()) == everyone
  })
}

test "the earlier link ends before the new one can be mailed, and that one lasts a week" {
  play(() => {
    office = signed_in("admin")
    (id, first_link) = invite(office, "nadia", nadia)
    move_clock(24h)
    set_peer("smtp", :down)
    since = checkpoint()
    office.send(Server.people.resend(id))
    expect not accept(first_link)
    wait(5s)
    set_peer("smtp", :ok)
    link = mailed_code("nadia", since)
    hours = each(167, 169)
    move_clock(hours * 1h)
    expect accept(link) == (hours < 168)
  })
}

test "of two invitations to one address that are sent at once, just one is saved" {
  play(() => {
    office = signed_in("admin")
    posts = [nadia, Post { ..nadia, role: :head }]
    statuses = race(posts.map(it => office.new_call(Server.people.invite("nadia@example.com", it))))
    expect statuses.sorted() == [200, 400]
    expect office.send(Server.people.list()).filter(it => not it.is_me).map(it => it.post)
      == [posts[statuses.find(200) else never]]
  })
}

// ## Withdrawing it

test "withdrawing a head's invitation ends his link for good, and frees his workshop and address" {
  play(() => {
    office = signed_in("admin")
    bennani = add_workshop(office, "Bennani")
    (id, first_link) =
      invite(office, "hassan", Post { name: "Hassan", role: :head, workshop_id: bennani })
    expect delete_workshop(office, bennani) fails e
      and e.message == "Someone still heads this workshop. Change that under People first."

    office.send(Server.people.withdraw(id))
    expect not accept(first_link)
    delete_workshop(office, bennani)
    (_, new_link) = invite(office, "hassan", Post { name: "Hassan", role: :head })
    expect not accept(first_link) and accept(new_link)
  })
}

fn delete_workshop(office: TestClient, id: Str) {
  office.send(Server.workshops.remove(Seen.of(office.send(Server.workshops.get(id)))))
}
