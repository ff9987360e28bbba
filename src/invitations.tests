// What the office does about an invitation that hasn't been accepted.
import test_tabs { BrowserTab, css }
import server/scenarios { TestClient, anonymous, checkpoint, kill, move_clock, start }
import ../share/roles { Role }
import ./account { mailed_code, signed_in }
import ./cast { Cast, rate }
import ./main { play }
import ./people { Post, id_of }
import ./repairs { details_of }
import ./reset
import ./workshops { add_workshop }

with scenarios

// Returns their id, and the code in the link that they're mailed.
fn invite(office: TestClient, login: Str, post: Post) -> (Text, Text) {
  since = checkpoint()
  office.send(Server.people.invite("{login}@example.com", post))
  (id_of(office, login), mailed_code(login, since))
}

// Uses a link, and returns whether it worked.
fn accept(code: Str) -> Bool {
  anonymous().post_call(Server.reset.set_password(code, "a-password")).status() == 200
}

const nadia = Post { name: "Nadia", role: :architect }

test "an architect whose address is corrected can't rate what she commissioned" with test_tabs {
  play(() => {
    cast = Cast()
    (id, first_link) = invite(cast.office, "nadai", nadia)
    hers = details_of("Door", cast.tazi, id, finished_on: "2027-02-25")
    door = cast.office.send(Server.repairs.add(hers))
    rate(cast.salma, door, 0, 2)

    (tab, since) = (cast.office.open_tab("/people"), checkpoint())
    tab.click("Change Nadia")
    tab.click("Correct the address")
    expect tab.value("Email") == "nadai@example.com"
    tab.type("Email", "nadia@example.com")
    tab.click("Save and send the invitation")
    expect not accept(first_link) and accept(mailed_code("nadia", since))
    expect tab.count(css("td", text: "Nadia")) == 1 and tab.is_visible("nadia@example.com")

    her = signed_in("nadia")
    expect rate(her, door, 0, 5) fails e and e.message.starts_with("You commissioned this")
    her_tab = her.open_tab("/repairs/{door}")
    expect her_tab.is_visible("Your commission") and not her_tab.is_visible("Save my review")
    her_tab.visit("/")
    expect her_tab.texts(css("td .name, td .average")) == ["Tazi", "2.00"]
    rate(her, cast.commission("Step", finished_on: "2027-02-25"), 0, 5)
  })
}

// What may happen to an invitation before the office notices a slip in its address.
type Delay = nothing | link_expires | disabled_and_enabled | server_restarts

// Whoever the office has on record has to be able to get into that very account, or they'll be
// given a second one, of which the rules know nothing.
test "after any slips in an address, its owner gets the account that's on record, and nobody else does" (
  role: Role,
  first: Delay,
  later: [Delay?; 2],
) with test_tabs {
  set_time_limit(2m)
  play(() => {
    var office = signed_in("admin")
    tazi = add_workshop(office, "Tazi")
    post = Post { name: "Nadia", role, workshop_id: if role == :head { tazi } else { none } }
    (id, first_link) = invite(office, "slip", post)
    commissioner_id = if role == :head { id_of(office, "admin") } else { id }
    _ = office.send(Server.repairs.add(details_of("Door", tazi, commissioner_id)))

    var links: List<Text> = [first_link], login = ""
    for i, delay in [some(first), later[0], later[1]].filter_map(it => it) {
      match delay {
        :nothing => {}
        :link_expires => move_clock(8 * 24h)
        :disabled_and_enabled => for is_disabled in [true, false] {
          office.send(Server.people.set_disabled(id, is_disabled))
        }
        :server_restarts => {
          kill()
          start([])
        }
      }

      (office, login) = (signed_in("admin"), "nadia{i}")
      since = checkpoint()
      correct_on_page(office, "{login}@example.com").close()
      links.push(mailed_code(login, since))
    }

    expect links.map(accept) == List.filled(links.size - 1, false) + [true]
    expect office.send(Server.people.list()).filter(it => not it.is_me).map(it => (it.id, it.post))
      == [(id, post)]
    her = signed_in(login)
    expect her.send(Server.account.me()).role == role
    expect her.send(Server.repairs.list()).map(it => it.is_my_commission) == [role != :head]
  })
}

fn correct_on_page(office: TestClient, email: Str) -> BrowserTab {
  tab = office.open_tab("/people")
  tab.click("Change Nadia")
  tab.click("Correct the address")
  tab.type("Email", email)
  tab.click("Save and send the invitation")
  tab
}
