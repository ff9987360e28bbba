// What the office does about an invitation that hasn't been accepted.
import test_tabs { css }
import server/scenarios { TestClient, anonymous, checkpoint }
import ./account { mailed_code, signed_in }
import ./cast { Cast, rate }
import ./main { play }
import ./people { Post, id_of }
import ./repairs { details_of }
import ./reset

with scenarios

// Returns their id, and the code in the link that they're mailed.
fn invite(office: TestClient, login: Str, post: Post) -> (Text, Text) {
  since = checkpoint()
  office.send(Server.people.invite("{login}@example.com", post))
  (id_of(office, login), mailed_code(login, since))
}

// Uses a link, and returns whether it worked.
fn accept(code: Str) -> Bool {
  anonymous().post_call(Server.reset.set_password(code, "a-password")).status() == 200
}

const nadia = Post { name: "Nadia", role: :architect }

test "an architect whose address is corrected can't rate what she commissioned" with test_tabs {
  play(() => {
    cast = Cast()
    (id, first_link) = invite(cast.office, "nadai", nadia)
    hers = details_of("Door", cast.tazi, id, finished_on: "2027-02-25")
    door = cast.office.send(Server.repairs.add(hers))
    rate(cast.salma, door, 0, 2)

    (tab, since) = (cast.office.open_tab("/people"), checkpoint())
    tab.click("Change Nadia")
    tab.click("Correct the address")
    expect tab.value("Email") == "nadai@example.com"
    tab.type("Email", "nadia@example.com")
    tab.click("Save and send the invitation")
    expect not accept(first_link) and accept(mailed_code("nadia", since))
    expect tab.count(css("td", text: "Nadia")) == 1 and tab.is_visible("nadia@example.com")

    her = signed_in("nadia")
    expect rate(her, door, 0, 5) fails e and e.message.starts_with("You commissioned this")
    her_tab = her.open_tab("/repairs/{door}")
    expect her_tab.is_visible("Your commission") and not her_tab.is_visible("Save my review")
    her_tab.visit("/")
    expect her_tab.texts(css("td .name, td .average")) == ["Tazi", "2.00"]
    rate(her, cast.commission("Step", finished_on: "2027-02-25"), 0, 5)
  })
}
