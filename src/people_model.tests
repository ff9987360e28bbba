// Plays generated histories of invitations on the server and on a plain model of NOTES.md. Nothing
// in them is an edit, so everyone has to keep the name, role and workshop that they were first
// given.
import server/scenarios { TestClient, checkpoint, move_clock, wait }
import ../share/roles { Role }
import ./account { mailed_code, signed_in }
import ./invitations { accept }
import ./main { play }
import ./people { Post, id_of }
import ./workshops { add_workshop }

type Login = ann | bo | cy

// A u8 picks one of the people, or one of the links, that there are so far.
type Step =
  | invite(Login, Role, is_in_capitals: Bool)
  | use_link(u8)
  | disable_or_enable(u8)
  | wait_four_days

data Account {
  id: Text,
  login: Login,
  post: Post,
  is_invited: Bool = true,
  is_disabled: Bool = false,
}

data Link { code: Text, account_id: Text, days_old: Int = 0, is_ended: Bool = false }

data Model { workshop_id: Text, accounts: List<Account> = [], links: List<Link> = [] }

fn Model.end_links(edit self, account_id: Str) {
  for edit link in @links {
    if link.account_id == account_id { link.is_ended = true }
  }
}

test "the list of people agrees with a plain model, whatever is done about their invitations" (
  first: Role,
  steps: [Step; 10],
) with scenarios {
  set_time_limit(2m)
  play(() => {
    var model = Model { workshop_id: add_workshop(signed_in("admin"), "Tazi") }
    for step in [Step.invite(:ann, first, false)] + steps[..] {
      act(signed_in("admin"), edit model, step)
      listed = signed_in("admin").send(Server.people.list()).filter(it => not it.is_me)
      expect listed.map(
        it => (it.id, it.post, it.email.lower_ascii(), it.is_invited, it.is_disabled)
      )
        == model.accounts
          .sorted_by(it => it.id[..])
          .map(it => (it.id, it.post, "{it.login.name}@example.com", it.is_invited, it.is_disabled))
    }
  })
}

fn act(office: TestClient, edit model: Model, step: Step) {
  since = checkpoint()
  mails_before = model.links.size
  match step {
    :invite(login, role, is_in_capitals) => {
      workshop_id = if role == :head { some(model.workshop_id) } else { none }
      post = Post { name: "Person {model.links.size}", role, workshop_id }
      email = "{login.name}@example.com"
      inviting =
        Server.people.invite(if is_in_capitals { email.upper_ascii() } else { email }, post)
      is_allowed = not model.accounts.any(it => it.login == login)
      expect (office.send(inviting) fails _) != is_allowed
      if is_allowed {
        id = id_of(office, login.name)
        model.accounts.push(Account { id, login, post })
        model.links.push(Link { code: mailed_code(login.name, since), account_id: id })
      }
    }
    :use_link(choice) => {
      link = copy model.links[choice % model.links.size]
      is_good = not link.is_ended and link.days_old < 7
      expect accept(link.code) == is_good
      if is_good {
        model.end_links(link.account_id)
        at = model.accounts.find_where(it => it.id == link.account_id) else never
        model.accounts[at].is_invited = false
      }
    }
    :disable_or_enable(choice) => {
      at = choice % model.accounts.size
      Account { id, is_disabled, .. } = copy model.accounts[at]
      office.send(Server.people.set_disabled(id, not is_disabled))
      model.accounts[at].is_disabled = not is_disabled
      model.end_links(id)
    }
    :wait_four_days => {
      move_clock(4 * 24h)
      for edit link in model.links { link.days_old += 4 }
    }
  }

  wait(5s)
  expect since.outgoing_calls("MAIL").size == model.links.size - mails_before
}
