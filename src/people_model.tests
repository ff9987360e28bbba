// Plays generated histories of invitations on the server and on a plain model of NOTES.md. No step
// is an edit, so everyone has to keep the name, role and workshop that they were first given.
import calls { Edit }
import server/scenarios { Checkpoint, TestClient, checkpoint, last_as_reply, move_clock, wait }
import ../share/roles { Role }
import ./cast { add_workshop }
import ./logins { accept, signed_in }
import ./main { play }
import ./people { Person, Post }

table Address | spelling: Str {
  ann         | "ann@example.com"
  capital_ann | "ANN@example.com"
  bo          | "bo@example.com"
  cy          | "cy@example.com"
}

// A u8 picks one of the people, or one of the links, that there are so far.
type Step =
  | invite(Address, Role)
  | resend(u8)
  | correct(u8, Address)
  | use_link(u8)
  | disable_or_enable(u8)
  | wait_four_days

data Link { code: Text, person_id: Text, days_old: Int = 0, is_ended: Bool = false }

data Model { workshop_id: Text, people: List<Person> = [], links: List<Link> = [] }

fn Model.holder_of(self, address: Address) -> Text? {
  @people.first_where(it => it.email.equals_no_case_ascii(address.spelling))?.id
}

fn Model.end_links(edit self, person_id: Str) {
  for edit link in @links {
    if link.person_id == person_id { link.is_ended = true }
  }
}

fn Model.add_link(edit self, person_id: Str, email: Str, since: Checkpoint) {
  wait(5s)
  link = copy last_as_reply(since.outgoing_calls("MAIL {email}")).body.lines()[0]
  @end_links(person_id)
  @links.push(Link { code: link.cut('#').1 else never, person_id })
}

fn others(office: TestClient) -> List<Person> {
  office.send(Server.people.list()).filter(it => not it.is_me)
}

test "the list of people agrees with a plain model, whatever is done about their invitations" (
  first: Role,
  steps: [Step; 10],
) with scenarios {
  set_time_limit(2m)
  play(() => {
    var model = Model { workshop_id: add_workshop(signed_in("admin"), "Tazi") }
    for step in [Step.invite(:ann, first)] + steps[..] {
      (office, since, link_count) = (signed_in("admin"), checkpoint(), model.links.size)
      act(office, edit model, step)
      wait(5s)
      expect since.outgoing_calls("MAIL").size == model.links.size - link_count
      expect others(signed_in("admin")) == model.people.sorted_by(it => it.id[..])
    }
  })
}

// Takes the step in both, and expects the server to refuse just what the model does.
fn act(office: TestClient, edit model: Model, step: Step) {
  since = checkpoint()
  match step {
    :invite(address, role) => {
      workshop_id = if role == :head { some(model.workshop_id) } else { none }
      (email, post) = (address.spelling, Post { name: "No. {model.links.size}", role, workshop_id })
      is_allowed = model.holder_of(address) is none
      expect (office.send(Server.people.invite(email, post)) fails _) != is_allowed
      if not is_allowed { return }
      id = copy others(office).first_where(it => it.email == email)?.id else never
      model.people.push(Person {
        id,
        post,
        email,
        is_invited: true,
        is_disabled: false,
        is_me: false,
      })

      model.add_link(id, email, since)
    }
    :resend(choice) => {
      person = copy model.people[choice % model.people.size]
      is_allowed = person.is_invited and not person.is_disabled
      expect (office.send(Server.people.resend(person.id)) fails _) != is_allowed
      if is_allowed { model.add_link(person.id, person.email, since) }
    }
    :correct(choice, address) => {
      at = choice % model.people.size
      Person { id, email, is_invited, is_disabled, .. } = copy model.people[at]
      is_allowed = is_invited and not is_disabled and (model.holder_of(address) else id) == id
      correcting = Server.people.correct_address(id, Edit.of(email, address.spelling))
      expect (office.send(correcting) fails _) != is_allowed
      if not is_allowed { return }
      model.people[at].email = address.spelling
      model.add_link(id, address.spelling, since)
    }
    :use_link(choice) => {
      link = copy model.links[choice % model.links.size]
      is_good = not link.is_ended and link.days_old < 7
      expect accept(link.code) == is_good
      if not is_good { return }
      model.end_links(link.person_id)
      at = model.people.find_where(it => it.id == link.person_id) else never
      model.people[at].is_invited = false
    }
    :disable_or_enable(choice) => {
      at = choice % model.people.size
      Person { id, is_disabled, .. } = copy model.people[at]
      office.send(Server.people.set_disabled(id, not is_disabled))
      model.people[at].is_disabled = not is_disabled
      model.end_links(id)
    }
    :wait_four_days => {
      move_clock(4 * 24h)
      for edit link in model.links { link.days_old += 4 }
    }
  }
}
