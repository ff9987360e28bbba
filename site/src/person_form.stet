// The dialogs in which the office invites someone, corrects an invitation's address, and changes
// someone's name, role or workshop.
import editing { Draft }
import widgets/dialog { Dialog }
import widgets/toasts
import ../../share/roles { Role }
import ../../src/people { Person, Post }
import ../../src/workshops { ListedWorkshop }
import ./fields { Field, FormButtons }
import ./typed { Typed }

pub view InviteDialog(register: List<ListedWorkshop>, on.close) {
  var draft = Draft<Post>.blank().preset((edit post) => post.role.set(:architect))

  <Dialog aria-label="Invitation" on.close={on.close()}>
    <h2>"Invitation"</h2>
    <p class="alert warning">
      "Don't invite anyone twice. A second account could rate the repairs that they commissioned. If an invitation has the wrong address, choose “Correct the address” in that person's menu. Someone who has accepted can change theirs under Your account."
    </p>
    <form
      edits={edit @draft}
      key={1}
      on.submit={
        await Server.people.invite(form)
        form.reset()
        announce_link()
        on.close()
      }
    >
      <Field label="Email" name="email" type="email" required autocomplete="off" autofocus/>
      <PostFields post={edit @draft} register={register}/>
      <FormButtons label="Send the invitation" on.cancel={on.close()}/>
    </form>
  </Dialog>
}

pub view AddressDialog(person: Person, on.close) {
  var draft = Draft.of(person.email)

  <Dialog aria-label="Correct the address" on.close={on.close()}>
    <h2>"Correct the address"</h2>
    <p>
      <Typed text={person.post.name}/>
      " keeps their role, workshop and commissions. A new link goes to this address, and earlier links stop working."
    </p>
    <form
      edits={edit @draft}
      key={person.id}
      on.submit={
        await Server.people.correct_address(person.id, form)
        announce_link()
        on.close()
      }
    >
      <Field label="Email" value={edit @draft} type="email" required autocomplete="off" autofocus/>
      <FormButtons label="Save and send the invitation" on.cancel={on.close()}/>
    </form>
  </Dialog>
}

pub fn announce_link() {
  toasts.show("A link to choose a password is on its way to them.", kind: :success)
}

pub view EditPersonDialog(person: Person, register: List<ListedWorkshop>, on.close) {
  var draft = Draft.of(person.post)

  <Dialog aria-label={person.email} on.close={on.close()}>
    <h2><Typed text={person.email}/></h2>
    <form
      edits={edit @draft}
      key={person.id}
      on.submit={
        await Server.people.update(person.id, form)
        on.close()
      }
    >
      <PostFields post={edit @draft} register={register} is_role_fixed={person.is_me}/>
      <FormButtons label="Save" on.cancel={on.close()}/>
    </form>
  </Dialog>
}

view PostFields(
  edit post: Draft<Post>,
  register: List<ListedWorkshop>,
  is_role_fixed: Bool = false,
) {
  <Field label="Name" value={edit @post.name} required autocomplete="off"/>
  <label>
    "Role"
    <select value={edit @post.role} disabled={is_role_fixed}>
      for role in Role.all { <option value={role.name}>{role.label}</option> }
    </select>
  </label>
  if @post.role.value() is some(role) { <p class="muted">{duties(role)}</p> }
  if @post.role.value() is some(:head) {
    <label>
      "Workshop"
      <select value={edit @post.workshop_id}>
        <option value="">"None yet"</option>
        for workshop in register {
          <option value={workshop.id}>{workshop.profile.name}</option>
        }
      </select>
    </label>
  }
}

table duties(role: Role) -> Str {
  :head      => "Reads the rankings and their own workshop's reviews, and replies to those."
  :architect => "Reads everything, and rates the repairs that others commissioned."
  :office    => "Records workshops and repairs, and can change or disable anyone, including you."
}
