// What the office does to other people's accounts. Nobody can change their own, so someone is
// always left in the office.
//
// Nothing here sets a password, or the address of someone who has one, since whoever can do that
// can sign in as anyone. People choose their own passwords, by a link that's mailed to them.
import calls { Edit }
import server/backend { After, Staff, Tx }
import server/members
import server/password_reset
import ../share/roles { Role }
import ./account_mail
import ./records { Head, UserName }
import ./state { database, State }

// A new server has nobody to send an invitation, so its first account comes from the settings. If
// nobody in the office can sign in, a new ADMIN_EMAIL adds another, who can then disable the old
// ones.
pub fn add_first_admin() {
  members.add_admin_from_env_with(
    "ADMIN_EMAIL",
    "ADMIN_PASSWORD",
    database,
    Role.office.rank,
    (draft, admin) => { draft.state.names.insert(admin.id, "Conservation office") },
  )
}

// What the office says about a person. Only a workshop head has a workshop.
pub data Post { name: UserName, role: Role, workshop_id: Text? = none }

pub data Person {
  key id: Text,
  post: Post,
  email: Text,
  is_invited: Bool,
  is_disabled: Bool,
  is_me: Bool,
}

export query list(staff: Staff) -> List<Person> {
  database.members().list().items.map(member => Person {
    id: member.id,
    post: post_of(database.state(), member),
    email: member.name,
    is_invited: member.invited,
    is_disabled: member.disabled,
    is_me: member.id == staff.id,
  })
}

fn post_of(db: State, member: members.Member) -> Post {
  Post {
    name: db.names.get(member.id) else "Unnamed",
    role: roles.with_rank(member.role),
    workshop_id: db.workshop_headed_by(member.id),
  }
}

// Adds a member, and mails them a link. Checking the mail settings needs a port, which a
// transaction can't use. So this returns `After`, and Invitation's `save` is the transaction.
export mutation invite(_: Staff, email: Text, post: Post) -> After<Invitation, ()> {
  account_mail.check_can_send()
  After(Invitation { email, post })
}

data Invitation { email: Text, post: Post }

Invitation is backend.Change {
  fn save(self, staff: Staff, edit db: State, edit tx: Tx) {
    check_not_invited(tx, @email)
    member = password_reset.invite(edit tx, @email, members.as_staff(staff), database)
    members.set_role(edit tx, member.id, @post.role.rank, members.as_staff(staff), database)
    save_name_and_workshop(edit db, member.id, @post)
  }
}

// `password_reset.invite` refuses any other address that's in use. A corrected one is unconfirmed
// until its link is used, so `by_name` would miss it.
fn check_not_invited(tx: Tx, email: Str) {
  member = tx.members.any_by_name(email) else return
  if not member.invited { return }
  first = if member.disabled { "enable them and then " } else { "" }
  fail calls.invalid(
    "That address has already been invited. For a new link, {first}choose “Send the invitation again” in that person's menu.",
    field: "email",
  )
}

// Returns someone who may be sent another link.
fn invitee(tx: Tx, id: Str) -> members.Member {
  claim succeeds == (tx.members.get(id) is some(found) and found.invited and not found.disabled)

  member = tx.members.get(id) else fail calls.not_found("That person has been removed.")
  if not member.invited {
    fail calls.invalid("They've already accepted their invitation.")
  }

  if member.disabled {
    fail calls.invalid("They've been disabled. Enable them first.")
  }

  member
}

// Mails a new link, and ends the earlier ones.
export mutation resend(_: Staff, id: Text) -> After<Resending, ()> {
  account_mail.check_can_send()
  After(Resending { id })
}

data Resending { id: Text }

Resending is backend.Change {
  fn save(self, _: Staff, edit db: State, edit tx: Tx) {
    claim identical(db, old db)
    claim never uses members.set_role

    password_reset.queue_code(edit tx, invitee(tx, @id).id, database)
  }
}

// Moves an invitation to another address, and ends its earlier links. The account keeps its id, and
// so its commissions.
export mutation correct_address(_: Staff, id: Text, change: Edit<Text>) -> After<Correction, Text> {
  account_mail.check_can_send()
  After(Correction { id, change })
}

data Correction { id: Text, change: Edit<Text> }

Correction is backend.Change {
  fn save(self, staff: Staff, edit db: State, edit tx: Tx) -> Text {
    claim identical(db, old db)
    claim never uses members.set_role

    readdress(staff, edit tx, @id, @change)
  }
}

// src/main.stet claims that the office has no other way to set an address.
pub fn readdress(_: Staff, edit tx: Tx, id: Str, change: Edit<Text>) -> Text {
  claim before members.set_name(_, moved_id, _, _, _) { invitee(_, moved_id) returned _ }

  email = change.over(invitee(tx, id).name)

  // `as_staff` wouldn't cover someone who is invited to the office. Nobody has yet signed in to
  // this account, so there's nothing in it to take over.
  members.set_name(edit tx, id, email, members.allowed_by_app(), database)
  password_reset.queue_code(edit tx, id, database)
  email
}

export mutation update(
  staff: Staff,
  edit db: State,
  edit tx: Tx,
  id: Text,
  change: Edit<Post>,
) -> Post {
  member = tx.members.get(id) else fail calls.not_found("That person has been removed.")
  saved = post_of(db, member)
  post = change.over(saved)
  if post.role != saved.role {
    if id == staff.id {
      fail calls.forbidden("Only a colleague can change your role.")
    }

    members.set_role(edit tx, id, post.role.rank, members.as_staff(staff), database)
  }

  save_name_and_workshop(edit db, id, post)
  Post { ..post, workshop_id: db.workshop_headed_by(id) }
}

fn save_name_and_workshop(edit db: State, id: Str, post: Post) {
  db.names.put(id, post.name)
  if post.role == :head and post.workshop_id is some(workshop_id) {
    if not db.workshops.has(workshop_id) { fail calls.invalid("That workshop has been deleted.") }
    db.heads.put(id, Head { workshop_id })
  } else {
    db.heads.remove(id)
  }
}

// Removes someone who hasn't accepted, which ends their link and frees their address.
export mutation withdraw(staff: Staff, edit db: State, edit tx: Tx, id: Text) {
  if db.repairs.count_by(it => it.commissioner, id) > 0 {
    fail calls.invalid(
      "They're on record as having commissioned a repair. Correct their address, or disable them instead."
    )
  }

  members.withdraw_invitation(edit tx, id, members.as_staff(staff), database)
  db.names.remove(id)
  db.heads.remove(id)
}

// For someone who has left. They're signed out and can't sign in, and their rows stay.
export mutation set_disabled(
  staff: Staff,
  edit _db: State,
  edit tx: Tx,
  id: Text,
  is_disabled: Bool,
) {
  if is_disabled {
    members.disable(edit tx, id, members.as_staff(staff), database)
  } else {
    members.enable(edit tx, id, members.as_staff(staff), database)
  }
}
