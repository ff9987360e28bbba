// Ways for scenes to get people their accounts, and to read the mail that they're sent.
import calls { Edit }
import test_tabs { BrowserTab }
import server/scenarios {
  Checkpoint, TestClient, anonymous, as_user, becomes_true, checkpoint, last_as_reply,
}
import ../share/roles { Role }
import ./account
import ./people { Post }
import ./reset

// The settings in `play` add an admin, who is `signed_in("admin")`.
pub fn signed_in(name: Str) -> TestClient {
  signing_in = Server.account.sign_in("{name}@example.com", "a-password")
  as_user(name).with_login(anonymous().post_call(signing_in))
}

pub fn sign_in_by_form(tab: BrowserTab, name: Str, password: Str) {
  tab.type("Email", "{name}@example.com")
  tab.type("Password", password)
  tab.click("Sign in")
}

// Returns someone whom the admin has invited, and their account's id.
pub fn invited(name: Str, role: Role = :head, workshop_id: Text? = none) -> (TestClient, Text) {
  (admin, since) = (signed_in("admin"), checkpoint())
  login = name.cut(' ').0.lower_ascii()
  admin.send(Server.people.invite("{login}@example.com", Post { name, role, workshop_id }))
  anonymous().send(Server.reset.set_password(mailed_code(login, since), "a-password"))
  (signed_in(login), id_of(admin, login))
}

pub fn id_of(staff: TestClient, login: Str) -> Text {
  everyone = staff.send(Server.people.list())
  copy (everyone.first_where(it => it.email == "{login}@example.com") else panic("not listed")).id
}

pub fn change_role(office: TestClient, login: Str, role: Role) {
  id = id_of(office, login)
  post = copy (office.send(Server.people.list()).first_where(it => it.id == id) else never).post
  _ = office.send(Server.people.update(id, Edit.of(post, Post { ..post, role })))
}

// Returns the code in the newest mail to them, which starts with that or with a link that ends in
// it.
pub fn mailed_code(name: Str, since: Checkpoint) -> Text {
  to_them: Text = "MAIL {name.lower_ascii()}@example.com"
  expect becomes_true(20s, () => not since.outgoing_calls(to_them).is_empty())
  line = copy last_as_reply(since.outgoing_calls(to_them)).body.lines()[0]
  Text(line.cut('#').1 else line)
}

// Uses a link, and returns whether it worked.
pub fn accept(code: Str) -> Bool {
  anonymous().post_call(Server.reset.set_password(code, "a-password")).status() == 200
}

// Asks to move to that login's address, and returns the code that's mailed there.
pub fn code_for(person: TestClient, login: Str) -> Text {
  since = checkpoint()
  person.send(Server.account.change_email("{login}@example.com", "a-password", none))
  mailed_code(login, since)
}

pub fn move_to(person: TestClient, login: Str, code: Str, password: Str = "a-password") {
  person.send(Server.account.change_email("{login}@example.com", password, code))
}
