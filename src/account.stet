// Signing in, and a user's own account.
import calls
import time { Date }
import server/backend { Now, Password, Session, User }
import server/email_codes
import server/jobs { Queue }
import ../share/roles { Role }
import ./access
import ./account_mail { AddressNotices }
import ./calendar
import ./records { UserName }
import ./state { database, State }

pub fn name_of(db: State, user_id: Str) -> Text { db.names.get(user_id) else "" }

// `today` is the date in Morocco, which the reader's device may not agree with.
pub data Me { name: Text, role: Role, workshop_id: Text?, today: Date }

export query me(user: User, now: Now, db: State) -> Me {
  Me {
    name: name_of(db, user.id),
    role: access.role_of(user),
    workshop_id: db.workshop_headed_by(user.id),
    today: calendar.today(now),
  }
}

// The only way in is an invitation. The page never calls this, and anyone who does is told so.
export mutation join(name: UserName, email: Text, password: Password, code: Text?) by anyone {
  safe to repeat

  _ = (name, email, password, code)  // Without these, a caller would be told of an unknown field.
  fail calls.forbidden("You need an invitation to join.")
}

export mutation sign_in(edit session: Session, email: Text, password: Password) by anyone {
  safe to repeat

  backend.sign_in(edit session, email, password, database)
}

export mutation change_password(
  edit session: Session,
  user: User,
  old_password: Password,
  new_password: Password,
) {
  backend.change_password(edit session, user, old_password, new_password, database, (_, _) => {})
}

// The page calls this twice: the first call mails a code to the new address, and the second brings
// it. The code is checked before the address is looked up, so only its owner can learn that it's in
// use. The account keeps its id, and so its commissions and its reviews.
export mutation change_email(
  edit session: Session,
  user: User,
  email: Text,
  password: Password,
  code: Text?,
) {
  account_mail.check_can_send()
  typed = code else {
    backend.confirm_password(session.request, user, password, database)
    return email_codes.request(session.request, email, database)
  }

  if not email_codes.is_valid(email, typed, database) {
    fail calls.invalid("That code is wrong or has expired.", field: "code")
  }

  backend.change_name(session, user, email, password, database, (draft, member, old_email) => {
    email_codes.confirm(edit draft.tx, user.owner(), typed, database)
    if not member.name.equals_no_case_ascii(old_email) {
      AddressNotices {}.add(edit draft.tx, user.id, old_email)
    }
  })
}
