// Joining, signing in, and a user's own account.
import unicode
import server/backend { Password, Session, User }
import ./account_mail
import ./roles { Role }
import ./state { database, State }

pub type UserName = state.UserName

pub fn name_of(db: State, user_id: Str) -> Text { db.names.get(user_id) else "" }

// Anyone can type any name, so it takes an address to say who is meant.
pub fn name_and_address(db: State, user_id: Str) -> Text {
  "{name_of(db, user_id)} ({db.emails.get(user_id) else ""})"
}

// The form in which addresses are saved and compared, since their case doesn't matter. Unicode also
// folds ſ to s and the Kelvin sign to k, but those spell other people's addresses.
pub fn address_key(email: Str) -> Text {
  var key = ""
  for letter in unicode.trim(email).chars {
    folded = unicode.fold_char(letter)
    key.push_char(if Int(folded) < 128 <= Int(letter) { letter } else { folded })
  }

  key
}

export query my_name(user: User, db: State) -> Text { name_of(db, user.id) }

export query is_staff(user: User) -> Bool { user.role >= Role.staff.rank() }
export query is_admin(user: User) -> Bool { user.role >= Role.admin.rank() }

// The page calls this twice: the first call mails a code, and the second brings it. Without that, a
// stranger could take someone's address, and with it their invitations.
export mutation join(
  edit session: Session,
  name: UserName,
  email: Text,
  password: Password,
  code: Text?,
) by anyone {
  safe to repeat

  account_mail.check_can_send()
  backend.sign_up_with_code(edit session, email, password, code, database, (draft, user) => {
    draft.state.names.insert(user.id, name)
    draft.state.emails.insert(user.id, address_key(user.name))
  })
}

export mutation sign_in(edit session: Session, email: Text, password: Password) by anyone {
  safe to repeat

  backend.sign_in(edit session, email, password, database)
}

export mutation change_password(
  edit session: Session,
  user: User,
  old_password: Password,
  new_password: Password,
) {
  backend.change_password(edit session, user, old_password, new_password, database, (_, _) => {})
}
