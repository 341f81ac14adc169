// Joining, signing in, and a user's own account.
import server/backend { Password, Session, User }
import ../share/words { Name }
import ./account_mail
import ./addresses
import ./invisible
import ./respelling
import ./state { database, Person, State }

pub fn name_of(db: State, user_id: Str) -> Text { db.people.get(user_id)?.name else "" }

// What the sign-in library is given for a typed address. It would take some spellings of one for
// two names, so it's always given the same one.
pub fn login_name(typed: Str) -> Text {
  address = addresses.read(typed) else return typed
  respelling.account_name(typed, address) else address
}

export query my_name(user: User, db: State) -> Text { name_of(db, user.id) }

// The page calls this twice: the first call mails a code, and the second brings it. Without that, a
// stranger could take someone's address, and accept the invitations that are sent to it. The
// function that's passed last runs in the transaction that adds the user. It can refuse them or
// save rows.
export mutation join(
  edit session: Session,
  name: Name,
  email: Text,
  password: Password,
  code: Text?,
) by anyone {
  safe to repeat

  invisible.check_name(name)
  account_mail.check_can_send()
  backend.sign_up_with_code(
    edit session,
    login_name(email),
    password,
    code,
    database,
    (draft, user) => {
      address = addresses.read(user.name) else panic("it was mailed a code")
      draft.state.people.insert(user.id, Person { name, email: address })
    },
  )
}

export mutation sign_in(edit session: Session, email: Text, password: Password) by anyone {
  safe to repeat

  backend.sign_in(edit session, login_name(email), password, database)
}

export mutation change_password(
  edit session: Session,
  user: User,
  old_password: Password,
  new_password: Password,
) {
  backend.change_password(edit session, user, old_password, new_password, database, (_, _) => {})
}
