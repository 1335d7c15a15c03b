// Joining, signing in, and a user's own account.
import email { Email }
import server/backend { Password, Session, User }
import ../share/entries { Name }
import ./account_mail
import ./state { database, Person, State }

export query my_name(user: User, db: State) -> Text { db.name_of(user.id) }

export query my_address(user: User, db: State) -> Text { db.address_of(user.id) }

// The form in which addresses are saved and compared.
pub fn plain_address(typed: Str) -> Text { typed.trim().lower_ascii() }

// The page calls this twice: the first call mails a code, and the second brings it. Without that, a
// stranger could take someone's address, and accept an invitation that was meant for them. The
// function that's passed last runs in the transaction that adds the user.
//
// This takes an Email, as an invitation does, so whoever joins can be invited. Signing in and
// resetting a password take any text, since an older account's address may not be an Email.
export mutation join(
  edit session: Session,
  name: Name,
  email: Email,
  password: Password,
  code: Text?,
) by anyone {
  safe to repeat

  account_mail.check_can_send()
  address = plain_address("{email}")
  backend.sign_up_with_code(edit session, address, password, code, database, (draft, user) => {
    draft.state.add_person(user.id, Person { name, address })
  })
}

export mutation sign_in(edit session: Session, email: Text, password: Password) by anyone {
  safe to repeat

  backend.sign_in(edit session, email, password, database)
}

export mutation change_password(
  edit session: Session,
  user: User,
  old_password: Password,
  new_password: Password,
) {
  backend.change_password(edit session, user, old_password, new_password, database, (_, _) => {})
}
