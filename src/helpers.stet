// Who helps in a home. The parent invites an email address, and whoever has shown that it's theirs
// can accept.
import calls
import email { Email }
import server/backend { Tx, User }
import ./access
import ./account
import ./state { State }

const max_helpers = 20

pub data Helper { key id: Text, name: Text, address: Text?, since: Moment, is_me: Bool }
pub data Circle { helpers: List<Helper>, invited: List<Text> }

export query list(user: User, db: State, home_id: Text) -> Circle {
  viewer = access.viewer(db, user, home_id)
  helpers = db.helpers.all().under(home_id).to_list().map((((_, id), since)) => {
    address = viewer.helpers_address(db, id)
    Helper { id, name: db.name_of(id), address, since, is_me: id == viewer.id }
  })

  Circle { helpers, invited: viewer.invited_addresses(db) }
}

export mutation invite(edit db: State, edit tx: Tx, home_id: Text, email: Email) {
  _ = access.parent(db, tx, home_id)
  address = account.plain_address("{email}")
  helpers = db.helpers.all().under(home_id).keys().map(((_, id)) => db.address_of(id))
  if address == db.address_of(home_id) {
    fail calls.invalid("That's your own address.", field: "email")
  }

  if helpers.has(address) {
    fail calls.invalid("They're already a helper.", field: "email")
  }

  if db.invitations.has((home_id, address)) {
    fail calls.invalid("You've already invited them.", field: "email")
  }

  if helpers.size + db.invitations.count_under(home_id) >= max_helpers {
    fail calls.invalid("A home can have up to {max_helpers} helpers and invitations.")
  }

  db.invitations.insert((home_id, address), tx.now)
}

export mutation withdraw(edit db: State, edit tx: Tx, home_id: Text, address: Text) {
  _ = access.parent(db, tx, home_id)
  if not db.invitations.has((home_id, address)) {
    fail calls.invalid("They've already answered that invitation, or it was withdrawn.")
  }

  db.invitations.remove((home_id, address))
}

export mutation answer(edit db: State, edit tx: Tx, home_id: Text, accepts: Bool) {
  // Having been a helper before counts for nothing.
  claim succeeds
    == ((old db).invitations.row((home_id, (old db).address_of(old tx.user_id))) is not none)
  claim if succeeds and accepts { db.helpers.row((home_id, old tx.user_id)) is not none }
  claim if fails or not accepts { identical(db.helpers, old db.helpers) }

  address = db.address_of(tx.user_id)
  if not db.invitations.has((home_id, address)) {
    fail calls.not_found("That invitation has been withdrawn or already answered.")
  }

  db.invitations.remove((home_id, address))
  if accepts { db.helpers.put((home_id, tx.user_id), tx.now) }
}

export mutation remove(edit db: State, edit tx: Tx, home_id: Text, helper_id: Text) {
  _ = access.parent(db, tx, home_id)
  if not db.helpers.has((home_id, helper_id)) { return }  // They may have just stepped down.
  db.helpers.remove((home_id, helper_id))
}

export mutation step_down(edit db: State, edit tx: Tx, home_id: Text) {
  if access.writer(db, tx, home_id).is_parent() { fail calls.invalid("This is your own home.") }
  db.helpers.remove((home_id, tx.user_id))
}
