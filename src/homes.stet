// Setting up a home, and finding one's way to it.
import server/backend { Tx, User }
import server/private_rows { Private }
import ./access
import ./account
import ./household { Setup }
import ./state { State }

pub data Home { key id: Text, parent: Text, is_mine: Bool }

export query one(user: User, db: State, home_id: Text) -> Home {
  viewer = access.viewer(db, user, home_id)
  Home { id: home_id, parent: account.name_of(db, home_id), is_mine: viewer.is_parent() }
}

// Returns the home's id. Someone who already has a home keeps it as it is.
export mutation set_up(edit db: State, edit tx: Tx) -> Text {
  if not db.setups.has(tx.user_id) { db.setups.insert(tx.user_id, Private(tx.user_id, Setup {})) }
  copy tx.user_id
}
