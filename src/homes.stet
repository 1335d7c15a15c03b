// Setting up a home, and finding one's way to it.
import server/backend { Tx, User }
import server/private_rows { Private }
import ./access { Viewer }
import ./household { Setup }
import ./state { State }

pub data Home { key id: Text, parent: Text, is_mine: Bool }

// The address tells a real invitation from one by a stranger who has taken the same name.
pub data Invitation { key home_id: Text, parent: Text, address: Text }

pub data MyHomes { homes: List<Home>, invitations: List<Invitation> }

fn shown(db: State, viewer: Viewer) -> Home {
  Home { id: viewer.home_id(), parent: db.name_of(viewer.home_id()), is_mine: viewer.is_parent() }
}

export query one(user: User, db: State, home_id: Text) -> Home {
  shown(db, access.viewer(db, user, home_id))
}

export query mine(user: User, db: State) -> MyHomes {
  claim if succeeds {
    every home in result.homes { db.admits(user.id, home.id) }
  }

  claim if succeeds {
    every it in result.invitations {
      db.invitations.row((it.home_id, db.person(user.id)?.address else "")) is not none
    }
  }

  MyHomes {
    homes: access.homes_of(db, user).map(viewer => shown(db, viewer)),
    invitations: access.invitations_to(db, user).map(home_id => {
      Invitation { home_id, parent: db.name_of(home_id), address: db.address_of(home_id) }
    }),
  }
}

// Returns the home's id. Someone who already has a home keeps it as it is.
export mutation set_up(edit db: State, edit tx: Tx) -> Text {
  if not db.setups.has(tx.user_id) { db.setups.insert(tx.user_id, Private(tx.user_id, Setup {})) }
  copy tx.user_id
}

// Erases the home. If she sets one up again it has the same id, so nobody may be left a helper.
export mutation close(edit db: State, edit tx: Tx, home_id: Text) {
  _ = access.parent(db, tx, home_id)
  _ = db.helpers.remove_range(:under(home_id))
  _ = db.invitations.remove_range(:under(home_id))
  _ = db.history.remove_range(:under(home_id))
  db.next_visits.remove(home_id)
  db.locations.remove(home_id)
  db.setups.remove(home_id)
}
