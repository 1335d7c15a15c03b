// Who may see and do what. Queries and mutations get a home's rows through a Viewer, and don't test
// the caller themselves.
import calls
import server/backend { Tx, User }
import server/private_rows { Private, Reader }
import ./events { Entry, Event, kept_entries }
import ./household { Household, Locations, Setup }
import ./moves { Move }
import ./state { State }

// Someone who belongs to a home, as its parent or a helper. Only this module can make one.
pub check Viewer { reader: Reader, pub readonly id: Text }

// For a query.
pub fn viewer(db: State, user: User, home_id: Str) -> Viewer { admit(db, user.id, home_id) }

// For a mutation that a helper may make too.
pub fn writer(db: State, tx: Tx, home_id: Str) -> Viewer { admit(db, tx.user_id, home_id) }

// For a mutation that only the parent may make.
pub fn parent(db: State, tx: Tx, home_id: Str) -> Viewer {
  claim if succeeds { tx.user_id == home_id and result.reader.owner == home_id }

  caller = admit(db, tx.user_id, home_id)
  if not caller.is_parent() {
    fail calls.forbidden("Only {db.name_of(home_id)} can change that.")
  }

  caller
}

// This is the only way into a home's private rows. A stranger gets the same answer whether or not
// the home exists.
pub fn admit(db: State, user_id: Str, home_id: Str) -> Viewer {
  claim succeeds == db.admits(user_id, home_id)
  claim if succeeds { result.reader.owner == home_id and result.id == user_id }

  if not db.setups.has(home_id) or not db.belongs(user_id, home_id) {
    fail calls.not_found("There's no such home, or you aren't one of its helpers.")
  }

  Viewer { reader: private_rows.read_as(home_id), id: user_id }
}

pub fn Viewer.home_id(self) -> Str { @reader.owner }

pub fn Viewer.is_parent(self) -> Bool { @id == @reader.owner }

pub fn Viewer.household(self, db: State) -> Household { db.household(@reader) }

pub fn Viewer.save_setup(self, edit db: State, setup: Setup) {
  claim identical(db.saved_home(@reader.owner), Household {
    ..(old db).saved_home(@reader.owner),
    setup,
  })

  claim every id: Text {
    id == @reader.owner or identical(db.saved_home(id), (old db).saved_home(id))
  }

  db.setups.put(@home_id(), Private(@home_id(), setup))
}

pub fn Viewer.save_locations(self, edit db: State, locations: Locations) {
  claim identical(db.saved_home(@reader.owner), Household {
    ..(old db).saved_home(@reader.owner),
    locations,
  })

  claim every id: Text {
    id == @reader.owner or identical(db.saved_home(id), (old db).saved_home(id))
  }

  db.locations.put(@home_id(), Private(@home_id(), locations))
}

pub fn Viewer.next_visit(self, db: State) -> Moment? { @open(try db.next_visits.get(@home_id())) }

pub fn Viewer.save_next_visit(self, edit db: State, visit: Moment?) {
  match visit {
    some(at) => db.next_visits.put(@home_id(), Private(@home_id(), at))
    none => db.next_visits.remove(@home_id())
  }
}

// Saves moves that have been made in `home`, and notes them in the history.
pub fn Viewer.save_moves(self, edit db: State, edit tx: Tx, home: Household, made: [Move]) {
  @save_locations(edit db, home.locations)
  @note(edit db, edit tx, :moved(made.map(move => move.named(home))))
}

pub fn Viewer.note(self, edit db: State, edit tx: Tx, event: Event) {
  claim every id: Text { identical(db.saved_home(id), (old db).saved_home(id)) }
  claim every key: (Text, Text, Text) {
    if state.added_event(old db, db, key) is some(added) {
      key.0 == @reader.owner and key.2 == @id and identical(added, event)
    }
  }

  claim every id: Text {
    db.history.count_in(:under(id)) >= min((old db).history.count_in(:under(id)), kept_entries)
  }

  home_id = Text(@home_id())
  db.history.insert((home_id, tx.new_id(), @id), Private(home_id, Entry { at: tx.now, event }))
  if db.history.count_under(home_id) > kept_entries {
    if db.history.all().under(home_id).limit(1).keys().first() is some(oldest) {
      db.history.remove(oldest)
    }
  }
}

pub fn Viewer.open<T: Copy + Owned>(self, row: Private<T>) -> T { state.opened(row, @reader) }

// Helpers see each other's names, but only the parent sees their addresses.
pub fn Viewer.helpers_address(self, db: State, helper_id: Str) -> Text? {
  if @is_parent() and db.belongs(helper_id, @home_id()) { db.address_of(helper_id) } else { none }
}

pub fn Viewer.invited_addresses(self, db: State) -> List<Text> {
  if not @is_parent() { return [] }
  db.invitations.all().under(Text(@home_id())).keys().map(((_, address)) => address)
}

// The homes that someone belongs to, starting with their own.
pub fn homes_of(db: State, user: User) -> List<Viewer> {
  claim if succeeds {
    every found in result { db.admits(user.id, found.home_id()) }
  }

  var ids = db.helpers.all_with_key(it => it.member, user.id).keys().map(((home_id, _)) => home_id)
  if db.setups.has(user.id) { ids.insert(0, user.id) }
  ids.map(home_id => viewer(db, user, home_id))
}

// The ids of the homes that have invited someone's address.
pub fn invitations_to(db: State, user: User) -> List<Text> {
  claim every home_id in result {
    db.invitations.row((home_id, db.address_of(user.id))) is not none
  }

  invitations = db.invitations.all_with_key(it => it.member, db.address_of(user.id))
  invitations.keys().map(((home_id, _)) => home_id)
}
