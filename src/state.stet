// What the server saves, and the rules that every change has to follow.
import server/members
import server/private_rows { Private, Reader }
import server/saved_state
import server/store
import ../share/entries { Name }
import ./events { Entry, Event, kept_entries }
import ./household { Household, Locations, Setup }
import ./soundness { holds_together }

pub data Person { name: Name, address: Text }

// Finds rows by the second part of their key, which is an account or an address.
pub data ByMember { member: store.Index<Text> }

pub ByMember is store.Indexes<(Text, Text), Moment> {
  fn add_keys(edit self, key: (Text, Text), _since: Moment) { @member.add(key.1) }
}

pub type Roster = store.Table<(Text, Text), Moment, store.InMemory, ByMember>

// A home's id is its parent's account id, and is the owner of each of its private rows.
pub type State {
  people: store.Table<Text, Person> = store.Table(),                     // by account
  pub helpers: Roster = store.Table(),                                   // by home and account
  pub invitations: Roster = store.Table(),                               // by home and address
  pub setups: store.Table<Text, Private<Setup>> = store.Table(),         // by home
  pub locations: store.Table<Text, Private<Locations>> = store.Table(),  // by home
  pub next_visits: store.Table<Text, Private<Moment>> = store.Table(),   // by home

  // By home, entry and author.
  pub history: store.Table<(Text, Text, Text), Private<Entry>> = store.Table(),
}

// This is the only way to a name or an address, and main.stet lists who may use it.
pub fn State.person(self, user_id: Str) -> Person? { @people.get(user_id) }

pub fn State.add_person(edit self, user_id: Str, person: Person) { @people.insert(user_id, person) }

// Only the proofs in privacy.stet call this, since `rules` refuses to save such a change.
pub fn State.replace_person(edit self, user_id: Str, person: Person) {
  @people.put(user_id, person)
}

pub fn State.name_of(self, user_id: Str) -> Text { @person(user_id)?.name else "" }

pub fn State.address_of(self, user_id: Str) -> Text { @person(user_id)?.address else "" }

pub fn State.belongs(self, user_id: Str, home_id: Str) -> Bool {
  user_id == home_id or @helpers.has((home_id, user_id))
}

// For claims: whether a home exists, and this is its parent or one of its helpers.
pub spec fn State.admits(self, user_id: Text, home_id: Text) -> Bool {
  @setups.row(home_id) is not none
    and (user_id == home_id or @helpers.row((home_id, user_id)) is not none)
}

// The setup and the locations are saved apart, since helpers may change only the second.
pub fn State.household(self, reader: Reader) -> Household {
  claim identical(result, @saved_home(reader.owner))

  Household {
    setup: @setups.get(reader.owner).map(row => opened(row, reader)) else Setup {},
    locations: @locations.get(reader.owner).map(row => opened(row, reader)) else Map(),
  }
}

// The home that's saved under an id, for claims. It's empty if there's none.
pub spec fn State.saved_home(self, home_id: Text) -> Household {
  Household {
    setup: if @setups.row(home_id) is some(row) {
      row.read(private_rows.read_as(row.owner)) else Setup {}
    } else {
      Setup {}
    },
    locations: if @locations.row(home_id) is some(row) {
      row.read(private_rows.read_as(row.owner)) else Map()
    } else {
      Map()
    },
  }
}

// For claims: the event that a change has added to the history under this key, if it has.
pub spec fn added_event(before: State, after: State, key: (Text, Text, Text)) -> Event? {
  if before.history.row(key) is not none { return none }
  row = try after.history.row(key)
  row.read(private_rows.read_as(row.owner))?.event
}

pub spec fn State.is_valid(self) -> Bool {
  every home_id: Text { holds_together(@saved_home(home_id)) }
}

pub proof fn new_state_is_valid() { claim State {}.is_valid() }

fn State.has_only_sound_homes(self) -> Bool {
  claim result == @is_valid()

  @are_sound(@setups.all().keys()) and @are_sound(@locations.all().keys())
}

fn State.are_sound(self, home_ids: [Text]) -> Bool {
  claim result == every id in home_ids { holds_together(@saved_home(id)) }

  for id in home_ids {
    if not @household(private_rows.read_as(id)).is_sound() { return false }
  }

  true
}

pub fn opened<T: Copy + Owned>(row: Private<T>, reader: Reader) -> T {
  copy (row.read(reader) else panic("a row is saved under its owner's key"))
}

pub State is store.Tables

pub const database = saved_state.Database<State>.new()

// People sign in with an email address that they've shown is theirs. Their session is in a cookie.
pub const store_options: saved_state.Options = saved_state.Options {
  members: members.Options { token_transport: :cookie, names: :confirmed_emails },
}

pub State is saved_state.Stored {
  keeps_members = true
  keeps_jobs = true

  // The store keeps each reply in case its call is repeated. Whoever loses a home, by any change,
  // mustn't be able to read it that way.
  fn add_to_change(before: State, edit after: State, edit tx: saved_state.Tx) {
    var leavers = List<Text>()
    _ = after.helpers.all_changes(before.helpers, ((_, helper_id), _, now) => {
      if now is none { leavers.push(helper_id) }
      true
    })

    _ = after.setups.all_changes(before.setups, (parent_id, _, now) => {
      if now is none { leavers.push(parent_id) }
      true
    })

    for id in leavers { tx.withhold_stored_responses(id) }
  }

  // This runs after every change, and nothing is saved if a rule is broken. `stet prove` shows that
  // no mutation can break any of them.
  fn rules(before: State, after: State, edit tx: saved_state.Tx) {
    State { people, helpers, invitations, setups, locations, next_visits, history } = after
    user_id = copy tx.user_id

    // An address that could be changed could be used to accept someone else's invitation.
    only_joining = people.all_changes(before.people, (id, was, _) => id == user_id and was is none)
    kept_joining =
      tx.keeps_rule("a name and an address are only set by their owner, on joining", only_joining)
    proved require kept_joining

    address = before.address_of(user_id)
    parent_invites = invitations.all_changes(before.invitations, ((home_id, invited), _, now) => {
      home_id == user_id or (now is none and invited == address)
    })

    kept_invitations = tx.keeps_rule("only the parent invites people", parent_invites)
    proved require kept_invitations

    by_consent = helpers.all_changes(before.helpers, ((home_id, helper_id), _, now) => {
      if now is none { return user_id == home_id or user_id == helper_id }
      helper_id == user_id
        and before.invitations.has((home_id, address))
        and not invitations.has((home_id, address))
    })

    kept_helpers = tx.keeps_rule(
      "a helper joins by using up an invitation, and isn't removed by another",
      by_consent,
    )
    proved require kept_helpers

    by_parent = setups.all_changes(before.setups, (home_id, _, _) => home_id == user_id)
    kept_by_parent = tx.keeps_rule("only the parent decides what's reachable or coming", by_parent)
    proved require kept_by_parent

    by_members =
      locations.all_changes(before.locations, (home_id, _, _) => before.belongs(user_id, home_id))
    kept_by_members =
      tx.keeps_rule("only those who belong to a home record where things are", by_members)
    proved require kept_by_members

    visits_by_members = next_visits.all_changes(
      before.next_visits,
      (home_id, _, _) => before.belongs(user_id, home_id),
    )
    kept_visits =
      tx.keeps_rule("only those who belong to a home set its next visit", visits_by_members)
    proved require kept_visits

    signed = history.all_changes(before.history, ((home_id, _, author_id), was, now) => {
      now is none or (was is none and author_id == user_id and before.belongs(user_id, home_id))
    })

    kept_signed =
      tx.keeps_rule("the history is written in one's own name, and never altered", signed)
    proved require kept_signed

    only_trimmed = history.all_changes(before.history, ((home_id, _, _), _, _) => {
      not setups.has(home_id)
        or history.count_under(home_id) >= min(before.history.count_under(home_id), kept_entries)
    })

    kept_trimmed = tx.keeps_rule(
      "the history only loses entries when it's full or the home is closed",
      only_trimmed,
    )
    proved require kept_trimmed

    emptied = setups.all_changes(before.setups, (home_id, _, now) => {
      now is not none or helpers.count_under(home_id) + invitations.count_under(home_id) == 0
    })

    stays_empty = invitations.all_changes(before.invitations, ((home_id, _), _, now) => {
      now is none or setups.has(home_id)
    })

    kept_emptied =
      tx.keeps_rule("a closed home keeps no helpers or invitations", emptied and stays_empty)
    proved require kept_emptied

    // These never run, and are only proved.
    if not tx.skips_proof {
      // Only a helper signs off, and with the true verdict on the home as it's saved.
      proved require every key: (Text, Text, Text) {
        if added_event(before, after, key) is some(:left(handover)) {
          key.2 != key.0 and handover.standing.is_true_of(after.saved_home(key.0))
        }
      }

      // No mutation ever trips the check in `invariants`. Each refuses first, in its own words.
      proved require if before.is_valid() { after.is_valid() }
    }
  }

  // This is checked at every save, and on the rows that a new release starts with. The proof can't
  // follow `all_changes` at a start, where `before` is empty, so the tables are walked then too.
  fn invariants(before: State, after: State, edit checks: saved_state.Checks) {
    is_sound = after.setups.all_changes(before.setups, (id, _, _) => after.are_sound([id]))
      and after.locations.all_changes(before.locations, (id, _, _) => after.are_sound([id]))
      and (before.setups.size() > 0 or after.has_only_sound_homes())
    checks.guard_rule("no place is overfull, and all that's mentioned exists", is_sound)
    proved require if before.is_valid() and is_sound and checks.have_passed() { after.is_valid() }
  }
}
