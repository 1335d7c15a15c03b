// The things in a home. The parent lists them, and anyone there records where they are.
import calls { Edit, Seen }
import unicode
import server/backend { Tx, User }
import ./access
import ./household { Household, PlaceId, Setup, ThingId }
import ./moves { Move }
import ./readiness
import ./soundness { holds_together, load }
import ./state { State }

const max_things = 200

// Every field is the parent's to set, so her form edits the saved record itself.
pub type Thing = household.Thing

pub data ListedThing {
  key id: ThingId,
  details: Thing,
  whereabouts: Text,
  is_within_reach: Bool,
  is_needed: Bool,
}

export query list(user: User, db: State, home_id: Text) -> List<ListedThing> {
  home = access.viewer(db, user, home_id).household(db)
  needed = readiness.needed(home.setup)
  home.setup.things.map((id, details) => ListedThing {
    id,
    details,
    whereabouts: home.whereabouts(id),
    is_within_reach: readiness.is_within_reach(home, id),
    is_needed: needed.has(id),
  })
}

export mutation add(
  edit db: State,
  edit tx: Tx,
  home_id: Text,
  details: Thing,
  place_id: PlaceId?,
) -> ThingId {
  parent = access.parent(db, tx, home_id)
  var home = parent.household(db)
  id = create(edit home, edit tx, details)
  moves.record(edit home, [Move { thing_id: id, from: none, to: place_id }])
  parent.save_setup(edit db, home.setup)
  parent.save_locations(edit db, home.locations)
  id
}

export mutation update(
  edit db: State,
  edit tx: Tx,
  home_id: Text,
  id: ThingId,
  change: Edit<Thing>,
) -> Thing {
  parent = access.parent(db, tx, home_id)
  var home = parent.household(db)
  thing = change.over(find(home.setup, id))
  put(edit home, id, thing)
  parent.save_setup(edit db, home.setup)
  thing
}

export mutation remove(edit db: State, edit tx: Tx, home_id: Text, id: ThingId, seen: Seen<Thing>) {
  parent = access.parent(db, tx, home_id)
  var home = parent.household(db)
  seen.check_unchanged(find(home.setup, id))
  forget(edit home, id)
  parent.save_setup(edit db, home.setup)
  parent.save_locations(edit db, home.locations)
}

fn forget(edit home: Household, id: ThingId) {
  claim if succeeds and holds_together(old home) { holds_together(home) }

  if home.setup.routines.values().first_where(it => it.thing_ids.has(id)) is some(routine) {
    fail calls.invalid("“{routine.name}” uses this. Take it out of that routine first.")
  }

  home.setup.things.retain((other, _) => other != id)
  home.locations.retain((other, _) => other != id)
  prove every place_id: Text {
    load(home.setup.things, home.locations, place_id)
      <= load(old home.setup.things, old home.locations, place_id)
  } by {
    soundness.forgetting_adds_no_load(old home, home, id, place_id)
  }
}

// A move says where the thing was too, so one that arrives late can't replace a newer one.
export mutation record_move(edit db: State, edit tx: Tx, home_id: Text, move: Move) {
  spec was = (old db).saved_home(home_id)
  claim if (old db).admits(old tx.user_id, home_id)
      and moves.is_current(was, move)
      and moves.would_fit(was, [move]) {
    succeeds
  }

  claim if succeeds { moves.are_recorded(was, db.saved_home(home_id), [move]) }

  writer = access.writer(db, tx, home_id)
  var home = writer.household(db)
  moves.record(edit home, [move])
  writer.save_moves(edit db, edit tx, home, [move])
}

pub fn create(edit home: Household, edit tx: Tx, thing: Thing) -> ThingId {
  claim if succeeds and holds_together(old home) { holds_together(home) }
  claim identical(home.locations, old home.locations)
  claim identical(home.setup.places, old home.setup.places)
  claim if succeeds { home.setup.things.has(result) }
  claim every id, _ in old home.setup.things { home.setup.things.has(id) }

  if home.setup.things.size >= max_things {
    fail calls.invalid("A home can have up to {max_things} things.")
  }

  id = tx.new_id()
  put(edit home, id, thing)
  id
}

pub fn named(setup: Setup, name: Str) -> ThingId? {
  claim if result is some(id) { setup.things.has(id) }

  key = unicode.name_key(name)
  for id, thing in setup.things {
    if unicode.name_key(thing.name) == key { return id }
  }

  none
}

fn find(setup: Setup, id: Str) -> Thing {
  setup.things.get(id) else fail calls.not_found("That thing has been removed from this home.")
}

fn put(edit home: Household, id: ThingId, thing: Thing) {
  claim if succeeds and holds_together(old home) { holds_together(home) }
  claim identical(home.locations, old home.locations)

  if named(home.setup, thing.name) is some(other) and other != id {
    fail calls.invalid(
      "Something else has this name, so a helper couldn't tell them apart.",
      field: "name",
    )
  }

  home.setup.things[id] = thing
  if home.locations.get(id) is some(place_id) and home.spaces_free(place_id) < 0 {
    fail calls.invalid(
      "At this size it wouldn't fit where it is. Move something first.",
      field: "bulk",
    )
  }
}
