// The places in a home: which of them she can reach, and how much each holds.
import calls { Edit, Seen }
import unicode
import server/backend { Tx, User }
import ../share/entries { Bulk, Mark }
import ./access
import ./household { Household, PlaceId, Setup, Thing, ThingId }
import ./readiness
import ./soundness { holds_together }
import ./state { State }

const max_places = 50

// Every field is the parent's to set, so her form edits the saved record itself.
pub type Place = household.Place

pub data Kept { key id: ThingId, name: Text, bulk: Bulk, mark: Mark, is_needed: Bool }
pub data ListedPlace { key id: PlaceId, details: Place, spaces_used: Int, things: List<Kept> }

export query list(user: User, db: State, home_id: Text) -> List<ListedPlace> {
  home = access.viewer(db, user, home_id).household(db)
  needed = readiness.needed(home.setup)
  home.setup.places.map((id, details) => ListedPlace {
    id,
    details,
    spaces_used: home.spaces_used(id),
    things: home.things_in(id).filter_map(thing_id => {
      thing = try home.setup.things.get(thing_id)
      Thing { name, bulk, mark, .. } = thing
      Kept { id: thing_id, name, bulk, mark, is_needed: needed.has(thing_id) }
    }),
  })
}

export mutation add(edit db: State, edit tx: Tx, home_id: Text, details: Place) -> PlaceId {
  parent = access.parent(db, tx, home_id)
  var home = parent.household(db)
  if home.setup.places.size >= max_places {
    fail calls.invalid("A home can have up to {max_places} places.")
  }

  id = tx.new_id()
  _ = put(edit home, id, details)
  parent.save_setup(edit db, home.setup)
  id
}

// `keep_cold` has the things that she has agreed to mark, as she makes their place cold.
export mutation update(
  edit db: State,
  edit tx: Tx,
  home_id: Text,
  id: PlaceId,
  change: Edit<Place>,
  keep_cold: List<ThingId> = [],
) -> Place {
  parent = access.parent(db, tx, home_id)
  var home = parent.household(db)
  previous = find(home.setup, id)
  saved = put(edit home, id, change.over(previous))
  if saved.kind is :cold { mark_cold(edit home, id, keep_cold) }
  parent.save_setup(edit db, home.setup)
  if saved.is_reachable != previous.is_reachable {
    parent.note(edit db, edit tx, :marked(home.place_name(id), saved.is_reachable))
  }

  saved
}

export mutation remove(edit db: State, edit tx: Tx, home_id: Text, id: PlaceId, seen: Seen<Place>) {
  parent = access.parent(db, tx, home_id)
  var home = parent.household(db)
  seen.check_unchanged(find(home.setup, id))
  forget(edit home, id)
  parent.save_setup(edit db, home.setup)
}

// A thing that has been moved or marked since she was asked is left as it is.
fn mark_cold(edit home: Household, place_id: PlaceId, thing_ids: [ThingId]) {
  claim if holds_together(old home) { holds_together(home) }
  claim identical(home.locations, old home.locations)

  for id, edit thing in home.setup.things {
    if thing.mark is :unmarked and home.locations.get(id) == place_id and thing_ids.has(id) {
      thing.mark = :cold
    }
  }
}

fn forget(edit home: Household, id: PlaceId) {
  claim if succeeds and holds_together(old home) { holds_together(home) }
  claim identical(home.locations, old home.locations)

  if not home.things_in(id).is_empty() {
    fail calls.invalid("There are still things in that place. Record where they've gone first.")
  }

  for _, edit routine in home.setup.routines {
    if routine.spot == id { routine.spot = none }
  }

  home.setup.places.retain((other, _) => other != id)
}

fn find(setup: Setup, id: Str) -> Place {
  setup.places.get(id) else fail calls.not_found("That place has been removed from this home.")
}

// Returns the place as it's saved. It takes the spelling that its room already has, so that
// "kitchen" and "Kitchen" are one room.
fn put(edit home: Household, id: PlaceId, typed: Place) -> Place {
  claim if succeeds and holds_together(old home) { holds_together(home) }
  claim identical(home.locations, old home.locations)

  var place = copy typed
  for other_id, other in home.setup.places {
    if other_id == id or unicode.name_key(other.room) != unicode.name_key(typed.room) { continue }
    place.room = other.room
    if unicode.name_key(other.name) == unicode.name_key(typed.name) {
      fail calls.invalid("That room already has a place with this name.", field: "name")
    }
  }

  used = home.spaces_used(id)
  if place.capacity < used {
    fail calls.invalid(
      "What's there now takes {used} spaces. Move something out first.",
      field: "capacity",
    )
  }

  home.setup.places[id] = place
  place
}
