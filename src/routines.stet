// Her routines, what each needs, and which are coming before the next visit.
import calls { Edit, Seen }
import unicode
import server/backend { Tx, User }
import ../share/entries { Mark, Name }
import ../share/suggestions
import ./access
import ./household { Household, PlaceId, Routine, RoutineId, Setup, ThingId, ThingIds }
import ./marks
import ./readiness
import ./soundness { holds_together }
import ./state { State }
import ./things { Thing }

const max_routines = 30

// Things go by name here, so that she can list a new one without leaving the form.
pub data Details { name: Name, things: List<Text>, spot: PlaceId? = none }

pub data Need { key id: ThingId, name: Text, whereabouts: Text, is_within_reach: Bool, mark: Mark }

pub data ListedRoutine {
  key id: RoutineId,
  details: Details,
  is_coming: Bool,
  spot: Text?,
  needs: List<Need>,
}

export query list(user: User, db: State, home_id: Text) -> List<ListedRoutine> {
  listed(access.viewer(db, user, home_id).household(db))
}

pub fn listed(home: Household) -> List<ListedRoutine> {
  home.setup.routines.map((id, routine) => ListedRoutine {
    id,
    details: details_of(home, routine),
    is_coming: routine.is_coming,
    spot: routine.spot.map(place_id => home.place_name(place_id)),
    needs: routine.thing_ids.map(thing_id => need(home, thing_id)),
  })
}

export mutation add(edit db: State, edit tx: Tx, home_id: Text, details: Details) -> RoutineId {
  parent = access.parent(db, tx, home_id)
  var home = parent.household(db)
  if home.setup.routines.size >= max_routines {
    fail calls.invalid("A home can have up to {max_routines} routines.")
  }

  id = tx.new_id()
  put(edit home, edit tx, id, details)
  parent.save_setup(edit db, home.setup)
  id
}

export mutation update(
  edit db: State,
  edit tx: Tx,
  home_id: Text,
  id: RoutineId,
  change: Edit<Details>,
) -> Details {
  parent = access.parent(db, tx, home_id)
  var home = parent.household(db)
  details = change.over(details_of(home, find(home.setup, id)))
  put(edit home, edit tx, id, details)
  parent.save_setup(edit db, home.setup)
  details_of(home, find(home.setup, id))
}

export mutation remove(
  edit db: State,
  edit tx: Tx,
  home_id: Text,
  id: RoutineId,
  seen: Seen<Details>,
) {
  parent = access.parent(db, tx, home_id)
  var home = parent.household(db)
  seen.check_unchanged(details_of(home, find(home.setup, id)))
  home.setup.routines.retain((other, _) => other != id)
  parent.save_setup(edit db, home.setup)
}

// The routine's id comes first, since that's how the page finds a tick that's still being saved.
export mutation set_coming(
  edit db: State,
  edit tx: Tx,
  id: RoutineId,
  home_id: Text,
  is_coming: Bool,
) {
  spec was = (old db).saved_home(home_id).setup.routines
  claim if succeeds {
    db.saved_home(home_id).setup.routines.get(id)?.is_coming == is_coming
  }

  claim every other: Text {
    other == id or identical(db.saved_home(home_id).setup.routines.get(other), was.get(other))
  }

  parent = access.parent(db, tx, home_id)
  var home = parent.household(db)
  routine = find(home.setup, id)
  if routine.is_coming == is_coming { return }
  home.setup.routines[id] = Routine { ..routine, is_coming }
  parent.save_setup(edit db, home.setup)
  parent.note(edit db, edit tx, :ticked(routine.name, is_coming))
}

pub fn need(home: Household, id: ThingId) -> Need {
  Need {
    id,
    name: home.thing_name(id),
    whereabouts: home.whereabouts(id),
    is_within_reach: readiness.is_within_reach(home, id),
    mark: marks.mark_of(home.setup, id),
  }
}

fn details_of(home: Household, routine: Routine) -> Details {
  Details {
    name: routine.name,
    things: routine.thing_ids.map(id => home.thing_name(id)),
    spot: routine.spot,
  }
}

fn find(setup: Setup, id: Str) -> Routine {
  claim if succeeds {
    setup.routines.get(id) is some(routine) and identical(result, routine)
  }

  setup.routines.get(id) else fail calls.not_found("That routine has been removed from this home.")
}

// An edit leaves the routine's tick as it is.
fn put(edit home: Household, edit tx: Tx, id: RoutineId, details: Details) {
  claim if succeeds and holds_together(old home) { holds_together(home) }
  claim identical(home.locations, old home.locations)

  Details { name, spot, .. } = details
  key = unicode.name_key(name)
  if home.setup.routines.any(
    (other_id, other) => other_id != id and unicode.name_key(other.name) == key
  ) {
    fail calls.invalid("You already have a routine with this name.", field: "name")
  }

  if spot is some(place_id) and not home.setup.places.has(place_id) {
    fail calls.invalid("That place has been removed from this home.", field: "spot")
  }

  thing_ids = find_or_create(edit home, edit tx, details.things)
  is_coming = home.setup.routines.get(id)?.is_coming else false
  home.setup.routines[id] = Routine { name, thing_ids, spot, is_coming }
}

// A new thing has no place yet, so it's out of reach until someone records where it is.
fn find_or_create(edit home: Household, edit tx: Tx, names: [Text]) -> ThingIds {
  claim if succeeds and holds_together(old home) { holds_together(home) }
  claim identical(home.locations, old home.locations)
  claim identical(home.setup.places, old home.setup.places)
  claim if succeeds {
    every id in result { home.setup.things.has(id) }
  }

  if names.size > 40 { fail wrong_count() }
  var ids = List<ThingId>()
  for typed in names {
    name = Name.of(unicode.trim(typed))
      else fail calls.invalid("Give each thing a name of up to 60 characters.", field: "things")
    id = things.named(home.setup, name)
      else things.create(edit home, edit tx, Thing { name, bulk: suggestions.bulk_of(name) })
    if not ids.has(id) { ids.push(id) }
  }

  ThingIds.of(ids) else fail wrong_count()
}

fn wrong_count() -> calls.CallError { calls.invalid("List from 1 to 40 things.", field: "things") }
