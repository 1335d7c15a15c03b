// What she needs before the next visit, and whether she can reach it all.
import ./household { Household, Setup, ThingId }

// The claims here and in other modules use these two definitions, which the code doesn't share.
pub spec fn needs(setup: Setup, thing_id: Text) -> Bool {
  setup.things.get(thing_id)?.is_essential == true
    or (any _, routine in setup.routines { routine.is_coming and routine.thing_ids.has(thing_id) })
}

pub spec fn can_reach(home: Household, thing_id: Text) -> Bool {
  home.locations.get(thing_id) is some(place_id)
    and home.setup.places.get(place_id) is some(place)
    and place.is_reachable
}

pub fn needed(setup: Setup) -> Set<ThingId> {
  claim every id: Text { result.has(id) == needs(setup, id) }

  var ids = Set<ThingId>()
  for thing_id, thing in setup.things {
    invariant every id: Text {
      ids.has(id) == (setup.things.get(id)?.is_essential == true and not _rest.has(id))
    }

    if thing.is_essential { ids.add(thing_id) }
  }

  for _, routine in setup.routines {
    invariant every id: Text {
      ids.has(id)
        == (setup.things.get(id)?.is_essential == true
          or (any key, seen in setup.routines {
            not _rest.has(key) and seen.is_coming and seen.thing_ids.has(id)
          }))
    }

    if routine.is_coming { add_all(edit ids, routine.thing_ids) }
  }

  ids
}

fn add_all(edit ids: Set<ThingId>, more: [ThingId]) {
  claim every id: Text { ids.has(id) == ((old ids).has(id) or more.has(id)) }

  for id in more { ids.add(id) }
}

pub fn is_within_reach(home: Household, thing_id: Text) -> Bool {
  claim result == can_reach(home, thing_id)

  home.place_of(thing_id)?.is_reachable else false
}

// The things that she needs and can't reach.
pub fn missing(home: Household) -> List<ThingId> {
  claim every id: Text {
    result.has(id) == (needs(home.setup, id) and not can_reach(home, id))
  }

  claim result.all_distinct(id => id)

  var ids = List<ThingId>()
  for id in needed(home.setup) {
    if not is_within_reach(home, id) { ids.push(id) }
  }

  ids
}

pub type Readiness = ready | not_ready | nothing_ticked

pub fn of(home: Household) -> Readiness {
  claim (result is :not_ready)
    == (any id: Text { needs(home.setup, id) and not can_reach(home, id) })
  claim if result is not :not_ready {
    (result is :ready) == (any _, routine in home.setup.routines { routine.is_coming })
  }

  // She's never told that it's ready, and then finds part of a ticked routine out of her reach.
  claim every _, routine in home.setup.routines {
    if result is :ready and routine.is_coming {
      every id in routine.thing_ids { can_reach(home, id) }
    }
  }

  if not missing(home).is_empty() { return :not_ready }
  if home.setup.routines.any((_, routine) => routine.is_coming) { :ready } else { :nothing_ticked }
}
