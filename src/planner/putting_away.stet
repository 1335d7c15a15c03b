// Finds a place for each thing that has a warning. The steps come first, so this only gives out the
// room that they leave.
part of planner

// A move for each warning that can have one.
pub fn places_to_put_away(home: Household, found: Plan) -> List<Move> {
  moved = Set.of(found.steps.flat_map(step => step.moves()).map(move => move.thing_id))
  as_shown = marks.warnings(home).map(it => it.thing_id).filter(id => not moved.has(id))
  put_away_in_order(home, found, as_shown)
}

fn put_away_in_order(home: Household, found: Plan, ids: [ThingId]) -> List<Move> {
  if ids.is_empty() { return [] }
  needed = readiness.needed(home.setup)
  best_first = by_preference(home.setup)
  var unclaimed = always_free(home, found.steps), made = List<Move>()
  for id in ids {
    (from, size) = (home.locations.get(id), home.spaces_of(id))
    stays_in_reach = needed.has(id) and readiness.is_within_reach(home, id)
    choices = best_first
      .filter(place_id => {
        (unclaimed.get(place_id) else 0) >= size
          and is_suitable(home.setup, id, place_id)
          and (not stays_in_reach or home.setup.places.get(place_id)?.is_reachable == true)
      })
      .sorted_by(place_id => distance(home.setup, from else "", place_id))
    to = choices.first() else continue

    // The room that it leaves isn't counted, since this warning may be done last.
    unclaimed.get_or_insert(to, 0) -= size
    made.push(Move { thing_id: id, from, to })
  }

  made
}

// The places that hold the most are first, and then they go by their names and their rooms'.
fn by_preference(setup: Setup) -> List<PlaceId> {
  setup.places.keys().sorted_by(id => {
    place = setup.places.get(id) else panic("that's one of its keys")
    (-place.capacity, text_order.sort_key(place.name), text_order.sort_key(place.room))
  })
}

// The spaces in each place that are free now, and after each of these steps.
fn always_free(home: Household, steps: [Step]) -> FreeSpaces {
  var free = free_spaces(home)
  var least = copy free
  for step in steps {
    account_for_all(edit free, home, step.moves())
    keep_least(edit least, free)
  }

  least
}

fn keep_least(edit least: FreeSpaces, free: FreeSpaces) {
  for place_id, spaces in free {
    edit lowest = least.get_or_insert(place_id, spaces)
    lowest = min(lowest, spaces)
  }
}
