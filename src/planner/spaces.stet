// Finds places, and counts the spaces that moves leave free in them.
part of planner

fn places(setup: Setup, is_reachable: Bool) -> List<PlaceId> {
  claim every id: Text {
    result.has(id) == (setup.places.get(id)?.is_reachable == is_reachable)
  }

  setup.places.keys().filter(id => setup.places.get(id)?.is_reachable == is_reachable)
}

fn places_for(setup: Setup, thing_id: ThingId, is_reachable: Bool) -> List<PlaceId> {
  claim every id: Text {
    result.has(id)
      == (setup.places.get(id)?.is_reachable == is_reachable and suits(setup, thing_id, id))
  }

  places(setup, is_reachable).filter(id => is_suitable(setup, thing_id, id))
}

// 0 is the same place, 1 is the same room, and 2 is another room.
fn distance(setup: Setup, from: Str, to: Str) -> Int {
  if from == to { return 0 }
  if setup.places.get(from)?.room == setup.places.get(to)?.room { 1 } else { 2 }
}

// How many spaces each place would have left after the moves so far.
type FreeSpaces = Map<PlaceId, Int>

fn free_spaces(home: Household) -> FreeSpaces {
  claim if holds_together(home) {
    every place_id: Text { room(result, place_id) == room_after(home, [], place_id) }
  }

  free = Map.of(home.setup.places.keys(), id => (copy id, home.spaces_free(id)))
  prove every place_id: Text { free.has(place_id) == home.setup.places.has(place_id) }
  prove every place_id, spaces in free { spaces == room_after(home, [], place_id) }
  prove every place_id: Text {
    if holds_together(home) and not home.setup.places.has(place_id) {
      load(home.setup.things, home.locations, place_id) == 0
    }
  }

  free
}

fn free_after(home: Household, take free: FreeSpaces, step: Step) -> FreeSpaces {
  account_for_all(edit free, home, step.moves())
  free
}

fn account_for_all(edit free: FreeSpaces, home: Household, made: [Move]) {
  claim every place_id: Text {
    room(free, place_id) == room(old free, place_id) - gain(home.setup, made, place_id)
  }

  for move in made { account_for(edit free, home, move) }
}

fn account_for(edit free: FreeSpaces, home: Household, move: Move) {
  claim every place_id: Text {
    room(free, place_id) == room(old free, place_id) - gain_by(home.setup, move, place_id)
  }

  spaces = home.spaces_of(move.thing_id)
  if move.from is some(place_id) { free.get_or_insert(place_id, 0) += spaces }
  if move.to is some(place_id) { free.get_or_insert(place_id, 0) -= spaces }
}

// The spaces in each place that are free now, and after each of these steps.
fn always_free(home: Household, steps: [Step]) -> FreeSpaces {
  claim every place_id, _ in home.setup.places {
    if holds_together(home) { room(result, place_id) == least_room(home, steps, place_id) }
  }

  var free = free_spaces(home)
  var least = copy free
  for done, step in steps {
    invariant every place_id, _ in home.setup.places {
      if holds_together(home) {
        least.has(place_id)
          and room(free, place_id) == room_after(home, steps[..done], place_id)
          and room(least, place_id) == least_room(home, steps[..done], place_id)
      }
    }

    account_for_all(edit free, home, step.moves())
    lower_to(edit least, free)
  }

  least
}

fn lower_to(edit least: FreeSpaces, free: FreeSpaces) {
  claim every place_id, was in old least { least.get(place_id) == min(was, room(free, place_id)) }

  for place_id, edit lowest in least { lowest = min(lowest, free.get(place_id) else 0) }
}
