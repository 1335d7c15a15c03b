// The words in which `plan` makes its claims. The code shares none of these definitions.
part of planner

spec fn is_helpful(home: Household, step: Step) -> Bool {
  needs(home.setup, step.bring.thing_id)
    and not can_reach(home, step.bring.thing_id)
    and step.bring.to is some(place_id)
    and home.setup.places.get(place_id)?.is_reachable == true
}

spec fn clears_nothing_needed(home: Household, step: Step) -> Bool {
  every move in step.clear { not needs(home.setup, move.thing_id) }
}

spec fn is_storage(setup: Setup, place_id: Text) -> Bool {
  setup.places.get(place_id)?.is_reachable == false
}

// What's cleared comes out of the place that it makes room in, and goes out of her reach.
spec fn clears_the_way(home: Household, bring: Move, clear: [Move]) -> Bool {
  every move in clear {
    move.from == bring.to and move.to is some(place_id) and is_storage(home.setup, place_id)
  }
}

spec fn Plan.times_listed(self, id: Text) -> Int {
  @lost.count_of(id) + @no_room.count_of(id) + @steps.count(step => step.bring.thing_id == id)
}

spec fn Plan.knows_whats_lost(self, home: Household) -> Bool {
  (every id in @lost { not home.locations.has(id) })
    and (every id in @no_room { home.locations.has(id) })
}

spec fn touches(steps: [Step], id: Text) -> Bool {
  any step in steps {
    any move in moves_of(step) { move.thing_id == id }
  }
}

// The spaces that would be left in a place after these steps.
spec fn room_after(home: Household, steps: [Step], place_id: Text) -> Int {
  (home.setup.places.get(place_id)?.capacity else 0)
    - load(home.setup.things, home.locations, place_id)
    - steps.sum(step => gain(home.setup, moves_of(step), place_id))
}

// Whether a step takes its things from where they'd be after the earlier ones, and then fits.
spec fn can_follow(home: Household, earlier: [Step], step: Step) -> Bool {
  opaque

  are_current(home, moves_of(step))
    and (every move in moves_of(step) { not touches(earlier, move.thing_id) })
    and (every place_id: Text {
      room_after(home, earlier, place_id) >= gain(home.setup, moves_of(step), place_id)
    })
}

spec fn can_be_followed(home: Household, steps: [Step]) -> Bool {
  every at, step in steps { can_follow(home, steps[..at], step) }
}
