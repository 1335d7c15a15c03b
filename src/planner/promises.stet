// The words in which the planner makes its claims. The code shares none of these definitions.
part of planner

spec fn is_helpful(home: Household, step: Step) -> Bool {
  needs(home.setup, step.bring.thing_id)
    and not can_reach(home, step.bring.thing_id)
    and step.bring.to is some(place_id)
    and home.setup.places.get(place_id)?.is_reachable == true
    and suits(home.setup, step.bring.thing_id, place_id)
}

spec fn clears_nothing_needed(home: Household, step: Step) -> Bool {
  every move in step.clear { not needs(home.setup, move.thing_id) }
}

spec fn is_storage(setup: Setup, place_id: Text) -> Bool {
  setup.places.get(place_id)?.is_reachable == false
}

// What's cleared comes out of the place that it makes room in, and goes to storage that suits it.
spec fn clears_the_way(home: Household, bring: Move, clear: [Move]) -> Bool {
  every move in clear {
    move.from == bring.to
      and move.to is some(place_id)
      and is_storage(home.setup, place_id)
      and suits(home.setup, move.thing_id, place_id)
  }
}

spec fn Plan.times_listed(self, id: Text) -> Int {
  @lost.count_of(id) + @no_room.count_of(id) + @steps.count(step => step.bring.thing_id == id)
}

spec fn Plan.knows_whats_lost(self, home: Household) -> Bool {
  (every id in @lost { not home.locations.has(id) })
    and (every id in @no_room { home.locations.has(id) })
}

spec fn touches(steps: [Step], id: Text) -> Bool {
  any step in steps {
    any move in moves_of(step) { move.thing_id == id }
  }
}

// The spaces that would be left in a place after these steps.
spec fn room_after(home: Household, steps: [Step], place_id: Text) -> Int {
  (home.setup.places.get(place_id)?.capacity else 0)
    - load(home.setup.things, home.locations, place_id)
    - steps.sum(step => gain(home.setup, moves_of(step), place_id))
}

// Whether a step takes its things from where they'd be after the earlier ones, and then fits.
spec fn can_follow(home: Household, earlier: [Step], step: Step) -> Bool {
  opaque

  are_current(home, moves_of(step))
    and (every move in moves_of(step) { not touches(earlier, move.thing_id) })
    and (every place_id: Text {
      room_after(home, earlier, place_id) >= gain(home.setup, moves_of(step), place_id)
    })
}

spec fn can_be_followed(home: Household, steps: [Step]) -> Bool {
  every at, step in steps { can_follow(home, steps[..at], step) }
}

pub spec fn always_needs(setup: Setup, id: Text) -> Bool {
  setup.things.get(id)?.is_essential == true
}

// The spaces that the things she doesn't need take up in a place.
spec fn spare_load(home: Household, place_id: Text) -> Int {
  home.locations.entry_list().sum(it => {
    if it.value == place_id and not needs(home.setup, it.key) {
      size_of(home.setup.things, it.key)
    } else {
      0
    }
  })
}

// The spaces that those which suit a store take up, in all the places that she can reach.
spec fn spare_load_in_reach(home: Household, store_id: Text) -> Int {
  home.locations.entry_list().sum(it => {
    if can_reach(home, it.key)
        and not needs(home.setup, it.key)
        and suits(home.setup, it.key, store_id) {
      size_of(home.setup.things, it.key)
    } else {
      0
    }
  })
}

// Whether each spare within reach suits a store that could hold all such spares that suit it.
spec fn has_ample_storage(home: Household) -> Bool {
  opaque

  every id: Text {
    if can_reach(home, id) and not needs(home.setup, id) {
      any store_id: Text {
        is_storage(home.setup, store_id)
          and suits(home.setup, id, store_id)
          and room_after(home, [], store_id) >= spare_load_in_reach(home, store_id)
      }
    }
  }
}

// The spaces that the steps give out in a place, to essential things alone or to any.
spec fn brought(home: Household, steps: [Step], place_id: Text, only_essentials: Bool) -> Int {
  steps.sum(step => {
    id = step.bring.thing_id
    counts = step.bring.to == place_id and (always_needs(home.setup, id) or not only_essentials)
    if counts { size_of(home.setup.things, id) } else { 0 }
  })
}

// The spaces in a place that these holds or warnings' moves take up, without any that they free.
spec fn spaces_taken(home: Household, made: [Move], place_id: Text) -> Int {
  claim result >= 0

  made.sum(move => if move.to == place_id { size_of(home.setup.things, move.thing_id) } else { 0 })
}

// The holds that a thing whose place is known has to respect. An essential one respects none.
spec fn binding(home: Household, held: [Move], id: Text) -> [Move] {
  if always_needs(home.setup, id) { [] } else { held }
}

// Whether no suitable place that she can reach has room for a thing, beside what's brought or held
// there. Given ample storage, spares are no excuse. For an essential thing, only other essentials
// are.
spec fn is_crowded_out(home: Household, steps: [Step], held: [Move], id: Text) -> Bool {
  opaque

  every place_id, place in home.setup.places {
    if place.is_reachable and suits(home.setup, id, place_id) {
      clearable = if has_ample_storage(home) { spare_load(home, place_id) } else { 0 }
      room_after(home, [], place_id)
          + clearable
          - brought(home, steps, place_id, always_needs(home.setup, id))
          - spaces_taken(home, held, place_id)
        < size_of(home.setup.things, id)
    }
  }
}

// Whether a thing would fit in a suitable place that she can reach, after these steps and beside
// these holds.
spec fn has_free_room(home: Household, steps: [Step], held: [Move], id: Text) -> Bool {
  any place_id, place in home.setup.places {
    place.is_reachable
      and suits(home.setup, id, place_id)
      and room_after(home, steps, place_id) - spaces_taken(home, held, place_id)
        >= size_of(home.setup.things, id)
  }
}

// Whether an essential thing would have fitted at a point where an ordinary one is brought.
spec fn is_passed_over(home: Household, steps: [Step], id: Text) -> Bool {
  always_needs(home.setup, id)
    and (any at, step in steps {
      not always_needs(home.setup, step.bring.thing_id) and has_free_room(home, steps[..at], [], id)
    })
}

spec fn is_lost_essential(home: Household, id: Text) -> Bool {
  always_needs(home.setup, id) and not home.locations.has(id)
}

spec fn is_held(held: [Move], id: Text) -> Bool {
  any move in held { move.thing_id == id }
}

// Whether room is only held for lost things that she always needs, once each, and in places that
// suit them within her reach.
spec fn are_proper_holds(home: Household, held: [Move]) -> Bool {
  held.all_distinct(move => move.thing_id)
    and (every move in held {
      is_lost_essential(home, move.thing_id)
        and move.from is none
        and move.to is some(place_id)
        and home.setup.places.get(place_id)?.is_reachable == true
        and suits(home.setup, move.thing_id, place_id)
    })
}

// Whether the held room is still there after these steps, either free or under spares.
spec fn leaves_held_room(home: Household, steps: [Step], held: [Move]) -> Bool {
  opaque

  every place_id, place in home.setup.places {
    if place.is_reachable {
      spaces_taken(home, held, place_id) + brought(home, steps, place_id, false)
        <= room_after(home, [], place_id) + spare_load(home, place_id)
    }
  }
}

// Whether this is a workable way to place some essential things, and some of the held ones, that
// has no ordinary thing in it.
spec fn is_for_essentials(home: Household, rival: Plan, held: [Move]) -> Bool {
  can_be_followed(home, rival.steps)
    and (every step in rival.steps {
      is_helpful(home, step) and always_needs(home.setup, step.bring.thing_id)
    })
    and are_proper_holds(home, rival.held)
    and leaves_held_room(home, rival.steps, rival.held)
    and (every move in rival.held { is_held(held, move.thing_id) })
}

// Whether a lost thing has room held, or else other essentials alone are enough to crowd it out.
spec fn is_held_if_possible(home: Household, held: [Move], id: Text) -> Bool {
  opaque

  is_held(held, id)
    or (any rival: Plan {
      is_for_essentials(home, rival, held) and is_crowded_out(home, rival.steps, rival.held, id)
    })
}

// Whether a plan lists each missing thing once, and has only helpful steps and holds, which fit.
spec fn is_complete_and_safe(home: Household, found: Plan) -> Bool {
  (every step in found.steps {
    is_helpful(home, step)
      and clears_nothing_needed(home, step)
      and clears_the_way(home, step.bring, step.clear)
  })
    and (every id: Text {
      found.times_listed(id) == Int(needs(home.setup, id) and not can_reach(home, id))
    })
    and found.knows_whats_lost(home)
    and are_proper_holds(home, found.held)
    and (if holds_together(home) {
      can_be_followed(home, found.steps) and leaves_held_room(home, found.steps, found.held)
    })
}

// ## Putting away

// Whether a warning may send a thing to a place, if there's room.
spec fn may_go_in(home: Household, id: Text, place_id: Text) -> Bool {
  home.setup.places.has(place_id)
    and suits(home.setup, id, place_id)
    and (if needs(home.setup, id) and can_reach(home, id) {
      home.setup.places.get(place_id)?.is_reachable == true
    })
}

// Whether a thing has a warning, and no step moves it.
spec fn is_left_out(home: Household, steps: [Step], id: Text) -> Bool {
  is_misplaced(home, id) and not touches(steps, id)
}

spec fn are_proper_places(home: Household, steps: [Step], away: [Move]) -> Bool {
  away.all_distinct(move => move.thing_id)
    and (every move in away {
      is_left_out(home, steps, move.thing_id)
        and move.from == home.locations.get(move.thing_id)
        and move.to is some(place_id)
        and may_go_in(home, move.thing_id, place_id)
    })
}

// The spaces in a place that are free now, and after each of the steps.
spec fn least_room(home: Household, steps: [Step], place_id: Text) -> Int {
  claim every done in 0..=steps.size { result <= room_after(home, steps[..done], place_id) }

  at_the_end = room_after(home, steps, place_id)
  if steps.is_empty() { return at_the_end }
  min(least_room(home, steps[..steps.size - 1], place_id), at_the_end)
}

// Whether these moves all fit at any point in the list, without the room that any of them frees.
spec fn fit_beside(home: Household, steps: [Step], away: [Move]) -> Bool {
  every place_id: Text {
    taken = spaces_taken(home, away, place_id)
    taken == 0 or taken <= least_room(home, steps, place_id)
  }
}

// Whether a thing is sent somewhere, or else no place that it may go in has room beside the rest.
spec fn is_sent_if_possible(home: Household, steps: [Step], away: [Move], id: Text) -> Bool {
  (any move in away { move.thing_id == id })
    or (every place_id: Text {
      wanted = spaces_taken(home, away, place_id) + size_of(home.setup.things, id)
      not (may_go_in(home, id, place_id) and wanted <= least_room(home, steps, place_id))
    })
}
