// Stage 1, which knows nothing of warnings. Each function here calls the one below it, and only
// calls it a second time, in another way, if the first plan left something without room.
part of planner

// The steps as they would be if no warning took or freed any room.
pub fn plan_ignoring_warnings(home: Household) -> Plan {
  claim every step in result.steps { is_helpful(home, step) and clears_nothing_needed(home, step) }
  claim every step in result.steps { clears_the_way(home, step.bring, step.clear) }

  // Nothing is brought, cleared or held in a place that doesn't suit it.
  claim every step in result.steps { all_suit(home.setup, moves_of(step)) }
  claim all_suit(home.setup, result.held)

  // Each thing that's missing is listed once, and nothing else is.
  claim every id: Text {
    result.times_listed(id) == Int(needs(home.setup, id) and not can_reach(home, id))
  }

  claim result.knows_whats_lost(home)

  // Every saved home holds together, so its steps fit, and "no room" is only said with good reason.
  claim if holds_together(home) { can_be_followed(home, result.steps) }
  claim if holds_together(home) {
    every id in result.no_room {
      is_crowded_out(home, result.steps, binding(home, result.held, id), id)
    }
  }

  // Room that the list itself frees isn't left empty, or given to something that matters less.
  claim if holds_together(home) {
    every id in result.no_room {
      not has_free_room(home, result.steps, binding(home, result.held, id), id)
        and not is_passed_over(home, result.steps, id)
    }
  }

  // Room that's said to be held is real, and no step takes it.
  claim are_proper_holds(home, result.held)
  claim if holds_together(home) { leaves_held_room(home, result.steps, result.held) }

  // Her lost pills never go without room for the sake of an ordinary thing.
  claim if holds_together(home) and has_ample_storage(home) {
    every id: Text {
      if is_lost_essential(home, id) { is_held_if_possible(home, result.held, id) }
    }
  }

  largest_first = missing_by_size(home)
  sought = largest_first.filter(id => is_essential(home.setup, id) and not home.locations.has(id))
  found = try_essentials_first(home, largest_first, sought)
  fitting = sought.filter(id => has_hold(found.held, id))
  if fitting.size == sought.size { return found }

  // A lost thing that can't fit anyway mustn't steer the steps.
  without_the_rest = try_essentials_first(home, largest_first, fitting)
  proof stay_held_if_possible(home, sought, found.held, without_the_rest.held)
  if holds_all_of(without_the_rest.held, found.held) { without_the_rest } else { found }
}

// Largest first packs best, so her own things only go first if that leaves something without room.
fn try_essentials_first(home: Household, largest_first: [ThingId], sought: [ThingId]) -> Plan {
  proved require are_missing(home, largest_first) and are_sought(home, sought)
  claim accounts_for(home, largest_first, result)
  claim if holds_together(home) {
    every id in result.no_room { has_no_room(home, result, id) }
  }

  claim if holds_together(home) and has_ample_storage(home) {
    are_held_if_possible(home, sought, result.held)
  }

  tightest = try_giving_way(home, largest_first, sought)
  if has_room_for_all(tightest, sought) { return tightest }

  // If something has to go without, it shouldn't be her medicine. Where storage is tight, this
  // order may even find room for everything.
  essentials_first = largest_first.sorted_by(id => not is_essential(home.setup, id))
  prove every id: Text { essentials_first.count_of(id) == largest_first.count_of(id) } by {
    permutation_count_of(essentials_first, largest_first, id)
  }

  prove has_essentials_first(home.setup, essentials_first)
  safest = try_giving_way(home, essentials_first, sought)
  proof stay_held_if_possible(home, sought, safest.held, tightest.held)
  is_safer = tightest.no_room.any(id => is_essential(home.setup, id))
    or not holds_all_of(tightest.held, safest.held)
  fits_more = safest.no_room.is_empty() and holds_all_of(safest.held, tightest.held)
  if is_safer or fits_more { safest } else { tightest }
}

// Unmarked things only give way to dangerous ones if that finds room for more.
fn try_giving_way(home: Household, missing: [ThingId], sought: [ThingId]) -> Plan {
  proved require are_missing(home, missing) and are_sought(home, sought)
  claim accounts_for(home, missing, result)
  claim if holds_together(home) { explains_no_room(home, missing, result) }
  claim if gives_first_pick(home, missing) { are_held_if_possible(home, sought, result.held) }

  usual = plan_once(home, missing, sought, gives_way: false)
  could_give_way = home.setup.things.any((_, thing) => thing.mark is :dangerous)
    and home.setup.places.any((_, place) => place.kind is :ordinary)
  if has_room_for_all(usual, sought) or not could_give_way { return usual }
  careful = plan_once(home, missing, sought, gives_way: true)
  if who_gets_room(home, missing, careful) > who_gets_room(home, missing, usual) {
    careful
  } else {
    usual
  }
}

fn has_room_for_all(found: Plan, sought: [ThingId]) -> Bool {
  found.no_room.is_empty() and sought.all(id => has_hold(found.held, id))
}
