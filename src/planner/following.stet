// Proves that the list can be followed, by the code that records each step.
part of planner

// Nothing calls this. It proves that a helper who presses Done on each step in turn is never
// refused, and that she's then missing only what the list said was lost or had no room.
pub fn following_the_list_works(edit home: Household) -> ProofOnly<Bool> fails nothing {
  claim result

  if not home.is_sound() { return proof_only(true) }
  found = plan(home)
  for done, step in found.steps {
    invariant has_followed(old home, home, found.steps[..done])

    proof is_accepted(old home, home, found.steps[..done], step)
    moves.carry_out(edit home, step) catch _ { return proof_only(false) }
  }

  prove every id: Text {
    is_left_over(found, id) == (found.times_listed(id) == 1 and not is_brought(found.steps, id))
  } by {
    listed_in_one_place(found, id)
  }

  proof_only(
    every id: Text {
      (needs(home.setup, id) and not can_reach(home, id)) == is_left_over(found, id)
    }
  )
}

spec fn is_left_over(found: Plan, id: Text) -> Bool { found.lost.has(id) or found.no_room.has(id) }

spec fn is_brought(steps: [Step], id: Text) -> Bool {
  any step in steps { step.bring.thing_id == id }
}

proof fn listed_in_one_place(found: Plan, id: Text) {
  require found.times_listed(id) <= 1
  claim is_left_over(found, id) == (found.times_listed(id) == 1 and not is_brought(found.steps, id))
}

spec fn has_followed(start: Household, now: Household, steps: [Step]) -> Bool {
  (every id: Text {
    touches(steps, id) or now.locations.get(id) == start.locations.get(id)
  })
    and (every id: Text {
      if needs(start.setup, id) {
        can_reach(now, id) == (can_reach(start, id) or is_brought(steps, id))
      }
    })
    and (every place_id: Text {
      room_after(now, [], place_id) == room_after(start, steps, place_id)
    })
}

proof fn is_accepted(start: Household, now: Household, steps: [Step], step: Step) {
  require identical(now.setup, start.setup) and has_followed(start, now, steps)
  require can_follow(start, steps, step)
    and is_helpful(start, step)
    and clears_nothing_needed(start, step)
  claim are_current(now, moves_of(step))
  claim moves.would_fit(now, moves_of(step))
  claim every move in moves_of(step) {
    not (needs(now.setup, move.thing_id) and can_reach(now, move.thing_id))
  }
}

// Nothing calls this either. It proves that each warning's Done is accepted, whatever the order.
pub fn putting_away_works(edit home: Household, shown: [Move], order: [Move]) -> ProofOnly<Bool>
    fails nothing {
  claim result

  if not home.is_sound() { return proof_only(true) }
  found = plan(home)
  away = places_to_put_away(home, found, shown)
  spec is_an_order = is_permutation(order, away)
  prove if is_an_order { are_proper_places(home, found.steps, order) }
  prove if is_an_order { fit_beside(home, found.steps, order) } by {
    fit_in_any_order(home, found.steps, away, order)
  }

  for done, move in order {
    invariant identical(home.setup, old home.setup) and holds_together(home)
    invariant if is_an_order { has_put_away(old home, home, order[..done]) }

    prove if is_an_order { moves.is_fair_to_put_away(home, move) } by {
      if is_an_order { is_accepted_next(old home, home, found.steps, order, done) }
    }

    moves.put_away(edit home, move) catch _ { return proof_only(not is_an_order) }
  }

  proof_only(true)
}

spec fn has_put_away(start: Household, now: Household, made: [Move]) -> Bool {
  (every id: Text {
    (any move in made { move.thing_id == id }) or now.locations.get(id) == start.locations.get(id)
  })
    and (every place_id: Text {
      room_after(now, [], place_id)
        >= room_after(start, [], place_id) - spaces_taken(start, made, place_id)
    })
}

proof fn fit_in_any_order(home: Household, steps: [Step], away: [Move], order: [Move]) {
  require fit_beside(home, steps, away)
  claim if is_permutation(order, away) { fit_beside(home, steps, order) }
}

proof fn is_accepted_next(start: Household, now: Household, steps: [Step], order: [Move], at: Int) {
  require identical(now.setup, start.setup) and holds_together(now) and 0 <= at < order.size
  require are_proper_places(start, steps, order) and fit_beside(start, steps, order)
  require has_put_away(start, now, order[..at])
  claim moves.is_fair_to_put_away(now, order[at])

  prove now.locations.get(order[at].thing_id) == start.locations.get(order[at].thing_id)
  prove every place_id: Text {
    spaces_taken(start, order[..at], place_id) + spaces_taken(start, [order[at]], place_id)
      <= spaces_taken(start, order, place_id)
  }

  prove every place_id: Text {
    least_room(start, steps, place_id) <= room_after(start, [], place_id)
  }
}
