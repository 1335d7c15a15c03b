// Proves that the list can be followed, by the code that records each step.
part of planner

// Nothing calls this. It proves that a helper who presses Done on each step in turn is never
// refused, and that she's then missing only what the list said was lost or had no room.
pub fn following_the_list_works(edit home: Household) -> ProofOnly<Bool> fails nothing {
  claim result

  if not home.is_sound() { return proof_only(true) }
  found = plan(home)
  for done, step in found.steps {
    invariant has_followed(old home, home, found.steps[..done])

    proof is_accepted(old home, home, found.steps[..done], step)
    moves.carry_out(edit home, step) catch _ { return proof_only(false) }
  }

  prove every id: Text {
    is_left_over(found, id) == (found.times_listed(id) == 1 and not is_brought(found.steps, id))
  } by {
    listed_in_one_place(found, id)
  }

  proof_only(
    every id: Text {
      (needs(home.setup, id) and not can_reach(home, id)) == is_left_over(found, id)
    }
  )
}

spec fn is_left_over(found: Plan, id: Text) -> Bool { found.lost.has(id) or found.no_room.has(id) }

spec fn is_brought(steps: [Step], id: Text) -> Bool {
  any step in steps { step.bring.thing_id == id }
}

proof fn listed_in_one_place(found: Plan, id: Text) {
  require found.times_listed(id) <= 1
  claim is_left_over(found, id) == (found.times_listed(id) == 1 and not is_brought(found.steps, id))
}

spec fn has_followed(start: Household, now: Household, steps: [Step]) -> Bool {
  (every id: Text {
    touches(steps, id) or now.locations.get(id) == start.locations.get(id)
  })
    and (every id: Text {
      if needs(start.setup, id) {
        can_reach(now, id) == (can_reach(start, id) or is_brought(steps, id))
      }
    })
    and (every place_id: Text {
      room_after(now, [], place_id) == room_after(start, steps, place_id)
    })
}

proof fn is_accepted(start: Household, now: Household, steps: [Step], step: Step) {
  require identical(now.setup, start.setup) and has_followed(start, now, steps)
  require can_follow(start, steps, step)
    and is_helpful(start, step)
    and clears_nothing_needed(start, step)
  claim are_current(now, moves_of(step))
  claim moves.would_fit(now, moves_of(step))
  claim every move in moves_of(step) {
    not (needs(now.setup, move.thing_id) and can_reach(now, move.thing_id))
  }
}
