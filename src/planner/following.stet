// Proves that the list can be followed, by the code that records each step.
part of planner

// Nothing calls this. It proves that a helper who presses Done on each step in turn is never
// refused, and that she's then missing only what the list said was lost or had no room.
pub fn following_the_list_works(edit home: Household) -> ProofOnly<Bool> fails nothing {
  claim result

  if not home.is_sound() { return proof_only(true) }
  found = plan(home)
  for done, step in found.steps {
    invariant identical(home.setup, old home.setup)
    invariant has_followed(old home, home, found.steps[..done])

    spec was = home
    proof is_accepted(old home, home, found.steps[..done], step)
    moves.carry_out(edit home, step) catch _ { return proof_only(false) }
    proof follows_one_more(old home, was, home, found.steps[..done], step)
    prove identical(found.steps[..done + 1], found.steps[..done] + [step])
  }

  proof_only(
    every id: Text {
      (needs(home.setup, id) and not can_reach(home, id))
        == (found.lost.has(id) or found.no_room.has(id))
    }
  )
}

spec fn has_followed(start: Household, now: Household, steps: [Step]) -> Bool {
  (every id: Text {
    touches(steps, id) or now.locations.get(id) == start.locations.get(id)
  })
    and (every id: Text {
      if needs(start.setup, id) {
        can_reach(now, id)
          == (can_reach(start, id) or (any step in steps { step.bring.thing_id == id }))
      }
    })
    and (every place_id: Text {
      room_after(now, [], place_id) == room_after(start, steps, place_id)
    })
}

proof fn is_accepted(start: Household, now: Household, steps: [Step], step: Step) {
  require identical(now.setup, start.setup) and has_followed(start, now, steps)
  require can_follow(start, steps, step)
    and is_helpful(start, step)
    and clears_nothing_needed(start, step)
  claim are_current(now, moves_of(step))
  claim moves.would_fit(now, moves_of(step))
  claim every move in moves_of(step) {
    not (needs(now.setup, move.thing_id) and can_reach(now, move.thing_id))
  }
}

proof fn follows_one_more(
  start: Household,
  was: Household,
  now: Household,
  steps: [Step],
  step: Step,
) {
  require identical(now.setup, start.setup)
    and identical(was.setup, start.setup)
    and has_followed(start, was, steps)
  require is_helpful(start, step) and clears_nothing_needed(start, step)
  require are_current(was, moves_of(step)) and moves.are_recorded(was, now, moves_of(step))
  claim has_followed(start, now, steps + [step])

  prove now.locations.get(step.bring.thing_id) == step.bring.to
  prove every id: Text {
    touches(steps + [step], id)
      == (touches(steps, id) or (any move in moves_of(step) { move.thing_id == id }))
  }

  prove every id: Text {
    if needs(start.setup, id) and id != step.bring.thing_id {
      now.locations.get(id) == was.locations.get(id)
    }
  }
}
