// What the planner's own loops keep true, and the lemmas that show it.
part of planner

spec fn room(free: FreeSpaces, place_id: Text) -> Int { free.get(place_id) else 0 }

spec fn has_no_shortfall(free: FreeSpaces) -> Bool {
  every place_id: Text { room(free, place_id) >= 0 }
}

// Whether a step is made of spares that are where it says, and leaves no place overfull.
spec fn is_workable(home: Household, free: FreeSpaces, bring: Move, clear: [Move]) -> Bool {
  clear.size <= 4
    and clear.all_distinct(move => move.thing_id)
    and (every move in clear { home.locations.get(move.thing_id) == move.from })
    and (every place_id: Text {
      room(free, place_id)
        >= gain_by(home.setup, bring, place_id) + gain(home.setup, clear, place_id)
    })
}

spec fn is_on_track(home: Household, free: FreeSpaces, steps: [Step]) -> Bool {
  can_be_followed(home, steps)
    and has_no_shortfall(free)
    and (every place_id: Text { room(free, place_id) == room_after(home, steps, place_id) })
}

proof fn stays_on_track(
  home: Household,
  free: FreeSpaces,
  spares: [ThingId],
  steps: [Step],
  step: Step,
) {
  require every spare in spares { not needs(home.setup, spare) and not touches(steps, spare) }
  require every move in step.clear { spares.has(move.thing_id) }
  require is_helpful(home, step) and clears_the_way(home, step.bring, step.clear)
  require not touches(steps, step.bring.thing_id)
  require step.bring.from is not none and home.locations.get(step.bring.thing_id) == step.bring.from
  require if holds_together(home) and has_no_shortfall(free) {
    is_workable(home, free, step.bring, step.clear)
  }

  claim if holds_together(home) and is_on_track(home, free, steps) {
    can_be_followed(home, steps + [step])
      and (every place_id: Text {
        room(free, place_id) >= gain(home.setup, moves_of(step), place_id)
      })
  }

  if holds_together(home) and is_on_track(home, free, steps) {
    prove are_current(home, moves_of(step))
    prove every place_id: Text {
      room(free, place_id) >= gain(home.setup, moves_of(step), place_id)
    }

    prove can_follow(home, steps, step)
    prove every at in 0..=steps.size { identical((steps + [step])[..at], steps[..at]) }
  }
}

proof fn counted_once(ids: [Text], id: Text) {
  require ids.all_distinct(it => it)
  claim ids.count_of(id) == Int(ids.has(id))

  if ids.size > 0 { counted_once(ids[..ids.size - 1], id) }
}
