// Stage 3, which checks the steps of a plan that no proof covers.
part of planner

// Those of a plan's steps that can be done in turn, and the holds that then fit. It trusts nothing
// about the plan, which may have been made for a home with less room.
fn workable_part(home: Household, proposed: Plan) -> Plan {
  claim is_complete_and_safe(home, result)
  claim result.reserved_for == proposed.reserved_for

  missing = missing_by_size(home)
  var spares = spares_within_reach(home)
  var free = free_spaces(home)
  var found = Plan {
    lost: missing.filter(id => not home.locations.has(id)),
    no_room: missing.filter(id => home.locations.has(id)),
  }

  proof starts_adding_up(home, free, spares)
  for step in proposed.steps {
    invariant every id: Text { found.times_listed(id) == missing.count_of(id) }
    invariant every spare in spares {
      not needs(home.setup, spare) and not touches(found.steps, spare)
    }

    invariant every id in found.no_room {
      missing.has(id) and home.locations.has(id) and not touches(found.steps, id)
    }

    invariant found.no_room.all_distinct(id => id) and spares.all_distinct(spare => spare)
    invariant every made in found.steps {
      is_helpful(home, made)
        and clears_nothing_needed(home, made)
        and clears_the_way(home, made.bring, made.clear)
    }

    invariant if holds_together(home) { is_on_track(home, free, found.steps) }
    invariant if holds_together(home) { adds_up(home, free, spares, found.steps) }

    if not found.no_room.has(step.bring.thing_id) or not can_be_done(home, free, spares, step) {
      continue
    }

    proof stays_on_track(home, free, spares, found.steps, step)
    spec was_free = free
    spec were_spare = spares
    free = free_after(home, free, step)
    spares = spares_after(spares, step)
    prove if holds_together(home) { adds_up(home, free, spares, found.steps + [step]) } by {
      still_adds_up(home, was_free, were_spare, found.steps, step, free, spares)
    }

    proof counted_once(found.no_room, step.bring.thing_id)
    found.no_room.retain(id => id != step.bring.thing_id)
    found.steps.push(step)
  }

  sought = found.lost.filter(id => is_essential(home.setup, id) and has_hold(proposed.held, id))
  holds = Holds(home, free, spares, sought)
  prove if holds_together(home) { leaves_held_room(home, found.steps, holds.held) } by {
    held_room_is_left(home, free, spares, holds, found.steps)
  }

  (found.held, found.reserved_for) = (holds.held, proposed.reserved_for)
  found
}

fn can_be_done(home: Household, free: FreeSpaces, spares: [ThingId], step: Step) -> Bool {
  claim if result { is_possible(home, free, spares, step) }

  step.clear.size <= 4
    and step.clear.all(move => step.clear.count(other => other.thing_id == move.thing_id) == 1)
    and step.clear.all(move => spares.has(move.thing_id) and move.from == step.bring.to)
    and step.clear.all(move => is_sound_move(home, move, is_reachable: false))
    and is_sound_move(home, step.bring, is_reachable: true)
    and free_after(home, copy free, step).all((_, spaces) => spaces >= 0)
}

fn is_sound_move(home: Household, move: Move, is_reachable: Bool) -> Bool {
  move.from == home.locations.get(move.thing_id)
    and move.to is some(place_id)
    and home.setup.places.get(place_id)?.is_reachable == is_reachable
    and is_suitable(home.setup, move.thing_id, place_id)
}
