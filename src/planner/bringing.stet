// Makes one plan, a step at a time, by finding each missing thing a place that she can reach.
part of planner

// Tries the `missing` things in the order given, and holds room for those in `sought`, which are
// lost.
fn plan_once(home: Household, missing: [ThingId], sought: [ThingId], gives_way: Bool) -> Plan {
  proved require are_missing(home, missing) and are_sought(home, sought)
  claim accounts_for(home, missing, result)
  claim if holds_together(home) { explains_no_room(home, missing, result) }
  claim if gives_first_pick(home, missing) { are_held_if_possible(home, sought, result.held) }

  // Only spare things are ever cleared away.
  var spares = spares_within_reach(home)
  var free = free_spaces(home)
  var found = Plan {
    lost: missing.filter(id => not home.locations.has(id)),
    no_room: missing.filter(id => home.locations.has(id)),
  }

  var holds = Holds(home, free, spares, sought)

  // A thing has no room until a step is found for it. Each step may make room for one that had
  // none, so the search starts again from the top.
  proof starts_adding_up(home, free, spares)
  while next_step(home, free, spares, holds, found.no_room, gives_way) is some(step) {
    invariant every id: Text { found.times_listed(id) == missing.count_of(id) }
    invariant every spare in spares {
      not needs(home.setup, spare) and not touches(found.steps, spare)
    }

    invariant every id in found.no_room { missing.has(id) and not touches(found.steps, id) }
    invariant found.no_room.all_distinct(id => id) and spares.all_distinct(spare => spare)
    invariant if holds_together(home) { is_on_track(home, free, found.steps) }
    invariant if holds_together(home) { adds_up(home, free, spares, found.steps) }
    invariant if has_essentials_first(home.setup, missing) {
      has_essentials_first(home.setup, found.no_room)
    }

    invariant if holds_together(home) and has_essentials_first(home.setup, missing) {
      every id in found.no_room { has_had_first_pick(home, found.steps, id) }
    }

    invariant holds.sought == sought and holds.is_up_to_date(home, free, spares)
    invariant if holds_together(home) { holds.can_clear_all == has_ample_storage(home) }
    invariant if gives_first_pick(home, missing) {
      are_all_essential(home, found.steps) or are_held_if_possible(home, sought, holds.held)
    }

    proof stays_on_track(home, free, spares, found.steps, step)
    prove every id in found.no_room {
      if holds_together(home) and has_essentials_first(home.setup, missing) {
        has_had_first_pick(home, found.steps + [step], id)
      }
    } by {
      keeps_first_pick(home, free, spares, holds, found.steps, step, id)
    }

    spec was_free = free
    spec were_spare = spares
    spec was_held = holds
    holds = holds.after(home, copy free, spares, step)
    free = free_after(home, free, step)
    spares = spares_after(spares, step)
    prove holds.is_up_to_date(home, free, spares)
    prove if holds_together(home) { adds_up(home, free, spares, found.steps + [step]) } by {
      still_adds_up(home, was_free, were_spare, found.steps, step, free, spares)
    }

    prove if gives_first_pick(home, missing) {
      are_all_essential(home, found.steps + [step])
        or are_held_if_possible(home, sought, holds.held)
    } by {
      still_held_if_possible(
        home, was_free, were_spare, was_held, found.steps, step, free, spares, holds,
      )
    }

    proof counted_once(found.no_room, step.bring.thing_id)
    found.no_room.retain(id => id != step.bring.thing_id)
    found.steps.push(step)
  }

  prove every id in found.no_room {
    if holds_together(home)
        and (has_essentials_first(home.setup, missing) or not always_needs(home.setup, id)) {
      is_crowded_out(home, found.steps, binding(home, holds.held, id), id)
        and not has_free_room(home, found.steps, binding(home, holds.held, id), id)
    }
  } by {
    crowded_out_now(home, free, spares, holds, found.steps, id)
  }

  prove if holds_together(home) { leaves_held_room(home, found.steps, holds.held) } by {
    held_room_is_left(home, free, spares, holds, found.steps)
  }

  prove if gives_first_pick(home, missing) and are_all_essential(home, found.steps) {
    are_held_if_possible(home, sought, holds.held)
  } by {
    held_if_possible_now(home, free, spares, holds, found.steps)
  }

  found.held = holds.held
  prove every id: Text { found.times_listed(id) == missing.count_of(id) }
  prove found.knows_whats_lost(home)
  prove every step in found.steps { is_helpful(home, step) and clears_nothing_needed(home, step) }
  prove every step in found.steps { clears_the_way(home, step.bring, step.clear) }
  found
}

// The step for the first of these things that there's room for.
fn next_step(
  home: Household,
  free: FreeSpaces,
  spares: [ThingId],
  holds: Holds,
  to_bring: [ThingId],
  gives_way: Bool,
) -> Step? {
  proved require spares.all_distinct(spare => spare)
  claim if result is some(step) {
    to_bring.has(step.bring.thing_id) and is_possible(home, free, spares, step)
  }

  claim if result is some(step)
      and has_essentials_first(home.setup, to_bring)
      and not always_needs(home.setup, step.bring.thing_id) {
    every id in to_bring {
      if always_needs(home.setup, id) { fits_nowhere(home, free, spares, holds, id) }
    }
  }

  claim if result is some(step) { holds.is_respected_by(home, free, spares, step) }

  claim if result is none {
    every id in to_bring { fits_nowhere(home, free, spares, holds, id) }
  }

  room_left = if gives_way { room_if_cleared(home, free, spares) } else { FreeSpaces() }
  rivals = if gives_way { by_priority(home, to_bring + holds.sought) } else { [] }

  // Whether a thing fits depends only on its size and mark, on whether it may take held room, and
  // on the room that it leaves for spares if storage is tight, of which no step uses more than a
  // large thing takes. So only one of each such kind is tried.
  var tried = Set<(Int, Bool, Mark, (Int, PlaceKind)?)>()
  for done, id in to_bring {
    invariant every earlier in to_bring[..done] { fits_nowhere(home, free, spares, holds, earlier) }
    invariant every kind in tried {
      every other: Text {
        if size_of(home.setup.things, other) == kind.0
            and always_needs(home.setup, other) == kind.1
            and mark_of(home.setup, other) == kind.2 {
          fits_nowhere(home, free, spares, holds, other)
        }
      }
    }

    size = Int(home.spaces_of(id))
    from = home.locations.get(id) else panic("a lost thing never has a step")
    left = if holds.can_clear_all {
      none
    } else {
      some((min((free.get(from) else 0) + size, Bulk.large.spaces), kind_of(home.setup, from)))
    }

    if not tried.add((size, is_essential(home.setup, id), mark_of(home.setup, id), left)) {
      continue
    }

    choices = choices_for(home, free, id)
    kindest = if gives_way { least_crowding(home, copy room_left, rivals, id, choices) } else { [] }
    others = choices.filter(place_id => not kindest.has(place_id))
    if best_step(home, free, spares, holds, id, kindest, gives_way) is some(step) { return step }
    if best_step(home, free, spares, holds, id, others, gives_way) is some(step) { return step }
  }

  none
}

// The reachable places that suit a thing, nearest first. Of two that are as near, one with room is
// first.
fn choices_for(home: Household, free: FreeSpaces, id: ThingId) -> List<PlaceId> {
  claim every place_id: Text {
    result.has(place_id) == is_choice_for(home.setup, id, place_id)
  }

  wanted = spot_for(home.setup, id) else home.locations.get(id) else ""
  places_for(home.setup, id, is_reachable: true).sorted_by(place_id => {
    (distance(home.setup, wanted, place_id), (free.get(place_id) else 0) < home.spaces_of(id))
  })
}

// Tries each of these places in turn. Only an essential thing may leave a lost one without room,
// and only if it has no other choice.
fn best_step(
  home: Household,
  free: FreeSpaces,
  spares: [ThingId],
  holds: Holds,
  id: ThingId,
  choices: [PlaceId],
  gives_way: Bool,
) -> Step? {
  proved require spares.all_distinct(spare => spare)
  proved require every place_id in choices { is_choice_for(home.setup, id, place_id) }
  claim if result is some(step) {
    step.bring.thing_id == id and is_possible(home, free, spares, step)
  }

  claim if result is some(step) { holds.is_respected_by(home, free, spares, step) }
  claim if result is none {
    every place_id in choices { is_closed(home, free, spares, holds, id, place_id) }
  }

  from = home.locations.get(id)
  var last_resorts = List<(Step, List<Size>)>()
  for done, place_id in choices {
    invariant every resort in last_resorts {
      always_needs(home.setup, id)
        and resort.0.bring.thing_id == id
        and is_possible(home, free, spares, resort.0)
    }

    invariant if last_resorts.is_empty() {
      every earlier in choices[..done] { is_closed(home, free, spares, holds, id, earlier) }
    }

    bring = Move { thing_id: id, from, to: place_id }
    clear = make_room(home, copy free, spares, bring, gives_way) else continue
    step = Step { bring, clear }
    if holds.held.is_empty() { return step }
    if holds.room_beside(home, free, spares, place_id) >= home.spaces_of(id) { return step }
    held = holds.after(home, copy free, spares, step).held
    if holds_all_of(held, holds.held) { return step }
    if is_essential(home.setup, id) {
      last_resorts.push((step, held.map(move => home.spaces_of(move.thing_id))))
    }
  }

  last_resorts.max_by(((_, sizes_held)) => sizes_held[..])?.0
}

// Where the first ticked routine that uses this thing would like it. If none of their spots suits
// it, the first still says which room to try.
fn spot_for(setup: Setup, id: ThingId) -> PlaceId? {
  spots = setup.coming_routines_with(id).filter_map(routine => routine.spot)
  spots.min_by(spot => not is_suitable(setup, id, spot))
}
