// What the planner's own loops keep true, and the lemmas that show it.
part of planner

spec fn room(free: FreeSpaces, place_id: Text) -> Int { free.get(place_id) else 0 }

spec fn has_no_shortfall(free: FreeSpaces) -> Bool {
  every place_id: Text { room(free, place_id) >= 0 }
}

// Whether a step is made of spares that are where it says, and leaves no place overfull.
spec fn is_workable(home: Household, free: FreeSpaces, bring: Move, clear: [Move]) -> Bool {
  clear.size <= 4
    and clear.all_distinct(move => move.thing_id)
    and (every move in clear { home.locations.get(move.thing_id) == move.from })
    and (every place_id: Text {
      room(free, place_id)
        >= gain_by(home.setup, bring, place_id) + gain(home.setup, clear, place_id)
    })
}

// Whether a step takes its thing to a place that she can reach, and clears only spares for it.
spec fn is_possible(home: Household, free: FreeSpaces, spares: [ThingId], step: Step) -> Bool {
  step.bring.from == home.locations.get(step.bring.thing_id)
    and step.bring.to is some(place_id)
    and is_reachable_place(home.setup, place_id)
    and (every move in step.clear { spares.has(move.thing_id) })
    and clears_the_way(home, step.bring, step.clear)
    and (if holds_together(home) and has_no_shortfall(free) {
      is_workable(home, free, step.bring, step.clear)
    })
}

spec fn is_on_track(home: Household, free: FreeSpaces, steps: [Step]) -> Bool {
  can_be_followed(home, steps)
    and has_no_shortfall(free)
    and (every place_id: Text { room(free, place_id) == room_after(home, steps, place_id) })
}

proof fn stays_on_track(
  home: Household,
  free: FreeSpaces,
  spares: [ThingId],
  steps: [Step],
  step: Step,
) {
  require every spare in spares { not needs(home.setup, spare) and not touches(steps, spare) }
  require every move in step.clear { spares.has(move.thing_id) }
  require is_helpful(home, step) and clears_the_way(home, step.bring, step.clear)
  require not touches(steps, step.bring.thing_id)
  require step.bring.from is not none and home.locations.get(step.bring.thing_id) == step.bring.from
  require if holds_together(home) and has_no_shortfall(free) {
    is_workable(home, free, step.bring, step.clear)
  }

  claim if holds_together(home) and is_on_track(home, free, steps) {
    can_be_followed(home, steps + [step])
      and (every place_id: Text {
        room(free, place_id) >= gain(home.setup, moves_of(step), place_id)
      })
  }

  if holds_together(home) and is_on_track(home, free, steps) {
    prove are_current(home, moves_of(step))

    prove can_follow(home, steps, step)
  }
}

proof fn counted_once(ids: [Text], id: Text) {
  require ids.all_distinct(it => it)
  claim ids.count_of(id) == Int(ids.has(id))

  if ids.size > 0 { counted_once(ids[..ids.size - 1], id) }
}

// ## No room

spec fn total(home: Household, ids: [ThingId]) -> Int {
  ids.sum(id => size_of(home.setup.things, id))
}

spec fn size_in(home: Household, id: ThingId, place_id: Text) -> Int {
  if home.locations.get(id) == place_id { size_of(home.setup.things, id) } else { 0 }
}

spec fn total_in(home: Household, ids: [ThingId], place_id: Text) -> Int {
  ids.sum(id => size_in(home, id, place_id))
}

spec fn can_store(setup: Setup, free: FreeSpaces, spaces: Int) -> Bool {
  any place_id: Text {
    is_storage(setup, place_id) and room(free, place_id) >= spaces
  }
}

// Whether a place is too small for a thing, even without its spares if they can all be stored.
spec fn is_too_tight(
  home: Household,
  free: FreeSpaces,
  spares: [ThingId],
  id: ThingId,
  place_id: Text,
) -> Bool {
  clearable = if can_store(home.setup, free, total(home, spares)) {
    total_in(home, spares, place_id)
  } else {
    0
  }

  room(free, place_id) + clearable < size_of(home.setup.things, id)
}

spec fn is_reachable_place(setup: Setup, place_id: Text) -> Bool {
  setup.places.get(place_id)?.is_reachable == true
}

spec fn fits_nowhere(home: Household, free: FreeSpaces, spares: [ThingId], id: ThingId) -> Bool {
  every place_id: Text {
    if is_reachable_place(home.setup, place_id) { is_too_tight(home, free, spares, id, place_id) }
  }
}

// Whether the free room and the spares that are left add up to what the steps haven't given out.
spec fn adds_up(home: Household, free: FreeSpaces, spares: [ThingId], steps: [Step]) -> Bool {
  opaque

  (every place_id: Text {
    if is_reachable_place(home.setup, place_id) {
      total_in(home, spares, place_id) <= spare_load(home, place_id)
        and room(free, place_id) + total_in(home, spares, place_id)
          == room_after(home, [], place_id)
            + spare_load(home, place_id)
            - brought(home, steps, place_id, false)
    }
  }) and (if has_ample_storage(home) { can_store(home.setup, free, total(home, spares)) })
}

spec fn has_essentials_first(setup: Setup, ids: [ThingId]) -> Bool {
  every at, id in ids {
    if always_needs(setup, id) {
      every earlier in ids[..at] { always_needs(setup, earlier) }
    }
  }
}

spec fn explains_no_room(home: Household, order: [ThingId], found: Plan) -> Bool {
  every id in found.no_room {
    if has_essentials_first(home.setup, order) or not always_needs(home.setup, id) {
      is_crowded_out(home, found.steps, id)
        and not has_free_room(home, found.steps, id)
        and not is_passed_over(home, found.steps, id)
    }
  }
}

// Whether an essential thing had no room each time that an ordinary one was brought.
spec fn has_had_first_pick(home: Household, steps: [Step], id: ThingId) -> Bool {
  if always_needs(home.setup, id) {
    not is_passed_over(home, steps, id)
      and (is_crowded_out(home, steps, id)
        or (every step in steps { always_needs(home.setup, step.bring.thing_id) }))
  }
}

proof fn starts_adding_up(home: Household, free: FreeSpaces, spares: [ThingId]) {
  require identical(
    spares,
    home.locations.keys().filter(id => can_reach(home, id) and not needs(home.setup, id)),
  )
  claim if is_on_track(home, free, []) { adds_up(home, free, spares, []) }

  prove total(home, spares) == spare_load_in_reach(home)
  prove every place_id: Text {
    if is_reachable_place(home.setup, place_id) {
      total_in(home, spares, place_id) == spare_load(home, place_id)
    }
  }
}

proof fn sum_of_cleared(ids: [ThingId], clear: [Move], f: fn(ThingId) -> Int) {
  require ids.all_distinct(id => id) and clear.all_distinct(move => move.thing_id)
  require every move in clear { ids.has(move.thing_id) }
  claim ids.sum(id => if clear.any(move => move.thing_id == id) { 0 } else { f(id) })
    == ids.sum(f) - clear.sum(move => f(move.thing_id))

  last = clear.last() else return
  earlier = clear[..clear.size - 1]
  sum_of_cleared(ids, earlier, f)
  at = ids.find(last.thing_id) else return
  sum_differs_at(
    ids,
    at,
    id => if clear.any(move => move.thing_id == id) { 0 } else { f(id) },
    id => if earlier.any(move => move.thing_id == id) { 0 } else { f(id) },
  )
}

proof fn sum_without_one(ids: [ThingId], gone: ThingId, f: fn(ThingId) -> Int) {
  require ids.all_distinct(id => id) and ids.has(gone)
  claim ids.filter(id => id != gone).sum(f) == ids.sum(f) - f(gone)
}

proof fn clearing_lightens(
  home: Household,
  spares: [ThingId],
  step: Step,
  left: [ThingId],
  place_id: Text,
) {
  require spares.all_distinct(id => id) and step.clear.all_distinct(move => move.thing_id)
  require every move in step.clear {
    spares.has(move.thing_id)
      and home.locations.get(move.thing_id) == move.from
      and move.to != place_id
  }

  require identical(
    left,
    spares.filter(spare => not step.clear.any(move => move.thing_id == spare)),
  )
  claim total_in(home, left, place_id)
    == total_in(home, spares, place_id) + gain(home.setup, step.clear, place_id)

  sum_of_cleared(spares, step.clear, id => size_in(home, id, place_id))
  sum_scaled(
    step.clear,
    -1,
    move => size_in(home, move.thing_id, place_id),
    move => gain_by(home.setup, move, place_id),
  )
}

proof fn still_adds_up(
  home: Household,
  free: FreeSpaces,
  spares: [ThingId],
  steps: [Step],
  step: Step,
  now_free: FreeSpaces,
  left: [ThingId],
) {
  require adds_up(home, free, spares, steps) and spares.all_distinct(id => id)
  require is_helpful(home, step)
    and clears_the_way(home, step.bring, step.clear)
    and step.bring.from == home.locations.get(step.bring.thing_id)
  require is_workable(home, free, step.bring, step.clear)
  require every move in step.clear { spares.has(move.thing_id) }
  require identical(
    left,
    spares.filter(spare => not step.clear.any(move => move.thing_id == spare)),
  )
  require every place_id: Text {
    room(now_free, place_id) == room(free, place_id) - gain(home.setup, moves_of(step), place_id)
  }

  claim adds_up(home, now_free, left, steps + [step])

  sum_of_cleared(spares, step.clear, id => size_of(home.setup.things, id))
  cleared = step.clear.sum(move => size_of(home.setup.things, move.thing_id))
  prove total(home, left) == total(home, spares) - cleared
  prove every place_id: Text { gain(home.setup, step.clear, place_id) <= cleared }
  prove every place_id: Text {
    if is_reachable_place(home.setup, place_id) {
      total_in(home, left, place_id)
        == total_in(home, spares, place_id) + gain(home.setup, step.clear, place_id)
    }
  } by {
    clearing_lightens(home, spares, step, left, place_id)
  }

  prove every place_id: Text {
    total_in(home, left, place_id) <= total_in(home, spares, place_id)
  }

  prove every place_id: Text {
    if is_storage(home.setup, place_id) {
      room(now_free, place_id) >= room(free, place_id) - cleared
    }
  }
}

proof fn crowded_out_now(
  home: Household,
  free: FreeSpaces,
  spares: [ThingId],
  steps: [Step],
  id: ThingId,
) {
  require is_on_track(home, free, steps) and adds_up(home, free, spares, steps)
  require fits_nowhere(home, free, spares, id) and has_had_first_pick(home, steps, id)
  claim is_crowded_out(home, steps, id) and not has_free_room(home, steps, id)
}

proof fn keeps_first_pick(
  home: Household,
  free: FreeSpaces,
  spares: [ThingId],
  steps: [Step],
  step: Step,
  id: ThingId,
) {
  require is_on_track(home, free, steps) and adds_up(home, free, spares, steps)
  require has_had_first_pick(home, steps, id)
  require if always_needs(home.setup, id) and not always_needs(home.setup, step.bring.thing_id) {
    fits_nowhere(home, free, spares, id)
  }

  claim has_had_first_pick(home, steps + [step], id)

  if fits_nowhere(home, free, spares, id) { crowded_out_now(home, free, spares, steps, id) }
}
