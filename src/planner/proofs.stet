// What the planner's own loops keep true, and the lemmas that show it.
part of planner

spec fn are_missing(home: Household, ids: [ThingId]) -> Bool {
  ids.all_distinct(id => id)
    and (every id in ids { needs(home.setup, id) and not can_reach(home, id) })
}

// What's true of a plan for these things, whichever order they're tried in.
spec fn accounts_for(home: Household, missing: [ThingId], found: Plan) -> Bool {
  (every step in found.steps {
    is_helpful(home, step)
      and clears_nothing_needed(home, step)
      and clears_the_way(home, step.bring, step.clear)
  })
    and (every id: Text { found.times_listed(id) == missing.count_of(id) })
    and found.knows_whats_lost(home)
    and are_proper_holds(home, found.held)
    and (if holds_together(home) {
      can_be_followed(home, found.steps) and leaves_held_room(home, found.steps, found.held)
    })
}

spec fn room(free: FreeSpaces, place_id: Text) -> Int { free.get(place_id) else 0 }

spec fn has_no_shortfall(free: FreeSpaces) -> Bool {
  every place_id: Text { room(free, place_id) >= 0 }
}

// Whether a step is made of spares that are where it says, and leaves no place overfull.
spec fn is_workable(home: Household, free: FreeSpaces, bring: Move, clear: [Move]) -> Bool {
  clear.size <= 4
    and clear.all_distinct(move => move.thing_id)
    and (every move in clear { home.locations.get(move.thing_id) == move.from })
    and (every place_id: Text {
      room(free, place_id)
        >= gain_by(home.setup, bring, place_id) + gain(home.setup, clear, place_id)
    })
}

// Whether a step takes its thing to a suitable place that she can reach, and clears only spares for
// it.
spec fn is_possible(home: Household, free: FreeSpaces, spares: [ThingId], step: Step) -> Bool {
  step.bring.from == home.locations.get(step.bring.thing_id)
    and step.bring.to is some(place_id)
    and is_choice_for(home.setup, step.bring.thing_id, place_id)
    and (every move in step.clear { spares.has(move.thing_id) })
    and clears_the_way(home, step.bring, step.clear)
    and (if holds_together(home) and has_no_shortfall(free) {
      is_workable(home, free, step.bring, step.clear)
    })
}

spec fn is_on_track(home: Household, free: FreeSpaces, steps: [Step]) -> Bool {
  can_be_followed(home, steps)
    and has_no_shortfall(free)
    and (every place_id: Text { room(free, place_id) == room_after(home, steps, place_id) })
}

proof fn stays_on_track(
  home: Household,
  free: FreeSpaces,
  spares: [ThingId],
  steps: [Step],
  step: Step,
) {
  require every spare in spares { not needs(home.setup, spare) and not touches(steps, spare) }
  require every move in step.clear { spares.has(move.thing_id) }
  require is_helpful(home, step) and clears_the_way(home, step.bring, step.clear)
  require not touches(steps, step.bring.thing_id)
  require step.bring.from is not none and home.locations.get(step.bring.thing_id) == step.bring.from
  require if holds_together(home) and has_no_shortfall(free) {
    is_workable(home, free, step.bring, step.clear)
  }

  claim if holds_together(home) and is_on_track(home, free, steps) {
    can_be_followed(home, steps + [step])
      and (every place_id: Text {
        room(free, place_id) >= gain(home.setup, moves_of(step), place_id)
      })
  }

  if holds_together(home) and is_on_track(home, free, steps) {
    prove are_current(home, moves_of(step))

    prove can_follow(home, steps, step)
  }
}

proof fn counted_once(ids: [Text], id: Text) {
  require ids.all_distinct(it => it)
  claim ids.count_of(id) == Int(ids.has(id))

  if ids.size > 0 { counted_once(ids[..ids.size - 1], id) }
}

// ## No room

spec fn total(home: Household, ids: [ThingId]) -> Int {
  ids.sum(id => size_of(home.setup.things, id))
}

spec fn size_in(home: Household, id: ThingId, place_id: Text) -> Int {
  if home.locations.get(id) == place_id { size_of(home.setup.things, id) } else { 0 }
}

spec fn total_in(home: Household, ids: [ThingId], place_id: Text) -> Int {
  ids.sum(id => size_in(home, id, place_id))
}

spec fn size_for(home: Household, id: ThingId, kind: PlaceKind) -> Int {
  if goes_in(mark_of(home.setup, id), kind) { size_of(home.setup.things, id) } else { 0 }
}

// The spaces that are taken by those of these things that suit a kind of place.
spec fn total_for(home: Household, ids: [ThingId], kind: PlaceKind) -> Int {
  ids.sum(id => size_for(home, id, kind))
}

spec fn can_store(home: Household, free: FreeSpaces, id: ThingId) -> Bool {
  any place_id: Text {
    is_storage(home.setup, place_id)
      and suits(home.setup, id, place_id)
      and room(free, place_id) >= size_of(home.setup.things, id)
  }
}

// Whether a place is storage, and could hold all of these spares that suit it.
spec fn takes_all(home: Household, free: FreeSpaces, spares: [ThingId], place_id: Text) -> Bool {
  is_storage(home.setup, place_id)
    and room(free, place_id) >= total_for(home, spares, kind_of(home.setup, place_id))
}

spec fn can_store_all(home: Household, free: FreeSpaces, spares: [ThingId]) -> Bool {
  opaque

  every id in spares {
    any place_id: Text {
      suits(home.setup, id, place_id) and takes_all(home, free, spares, place_id)
    }
  }
}

spec fn are_the_stores(setup: Setup, free: FreeSpaces, storage: [Store]) -> Bool {
  (every store in storage {
    any id: Text {
      is_storage(setup, id) and store.kind == kind_of(setup, id) and store.spaces == room(free, id)
    }
  })
    and (every id: Text {
      if is_storage(setup, id) {
        any store in storage {
          store.kind == kind_of(setup, id) and store.spaces == room(free, id)
        }
      }
    })
}

spec fn Store.has_room_for(self, home: Household, id: ThingId) -> Bool {
  goes_in(mark_of(home.setup, id), @kind) and @spaces >= size_of(home.setup.things, id)
}

// The same as `can_store_all`, of a list of stores.
spec fn are_enough_for(home: Household, storage: [Store], spares: [ThingId]) -> Bool {
  opaque

  every id in spares {
    any store in storage {
      goes_in(mark_of(home.setup, id), store.kind)
        and store.spaces >= total_for(home, spares, store.kind)
    }
  }
}

// Whether a place is too small for a thing, even without its spares if they can all be stored.
spec fn is_too_tight(
  home: Household,
  free: FreeSpaces,
  spares: [ThingId],
  id: ThingId,
  place_id: Text,
) -> Bool {
  clearable = if can_store_all(home, free, spares) { total_in(home, spares, place_id) } else { 0 }

  room(free, place_id) + clearable < size_of(home.setup.things, id)
}

spec fn is_reachable_place(setup: Setup, place_id: Text) -> Bool {
  setup.places.get(place_id)?.is_reachable == true
}

spec fn is_choice_for(setup: Setup, id: ThingId, place_id: Text) -> Bool {
  is_reachable_place(setup, place_id) and suits(setup, id, place_id)
}

// Whether a place is too small for a thing, or is once the holds that bind it are counted.
spec fn is_closed(
  home: Household,
  free: FreeSpaces,
  spares: [ThingId],
  holds: Holds,
  id: ThingId,
  place_id: Text,
) -> Bool {
  is_too_tight(home, free, spares, id, place_id)
    or (not always_needs(home.setup, id)
      and holds.sure_room(home, free, spares, place_id) < size_of(home.setup.things, id))
}

spec fn fits_nowhere(
  home: Household,
  free: FreeSpaces,
  spares: [ThingId],
  holds: Holds,
  id: ThingId,
) -> Bool {
  every place_id: Text {
    if is_choice_for(home.setup, id, place_id) {
      is_closed(home, free, spares, holds, id, place_id)
    }
  }
}

// Whether the free room and the spares that are left add up to what the steps haven't given out.
spec fn adds_up(home: Household, free: FreeSpaces, spares: [ThingId], steps: [Step]) -> Bool {
  opaque

  (every place_id: Text {
    if is_reachable_place(home.setup, place_id) {
      total_in(home, spares, place_id) <= spare_load(home, place_id)
        and room(free, place_id) + total_in(home, spares, place_id)
          == room_after(home, [], place_id)
            + spare_load(home, place_id)
            - brought(home, steps, place_id, false)
    }
  }) and (if has_ample_storage(home) { can_store_all(home, free, spares) })
}

spec fn has_essentials_first(setup: Setup, ids: [ThingId]) -> Bool {
  every at, id in ids {
    if always_needs(setup, id) {
      every earlier in ids[..at] { always_needs(setup, earlier) }
    }
  }
}

spec fn has_no_room(home: Household, found: Plan, id: ThingId) -> Bool {
  is_crowded_out(home, found.steps, binding(home, found.held, id), id)
    and not has_free_room(home, found.steps, binding(home, found.held, id), id)
    and not is_passed_over(home, found.steps, id)
}

spec fn explains_no_room(home: Household, order: [ThingId], found: Plan) -> Bool {
  every id in found.no_room {
    if has_essentials_first(home.setup, order) or not always_needs(home.setup, id) {
      has_no_room(home, found, id)
    }
  }
}

spec fn are_all_essential(home: Household, steps: [Step]) -> Bool {
  every step in steps { always_needs(home.setup, step.bring.thing_id) }
}

// Whether an essential thing had no room each time that an ordinary one was brought.
spec fn has_had_first_pick(home: Household, steps: [Step], id: ThingId) -> Bool {
  if always_needs(home.setup, id) {
    not is_passed_over(home, steps, id)
      and (is_crowded_out(home, steps, [], id) or are_all_essential(home, steps))
  }
}

proof fn starts_adding_up(home: Household, free: FreeSpaces, spares: [ThingId]) {
  require identical(
    spares,
    home.locations.keys().filter(id => can_reach(home, id) and not needs(home.setup, id)),
  )
  claim if is_on_track(home, free, []) { adds_up(home, free, spares, []) }
  claim if is_on_track(home, free, []) {
    can_store_all(home, free, spares) == has_ample_storage(home)
  }

  prove every place_id: Text {
    total_for(home, spares, kind_of(home.setup, place_id)) == spare_load_in_reach(home, place_id)
  }

  prove every place_id: Text {
    if is_reachable_place(home.setup, place_id) {
      total_in(home, spares, place_id) == spare_load(home, place_id)
    }
  }
}

proof fn sum_of_cleared(ids: [ThingId], clear: [Move], f: fn(ThingId) -> Int) {
  require ids.all_distinct(id => id) and clear.all_distinct(move => move.thing_id)
  require every move in clear { ids.has(move.thing_id) }
  claim ids.sum(id => if clear.any(move => move.thing_id == id) { 0 } else { f(id) })
    == ids.sum(f) - clear.sum(move => f(move.thing_id))

  last = clear.last() else return
  earlier = clear[..clear.size - 1]
  sum_of_cleared(ids, earlier, f)
  at = ids.find(last.thing_id) else return
  sum_differs_at(
    ids,
    at,
    id => if clear.any(move => move.thing_id == id) { 0 } else { f(id) },
    id => if earlier.any(move => move.thing_id == id) { 0 } else { f(id) },
  )
}

proof fn sum_without_one(ids: [ThingId], gone: ThingId, f: fn(ThingId) -> Int) {
  require ids.all_distinct(id => id) and ids.has(gone)
  claim ids.filter(id => id != gone).sum(f) == ids.sum(f) - f(gone)
}

proof fn clearing_lightens(
  home: Household,
  spares: [ThingId],
  step: Step,
  left: [ThingId],
  place_id: Text,
) {
  require spares.all_distinct(id => id) and step.clear.all_distinct(move => move.thing_id)
  require every move in step.clear {
    spares.has(move.thing_id)
      and home.locations.get(move.thing_id) == move.from
      and move.to != place_id
  }

  require identical(
    left,
    spares.filter(spare => not step.clear.any(move => move.thing_id == spare)),
  )
  claim total_in(home, left, place_id)
    == total_in(home, spares, place_id) + gain(home.setup, step.clear, place_id)

  sum_of_cleared(spares, step.clear, id => size_in(home, id, place_id))
  sum_scaled(
    step.clear,
    -1,
    move => size_in(home, move.thing_id, place_id),
    move => gain_by(home.setup, move, place_id),
  )
}

// A store only gains spares that suit it, which then no longer wait for storage.
proof fn clearing_keeps_storage(
  home: Household,
  spares: [ThingId],
  step: Step,
  left: [ThingId],
  place_id: Text,
) {
  require spares.all_distinct(id => id) and step.clear.all_distinct(move => move.thing_id)
  require clears_the_way(home, step.bring, step.clear)
  require every move in step.clear { spares.has(move.thing_id) }
  require identical(
    left,
    spares.filter(spare => not step.clear.any(move => move.thing_id == spare)),
  )
  claim total_for(home, left, kind_of(home.setup, place_id))
      + gain(home.setup, step.clear, place_id)
    <= total_for(home, spares, kind_of(home.setup, place_id))

  kind = kind_of(home.setup, place_id)
  sum_of_cleared(spares, step.clear, id => size_for(home, id, kind))
  sum_le(
    step.clear,
    move => gain_by(home.setup, move, place_id),
    move => size_for(home, move.thing_id, kind),
  )
}

proof fn still_adds_up(
  home: Household,
  free: FreeSpaces,
  spares: [ThingId],
  steps: [Step],
  step: Step,
  now_free: FreeSpaces,
  left: [ThingId],
) {
  require adds_up(home, free, spares, steps) and spares.all_distinct(id => id)
  require is_helpful(home, step)
    and clears_the_way(home, step.bring, step.clear)
    and step.bring.from == home.locations.get(step.bring.thing_id)
  require is_workable(home, free, step.bring, step.clear)
  require every move in step.clear { spares.has(move.thing_id) }
  require identical(
    left,
    spares.filter(spare => not step.clear.any(move => move.thing_id == spare)),
  )
  require every place_id: Text {
    room(now_free, place_id) == room(free, place_id) - gain(home.setup, moves_of(step), place_id)
  }

  claim adds_up(home, now_free, left, steps + [step])

  prove every place_id: Text {
    if is_reachable_place(home.setup, place_id) {
      total_in(home, left, place_id)
        == total_in(home, spares, place_id) + gain(home.setup, step.clear, place_id)
    }
  } by {
    clearing_lightens(home, spares, step, left, place_id)
  }

  prove every place_id: Text {
    total_in(home, left, place_id) <= total_in(home, spares, place_id)
  }

  prove every place_id: Text {
    if takes_all(home, free, spares, place_id) { takes_all(home, now_free, left, place_id) }
  } by {
    clearing_keeps_storage(home, spares, step, left, place_id)
  }

  prove if can_store_all(home, free, spares) { can_store_all(home, now_free, left) }
}

proof fn crowded_out_now(
  home: Household,
  free: FreeSpaces,
  spares: [ThingId],
  holds: Holds,
  steps: [Step],
  id: ThingId,
) {
  require is_on_track(home, free, steps) and adds_up(home, free, spares, steps)
  require fits_nowhere(home, free, spares, holds, id) and has_had_first_pick(home, steps, id)
  require holds.can_clear_all == has_ample_storage(home)
  claim is_crowded_out(home, steps, binding(home, holds.held, id), id)
    and not has_free_room(home, steps, binding(home, holds.held, id), id)
}

proof fn keeps_first_pick(
  home: Household,
  free: FreeSpaces,
  spares: [ThingId],
  holds: Holds,
  steps: [Step],
  step: Step,
  id: ThingId,
) {
  require is_on_track(home, free, steps) and adds_up(home, free, spares, steps)
  require has_had_first_pick(home, steps, id) and holds.can_clear_all == has_ample_storage(home)
  require if always_needs(home.setup, id) and not always_needs(home.setup, step.bring.thing_id) {
    fits_nowhere(home, free, spares, holds, id)
  }

  claim has_had_first_pick(home, steps + [step], id)

  if fits_nowhere(home, free, spares, holds, id) {
    crowded_out_now(home, free, spares, holds, steps, id)
  }
}

// ## Held room

spec fn are_sought(home: Household, ids: [ThingId]) -> Bool {
  every id in ids { is_lost_essential(home, id) }
}

spec fn gives_first_pick(home: Household, order: [ThingId]) -> Bool {
  holds_together(home) and has_ample_storage(home) and has_essentials_first(home.setup, order)
}

spec fn are_held_if_possible(home: Household, sought: [ThingId], held: [Move]) -> Bool {
  every id in sought { is_held_if_possible(home, held, id) }
}

// What would be left in a place with all its spares gone, and its holds taken up.
spec fn Holds.most_room(
  self,
  home: Household,
  free: FreeSpaces,
  spares: [ThingId],
  place_id: Text,
) -> Int {
  room(free, place_id) + total_in(home, spares, place_id) - spaces_taken(home, @held, place_id)
}

// The same, if the spares are sure to have storage, and otherwise with them left there.
spec fn Holds.sure_room(
  self,
  home: Household,
  free: FreeSpaces,
  spares: [ThingId],
  place_id: Text,
) -> Int {
  if @can_clear_all and can_store_all(home, free, spares) {
    @most_room(home, free, spares, place_id)
  } else {
    room(free, place_id) - spaces_taken(home, @held, place_id)
  }
}

spec fn Holds.all_fit(self, home: Household, free: FreeSpaces, spares: [ThingId]) -> Bool {
  every place_id: Text {
    if is_reachable_place(home.setup, place_id) { @most_room(home, free, spares, place_id) >= 0 }
  }
}

// Whether the holds fit, and no other lost thing would fit beside them.
spec fn Holds.is_up_to_date(self, home: Household, free: FreeSpaces, spares: [ThingId]) -> Bool {
  are_proper_holds(home, @held)
    and (if has_no_shortfall(free) { @all_fit(home, free, spares) })
    and (if can_store_all(home, free, spares) {
      every id in @sought {
        is_held(@held, id)
          or (every place_id: Text {
            if is_choice_for(home.setup, id, place_id) {
              @most_room(home, free, spares, place_id) < size_of(home.setup.things, id)
            }
          })
      }
    })
}

spec fn still_holds_all(held: [Move], before: [Move]) -> Bool {
  every move in before { is_held(held, move.thing_id) }
}

spec fn Holds.fits_beside(
  self,
  home: Household,
  free: FreeSpaces,
  spares: [ThingId],
  step: Step,
) -> Bool {
  step.bring.to is some(place_id)
    and @most_room(home, free, spares, place_id) >= size_of(home.setup.things, step.bring.thing_id)
}

// Whether a step is for an essential thing, fits beside the holds, or leaves each a place.
spec fn Holds.is_respected_by(
  self,
  home: Household,
  free: FreeSpaces,
  spares: [ThingId],
  step: Step,
) -> Bool {
  always_needs(home.setup, step.bring.thing_id)
    or @fits_beside(home, free, spares, step)
    or still_holds_all(@after(home, free, spares, step).held, @held)
}

proof fn stay_held_if_possible(home: Household, sought: [ThingId], before: [Move], held: [Move]) {
  claim if are_held_if_possible(home, sought, before) and still_holds_all(held, before) {
    are_held_if_possible(home, sought, held)
  }
}

// While only essential things have been brought, they're what any lost one is crowded out by.
proof fn held_if_possible_now(
  home: Household,
  free: FreeSpaces,
  spares: [ThingId],
  holds: Holds,
  steps: [Step],
) {
  require has_ample_storage(home)
    and is_on_track(home, free, steps)
    and adds_up(home, free, spares, steps)
  require holds.is_up_to_date(home, free, spares) and are_sought(home, holds.sought)
  require are_all_essential(home, steps) and (every step in steps { is_helpful(home, step) })
  claim are_held_if_possible(home, holds.sought, holds.held)

  prove is_for_essentials(home, Plan { steps, held: holds.held }, holds.held)
  prove every id in holds.sought {
    is_held(holds.held, id) or is_crowded_out(home, steps, holds.held, id)
  }
}

proof fn held_room_is_left(
  home: Household,
  free: FreeSpaces,
  spares: [ThingId],
  holds: Holds,
  steps: [Step],
) {
  require adds_up(home, free, spares, steps) and holds.all_fit(home, free, spares)
  claim leaves_held_room(home, steps, holds.held)
}

proof fn still_held_if_possible(
  home: Household,
  free: FreeSpaces,
  spares: [ThingId],
  holds: Holds,
  steps: [Step],
  step: Step,
  now_free: FreeSpaces,
  left: [ThingId],
  now_holds: Holds,
) {
  require has_ample_storage(home) and is_on_track(home, free, steps) and has_no_shortfall(now_free)
  require adds_up(home, free, spares, steps) and adds_up(home, now_free, left, steps + [step])
  require every made in steps + [step] { is_helpful(home, made) }
  require has_had_first_pick(home, steps, step.bring.thing_id)
  require holds.is_up_to_date(home, free, spares) and are_sought(home, holds.sought)
  require are_all_essential(home, steps) or are_held_if_possible(home, holds.sought, holds.held)
  require always_needs(home.setup, step.bring.thing_id)
    or holds.fits_beside(home, free, spares, step)
    or still_holds_all(now_holds.held, holds.held)
  require if can_store_all(home, now_free, left) and holds.all_fit(home, now_free, left) {
    still_holds_all(now_holds.held, holds.held)
  }

  claim are_all_essential(home, steps + [step])
    or are_held_if_possible(home, holds.sought, now_holds.held)

  if are_all_essential(home, steps + [step]) { return }
  if are_all_essential(home, steps) { held_if_possible_now(home, free, spares, holds, steps) }
  place_id = step.bring.to else return

  // An essential thing can't come after an ordinary one, since it was crowded out by then.
  prove brought(home, steps, place_id, true) <= brought(home, steps, place_id, false)
  prove total_in(home, left, place_id) >= 0
  prove not always_needs(home.setup, step.bring.thing_id)
  prove if holds.fits_beside(home, free, spares, step) { holds.all_fit(home, now_free, left) }
  stay_held_if_possible(home, holds.sought, holds.held, now_holds.held)
}

// ## Putting away

spec fn Allotment.is_for(self, home: Household) -> Bool {
  (every id: Text { @needed.has(id) == needs(home.setup, id) })
    and (every place_id: Text { @best_first.has(place_id) == home.setup.places.has(place_id) })
}

// Whether an allotment is for this plan, and what's claimed of all the moves is true of those so
// far.
spec fn Allotment.is_up_to_date(self, home: Household, found: Plan) -> Bool {
  @is_for(home)
    and @after_steps.holds.held.is_empty() == found.held.is_empty()
    and are_proper_places(home, found.steps, @made)
    and (if holds_together(home) {
      fit_beside(home, found.steps, @made)
        and (every place_id, _ in home.setup.places {
          room(@unclaimed, place_id)
            == least_room(home, found.steps, place_id) - spaces_taken(home, @made, place_id)
        })
    })
}
