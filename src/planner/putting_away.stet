// Stage 4, which finds a place for each thing that has a warning. The steps are chosen first, so
// this only gives out the room that they leave.
part of planner

// A move for each warning that can have one. Those that a page has `shown` are kept if they can be.
pub fn places_to_put_away(home: Household, found: Plan, shown: [Move] = []) -> List<Move> {
  claim are_proper_places(home, found.steps, result)
  claim if holds_together(home) { fit_beside(home, found.steps, result) }

  // Unless room is held, or reserved for later, a thing only goes without a place if there's none.
  claim every id: Text {
    if holds_together(home)
        and is_left_out(home, found.steps, id)
        and (always_needs(home.setup, id)
          or (found.held.is_empty() and not is_reserved_for_later(home, found, shown))) {
      is_sent_if_possible(home, found.steps, result, id)
    }
  }

  moved = moved_by(found.steps)
  warned = marks.warnings(home).map(it => it.thing_id).filter(id => not moved.has(id))
  prove every id: Text { warned.has(id) == is_left_out(home, found.steps, id) }
  if warned.is_empty() { return [] }
  usual = put_away_in_best_order(home, found, shown, warned)
  reserve = Reserve(home, found.steps, found.no_room, shown)
  if reserve.is_met_by(usual) { return usual }

  // While room is held, or reserved for later, an ordinary thing only gets a place that the reserve
  // gives it.
  is_spoken_for = not found.held.is_empty() or is_reserved_for_later(home, found, shown)
  rest = warned.filter(id => is_essential(home.setup, id) or not is_spoken_for)
  put_away_in_order(home, found, reserve.harmless_moves(shown, warned), rest)
}

// Whether something that she always needs will only have room once the warnings are done.
fn is_reserved_for_later(home: Household, found: Plan, shown: [Move]) -> Bool {
  Reserve(home, found.steps, found.no_room, shown).timings.has(:later)
}

fn put_away_in_best_order(
  home: Household,
  found: Plan,
  first: [Move],
  ids: [ThingId],
) -> List<Move> {
  proved require every id in ids { is_left_out(home, found.steps, id) }
  claim are_proper_places(home, found.steps, result)
  claim if holds_together(home) { fit_beside(home, found.steps, result) }
  claim every id in ids {
    if holds_together(home) and (found.held.is_empty() or always_needs(home.setup, id)) {
      is_sent_if_possible(home, found.steps, result, id)
    }
  }

  usual = put_away_in_order(home, found, first, ids)
  essentials = ids.filter(id => is_essential(home.setup, id))
  if essentials_among(home, usual) == essentials.size { return usual }

  // If something has to go without, it shouldn't be her medicine.
  essentials_first = ids.sorted_by(id => not is_essential(home.setup, id))
  safest = put_away_in_order(home, found, first, essentials_first)
  if essentials_among(home, safest) > essentials_among(home, usual) { safest } else { usual }
}

fn essentials_among(home: Household, made: [Move]) -> Int {
  made.count(move => is_essential(home.setup, move.thing_id))
}

// A thing's turn to choose, which may be from just one place.
data Turn { id: ThingId, only: PlaceId? = none }

// Makes each move in `first` that it can, and then has these things choose, unless they've moved.
fn put_away_in_order(home: Household, found: Plan, first: [Move], ids: [ThingId]) -> List<Move> {
  proved require every id in ids { is_left_out(home, found.steps, id) }
  claim are_proper_places(home, found.steps, result)
  claim if holds_together(home) { fit_beside(home, found.steps, result) }
  claim every id in ids {
    if holds_together(home) and (found.held.is_empty() or always_needs(home.setup, id)) {
      is_sent_if_possible(home, found.steps, result, id)
    }
  }

  moved = moved_by(found.steps)
  current = first.filter(move => {
    marks.is_in_wrong_place(home, move.thing_id)
      and not moved.has(move.thing_id)
      and move.from == home.locations.get(move.thing_id)
      and move.to is not none
  })

  turns =
    current.map(move => Turn { id: move.thing_id, only: move.to }) + ids.map(id => Turn { id })
  prove every turn in turns { is_left_out(home, found.steps, turn.id) }
  prove every id in ids { turns.has(Turn { id }) }
  needed = readiness.needed(home.setup)
  best_first = by_preference(home.setup)
  after_steps = HoldsAfterSteps(home, found)
  var unclaimed = always_free(home, found.steps), after_all = copy after_steps, made = List<Move>()

  // Looking out for lost things is slow, so it isn't repeated for a thing just like one that
  // failed.
  var turned_away = Set<(PlaceId?, Size, Mark, Bool)>()
  for done, turn in turns {
    // What's claimed of the result is true of the moves so far.
    invariant are_proper_places(home, found.steps, made)
    invariant if found.held.is_empty() { turned_away.is_empty() }
    invariant if holds_together(home) { fit_beside(home, found.steps, made) }
    invariant every place_id, _ in home.setup.places {
      if holds_together(home) {
        room(unclaimed, place_id)
          == least_room(home, found.steps, place_id) - spaces_taken(home, made, place_id)
      }
    }

    invariant every earlier in turns[..done] {
      if holds_together(home)
          and earlier.only is none
          and (found.held.is_empty() or always_needs(home.setup, earlier.id)) {
        is_sent_if_possible(home, found.steps, made, earlier.id)
      }
    }

    Turn { id, only } = turn
    if made.any(move => move.thing_id == id) { continue }
    (from, size) = (home.locations.get(id), home.spaces_of(id))
    stays_in_reach = needed.has(id) and readiness.is_within_reach(home, id)
    roomy = best_first.filter(place_id => (unclaimed.get(place_id) else 0) >= size)
    choices = places_to_send_to(home, roomy, id, stays_in_reach).sorted_by(to => to != only)
    kind = (from, size, mark_of(home.setup, id), stays_in_reach)
    may_take_held_room = is_essential(home.setup, id)
    if choices.is_empty() or (turned_away.has(kind) and not may_take_held_room) { continue }

    // Lost things still hold their room whether this warning is done first or last. As with a step,
    // only an essential thing may take it, and only if it has no other choice.
    harmless = choices.first_where(to => {
      move = Move { thing_id: id, from, to }
      found.held.is_empty()
        or (after_all.leaves_holds(home, move) and after_steps.leaves_holds(home, move))
    })

    if harmless is none and not may_take_held_room {
      turned_away.add(kind)
      continue
    }

    to = harmless else choices[0]
    if only is not none and to != only { continue }

    // The room that it leaves isn't counted, since this warning may be done last.
    unclaimed.get_or_insert(to, 0) -= size
    move = Move { thing_id: id, from, to }
    after_all = after_all.after(home, move)
    turned_away.clear()
    made.push(move)
  }

  made
}

// Those of these places that a thing may be sent to if there's room, with its own room's first.
fn places_to_send_to(
  home: Household,
  among: [PlaceId],
  id: ThingId,
  stays_in_reach: Bool,
) -> List<PlaceId> {
  proved require every place_id in among { home.setup.places.has(place_id) }
  proved require stays_in_reach == (needs(home.setup, id) and can_reach(home, id))
  claim every place_id: Text {
    result.has(place_id) == (among.has(place_id) and may_go_in(home, id, place_id))
  }

  from = home.locations.get(id) else ""
  among
    .filter(place_id => {
      is_suitable(home.setup, id, place_id)
        and (not stays_in_reach or home.setup.places.get(place_id)?.is_reachable == true)
    })
    .sorted_by(place_id => distance(home.setup, from, place_id))
}

// The places that hold the most are first, and then they go by their names and their rooms'.
fn by_preference(setup: Setup) -> List<PlaceId> {
  claim every id: Text { result.has(id) == setup.places.has(id) }

  setup.places.keys().sorted_by(id => {
    place = setup.places.get(id) else panic("that's one of its keys")
    (-place.capacity, text_order.sort_key(place.name), text_order.sort_key(place.room))
  })
}
