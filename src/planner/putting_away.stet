// Stage 4, which finds a place for each thing that has a warning. The steps are chosen first, so
// this only gives out the room that they leave.
part of planner

// A move for each warning that can have one. Those that a page has `shown` are kept if they can be.
pub fn places_to_put_away(home: Household, found: Plan, shown: [Move] = []) -> List<Move> {
  claim are_proper_places(home, found.steps, result)
  claim if holds_together(home) { fit_beside(home, found.steps, result) }

  // Unless room is held, or reserved for later, a thing only goes without a place if there's none.
  claim every id: Text {
    if holds_together(home)
        and is_left_out(home, found.steps, id)
        and (always_needs(home.setup, id)
          or (found.held.is_empty()
            and not Reserve(home, found.steps, found.no_room, shown).has_any_for_later())) {
      is_sent_if_possible(home, found.steps, result, id)
    }
  }

  moved = moved_by(found.steps)
  warned = marks.warnings(home).map(it => it.thing_id).filter(id => not moved.has(id))
  prove every id: Text { warned.has(id) == is_left_out(home, found.steps, id) }
  if warned.is_empty() { return [] }
  usual = put_away_in_best_order(home, found, shown, warned)
  reserve = Reserve(home, found.steps, found.no_room, shown)
  if reserve.is_met_by(usual) { return usual }

  // Those places would take reserved room, so the reserve picks others, which are then kept as if
  // they'd been shown. While room is held, or reserved for later, ordinary things get no more.
  is_spoken_for = not found.held.is_empty() or reserve.has_any_for_later()
  rest = warned.filter(id => is_essential(home.setup, id) or not is_spoken_for)
  put_away_in_order(home, found, reserve.harmless_moves(shown, warned), rest)
}

// The things choose in the order given, unless more of her own get a place by choosing first.
fn put_away_in_best_order(
  home: Household,
  found: Plan,
  to_keep: [Move],
  ids: [ThingId],
) -> List<Move> {
  proved require every id in ids { is_left_out(home, found.steps, id) }
  claim are_proper_places(home, found.steps, result)
  claim if holds_together(home) { fit_beside(home, found.steps, result) }
  claim every id in ids {
    if holds_together(home) and (found.held.is_empty() or always_needs(home.setup, id)) {
      is_sent_if_possible(home, found.steps, result, id)
    }
  }

  usual = put_away_in_order(home, found, to_keep, ids)
  essentials = ids.filter(id => is_essential(home.setup, id))
  if essentials_among(home, usual) == essentials.size { return usual }

  // If something has to go without, it shouldn't be her medicine.
  essentials_first = ids.sorted_by(id => not is_essential(home.setup, id))
  safest = put_away_in_order(home, found, to_keep, essentials_first)
  if essentials_among(home, safest) > essentials_among(home, usual) { safest } else { usual }
}

fn essentials_among(home: Household, made: [Move]) -> Int {
  made.count(move => is_essential(home.setup, move.thing_id))
}

// Keeps each of these places that it can, and then has the things that have none choose in turn.
fn put_away_in_order(home: Household, found: Plan, to_keep: [Move], ids: [ThingId]) -> List<Move> {
  proved require every id in ids { is_left_out(home, found.steps, id) }
  claim are_proper_places(home, found.steps, result)
  claim if holds_together(home) { fit_beside(home, found.steps, result) }
  claim every id in ids {
    if holds_together(home) and (found.held.is_empty() or always_needs(home.setup, id)) {
      is_sent_if_possible(home, found.steps, result, id)
    }
  }

  moved = moved_by(found.steps)
  var allotment = Allotment(home, found)
  for move in to_keep {
    invariant allotment.is_up_to_date(home, found)

    is_current = marks.is_in_wrong_place(home, move.thing_id)
      and not moved.has(move.thing_id)
      and move.from == home.locations.get(move.thing_id)
    if is_current and move.to is some(place_id) {
      allotment.keep(home, found, move.thing_id, place_id)
    }
  }

  for done, id in ids {
    invariant allotment.is_up_to_date(home, found)
    invariant every earlier in ids[..done] {
      if holds_together(home) and (found.held.is_empty() or always_needs(home.setup, earlier)) {
        is_sent_if_possible(home, found.steps, allotment.made, earlier)
      }
    }

    allotment.choose(home, found, id)
  }

  allotment.made
}

// The places that warnings have been given so far, and the room that's left for the others.
type Allotment {
  needed: Set<ThingId>,
  best_first: List<PlaceId>,
  made: List<Move> = [],
  unclaimed: FreeSpaces,
  // The holds if no warning is done, and if all of those in `made` are.
  after_steps: HoldsAfterSteps,
  after_all: HoldsAfterSteps,
  // Trying a move on the holds is slow, so it isn't repeated for a thing just like one that has
  // failed since the last move.
  turned_away: Set<(PlaceId?, Size, Mark, Bool)> = Set(),
}

fn Allotment.new(home: Household, found: Plan) -> Allotment {
  claim result.is_up_to_date(home, found)

  after_steps = HoldsAfterSteps(home, found)
  Allotment {
    needed: readiness.needed(home.setup),
    best_first: by_preference(home.setup),
    unclaimed: always_free(home, found.steps),
    after_all: after_steps,
    after_steps,
  }
}

// A thing keeps a place if it would pick that one, given it as its first choice.
fn Allotment.keep(edit self, home: Household, found: Plan, id: ThingId, place_id: PlaceId) {
  proved require @is_up_to_date(home, found) and is_left_out(home, found.steps, id)
  claim @is_up_to_date(home, found)

  if @has_sent(id) { return }
  choices = @choices_for(home, id).sorted_by(choice => choice != place_id)
  if @pick(home, id, choices) == place_id { @send(home, id, place_id) }
}

fn Allotment.choose(edit self, home: Household, found: Plan, id: ThingId) {
  proved require @is_up_to_date(home, found) and is_left_out(home, found.steps, id)
  claim @is_up_to_date(home, found)
  claim if holds_together(home) and (found.held.is_empty() or always_needs(home.setup, id)) {
    is_sent_if_possible(home, found.steps, @made, id)
  }

  claim every other: Text {
    if is_sent_if_possible(home, found.steps, old @made, other) {
      is_sent_if_possible(home, found.steps, @made, other)
    }
  }

  if @has_sent(id) { return }
  choices = @choices_for(home, id)
  if @pick(home, id, choices) is some(place_id) { @send(home, id, place_id) }
}

fn Allotment.has_sent(self, id: ThingId) -> Bool { @made.any(move => move.thing_id == id) }

fn Allotment.choices_for(self, home: Household, id: ThingId) -> List<PlaceId> {
  proved require @is_for(home)
  claim every place_id: Text {
    result.has(place_id)
      == (may_go_in(home, id, place_id)
        and room(@unclaimed, place_id) >= size_of(home.setup.things, id))
  }

  size = home.spaces_of(id)
  roomy = @best_first.filter(place_id => (@unclaimed.get(place_id) else 0) >= size)
  places_to_send_to(home, roomy, id, stays_in_reach(home, @needed, id))
}

// The first choice that leaves lost things their room, whether this warning is done first or last.
// As with a step, only an essential thing may take that room, and only if it has no other choice.
fn Allotment.pick(edit self, home: Household, id: ThingId, choices: [PlaceId]) -> PlaceId? {
  claim identical(self, Allotment { ..old self, turned_away: @turned_away })
  claim if result is some(place_id) { choices.has(place_id) }
  claim if @after_steps.holds.held.is_empty() or always_needs(home.setup, id) {
    (result is none) == choices.is_empty()
  }

  if choices.is_empty() or @after_steps.holds.held.is_empty() { return choices.first() }
  from = home.locations.get(id)
  kind = (from, home.spaces_of(id), mark_of(home.setup, id), stays_in_reach(home, @needed, id))
  may_take_held_room = is_essential(home.setup, id)
  if @turned_away.has(kind) and not may_take_held_room { return none }
  harmless = choices.first_where(to => {
    move = Move { thing_id: id, from, to }
    @after_all.leaves_holds(home, move) and @after_steps.leaves_holds(home, move)
  })

  if may_take_held_room { return harmless else choices[0] }
  if harmless is none { @turned_away.add(kind) }
  harmless
}

// The room that the thing leaves isn't counted, since this warning may be done last.
fn Allotment.send(edit self, home: Household, id: ThingId, to: PlaceId) {
  claim every place_id: Text {
    room(@unclaimed, place_id) + spaces_taken(home, @made, place_id)
      == room(old @unclaimed, place_id) + spaces_taken(home, old @made, place_id)
  }

  move = Move { thing_id: id, from: home.locations.get(id), to }
  @unclaimed.get_or_insert(to, 0) -= home.spaces_of(id)
  @after_all = @after_all.after(home, move)
  @turned_away.clear()
  @made.push(move)
}

fn stays_in_reach(home: Household, needed: Set<ThingId>, id: ThingId) -> Bool {
  needed.has(id) and readiness.is_within_reach(home, id)
}

// Those of these places that a thing may be sent to if there's room, with its own room's first.
fn places_to_send_to(
  home: Household,
  among: [PlaceId],
  id: ThingId,
  only_in_reach: Bool,
) -> List<PlaceId> {
  proved require every place_id in among { home.setup.places.has(place_id) }
  proved require only_in_reach == (needs(home.setup, id) and can_reach(home, id))
  claim every place_id: Text {
    result.has(place_id) == (among.has(place_id) and may_go_in(home, id, place_id))
  }

  from = home.locations.get(id) else ""
  among
    .filter(place_id => {
      is_suitable(home.setup, id, place_id)
        and (not only_in_reach or home.setup.places.get(place_id)?.is_reachable == true)
    })
    .sorted_by(place_id => distance(home.setup, from, place_id))
}

// The places that hold the most are first, and then they go by their names and their rooms'.
fn by_preference(setup: Setup) -> List<PlaceId> {
  claim every id: Text { result.has(id) == setup.places.has(id) }

  setup.places.keys().sorted_by(id => {
    place = setup.places.get(id) else panic("that's one of its keys")
    (-place.capacity, text_order.sort_key(place.name), text_order.sort_key(place.room))
  })
}
