// Works out a departing helper's list: what to bring down, where to put it, and what to clear
// first.
part planner/following
part planner/giving_way
part planner/holding
part planner/promises
part planner/proofs
part planner/putting_away
part planner/reserving
part planner/sparing

import extra/text_order
import ../share/entries { Bulk, Mark, PlaceKind, goes_in }
import ./household { Household, Place, PlaceId, Setup, Thing, ThingId }
import ./marks { is_misplaced, is_suitable, kind_of, mark_of, suits }
import ./moves { Move, Step, all_suit, are_current, gain, gain_by, moves_of }
import ./readiness { can_reach, needs }
import ./soundness { holds_together, load, size_of }

// Each thing that she needs and can't reach is in one of the first three lists.
pub data Plan {
  steps: List<Step> = [],
  lost: List<ThingId> = [],
  no_room: List<ThingId> = [],
  // Where room is kept for the lost things that she always needs.
  held: List<Move> = [],
  // The things that she always needs and that are owed room, if a warning made the steps change.
  kept_for: List<ThingId> = [],
}

// The steps as they would be if no warning took or freed any room. planner/promises.stet defines
// the words that these claims use.
pub fn plan(home: Household) -> Plan {
  claim every step in result.steps { is_helpful(home, step) and clears_nothing_needed(home, step) }
  claim every step in result.steps { clears_the_way(home, step.bring, step.clear) }

  // Nothing is brought, cleared or kept room for in a place that doesn't suit it.
  claim every step in result.steps { all_suit(home.setup, moves_of(step)) }
  claim all_suit(home.setup, result.held)

  // Each thing that's missing is listed once, and nothing else is.
  claim every id: Text {
    result.times_listed(id) == Int(needs(home.setup, id) and not can_reach(home, id))
  }

  claim result.knows_whats_lost(home)

  // Every saved home holds together, so its steps fit, and "no room" is only said with good reason.
  claim if holds_together(home) { can_be_followed(home, result.steps) }
  claim if holds_together(home) {
    every id in result.no_room {
      is_crowded_out(home, result.steps, binding(home, result.held, id), id)
    }
  }

  // Room that the list itself frees isn't left empty, or given to something that matters less.
  claim if holds_together(home) {
    every id in result.no_room {
      not has_free_room(home, result.steps, binding(home, result.held, id), id)
        and not is_passed_over(home, result.steps, id)
    }
  }

  // Room that's said to be kept is real, and no step takes it.
  claim are_proper_holds(home, result.held)
  claim if holds_together(home) { leaves_held_room(home, result.steps, result.held) }

  // Her lost pills never go without room for the sake of an ordinary thing.
  claim if holds_together(home) and has_ample_storage(home) {
    every id: Text {
      if is_lost_essential(home, id) { has_its_due(home, result.held, id) }
    }
  }

  largest_first = missing_by_size(home)
  sought = largest_first.filter(id => is_essential(home.setup, id) and not home.locations.has(id))
  found = plan_in_best_order(home, largest_first, sought)
  fitting = sought.filter(id => has_hold(found.held, id))
  if fitting.size == sought.size { return found }

  // A lost thing that can't fit anyway mustn't steer the steps.
  without_the_rest = plan_in_best_order(home, largest_first, fitting)
  proof all_keep_their_due(home, sought, found.held, without_the_rest.held)
  if keeps_all(without_the_rest.held, found.held) { without_the_rest } else { found }
}

// Placing the largest things first wastes no room, since each size divides the next.
fn missing_by_size(home: Household) -> List<ThingId> {
  claim are_missing(home, result)
  claim every id: Text {
    result.count_of(id) == Int(needs(home.setup, id) and not can_reach(home, id))
  }

  readiness.missing(home).sorted_by(id => -Int(home.spaces_of(id)))
}

fn plan_in_best_order(home: Household, largest_first: [ThingId], sought: [ThingId]) -> Plan {
  proved require are_missing(home, largest_first) and are_sought(home, sought)
  claim accounts_for(home, largest_first, result)
  claim if holds_together(home) {
    every id in result.no_room { has_no_room(home, result, id) }
  }

  claim if holds_together(home) and has_ample_storage(home) {
    all_have_their_due(home, sought, result.held)
  }

  tightest = plan_with_best_care(home, largest_first, sought)
  if has_room_for_all(tightest, sought) { return tightest }

  // If something has to go without, it shouldn't be her medicine. Where storage is tight, this
  // order may even find room for everything.
  essentials_first = largest_first.sorted_by(id => not is_essential(home.setup, id))
  prove every id: Text { essentials_first.count_of(id) == largest_first.count_of(id) } by {
    permutation_count_of(essentials_first, largest_first, id)
  }

  prove has_essentials_first(home.setup, essentials_first)
  safest = plan_with_best_care(home, essentials_first, sought)
  proof all_keep_their_due(home, sought, safest.held, tightest.held)
  is_safer = tightest.no_room.any(id => is_essential(home.setup, id))
    or not keeps_all(tightest.held, safest.held)
  fits_more = safest.no_room.is_empty() and keeps_all(safest.held, tightest.held)
  if is_safer or fits_more { safest } else { tightest }
}

// Unmarked things only give way to dangerous ones if that finds room for more.
fn plan_with_best_care(home: Household, missing: [ThingId], sought: [ThingId]) -> Plan {
  proved require are_missing(home, missing) and are_sought(home, sought)
  claim accounts_for(home, missing, result)
  claim if holds_together(home) { explains_no_room(home, missing, result) }
  claim if gives_first_pick(home, missing) { all_have_their_due(home, sought, result.held) }

  usual = plan_in_order(home, missing, sought, gives_way: false)
  could_give_way = home.setup.things.any((_, thing) => thing.mark is :dangerous)
    and home.setup.places.any((_, place) => place.kind is :ordinary)
  if has_room_for_all(usual, sought) or not could_give_way { return usual }
  careful = plan_in_order(home, missing, sought, gives_way: true)
  if who_gets_room(home, missing, careful) > who_gets_room(home, missing, usual) {
    careful
  } else {
    usual
  }
}

fn has_room_for_all(found: Plan, sought: [ThingId]) -> Bool {
  found.no_room.is_empty() and sought.all(id => has_hold(found.held, id))
}

// The things whose steps can't be done first, since they need room that an earlier step makes or
// would take room that it needs.
pub fn held_back(home: Household, steps: [Step]) -> Set<ThingId> {
  var free = free_spaces(home), ids = Set<ThingId>()
  var least_free = copy free
  for step in steps {
    var if_first = copy least_free
    account_for_all(edit if_first, home, step.moves())
    if if_first.any((_, spaces) => spaces < 0) { ids.add(step.bring.thing_id) }
    account_for_all(edit free, home, step.moves())
    keep_least(edit least_free, free)
  }

  ids
}

pub fn moved_by(steps: [Step]) -> Set<ThingId> {
  Set.of(steps.flat_map(step => step.moves()).map(move => move.thing_id))
}

pub fn is_essential(setup: Setup, id: Str) -> Bool { setup.things.get(id)?.is_essential else false }

// How many spaces each place would have left after the moves so far.
type FreeSpaces = Map<PlaceId, Int>

fn plan_in_order(home: Household, missing: [ThingId], sought: [ThingId], gives_way: Bool) -> Plan {
  proved require are_missing(home, missing) and are_sought(home, sought)
  claim accounts_for(home, missing, result)
  claim if holds_together(home) { explains_no_room(home, missing, result) }
  claim if gives_first_pick(home, missing) { all_have_their_due(home, sought, result.held) }

  // Only spare things are ever cleared away.
  var spares = spares_within_reach(home)
  var free = free_spaces(home)
  var found = Plan {
    lost: missing.filter(id => not home.locations.has(id)),
    no_room: missing.filter(id => home.locations.has(id)),
  }

  var holds = Holds(home, free, spares, sought)

  // A thing has no room until a step is found for it. Each step may make room for one that had
  // none, so the search starts again from the top.
  proof starts_adding_up(home, free, spares)
  while next_step(home, free, spares, holds, found.no_room, gives_way) is some(step) {
    invariant every id: Text { found.times_listed(id) == missing.count_of(id) }
    invariant every spare in spares {
      not needs(home.setup, spare) and not touches(found.steps, spare)
    }

    invariant every id in found.no_room { missing.has(id) and not touches(found.steps, id) }
    invariant found.no_room.all_distinct(id => id) and spares.all_distinct(spare => spare)
    invariant if holds_together(home) { is_on_track(home, free, found.steps) }
    invariant if holds_together(home) { adds_up(home, free, spares, found.steps) }
    invariant if has_essentials_first(home.setup, missing) {
      has_essentials_first(home.setup, found.no_room)
    }

    invariant if holds_together(home) and has_essentials_first(home.setup, missing) {
      every id in found.no_room { has_had_first_pick(home, found.steps, id) }
    }

    invariant holds.sought == sought and holds.is_up_to_date(home, free, spares)
    invariant if holds_together(home) { holds.can_clear_all == has_ample_storage(home) }
    invariant if gives_first_pick(home, missing) {
      are_all_essential(home, found.steps) or all_have_their_due(home, sought, holds.held)
    }

    proof stays_on_track(home, free, spares, found.steps, step)
    prove every id in found.no_room {
      if holds_together(home) and has_essentials_first(home.setup, missing) {
        has_had_first_pick(home, found.steps + [step], id)
      }
    } by {
      keeps_first_pick(home, free, spares, holds, found.steps, step, id)
    }

    spec was_free = free
    spec were_spare = spares
    spec was_held = holds
    holds = holds.after(home, copy free, spares, step)
    free = free_after(home, free, step)
    spares = spares_after(spares, step)
    prove holds.is_up_to_date(home, free, spares)
    prove if holds_together(home) { adds_up(home, free, spares, found.steps + [step]) } by {
      still_adds_up(home, was_free, were_spare, found.steps, step, free, spares)
    }

    prove if gives_first_pick(home, missing) {
      are_all_essential(home, found.steps + [step]) or all_have_their_due(home, sought, holds.held)
    } by {
      still_have_their_due(
        home, was_free, were_spare, was_held, found.steps, step, free, spares, holds,
      )
    }

    proof counted_once(found.no_room, step.bring.thing_id)
    found.no_room.retain(id => id != step.bring.thing_id)
    found.steps.push(step)
  }

  prove every id in found.no_room {
    if holds_together(home)
        and (has_essentials_first(home.setup, missing) or not always_needs(home.setup, id)) {
      is_crowded_out(home, found.steps, binding(home, holds.held, id), id)
        and not has_free_room(home, found.steps, binding(home, holds.held, id), id)
    }
  } by {
    crowded_out_now(home, free, spares, holds, found.steps, id)
  }

  prove if holds_together(home) { leaves_held_room(home, found.steps, holds.held) } by {
    held_room_is_left(home, free, spares, holds, found.steps)
  }

  prove if gives_first_pick(home, missing) and are_all_essential(home, found.steps) {
    all_have_their_due(home, sought, holds.held)
  } by {
    have_their_due_now(home, free, spares, holds, found.steps)
  }

  found.held = holds.held
  prove every id: Text { found.times_listed(id) == missing.count_of(id) }
  prove found.knows_whats_lost(home)
  prove every step in found.steps { is_helpful(home, step) and clears_nothing_needed(home, step) }
  prove every step in found.steps { clears_the_way(home, step.bring, step.clear) }
  found
}

// The step for the first of these things that there's room for.
fn next_step(
  home: Household,
  free: FreeSpaces,
  spares: [ThingId],
  holds: Holds,
  waiting: [ThingId],
  gives_way: Bool,
) -> Step? {
  proved require spares.all_distinct(spare => spare)
  claim if result is some(step) {
    waiting.has(step.bring.thing_id) and is_possible(home, free, spares, step)
  }

  claim if result is some(step)
      and has_essentials_first(home.setup, waiting)
      and not always_needs(home.setup, step.bring.thing_id) {
    every id in waiting {
      if always_needs(home.setup, id) { fits_nowhere(home, free, spares, holds, id) }
    }
  }

  claim if result is some(step) { holds.is_respected_by(home, free, spares, step) }

  claim if result is none {
    every id in waiting { fits_nowhere(home, free, spares, holds, id) }
  }

  room_left = if gives_way { room_if_cleared(home, free, spares) } else { FreeSpaces() }
  rivals = if gives_way { by_priority(home, waiting + holds.sought) } else { [] }

  // Whether a thing fits depends only on its size and mark, on whether it may take held room, and
  // on the room that it leaves for spares if storage is tight, of which no step uses more than a
  // large thing takes. So only one of each such kind is tried.
  var tried = Set<(Int, Bool, Mark, (Int, PlaceKind)?)>()
  for done, id in waiting {
    invariant every earlier in waiting[..done] { fits_nowhere(home, free, spares, holds, earlier) }
    invariant every kind in tried {
      every other: Text {
        if size_of(home.setup.things, other) == kind.0
            and always_needs(home.setup, other) == kind.1
            and mark_of(home.setup, other) == kind.2 {
          fits_nowhere(home, free, spares, holds, other)
        }
      }
    }

    size = Int(home.spaces_of(id))
    from = home.locations.get(id) else panic("a lost thing is never waiting for room")
    left = if holds.can_clear_all {
      none
    } else {
      some((min((free.get(from) else 0) + size, Bulk.large.spaces), kind_of(home.setup, from)))
    }

    if not tried.add((size, is_essential(home.setup, id), mark_of(home.setup, id), left)) {
      continue
    }

    choices = choices_for(home, free, id)
    kindest = if gives_way { least_crowding(home, copy room_left, rivals, id, choices) } else { [] }
    others = choices.filter(place_id => not kindest.has(place_id))
    if best_step(home, free, spares, holds, id, kindest, gives_way) is some(step) { return step }
    if best_step(home, free, spares, holds, id, others, gives_way) is some(step) { return step }
  }

  none
}

fn free_spaces(home: Household) -> FreeSpaces {
  claim if holds_together(home) {
    every place_id: Text { room(result, place_id) == room_after(home, [], place_id) }
  }

  free = Map.of(home.setup.places.keys(), id => (copy id, home.spaces_free(id)))
  prove every place_id: Text { free.has(place_id) == home.setup.places.has(place_id) }
  prove every place_id, spaces in free { spaces == room_after(home, [], place_id) }
  prove every place_id: Text {
    if holds_together(home) and not home.setup.places.has(place_id) {
      load(home.setup.things, home.locations, place_id) == 0
    }
  }

  free
}

fn free_after(home: Household, take free: FreeSpaces, step: Step) -> FreeSpaces {
  account_for_all(edit free, home, step.moves())
  free
}

fn spares_within_reach(home: Household) -> List<ThingId> {
  needed = readiness.needed(home.setup)
  home.locations.keys().filter(id => readiness.is_within_reach(home, id) and not needed.has(id))
}

fn spares_after(spares: [ThingId], step: Step) -> List<ThingId> {
  spares.filter(spare => not step.clear.any(move => move.thing_id == spare))
}

fn account_for_all(edit free: FreeSpaces, home: Household, made: [Move]) {
  claim every place_id: Text {
    room(free, place_id) == room(old free, place_id) - gain(home.setup, made, place_id)
  }

  for move in made { account_for(edit free, home, move) }
}

fn account_for(edit free: FreeSpaces, home: Household, move: Move) {
  claim every place_id: Text {
    room(free, place_id) == room(old free, place_id) - gain_by(home.setup, move, place_id)
  }

  spaces = home.spaces_of(move.thing_id)
  if move.from is some(place_id) { free.get_or_insert(place_id, 0) += spaces }
  if move.to is some(place_id) { free.get_or_insert(place_id, 0) -= spaces }
}

// The reachable places that suit a thing, nearest first. Of two that are as near, one with room is
// first.
fn choices_for(home: Household, free: FreeSpaces, id: ThingId) -> List<PlaceId> {
  claim every place_id: Text {
    result.has(place_id) == is_choice_for(home.setup, id, place_id)
  }

  wanted = spot_for(home.setup, id) else home.locations.get(id) else ""
  places_for(home.setup, id, is_reachable: true).sorted_by(place_id => {
    (distance(home.setup, wanted, place_id), (free.get(place_id) else 0) < home.spaces_of(id))
  })
}

// Tries each of these places in turn. Only an essential thing may leave a lost one without room,
// and only if it has no other choice.
fn best_step(
  home: Household,
  free: FreeSpaces,
  spares: [ThingId],
  holds: Holds,
  id: ThingId,
  choices: [PlaceId],
  gives_way: Bool,
) -> Step? {
  proved require spares.all_distinct(spare => spare)
  proved require every place_id in choices { is_choice_for(home.setup, id, place_id) }
  claim if result is some(step) {
    step.bring.thing_id == id and is_possible(home, free, spares, step)
  }

  claim if result is some(step) { holds.is_respected_by(home, free, spares, step) }
  claim if result is none {
    every place_id in choices { is_closed(home, free, spares, holds, id, place_id) }
  }

  from = home.locations.get(id)
  var last_resorts = List<(Step, List<Size>)>()
  for done, place_id in choices {
    invariant every resort in last_resorts {
      always_needs(home.setup, id)
        and resort.0.bring.thing_id == id
        and is_possible(home, free, spares, resort.0)
    }

    invariant if last_resorts.is_empty() {
      every earlier in choices[..done] { is_closed(home, free, spares, holds, id, earlier) }
    }

    bring = Move { thing_id: id, from, to: place_id }
    clear = make_room(home, copy free, spares, bring, gives_way) else continue
    step = Step { bring, clear }
    if holds.held.is_empty() { return step }
    if holds.room_beside(home, free, spares, place_id) >= home.spaces_of(id) { return step }
    held = holds.after(home, copy free, spares, step).held
    if keeps_all(held, holds.held) { return step }
    if is_essential(home.setup, id) {
      last_resorts.push((step, held.map(move => home.spaces_of(move.thing_id))))
    }
  }

  last_resorts.max_by(((_, sizes_held)) => sizes_held[..])?.0
}

// Where the first ticked routine that uses this thing would like it. If none of their spots suits
// it, the first still says which room to try.
fn spot_for(setup: Setup, id: ThingId) -> PlaceId? {
  spots = setup.coming_routines_with(id).filter_map(routine => routine.spot)
  spots.min_by(spot => not is_suitable(setup, id, spot))
}

fn places(setup: Setup, is_reachable: Bool) -> List<PlaceId> {
  claim every id: Text {
    result.has(id) == (setup.places.get(id)?.is_reachable == is_reachable)
  }

  setup.places.keys().filter(id => setup.places.get(id)?.is_reachable == is_reachable)
}

fn places_for(setup: Setup, thing_id: ThingId, is_reachable: Bool) -> List<PlaceId> {
  claim every id: Text {
    result.has(id)
      == (setup.places.get(id)?.is_reachable == is_reachable and suits(setup, thing_id, id))
  }

  places(setup, is_reachable).filter(id => is_suitable(setup, thing_id, id))
}

// A place that she can't reach, and its free spaces.
data Store { kind: PlaceKind, spaces: Int }

// The childproof ones are last, since a dangerous thing can go nowhere else.
fn stores(setup: Setup, free: FreeSpaces) -> List<Store> {
  claim are_the_stores(setup, free, result)

  var found = List<Store>()
  for id, place in setup.places {
    if not place.is_reachable {
      found.push(Store { kind: place.kind, spaces: free.get(id) else 0 })
    }
  }

  found.sorted_by(store => store.kind is :childproof)
}

// The first store that suits a thing and has room for it.
fn find_store(home: Household, storage: [Store], id: ThingId) -> Size? {
  claim if result is some(at) { at < storage.size and storage[at].has_room_for(home, id) }
  claim if result is none {
    every store in storage { not store.has_room_for(home, id) }
  }

  (mark, size) = (mark_of(home.setup, id), home.spaces_of(id))
  storage.find_where(store => store.spaces >= size and goes_in(mark, store.kind))
}

// 0 is the same place, 1 is the same room, and 2 is another room.
fn distance(setup: Setup, from: Str, to: Str) -> Int {
  if from == to { return 0 }
  if setup.places.get(from)?.room == setup.places.get(to)?.room { 1 } else { 2 }
}

// Returns the moves that leave room for `bring`, or none if it finds no way. The thing that's being
// brought is counted as already moved, so a spare can go where it came from.
fn make_room(
  home: Household,
  take free: FreeSpaces,
  spares: [ThingId],
  bring: Move,
  gives_way: Bool,
) -> List<Move>? {
  proved require bring.to is some(place_id)
    and home.setup.places.get(place_id)?.is_reachable == true
  proved require spares.all_distinct(spare => spare)
  claim if result is some(clear) {
    clears_the_way(home, bring, clear) and (every move in clear { spares.has(move.thing_id) })
  }

  claim if result is some(clear) and holds_together(home) and has_no_shortfall(old free) {
    is_workable(home, old free, bring, clear)
  }

  claim if result is none and bring.to is some(place_id) {
    is_too_tight(home, old free, spares, bring.thing_id, place_id)
  }

  target = try bring.to
  account_for(edit free, home, bring)
  var in_the_way = spares.filter(id => home.locations.get(id) == target)
  var clear = List<Move>()
  while (free.get(target) else 0) < 0 {
    invariant every id in in_the_way { spares.has(id) and home.locations.get(id) == target }
    invariant every move in clear {
      spares.has(move.thing_id)
        and home.locations.get(move.thing_id) == target
        and not in_the_way.has(move.thing_id)
    }

    invariant clears_the_way(home, bring, clear) and clear.all_distinct(move => move.thing_id)
    invariant every place_id: Text {
      room(free, place_id)
        == room(old free, place_id)
          - gain_by(home.setup, bring, place_id)
          - gain(home.setup, clear, place_id)
    }

    invariant if holds_together(home) and has_no_shortfall(old free) {
      clear.size <= 4
        and room(free, target) >= clear.size - 4
        and (every place_id: Text { place_id == target or room(free, place_id) >= 0 })
    }

    invariant in_the_way.all_distinct(id => id)
    invariant room(free, target)
      >= room(old free, target) - size_of(home.setup.things, bring.thing_id)
    invariant room(free, target) + total(home, in_the_way)
      >= room(old free, target)
        + total_in(home, spares, target)
        - size_of(home.setup.things, bring.thing_id)
    invariant every place_id: Text {
      if takes_all(home, old free, spares, place_id) { takes_all(home, free, in_the_way, place_id) }
    }

    id = try next_to_clear(home, free, in_the_way, target)
    proof sum_without_one(in_the_way, id, other => size_of(home.setup.things, other))
    in_the_way.retain(other => other != id)

    // It leaves storage for what this step may still clear, or when giving way, for what any may.
    is_enough = (free.get(target) else 0) + home.spaces_of(id) >= 0
    later = spares.filter(other => if gives_way {
      not clear.any(move => move.thing_id == other)
    } else {
      not is_enough and in_the_way.has(other)
    })

    move = Move { thing_id: id, from: target, to: try storage_for(home, free, id, bring, later) }
    account_for(edit free, home, move)
    clear.push(move)
  }

  clear
}

// Of the spares that have somewhere to go, picks the smallest that makes enough room by itself, or
// else the largest.
fn next_to_clear(home: Household, free: FreeSpaces, spares: [ThingId], target: Str) -> ThingId? {
  claim if result is some(id) { spares.has(id) and can_store(home, free, id) }
  claim if result is none {
    every id in spares { not can_store(home, free, id) }
  }

  claim if result is none and can_store_all(home, free, spares) { spares.is_empty() }

  if spares.is_empty() { return none }
  shortfall = -(free.get(target) else 0)
  storage = stores(home.setup, free)
  movable = spares.filter(id => find_store(home, storage, id) is not none)
  enough = movable.filter(id => home.spaces_of(id) >= shortfall)
  if enough.is_empty() {
    movable.max_by(id => home.spaces_of(id))
  } else {
    enough.min_by(id => home.spaces_of(id))
  }
}

// A spare stays in its room if it can, unless a dangerous one needs that storage. A straight swap
// comes next, since that saves a trip.
fn storage_for(
  home: Household,
  free: FreeSpaces,
  id: ThingId,
  bring: Move,
  later: [ThingId],
) -> PlaceId? {
  claim (result is not none) == can_store(home, free, id)
  claim if result is some(place_id) {
    is_storage(home.setup, place_id)
      and suits(home.setup, id, place_id)
      and room(free, place_id) >= size_of(home.setup.things, id)
  }

  reserved = reserved_stores(home, free, id, later)
  places_for(home.setup, id, is_reachable: false)
    .filter(place_id => (free.get(place_id) else 0) >= home.spaces_of(id))
    .min_by(
      place_id => (
        reserved.has(place_id),
        distance(home.setup, bring.to else "", place_id),
        bring.from != place_id,
      )
    )
}
