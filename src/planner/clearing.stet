// Makes room for a step by sending spares to storage.
part of planner

// Returns the moves that leave room for `bring`, or none if it finds no way. The thing that's being
// brought is counted as already moved, so a spare can go where it came from.
fn make_room(
  home: Household,
  take free: FreeSpaces,
  spares: [ThingId],
  bring: Move,
  gives_way: Bool,
) -> List<Move>? {
  proved require bring.to is some(place_id)
    and home.setup.places.get(place_id)?.is_reachable == true
  proved require spares.all_distinct(spare => spare)
  claim if result is some(clear) {
    clears_the_way(home, bring, clear) and (every move in clear { spares.has(move.thing_id) })
  }

  claim if result is some(clear) and holds_together(home) and has_no_shortfall(old free) {
    is_workable(home, old free, bring, clear)
  }

  claim if result is none and bring.to is some(place_id) {
    is_too_tight(home, old free, spares, bring.thing_id, place_id)
  }

  target = try bring.to
  account_for(edit free, home, bring)
  var in_the_way = spares.filter(id => home.locations.get(id) == target)
  var clear = List<Move>()
  while (free.get(target) else 0) < 0 {
    invariant every id in in_the_way { spares.has(id) and home.locations.get(id) == target }
    invariant every move in clear {
      spares.has(move.thing_id)
        and home.locations.get(move.thing_id) == target
        and not in_the_way.has(move.thing_id)
    }

    invariant clears_the_way(home, bring, clear) and clear.all_distinct(move => move.thing_id)
    invariant every place_id: Text {
      room(free, place_id)
        == room(old free, place_id)
          - gain_by(home.setup, bring, place_id)
          - gain(home.setup, clear, place_id)
    }

    invariant if holds_together(home) and has_no_shortfall(old free) {
      clear.size <= 4
        and room(free, target) >= clear.size - 4
        and (every place_id: Text { place_id == target or room(free, place_id) >= 0 })
    }

    invariant in_the_way.all_distinct(id => id)
    invariant room(free, target)
      >= room(old free, target) - size_of(home.setup.things, bring.thing_id)
    invariant room(free, target) + total(home, in_the_way)
      >= room(old free, target)
        + total_in(home, spares, target)
        - size_of(home.setup.things, bring.thing_id)
    invariant every place_id: Text {
      if takes_all(home, old free, spares, place_id) { takes_all(home, free, in_the_way, place_id) }
    }

    id = try next_to_clear(home, free, in_the_way, target)
    proof sum_without_one(in_the_way, id, other => size_of(home.setup.things, other))
    in_the_way.retain(other => other != id)

    // It leaves storage for what this step may still clear, or when giving way, for what any may.
    is_enough = (free.get(target) else 0) + home.spaces_of(id) >= 0
    later = spares.filter(other => if gives_way {
      not clear.any(move => move.thing_id == other)
    } else {
      not is_enough and in_the_way.has(other)
    })

    move = Move { thing_id: id, from: target, to: try storage_for(home, free, id, bring, later) }
    account_for(edit free, home, move)
    clear.push(move)
  }

  clear
}

// Of the spares that have somewhere to go, picks the smallest that makes enough room by itself, or
// else the largest.
fn next_to_clear(home: Household, free: FreeSpaces, spares: [ThingId], target: Str) -> ThingId? {
  claim if result is some(id) { spares.has(id) and can_store(home, free, id) }
  claim if result is none {
    every id in spares { not can_store(home, free, id) }
  }

  claim if result is none and can_store_all(home, free, spares) { spares.is_empty() }

  if spares.is_empty() { return none }
  shortfall = -(free.get(target) else 0)
  storage = stores(home.setup, free)
  movable = spares.filter(id => find_store(home, storage, id) is not none)
  enough = movable.filter(id => home.spaces_of(id) >= shortfall)
  if enough.is_empty() {
    movable.max_by(id => home.spaces_of(id))
  } else {
    enough.min_by(id => home.spaces_of(id))
  }
}

// A spare stays in its room if it can, unless a dangerous one needs that storage. A straight swap
// comes next, since that saves a trip.
fn storage_for(
  home: Household,
  free: FreeSpaces,
  id: ThingId,
  bring: Move,
  later: [ThingId],
) -> PlaceId? {
  claim (result is not none) == can_store(home, free, id)
  claim if result is some(place_id) {
    is_storage(home.setup, place_id)
      and suits(home.setup, id, place_id)
      and room(free, place_id) >= size_of(home.setup.things, id)
  }

  avoided = stores_to_avoid(home, free, id, later)
  places_for(home.setup, id, is_reachable: false)
    .filter(place_id => (free.get(place_id) else 0) >= home.spaces_of(id))
    .min_by(
      place_id => (
        avoided.has(place_id),
        distance(home.setup, bring.to else "", place_id),
        bring.from != place_id,
      )
    )
}

// The childproof stores where an unmarked spare would leave no store able to hold all the dangerous
// ones among `later`.
fn stores_to_avoid(
  home: Household,
  free: FreeSpaces,
  id: ThingId,
  later: [ThingId],
) -> List<PlaceId> {
  dangerous = later.sum(other => if mark_of(home.setup, other) is :dangerous {
    Int(home.spaces_of(other))
  } else {
    0
  })

  if dangerous == 0 or mark_of(home.setup, id) is not :unmarked { return [] }
  childproof =
    places(home.setup, is_reachable: false).filter(it => kind_of(home.setup, it) is :childproof)
  roomy = childproof.filter(it => (free.get(it) else 0) >= dangerous)
  childproof.filter(it => {
    (free.get(it) else 0) - home.spaces_of(id) < dangerous and roomy.all(other => other == it)
  })
}

fn spares_within_reach(home: Household) -> List<ThingId> {
  needed = readiness.needed(home.setup)
  home.locations.keys().filter(id => readiness.is_within_reach(home, id) and not needed.has(id))
}

fn spares_after(spares: [ThingId], step: Step) -> List<ThingId> {
  spares.filter(spare => not step.clear.any(move => move.thing_id == spare))
}

// The free spaces and the spares within reach that these steps leave.
fn left_after(home: Household, steps: [Step]) -> (FreeSpaces, List<ThingId>) {
  var free = free_spaces(home), spares = spares_within_reach(home)
  for step in steps {
    free = free_after(home, free, step)
    spares = spares_after(spares, step)
  }

  (free, spares)
}

// A place that she can't reach, and its free spaces.
data Store { kind: PlaceKind, spaces: Int }

// The childproof ones are last, since a dangerous thing can go nowhere else.
fn stores(setup: Setup, free: FreeSpaces) -> List<Store> {
  claim are_the_stores(setup, free, result)

  var found = List<Store>()
  for id, place in setup.places {
    if not place.is_reachable {
      found.push(Store { kind: place.kind, spaces: free.get(id) else 0 })
    }
  }

  found.sorted_by(store => store.kind is :childproof)
}

// The first store that suits a thing and has room for it.
fn find_store(home: Household, storage: [Store], id: ThingId) -> Size? {
  claim if result is some(at) { at < storage.size and storage[at].has_room_for(home, id) }
  claim if result is none {
    every store in storage { not store.has_room_for(home, id) }
  }

  (mark, size) = (mark_of(home.setup, id), home.spaces_of(id))
  storage.find_where(store => store.spaces >= size and goes_in(mark, store.kind))
}
