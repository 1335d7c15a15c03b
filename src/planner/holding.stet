// Holds room for the lost things that she always needs. Nothing is moved for them, so a step may
// take a held place as long as there's another.
part of planner

type Holds {
  // Those things, largest first.
  sought: List<ThingId>,
  // Where each would go, if there's room for it.
  held: List<Move> = [],
  // True if every spare is sure of storage. Their room is then as good as free.
  can_clear_all: Bool,
}
  claim every move in @held { @sought.has(move.thing_id) }

fn Holds.new(home: Household, free: FreeSpaces, spares: [ThingId], sought: [ThingId]) -> Holds {
  proved require are_sought(home, sought)
  claim result.sought == sought and result.is_up_to_date(home, free, spares)
  claim result.can_clear_all == can_store_all(home, free, spares)

  var holds = Holds { sought, can_clear_all: are_sure_of_storage(home, free, spares) }
  holds.renew(home, free, spares)
  holds
}

// Whether each spare suits a store that could hold all the spares that suit it.
fn are_sure_of_storage(home: Household, free: FreeSpaces, spares: [ThingId]) -> Bool {
  claim result == can_store_all(home, free, spares)

  roomy =
    stores(home.setup, free).filter(store => store.spaces >= spaces_for(home, spares, store.kind))
  spares.all(id => roomy.any(store => goes_in(mark_of(home.setup, id), store.kind)))
}

fn spaces_for(home: Household, ids: [ThingId], kind: PlaceKind) -> Int {
  claim result == total_for(home, ids, kind)

  ids.sum(id => if goes_in(mark_of(home.setup, id), kind) { Int(home.spaces_of(id)) } else { 0 })
}

// Finds a place for as many as it can. Where storage is tight a step can make room for a larger
// one, so it starts again each time, as the next list will.
fn Holds.renew(edit self, home: Household, free: FreeSpaces, spares: [ThingId]) {
  spec was_proper = are_sought(home, old @sought) and are_proper_holds(home, old @held)
  claim if was_proper { @is_up_to_date(home, free, spares) }
  claim if was_proper
      and @can_clear_all
      and can_store_all(home, free, spares)
      and (old self).all_fit(home, free, spares) {
    still_holds_all(@held, old @held)
  }

  if @sought.is_empty() { return }
  room_left = room_if_cleared(home, free, spares)
  still_fit = room_left.all((place_id, spaces) => spaces >= spaces_held(home, @held, place_id))
  if not (@can_clear_all and still_fit) { @held = [] }
  @hold_more(home, room_left)
}

// Holds a place for each thing that has none, if it fits beside the others in these spaces.
fn Holds.hold_more(edit self, home: Household, spaces: FreeSpaces) {
  claim still_holds_all(@held, old @held)
  claim if are_sought(home, @sought)
      and are_proper_holds(home, old @held)
      and (every place_id, _ in spaces { is_reachable_place(home.setup, place_id) }) {
    are_proper_holds(home, @held)
  }

  claim every place_id, most in spaces {
    spaces_taken(home, @held, place_id) <= max(most, spaces_taken(home, old @held, place_id))
  }

  claim every id in @sought {
    is_held(@held, id)
      or (every place_id, most in spaces {
        not suits(home.setup, id, place_id)
          or most - spaces_taken(home, @held, place_id) < size_of(home.setup.things, id)
      })
  }

  // An unmarked thing only holds a childproof place if it has to.
  place_ids = spaces.keys().sorted_by(id => kind_of(home.setup, id) is :childproof)
  var left = FreeSpaces()
  for place_id, most in spaces {
    invariant every seen, its in spaces {
      _rest.has(seen) or room(left, seen) == its - spaces_taken(home, @held, seen)
    }

    left[place_id] = most - spaces_held(home, @held, place_id)
  }

  for done, id in @sought {
    invariant still_holds_all(@held, old @held)
      and (every move in @held { @sought.has(move.thing_id) })
    invariant if are_sought(home, @sought)
        and are_proper_holds(home, old @held)
        and (every place_id, _ in spaces { is_reachable_place(home.setup, place_id) }) {
      are_proper_holds(home, @held)
    }

    invariant every place_id, most in spaces {
      room(left, place_id) == most - spaces_taken(home, @held, place_id)
        and spaces_taken(home, @held, place_id)
          <= max(most, spaces_taken(home, old @held, place_id))
    }

    invariant every earlier in @sought[..done] {
      is_held(@held, earlier)
        or (every place_id, _ in spaces {
          not suits(home.setup, earlier, place_id)
            or room(left, place_id) < size_of(home.setup.things, earlier)
        })
    }

    if has_hold(@held, id) { continue }
    size = home.spaces_of(id)
    to = place_ids.first_where(
      place_id => (left.get(place_id) else 0) >= size and is_suitable(home.setup, id, place_id)
    ) else continue
    move = Move { thing_id: id, from: none, to }
    account_for(edit left, home, move)
    @held.push(move)
  }
}

// The holds once this step is done.
fn Holds.after(
  self,
  home: Household,
  take free: FreeSpaces,
  spares: [ThingId],
  step: Step,
) -> Holds {
  var holds = copy self
  holds.renew(home, free_after(home, free, step), spares_after(spares, step))
  holds
}

// The spaces in a place that a step can take without disturbing any hold.
fn Holds.room_beside(
  self,
  home: Household,
  free: FreeSpaces,
  spares: [ThingId],
  place_id: Str,
) -> Int {
  claim @sure_room(home, free, spares, place_id)
    <= result
    <= @most_room(home, free, spares, place_id)

  unheld = (free.get(place_id) else 0) - spaces_held(home, @held, place_id)
  if not @can_clear_all { return unheld }
  unheld + clearable(home, stores(home.setup, free), spares, place_id)
}

// The spaces that each reachable place would have free without the spares that there's storage for.
fn room_if_cleared(home: Household, free: FreeSpaces, spares: [ThingId]) -> FreeSpaces {
  claim every id: Text { result.has(id) == is_reachable_place(home.setup, id) }
  claim every id, spaces in result {
    room(free, id) <= spaces <= room(free, id) + total_in(home, spares, id)
  }

  claim if can_store_all(home, free, spares) {
    every id, spaces in result { spaces == room(free, id) + total_in(home, spares, id) }
  }

  storage = stores(home.setup, free)
  prove are_enough_for(home, storage, spares) == can_store_all(home, free, spares)
  var cleared = FreeSpaces()
  for place_id in places(home.setup, is_reachable: true) {
    cleared[place_id] =
      (free.get(place_id) else 0) + clearable(home, copy storage, spares, place_id)
  }

  cleared
}

// The spaces that a place's spares take, counting only those that there's storage for.
fn clearable(home: Household, take storage: List<Store>, spares: [ThingId], place_id: Str) -> Int {
  claim 0 <= result <= total_in(home, spares, place_id)
  claim if are_enough_for(home, old storage, spares) { result == total_in(home, spares, place_id) }

  var spaces = 0
  in_the_way = spares
    .filter(id => home.locations.get(id) == place_id)
    .sorted_by(id => -Int(home.spaces_of(id)))
  prove total(home, in_the_way) == total_in(home, spares, place_id) <= total(home, spares)
  prove every kind: PlaceKind {
    total_for(home, in_the_way, kind) <= total_for(home, spares, kind)
  }

  for done, id in in_the_way {
    invariant 0 <= spaces <= total(home, in_the_way[..done])
    invariant if are_enough_for(home, old storage, spares) {
      spaces == total(home, in_the_way[..done])
    }

    invariant storage.size == (old storage).size
    invariant every at, store in storage {
      store.kind == (old storage)[at].kind
        and store.spaces
          >= (old storage)[at].spaces - total_for(home, in_the_way[..done], store.kind)
    }

    prove every kind: PlaceKind {
      total_for(home, in_the_way[..done], kind) + size_for(home, id, kind)
        <= total_for(home, in_the_way, kind)
    }

    prove spares.has(id)
    size = home.spaces_of(id)
    at = find_store(home, storage, id) else continue
    storage[at].spaces -= size
    spaces += size
  }

  spaces
}

fn spaces_held(home: Household, held: [Move], place_id: Str) -> Int {
  claim result == spaces_taken(home, held, place_id)

  held.sum(move => if move.to == place_id { Int(home.spaces_of(move.thing_id)) } else { 0 })
}

fn has_hold(held: [Move], id: Str) -> Bool { held.any(move => move.thing_id == id) }

// Whether each thing that had a hold still has one, wherever it is.
fn holds_all_of(held: [Move], before: [Move]) -> Bool {
  before.all(move => has_hold(held, move.thing_id))
}

// ## What the warnings ask

// A plan's holds once its steps are done, with the room and the spares that are then left. A
// warning's move is tried on this, to see whether it would cost a lost thing its room.
data HoldsAfterSteps { free: FreeSpaces, spares: List<ThingId>, holds: Holds }

fn HoldsAfterSteps.new(home: Household, found: Plan) -> HoldsAfterSteps {
  (free, spares) = left_after(home, found.steps)
  sought = found.held.map(move => move.thing_id).sorted_by(id => -Int(home.spaces_of(id)))
  holds = Holds { sought, held: found.held, can_clear_all: are_sure_of_storage(home, free, spares) }
  HoldsAfterSteps { free, spares, holds }
}

// What's put away no longer counts as a spare, so it isn't sent where it would have to be cleared.
fn HoldsAfterSteps.after(self, home: Household, move: Move) -> HoldsAfterSteps {
  (step, spares) = (Step { bring: move }, @spares.filter(id => id != move.thing_id))
  holds = @holds.after(home, copy @free, spares, step)
  HoldsAfterSteps { free: free_after(home, copy @free, step), spares, holds }
}

fn HoldsAfterSteps.leaves_holds(self, home: Household, move: Move) -> Bool {
  holds_all_of(@after(home, move).holds.held, @holds.held)
}
