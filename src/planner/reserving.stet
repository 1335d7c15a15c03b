// Reserves room for the things that she always needs, counting what the warnings take and free.
// This only says which steps and places to avoid, so no proof depends on it.
part of planner

// A place's free spaces, and what they would be without its spares.
data Vacancy { free: Int, if_cleared: Int }

// `later` is once the warnings that have been given places are done.
data Ledger { now: Vacancy, later: Vacancy }

// A thing that would like a place, for a step or for its warning. Places go by their positions.
data Wish {
  id: ThingId,
  size: Int,
  choices: List<Size>,
  // Where it is, if this is for its warning.
  leaves: Size? = none,
  is_lost: Bool = false,
}

fn Wish.is_warning(self) -> Bool { @leaves is not none }

// When a wish has its room.
type Timing =
  | unreserved
  // Both before and after the warnings are done.
  | now
  // Only until they're done. That's for a lost thing, if something that matters more needs it then.
  | for_now
  // Only once they're done.
  | later

// What a layout has done with a wish. One whose thing is moved by a step needs no other place.
type Placing = unplaced | moved_by_step | at(Size)

// One way to arrange the wishes, with a ledger for each place.
data Layout {
  ledgers: List<Ledger>,
  // For each wish, its placing, and whether it's a spare whose room is counted in
  // `if_cleared`.
  placings: List<Placing>,
  are_clearable: List<Bool>,
}

type Reserve {
  place_ids: List<PlaceId>,
  places: List<Place>,
  // In order of priority, and when room is reserved for each.
  wishes: List<Wish>,
  timings: List<Timing>,
  packing_order: List<Size>,
  // For each place, the warnings that would free room in it.
  leavers: List<List<Size>>,
  // Before any wish has room, and once all the reserved ones have.
  start: Layout,
  layout: Layout,
}

// What's reserved beside the steps that are `done`. Nothing in `no_room` has room for a step until
// the warnings make it. Of the warnings, those that were `shown` a place come first.
fn Reserve.new(home: Household, done: [Step], no_room: [ThingId], shown: [Move] = []) -> Reserve {
  (place_ids, moved) = (by_preference(home.setup), moved_by(done))
  missing = missing_by_size(home).filter(id => not moved.has(id))
  to_bring = missing.filter(id => home.locations.has(id) or is_essential(home.setup, id))
  to_put_away = marks.warnings(home)
    .map(it => it.thing_id)
    .filter(id => not moved.has(id) and (no_room.has(id) or not missing.has(id)))
    .sorted_by(id => not shown.any(move => move.thing_id == id))
  wishes = (
    wishes_to_bring(home, place_ids, to_bring) + wishes_to_put_away(home, place_ids, to_put_away)
  ).sorted_by(wish => (not is_essential(home.setup, wish.id), wish.is_lost))

  // The largest go first, and of those the ones that have the least choice.
  packing_order = List.filled_by(wishes.size, at => Size(at)).sorted_by(at => {
    wish = wishes[at]
    (-wish.size, not wish.is_warning(), mark_of(home.setup, wish.id) is :unmarked)
  })

  start = Layout(home, place_ids, wishes, done)
  var reserve = Reserve {
    places: place_ids.filter_map(id => home.setup.places.get(id).map(place => copy place)),
    leavers: List.filled_by(
      place_ids.size,
      place => packing_order.filter(at => wishes[at].leaves == place),
    ),
    timings: wishes.map(_ => Timing.unreserved),
    layout: start,
    place_ids,
    wishes,
    packing_order,
    start,
  }

  reserve.add_if_room(:now, wish => {
    is_essential(home.setup, wish.id) and (wish.is_warning() or not no_room.has(wish.id))
  })

  reserve.add_if_room(:later, wish => is_essential(home.setup, wish.id))
  reserve
}

fn wishes_to_bring(home: Household, place_ids: [PlaceId], ids: [ThingId]) -> List<Wish> {
  ids.map(id => Wish {
    id,
    size: home.spaces_of(id),
    choices: places_for(home.setup, id, is_reachable: true).filter_map(it => place_ids.find(it)),
    is_lost: not home.locations.has(id),
  })
}

fn wishes_to_put_away(home: Household, place_ids: [PlaceId], ids: [ThingId]) -> List<Wish> {
  proved require every id: Text { place_ids.has(id) == home.setup.places.has(id) }

  needed = readiness.needed(home.setup)
  ids.map(id => {
    choices = places_to_send_to(home, place_ids, id, stays_in_reach(home, needed, id))
    Wish {
      id,
      size: home.spaces_of(id),
      choices: choices.filter_map(it => place_ids.find(it)),
      leaves: place_ids.find(home.locations.get(id) else ""),
    }
  })
}

// What these steps leave, before any wish has room.
fn Layout.new(home: Household, place_ids: [PlaceId], wishes: [Wish], steps: [Step]) -> Layout {
  (free, spares) = left_after(home, steps)
  (least, cleared) = (always_free(home, steps), room_if_cleared(home, free, spares))
  ledgers = place_ids.map(id => {
    at_the_end = free.get(id) else 0
    if_cleared = cleared.get(id) else at_the_end
    Ledger {
      now: Vacancy { free: least.get(id) else 0, if_cleared },
      later: Vacancy { free: at_the_end, if_cleared },
    }
  })

  (moved, storage) = (moved_by(steps), stores(home.setup, free))
  Layout {
    ledgers,
    placings: wishes.map(wish => if moved.has(wish.id) {
      Placing.moved_by_step
    } else {
      :unplaced
    }),
    are_clearable: wishes.map(
      it => spares.has(it.id) and find_store(home, storage, it.id) is not none
    ),
  }
}

// Reserves room for each of these wishes that fits, in some arrangement, beside the earlier ones.
fn Reserve.add_if_room(edit self, timing: Timing, is_eligible: fn(Wish) -> Bool) {
  var refused = Set<(Int, Bool, List<Size>)>()
  for at in 0..@wishes.size {
    if @timings[at] is not :unreserved or not is_eligible(@wishes[at]) { continue }
    kind = (@wishes[at].size, @wishes[at].is_warning(), @wishes[at].choices.sorted())
    if refused.has(kind) { continue }
    before = copy @timings
    @timings[at] = timing
    if @makes_room_for(at) { continue }
    if timing is :later and not @wishes[at].is_lost {
      for other, wish in @wishes {
        if wish.is_lost and @timings[other] is :now { @timings[other] = :for_now }
      }

      if @makes_room_for(at) { continue }
    }

    @timings = before
    refused.add(kind)
  }
}

// Everything is only arranged afresh if the wish doesn't fit as things are.
fn Reserve.makes_room_for(edit self, at: Size) -> Bool {
  var layout = copy @layout
  if not @find_place(edit layout, at) { layout = @arranged(copy @start) else return false }
  @layout = layout
  true
}

// Adds all that's reserved to a layout, if it finds a way.
fn Reserve.arranged(self, take layout: Layout) -> Layout? {
  for at in @packing_order {
    if @timings[at] is not :unreserved and not @find_place(edit layout, at) { return none }
  }

  layout
}

// If need be, this gives places to the warnings that are in a wish's way. An unmarked thing only
// takes childproof room if it has to.
fn Reserve.find_place(self, edit layout: Layout, at: Size) -> Bool {
  if layout.placings[at] is not :unplaced { return true }
  timing = @timings[at]
  for is_childproof in [false, true] {
    choices = @wishes[at].choices.filter(it => (@places[it].kind is :childproof) == is_childproof)
    if @put_in_best(edit layout, at, timing, choices) { return true }
    for place in choices {
      in_the_way = @leavers[place].filter(leaver => layout.placings[leaver] is :unplaced)
      if in_the_way.is_empty() { continue }
      var trial = copy layout
      for leaver in in_the_way {
        if @put_in_best(edit trial, leaver, :now, @wishes[leaver].choices)
            and @put_in_best(edit trial, at, timing, [place]) {
          layout = trial
          return true
        }
      }
    }
  }

  false
}

// Of the choices that have room, picks the one where it takes the least that others could use.
fn Reserve.put_in_best(
  self,
  edit layout: Layout,
  at: Size,
  timing: Timing,
  choices: [Size],
) -> Bool {
  wish = @wishes[at]
  best = choices.filter(place => layout.ledgers[place].has_room(wish, timing)).min_by(place => {
    ledger = layout.ledgers[place]
    (@places[place].is_reachable, ledger.worth() - ledger.without(wish, timing).worth())
  }) else return false

  layout.put(at, wish, timing, best)
  true
}

fn Layout.put(edit self, at: Size, wish: Wish, timing: Timing, place: Size) {
  @placings[at] = :at(place)
  @ledgers[place] = @ledgers[place].without(wish, timing)
  if timing is :now and wish.leaves is some(from) {
    @ledgers[from].later.free += wish.size
    if not @are_clearable[at] { @ledgers[from].later.if_cleared += wish.size }
  }
}

fn Vacancy.under_spares(self) -> Int { @if_cleared - @free }

// Nothing is cleared for a warning, so it needs free space. A step can leave that to it.
fn Vacancy.for_warnings(self) -> Int { min(@free, @if_cleared) }

fn Vacancy.without(self, wish: Wish) -> Vacancy {
  Vacancy {
    free: if wish.is_warning() { @free - wish.size } else { @free },
    if_cleared: @if_cleared - wish.size,
  }
}

fn Ledger.at_all_times(self) -> Vacancy {
  Vacancy { free: min(@now.free, @later.free), if_cleared: min(@now.if_cleared, @later.if_cleared) }
}

fn Ledger.has_room(self, wish: Wish, timing: Timing) -> Bool {
  left = match timing {
    :for_now => @now
    :later => @later
    else => @at_all_times()
  }

  wish.size <= if wish.is_warning() { left.for_warnings() } else { left.if_cleared }
}

fn Ledger.without(self, wish: Wish, timing: Timing) -> Ledger {
  Ledger {
    now: if timing is :later { @now } else { @now.without(wish) },
    later: if timing is :for_now { @later } else { @later.without(wish) },
  }
}

// A measure of how much use a place still is. Only the difference that a wish makes to it counts.
fn Ledger.worth(self) -> Int {
  @at_all_times().for_warnings() + @at_all_times().if_cleared + @later.for_warnings()
}

// ## What the steps ask

// Whether each thing that she always needs has room now, by priority, and then whether it will.
// The better reserve's list is greater.
fn Reserve.who_is_served(self, home: Household) -> List<Bool> {
  wanted = missing_by_size(home).map(id => (copy id, false))
    + marks.warnings(home).map(it => (copy it.thing_id, true))
  timings = wanted
    .filter(((id, _)) => is_essential(home.setup, id))
    .sorted_by(((id, _)) => not home.locations.has(id))
    // A thing that has no wish is one that a step brings.
    .map(((id, is_warning)) => @wish_of(id, is_warning).map(at => @timings[at]) else :now)
  timings.map(it => it is :now | :for_now) + timings.map(it => it is :now | :later)
}

fn Reserve.wish_of(self, id: ThingId, is_warning: Bool) -> Size? {
  @wishes.find_where(wish => wish.is_warning() == is_warning and wish.id == id)
}

// The things that have room reserved within her reach, or if there are none, in storage.
fn Reserve.reserved_for(self) -> List<ThingId> {
  var in_reach = List<ThingId>(), in_storage = List<ThingId>()
  for at, wish in @wishes {
    if @timings[at] is not :unreserved and @layout.placings[at] is :at(place) {
      edit ids = if @places[place].is_reachable { in_reach } else { in_storage }
      if not ids.has(wish.id) { ids.push(wish.id) }
    }
  }

  if in_reach.is_empty() { in_storage } else { in_reach }
}

// Whether all that's reserved would still fit if these were the steps that are done.
fn Reserve.allows_steps(self, home: Household, steps: [Step]) -> Bool {
  @arranged(Layout(home, @place_ids, @wishes, steps)) is not none
}

// ## What the warnings ask

// Whether something that she always needs will only have room once the warnings are done.
fn Reserve.has_any_for_later(self) -> Bool { @timings.has(:later) }

// Whether all that's reserved fits if just these warnings are given places.
fn Reserve.is_met_by(self, away: [Move]) -> Bool {
  start = @with_moves(copy @start, away) else return false
  layout = @arranged(copy start) else return false
  @moves_between(start, layout).is_empty()
}

// Gives each of these warnings its first choice that leaves room for all that's reserved, after
// trying the moves in `shown`.
fn Reserve.harmless_moves(self, shown: [Move], ids: [ThingId]) -> List<Move> {
  choices = ids
    .filter_map(id => @wish_of(id, is_warning: true))
    .flat_map(at => @wishes[at].choices.map(place => @move_of(at, place)))
  var start = copy @start, layout = copy @layout, made = List<Move>()

  // Nothing counts on a warning that `layout` leaves unplaced, so only its size tells it apart.
  var refused = Set<(Size?, PlaceId?, Int)>()
  for move in shown + choices {
    at = @wish_of(move.thing_id, is_warning: true) else continue
    counted_on: Size? = if layout.placings[at] is :unplaced { none } else { at }
    kind = (counted_on, copy move.to, @wishes[at].size)
    if refused.has(kind) { continue }
    more = @with_moves(copy start, [move]) else continue
    if @arranged(copy more) is some(other) {
      (start, layout) = (more, other)
      made.push(move)
    } else {
      refused.add(kind)
    }
  }

  made + @moves_between(start, layout)
}

// Adds these warnings' moves to a layout, if they fit.
fn Reserve.with_moves(self, take layout: Layout, away: [Move]) -> Layout? {
  for move in away {
    at = try @wish_of(move.thing_id, is_warning: true)
    place = try @place_ids.find(try move.to)
    wish = @wishes[at]
    fits = wish.choices.has(place) and layout.ledgers[place].now.free >= wish.size
    if not fits or layout.placings[at] is not :unplaced or move != @move_of(at, place) {
      return none
    }

    layout.put(at, wish, :now, place)
  }

  layout
}

// The warnings' moves that `layout` counts on being offered now, and that `start` doesn't have.
fn Reserve.moves_between(self, start: Layout, layout: Layout) -> List<Move> {
  var found = List<Move>()
  for at, wish in @wishes {
    is_new = wish.is_warning() and start.placings[at] is :unplaced and @timings[at] is not :later
    if is_new and layout.placings[at] is :at(place) { found.push(@move_of(at, place)) }
  }

  found
}

fn Reserve.move_of(self, at: Size, place: Size) -> Move {
  from = @wishes[at].leaves.map(it => copy @place_ids[it])
  Move { thing_id: @wishes[at].id, from, to: @place_ids[place] }
}
