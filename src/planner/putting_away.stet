// Finds a place for each thing that has a warning. The steps come first, so this only gives out the
// room that they leave.
part of planner

// A move for each warning that can have one.
pub fn places_to_put_away(home: Household, found: Plan) -> List<Move> {
  moved = Set.of(found.steps.flat_map(step => step.moves()).map(move => move.thing_id))
  as_shown = marks.warnings(home).map(it => it.thing_id).filter(id => not moved.has(id))
  usual = put_away_in_order(home, found, as_shown)
  essentials = as_shown.filter(id => is_essential(home.setup, id))
  if essentials_among(home, usual) == essentials.size { return usual }

  // If something has to go without, it shouldn't be her medicine.
  essentials_first = as_shown.sorted_by(id => not is_essential(home.setup, id))
  safest = put_away_in_order(home, found, essentials_first)
  if essentials_among(home, safest) > essentials_among(home, usual) { safest } else { usual }
}

fn essentials_among(home: Household, made: [Move]) -> Int {
  made.count(move => is_essential(home.setup, move.thing_id))
}

fn put_away_in_order(home: Household, found: Plan, ids: [ThingId]) -> List<Move> {
  if ids.is_empty() { return [] }
  needed = readiness.needed(home.setup)
  best_first = by_preference(home.setup)
  after_steps = Outlook(home, found)
  var unclaimed = always_free(home, found.steps), after_all = copy after_steps, made = List<Move>()

  // Looking out for lost things is slow, so a thing isn't tried if one just like it was turned
  // away.
  var turned_away = Set<(PlaceId?, Size, Mark, Bool)>()
  for id in ids {
    (from, size) = (home.locations.get(id), home.spaces_of(id))
    stays_in_reach = needed.has(id) and readiness.is_within_reach(home, id)
    kind = (from, size, mark_of(home.setup, id), stays_in_reach)
    if turned_away.has(kind) and not is_essential(home.setup, id) { continue }
    choices = best_first
      .filter(place_id => {
        (unclaimed.get(place_id) else 0) >= size
          and is_suitable(home.setup, id, place_id)
          and (not stays_in_reach or home.setup.places.get(place_id)?.is_reachable == true)
      })
      .sorted_by(place_id => distance(home.setup, from else "", place_id))

    // Lost things keep their room whether this warning is done first or last. As with a step, only
    // an essential thing may take it, and only if it has no other choice.
    harmless = choices.first_where(to => {
      move = Move { thing_id: id, from, to }
      after_all.keeps_holds(home, move) and after_steps.keeps_holds(home, move)
    })

    if harmless is none and not is_essential(home.setup, id) {
      turned_away.add(kind)
      continue
    }

    to = harmless else choices.first() else continue
    move = Move { thing_id: id, from, to }

    // The room that it leaves isn't counted, since this warning may be done last.
    unclaimed.get_or_insert(to, 0) -= size
    after_all = after_all.after(home, move)
    turned_away.clear()
    made.push(move)
  }

  made
}

// The places that hold the most are first, and then they go by their names and their rooms'.
fn by_preference(setup: Setup) -> List<PlaceId> {
  setup.places.keys().sorted_by(id => {
    place = setup.places.get(id) else panic("that's one of its keys")
    (-place.capacity, text_order.sort_key(place.name), text_order.sort_key(place.room))
  })
}

// The room that there would be for lost things after the steps.
data Outlook { free: FreeSpaces, spares: List<ThingId>, holds: Holds }

fn Outlook.new(home: Household, found: Plan) -> Outlook {
  var free = free_spaces(home), spares = spares_within_reach(home)
  for step in found.steps {
    free = free_after(home, free, step)
    spares = spares_after(spares, step)
  }

  sought = found.held.map(move => move.thing_id).sorted_by(id => -Int(home.spaces_of(id)))
  holds = Holds { sought, held: found.held, can_clear_all: are_sure_of_storage(home, free, spares) }
  Outlook { free, spares, holds }
}

// What's put away no longer counts as a spare, so it isn't sent where it would have to be cleared.
fn Outlook.after(self, home: Household, move: Move) -> Outlook {
  (step, spares) = (Step { bring: move }, @spares.filter(id => id != move.thing_id))
  holds = @holds.after(home, copy @free, spares, step)
  Outlook { free: free_after(home, copy @free, step), spares, holds }
}

fn Outlook.keeps_holds(self, home: Household, move: Move) -> Bool {
  @holds.held.is_empty() or keeps_all(@after(home, move).holds.held, @holds.held)
}

// The spaces in each place that are free now, and after each of these steps.
fn always_free(home: Household, steps: [Step]) -> FreeSpaces {
  var free = free_spaces(home)
  var least = copy free
  for step in steps {
    account_for_all(edit free, home, step.moves())
    keep_least(edit least, free)
  }

  least
}

fn keep_least(edit least: FreeSpaces, free: FreeSpaces) {
  for place_id, spaces in free {
    edit lowest = least.get_or_insert(place_id, spaces)
    lowest = min(lowest, spaces)
  }
}
