// Keeps room for the lost things that she always needs. Nothing is moved for them, so a step may
// take a held place as long as there's another.
part of planner

data Holds {
  // Those things, largest first.
  sought: List<ThingId>,
  // Where each would go, if there's room for it.
  held: List<Move> = [],
  // True if one place can store every spare. Their room is then as good as free.
  can_clear_all: Bool,
}

fn Holds.new(home: Household, free: FreeSpaces, spares: [ThingId], sought: [ThingId]) -> Holds {
  all_spares = spares.sum(id => Int(home.spaces_of(id)))
  can_clear_all = storage_spaces(home.setup, free).any(spaces => spaces >= all_spares)
  var holds = Holds { sought, can_clear_all }
  holds.renew(home, free, spares)
  holds
}

// Finds a place for as many as it can. Where storage is tight a step can make room for a larger
// one, so it starts again each time, as the next list will.
fn Holds.renew(edit self, home: Household, free: FreeSpaces, spares: [ThingId]) {
  if @sought.is_empty() { return }
  reachable = places(home.setup, is_reachable: true)
  storage = storage_spaces(home.setup, free)
  var room_left = Map.of(
    reachable,
    id => (copy id, (free.get(id) else 0) + clearable(home, copy storage, spares, id)),
  )
  still_fit = room_left.all((place_id, spaces) => spaces >= spaces_held(home, @held, place_id))
  if not (@can_clear_all and still_fit) { @held = [] }
  account_for_all(edit room_left, home, @held)
  for id in @sought {
    if has_hold(@held, id) { continue }
    size = home.spaces_of(id)
    to = reachable.first_where(place_id => (room_left.get(place_id) else 0) >= size) else continue
    move = Move { thing_id: id, from: none, to }
    account_for(edit room_left, home, move)
    @held.push(move)
  }
}

// What would be held once this step is done.
fn Holds.after(
  self,
  home: Household,
  take free: FreeSpaces,
  spares: [ThingId],
  step: Step,
) -> List<Move> {
  var holds = copy self
  account_for_all(edit free, home, step.moves())
  holds.renew(home, free, spares.filter(id => not step.clear.any(move => move.thing_id == id)))
  holds.held
}

// The spaces in a place that a step can take without disturbing any hold.
fn Holds.room_beside(
  self,
  home: Household,
  free: FreeSpaces,
  spares: [ThingId],
  place_id: Str,
) -> Int {
  unheld = (free.get(place_id) else 0) - spaces_held(home, @held, place_id)
  if not @can_clear_all { return unheld }
  unheld + clearable(home, storage_spaces(home.setup, free), spares, place_id)
}

// The spaces that a place's spares take, counting only those that there's storage for.
fn clearable(home: Household, take storage: List<Int>, spares: [ThingId], place_id: Str) -> Int {
  var spaces = 0
  in_the_way = spares.filter(id => home.locations.get(id) == place_id)
  for id in in_the_way.sorted_by(id => -Int(home.spaces_of(id))) {
    size = home.spaces_of(id)
    at = storage.find_where(left => left >= size) else continue
    storage[at] -= size
    spaces += size
  }

  spaces
}

fn spaces_held(home: Household, held: [Move], place_id: Str) -> Int {
  held.sum(move => if move.to == place_id { Int(home.spaces_of(move.thing_id)) } else { 0 })
}

fn has_hold(held: [Move], id: Str) -> Bool { held.any(move => move.thing_id == id) }

// Whether each thing that had a hold still has one, wherever it is.
fn keeps_all(held: [Move], before: [Move]) -> Bool {
  before.all(move => has_hold(held, move.thing_id))
}
