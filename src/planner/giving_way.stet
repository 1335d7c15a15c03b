// Has unmarked things give up the childproof room that dangerous ones need. This only says which
// places to try first, so the planner's proofs don't depend on it.
part of planner

// The order in which things get room if not everything fits.
fn by_priority(home: Household, ids: [ThingId]) -> List<ThingId> {
  ids.sorted_by(
    id => (not is_essential(home.setup, id), not home.locations.has(id), -Int(home.spaces_of(id)))
  )
}

// Whether a plan has room for each missing thing, by priority. The better plan's list is greater.
fn who_gets_room(home: Household, missing: [ThingId], found: Plan) -> List<Bool> {
  by_priority(home, missing).map(id => {
    if home.locations.has(id) { not found.no_room.has(id) } else { has_hold(found.held, id) }
  })
}

// Of a thing's choices, those that leave the best room for its rivals, which are in order of
// priority. It only looks out for those that are lost or no larger. Cold things have places of
// their own, and so play no part.
fn least_crowding(
  home: Household,
  take room_left: FreeSpaces,
  rivals: [ThingId],
  id: ThingId,
  choices: [PlaceId],
) -> List<PlaceId> {
  claim every place_id in result { choices.has(place_id) }

  size = home.spaces_of(id)
  roomy = choices.filter(place_id => (room_left.get(place_id) else 0) >= size)
  if roomy.size < 2 or mark_of(home.setup, id) is :cold { return [] }
  others = rivals
    .filter(
      other => other != id and (home.spaces_of(other) <= size or not home.locations.has(other))
    )
    .filter_map(other => home.setup.things.get(other).map(thing => (thing.mark, thing.bulk)))
    .filter(((mark, _)) => mark is not :cold)

  var best = List<PlaceId>(), best_fit = List<Bool>()
  for place_id in roomy {
    room_left.get_or_insert(place_id, 0) -= size
    fit = who_fits(home.setup, room_left, others)
    room_left.get_or_insert(place_id, 0) += size
    if fit > best_fit { (best, best_fit) = ([], fit) }
    if fit == best_fit { best.push(place_id) }
  }

  best
}

// Spaces, for each Bulk.
type BySize = [Int; 3]

// Whether each thing would fit, in some arrangement, beside the earlier ones that do.
fn who_fits(setup: Setup, room_left: FreeSpaces, things: [(Mark, Bulk)]) -> List<Bool> {
  (ordinary, childproof) =
    (usable(setup, room_left, :ordinary), usable(setup, room_left, :childproof))
  var wanted = Demand {}, fit = List<Bool>()
  for (mark, bulk) in things {
    var more = wanted
    edit spaces = if mark is :dangerous { more.dangerous } else { more.unmarked }
    spaces[Int(bulk)] += bulk.spaces
    fits = more.fits_in(ordinary, childproof)
    if fits { wanted = more }
    fit.push(fits)
  }

  fit
}

// The spaces that things of each size could fill in one kind of place.
fn usable(setup: Setup, room_left: FreeSpaces, kind: PlaceKind) -> BySize {
  var found: BySize = [0; 3]
  for place_id, spaces in room_left {
    if kind_of(setup, place_id) != kind { continue }
    for bulk in Bulk.all { found[Int(bulk)] += spaces - spaces % bulk.spaces }
  }

  found
}

data Demand { unmarked: BySize = [0; 3], dangerous: BySize = [0; 3] }

// Each size divides the next, so no arrangement beats packing the largest first, with unmarked
// things filling the ordinary places before they take any childproof room.
fn Demand.fits_in(self, ordinary: BySize, childproof: BySize) -> Bool {
  var in_ordinary = 0, in_all = 0
  for size in reverse 0..Bulk.all.size {
    in_ordinary = min(in_ordinary + @unmarked[size], ordinary[size])
    in_all += @unmarked[size] + @dangerous[size]
    if in_all - in_ordinary > childproof[size] { return false }
  }

  true
}
