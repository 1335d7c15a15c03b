// The warnings' places on generated homes. src/putting_away.tests has the examples and scenes.
import random
import ../household { add_essential }
import ./generated_homes { Untidy, add_lofts }
import ./slow_models { accepts_all, slowly_put_away, wants }

test "the warnings choose as a slow model does" (untidy: Untidy) {
  var home = untidy.home()
  for _, edit thing in home.setup.things { thing.is_essential = false }
  found = plan(home)
  expect places_to_put_away(home, found) == slowly_put_away(home, found.steps)
}

test "any of the warnings can be done, in any order, and the steps still fit" (
  untidy: Untidy,
  seed: u64,
) {
  home = untidy.home()
  found = plan(home)
  var away = places_to_put_away(home, found), rng = random.new(seed)
  rng.shuffle(edit away)
  for count in 0..=away.size { expect accepts_all(home, away[..count], found.steps) }
}

// Whether each missing thing has room, by priority, with her own things' warnings in their turn.
fn who_is_served(home: Household) -> List<Bool> {
  (missing, found) = (readiness.missing(home), plan(home))
  away = places_to_put_away(home, found)
  warned =
    wants(home).filter(it => it.is_warning).map(it => away.any(move => move.thing_id == it.id))
  first = missing.count(id => is_essential(home.setup, id) and home.locations.has(id))
  rooms = who_gets_room(home, missing, found)
  rooms[..first] + warned + rooms[first..]
}

test "given storage, no ordinary thing's warning costs a lost or needed thing its room" (
  untidy: Untidy,
  lost: [(Bulk, Mark); 2],
) {
  var home = untidy.home()
  for i, (bulk, mark) in lost { add_essential(edit home, "lost {i}", bulk, none, mark: mark) }

  add_lofts(edit home)
  found = plan(home)
  away = places_to_put_away(home, found)
  if away.any(move => is_essential(home.setup, move.thing_id)) { return }
  served = who_is_served(home)
  for done in away.map(move => List.filled(1, move)) + [away] {
    var tidier = copy home
    for move in done { moves.put_away(edit tidier, move) }
    expect who_is_served(tidier) >= served
  }
}
