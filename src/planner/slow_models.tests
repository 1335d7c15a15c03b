// Searches and trials that the planner's answers are compared with. They use none of its code, so
// that one slip can't change both.
import ../../share/entries { Mark, PlaceKind }
import ../household { Household, PlaceId, ThingId }
import ../marks { kind_of, mark_of }
import ../moves { Move, Step }
import ../readiness

fn places_of(home: Household, is_reachable: Bool) -> List<PlaceId> {
  home.setup.places.keys().filter(id => home.setup.places.get(id)?.is_reachable == is_reachable)
}

// ## Steps

// Which places suit which things, written again.
pub fn may_go(mark: Mark, kind: PlaceKind) -> Bool {
  match mark {
    :cold => kind is :cold
    :dangerous => kind is :childproof
    :unmarked => kind is not :cold
  }
}

// Tries every way of sharing these sizes out among the places that suit them.
fn could_fit(things: [(Int, Mark)], room: [(Int, PlaceKind)]) -> Bool {
  (size, mark) = things.first() else return true
  for i in 0..room.size {
    var left: List<(Int, PlaceKind)> = copy room
    left[i].0 -= size
    if left[i].0 >= 0 and may_go(mark, left[i].1) and could_fit(things[1..], left) { return true }
  }

  false
}

// Whether these things could all be within reach, if every spare were cleared away that suits any
// storage.
pub fn could_bring(home: Household, ids: [ThingId]) -> Bool {
  needed = readiness.needed(home.setup)
  storage = places_of(home, is_reachable: false).map(id => kind_of(home.setup, id))
  room = places_of(home, is_reachable: true).map(place_id => {
    spares = home.things_in(place_id).filter(
      id => not needed.has(id) and storage.any(kind => may_go(mark_of(home.setup, id), kind))
    )
    (
      home.spaces_free(place_id) + spares.sum(id => Int(home.spaces_of(id))),
      kind_of(home.setup, place_id),
    )
  })

  could_fit(ids.map(id => (Int(home.spaces_of(id)), mark_of(home.setup, id))), room)
}

// The things that she always needs and that should get room: those whose place is known, and then
// the lost ones, as long as each could fit beside those before it.
pub fn essentials_that_fit(home: Household) -> List<ThingId> {
  essentials = readiness.missing(home).filter(id => home.setup.things.get(id)?.is_essential == true)
  var fitting = List<ThingId>()
  for id in essentials.sorted_by(id => (not home.locations.has(id), -Int(home.spaces_of(id)))) {
    if could_bring(home, fitting + [id]) { fitting.push(id) }
  }

  fitting
}

// Whether all that she needs and whose place is known could fit, beside the lost things that
// should hold room.
pub fn could_bring_everything(home: Household) -> Bool {
  known = readiness.missing(home).filter(id => home.locations.has(id))
  could_bring(home, known + essentials_that_fit(home).filter(id => not home.locations.has(id)))
}

// Whether Done would accept each of these steps in turn.
pub fn accepts(take home: Household, steps: [Step]) -> Bool {
  for step in steps {
    moves.carry_out(edit home, step) catch _ { return false }
  }

  true
}

// Whether Done would accept any step for this thing in a Cramped home, where each low place has at
// most one spare.
pub fn has_any_step(home: Household, id: ThingId) -> Bool {
  for (low, spare) in [("trolley", "scales"), ("rail", "spare")] {
    bring = Move { thing_id: id, from: home.locations.get(id), to: low }
    for high in ["cupboard", "cabinet"] {
      away = Move { thing_id: spare, from: low, to: high }
      if [Step { bring }, Step { bring, clear: [away] }].any(step => accepts(home, [step])) {
        return true
      }
    }
  }

  false
}

// ## Warnings

// Whether Done would accept these warnings' moves in turn, and then each step.
pub fn accepts_all(take home: Household, away: [Move], steps: [Step]) -> Bool {
  for move in away {
    moves.put_away(edit home, move) catch _ { return false }
  }

  accepts(home, steps)
}

// Where each warning sends its thing, found by trial. It knows nothing of held or reserved room.
pub fn slowly_put_away(home: Household, steps: [Step]) -> List<Move> {
  var made = List<Move>(), claimed = copy home
  for warning in marks.warnings(home) {
    id = warning.thing_id
    if steps.any(step => step.moves().any(move => move.thing_id == id)) { continue }
    thing = home.setup.things.get(id) else panic("it has a warning")
    its_room = home.place_of(id)?.room
    ranked = home.setup.places.map((place_id, it) => (it.room != its_room, -it.capacity, place_id))
    for (_, _, to) in ranked.sorted() {
      move = Move { thing_id: id, from: home.locations.get(id), to }

      // A stand-in takes the space, so that the thing frees none.
      var trial = copy claimed
      trial.setup.things["for {id}"] = thing
      trial.locations["for {id}"] = to
      if accepts_all(home, [move], [])
          and trial.overfull_place() is none
          and accepts(trial, steps) {
        made.push(move)
        claimed = trial
        break
      }
    }
  }

  made
}

// Whether these moves fit beside the steps, without any room that they free.
pub fn fit_together(home: Household, steps: [Step], away: [Move]) -> Bool {
  var trial = copy home
  for move in away {
    trial.setup.things["for {move.thing_id}"] =
      home.setup.things.get(move.thing_id) else panic("it has a warning")
    trial.locations["for {move.thing_id}"] = move.to else ""
  }

  trial.overfull_place() is none and accepts(trial, steps)
}

// ## What she always needs

// Room within her reach, to bring a thing to or for its warning.
pub data Want { id: ThingId, is_warning: Bool = false }

// What the things that she always needs want, in the order that they get room.
pub fn wants(home: Household) -> List<Want> {
  missing = readiness.missing(home).sorted_by(id => -Int(home.spaces_of(id)))
  warned = marks.warnings(home).map(it => it.thing_id).filter(id => not missing.has(id))
  all = missing.filter(id => home.locations.has(id)).map(id => Want { id })
    + warned.map(id => Want { id, is_warning: true })
    + missing.filter(id => not home.locations.has(id)).map(id => Want { id })
  all.filter(want => home.setup.things.get(want.id)?.is_essential == true)
}

// Tries every free place for each warning, and then every way of bringing the rest.
pub fn could_meet(home: Household, wanted: [Want]) -> Bool {
  at = wanted.find_where(it => it.is_warning) else return could_bring(home, wanted.map(it => it.id))
  (id, rest) = (wanted[at].id, wanted[..at] + wanted[at + 1..])
  places_of(home, is_reachable: true).any(place_id => {
    if not may_go(mark_of(home.setup, id), kind_of(home.setup, place_id)) { return false }
    var trial = copy home
    trial.setup.things["for {id}"] = home.setup.things.get(id) else panic("it has a warning")
    trial.locations["for {id}"] = place_id
    trial.spaces_free(place_id) >= 0 and could_meet(trial, rest)
  })
}

// Whether each of these is met already, or could be beside the earlier ones that could. The better
// home's list is greater.
pub fn prospects(home: Household, wanted: [Want]) -> List<Bool> {
  var fitting = List<Want>()
  unmet = wants(home)
  for want in unmet {
    fitting.push(want)
    if not could_meet(home, fitting) { _ = fitting.pop() }
  }

  wanted.map(want => fitting.has(want) or not unmet.has(want))
}
