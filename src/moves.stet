// Changing where things are.
import calls
import ./household { Household, PlaceId, Setup, ThingId }
import ./marks { is_misplaced, is_suitable, suits }
import ./readiness { can_reach, needs }
import ./soundness { all_mentioned_exists, holds_together, load, size_of }

// None means that the thing's place isn't known.
pub data Move { thing_id: ThingId, from: PlaceId?, to: PlaceId? }

// A move in words.
pub data NamedMove { thing: Text, from: Text?, to: Text? }

pub fn Move.named(self, home: Household) -> NamedMove {
  NamedMove {
    thing: home.thing_name(@thing_id),
    from: @from.map(id => home.place_name(id)),
    to: @to.map(id => home.place_name(id)),
  }
}

// One item on a helper's list, which brings a thing down after clearing room for it. It's recorded
// all at once, so things can swap between two places that are both full.
pub data Step { bring: Move, clear: List<Move> = [] }

pub fn Step.moves(self) -> List<Move> {
  claim result == moves_of(self)

  @clear + [@bring]
}

pub spec fn moves_of(step: Step) -> [Move] { step.clear + [step.bring] }

// The longest step clears four small things for a large one.
const max_moves = 5

// Whether a move's thing and place exist, and it starts from where the thing is recorded.
pub spec fn is_current(home: Household, move: Move) -> Bool {
  home.setup.things.has(move.thing_id)
    and home.locations.get(move.thing_id) == move.from
    and (if move.to is some(place_id) { home.setup.places.has(place_id) })
}

// How many more spaces are taken in a place after these moves.
pub spec fn gain(setup: Setup, moves: [Move], place_id: Text) -> Int {
  moves.sum(move => gain_by(setup, move, place_id))
}

pub spec fn gain_by(setup: Setup, move: Move, place_id: Text) -> Int {
  size = size_of(setup.things, move.thing_id)
  (if move.to == place_id { size } else { 0 }) - (if move.from == place_id { size } else { 0 })
}

// Whether these are a few moves of different things, each from where it's recorded.
pub spec fn are_current(home: Household, moves: [Move]) -> Bool {
  moves.size <= 5
    and moves.all_distinct(move => move.thing_id)
    and (every move in moves { is_current(home, move) })
}

pub spec fn would_fit(home: Household, moves: [Move]) -> Bool {
  every place_id, place in home.setup.places {
    load(home.setup.things, home.locations, place_id) + gain(home.setup, moves, place_id)
      <= place.capacity
  }
}

// Whether these moves, and no others, turn one home into the other.
pub spec fn are_recorded(was: Household, now: Household, moves: [Move]) -> Bool {
  (if moves.all_distinct(move => move.thing_id) {
    every move in moves { now.locations.get(move.thing_id) == move.to }
  })
    and (every id: Text {
      if (every move in moves { move.thing_id != id }) {
        now.locations.get(id) == was.locations.get(id)
      }
    })
    and (every place_id: Text {
      load(now.setup.things, now.locations, place_id)
        == load(was.setup.things, was.locations, place_id) + gain(was.setup, moves, place_id)
    })
}

// Whether a thing was already in a place, or one of these moves takes it there.
pub spec fn is_put_there(was: Household, moves: [Move], id: Text, place_id: Text) -> Bool {
  was.locations.get(id) == place_id
    or (any move in moves { move.thing_id == id and move.to == place_id })
}

// Records what someone says that they've done. A needed thing may go out of reach this way, since a
// record that hid that would show the home as ready when it isn't.
pub fn record(edit home: Household, moves: [Move]) {
  claim if are_current(old home, moves) and would_fit(old home, moves) { succeeds }
  claim identical(home.setup, old home.setup)
  claim if succeeds and holds_together(old home) { holds_together(home) }
  claim if succeeds and moves.last() is some(move) { home.locations.get(move.thing_id) == move.to }
  claim if succeeds { are_recorded(old home, home, moves) }
  claim every id: Text {
    if (every move in moves { move.thing_id != id }) {
      home.locations.get(id) == (old home).locations.get(id)
    }
  }

  claim every id, place_id in home.locations { is_put_there(old home, moves, id, place_id) }

  if moves.size > max_moves {
    fail calls.invalid("That's too many things to move at once.")
  }

  for done, move in moves {
    invariant every id: Text {
      if (every made in moves[..done] { made.thing_id != id }) {
        home.locations.get(id) == (old home).locations.get(id)
      }
    }

    invariant every id, place_id in home.locations { is_put_there(old home, moves, id, place_id) }
    invariant if all_mentioned_exists(old home) { all_mentioned_exists(home) }
    invariant every place_id: Text {
      load(home.setup.things, home.locations, place_id)
        == load(home.setup.things, old home.locations, place_id)
          + gain(home.setup, moves[..done], place_id)
    }

    check_is_current(home, move)
    relocate(edit home, move)
  }

  for move in moves {
    if move.to is some(place_id) { check_fits(home, place_id) }
  }
}

fn relocate(edit home: Household, move: Move) {
  proved require home.locations.get(move.thing_id) == move.from
  claim identical(home.setup, old home.setup)
  claim every id: Text {
    home.locations.get(id)
      == if id == move.thing_id { move.to } else { (old home).locations.get(id) }
  }

  claim every place_id: Text {
    load(home.setup.things, home.locations, place_id)
      == load(home.setup.things, old home.locations, place_id) + gain_by(home.setup, move, place_id)
  }

  match move.to {
    some(place_id) => home.locations[move.thing_id] = place_id
    none => _ = home.locations.swap_remove(move.thing_id)
  }
}

pub spec fn all_suit(setup: Setup, moves: [Move]) -> Bool {
  every move in moves {
    if move.to is some(place_id) { suits(setup, move.thing_id, place_id) }
  }
}

// Whether a step is up to date, fits, suits its things, and takes away nothing that she needs.
pub spec fn is_fair(home: Household, step: Step) -> Bool {
  are_current(home, moves_of(step))
    and would_fit(home, moves_of(step))
    and all_suit(home.setup, moves_of(step))
    and (every move in moves_of(step) {
      not (needs(home.setup, move.thing_id) and can_reach(home, move.thing_id))
    })
}

// Records a step of the list. The step comes from a screen that may be out of date, so it's judged
// by what she needs now, and by the marks as they are now.
pub fn carry_out(edit home: Household, step: Step) {
  claim identical(home.setup, old home.setup)
  claim if succeeds and holds_together(old home) { holds_together(home) }

  claim if succeeds { are_recorded(old home, home, moves_of(step)) }
  claim if is_fair(old home, step) { succeeds }
  claim if succeeds { all_suit(home.setup, moves_of(step)) }
  claim every id, place_id in home.locations {
    (old home).locations.get(id) == place_id or suits(home.setup, id, place_id)
  }

  // Whatever the step says, each needed thing that she could reach is still just where it was.
  claim every id: Text {
    if needs(home.setup, id) and can_reach(old home, id) {
      home.locations.get(id) == (old home).locations.get(id)
    }
  }

  needed = readiness.needed(home.setup)
  moves = step.moves()
  for move in moves { check_is_current(home, move) }
  if moves.first_where(
    move => needed.has(move.thing_id) and readiness.is_within_reach(home, move.thing_id)
  ) is some(move) {
    fail has_to_stay(home, move.thing_id)
  }

  for move in moves { check_suits(home, move) }
  record(edit home, moves)
}

// Whether a move leaves what she needs alone, or else only takes it out of the wrong place and to
// another that she can reach.
pub spec fn respects_her_reach(home: Household, move: Move) -> Bool {
  if needs(home.setup, move.thing_id) and can_reach(home, move.thing_id) {
    is_misplaced(home, move.thing_id)
      and move.to is some(place_id)
      and home.setup.places.get(place_id)?.is_reachable == true
  }
}

// Whether a warning's move is up to date, fits, suits its thing, and takes nothing from her.
pub spec fn is_fair_to_put_away(home: Household, move: Move) -> Bool {
  is_current(home, move)
    and would_fit(home, [move])
    and all_suit(home.setup, [move])
    and respects_her_reach(home, move)
}

// Records the move that a warning asked for. It's judged as a step is, but it may shift a needed
// thing that she can reach.
pub fn put_away(edit home: Household, move: Move) {
  claim identical(home.setup, old home.setup)
  claim if succeeds and holds_together(old home) { holds_together(home) }

  claim if succeeds { are_recorded(old home, home, [move]) }
  claim if is_fair_to_put_away(old home, move) { succeeds }
  claim if succeeds {
    all_suit(home.setup, [move]) and respects_her_reach(old home, move)
  }

  check_is_current(home, move)
  id = move.thing_id
  if readiness.needed(home.setup).has(id) and readiness.is_within_reach(home, id) {
    if not marks.is_in_wrong_place(home, id) { fail has_to_stay(home, id) }
    if move.to is not some(place_id) or home.setup.places.get(place_id)?.is_reachable != true {
      fail calls.invalid(
        "“{home.thing_name(id)}” is needed now, so it has to stay within reach. If you've moved it, record where it is."
      )
    }
  }

  check_suits(home, move)
  record(edit home, [move])
}

fn check_suits(home: Household, move: Move) {
  claim succeeds == (if move.to is some(place_id) { suits(home.setup, move.thing_id, place_id) })

  place_id = move.to else return
  if is_suitable(home.setup, move.thing_id, place_id) { return }
  (thing, place) = (home.thing_name(move.thing_id), home.place_name(place_id))
  reason: Str = match marks.mark_of(home.setup, move.thing_id) {
    :cold => "should be kept cold"
    :dangerous => "should be kept from the child"
    :unmarked => "isn't marked “Keep cold”"
  }

  fail calls.invalid(
    "“{thing}” {reason}, so it can't go in {place}. If you've moved anything for this step, record where it is."
  )
}

fn has_to_stay(home: Household, thing_id: Str) -> calls.CallError {
  (thing, place) = (home.thing_name(thing_id), home.whereabouts(thing_id))
  if not is_suitable(home.setup, thing_id, home.locations.get(thing_id) else "") {
    return calls.invalid(
      "“{thing}” is needed now, so it's no longer to be moved. If you've moved it, record where it is."
    )
  }

  calls.invalid(
    "“{thing}” is needed now, so it has to stay where it was: {place}. If you've moved it, please put it back."
  )
}

fn check_is_current(home: Household, move: Move) {
  claim succeeds == is_current(home, move)

  thing = home.setup.things.get(move.thing_id)
    else fail calls.invalid("That thing has been removed from this home.")
  if move.to is some(place_id) and not home.setup.places.has(place_id) {
    fail calls.invalid("That place has been removed from this home.")
  }

  if home.locations.get(move.thing_id) != move.from {
    fail calls.invalid(
      "Someone has just moved “{thing.name}”. It's now recorded as: {home.whereabouts(move.thing_id)}."
    )
  }
}

fn check_fits(home: Household, place_id: Str) {
  claim succeeds
    == (load(home.setup.things, home.locations, place_id)
      <= (home.setup.places.get(place_id)?.capacity else 0))

  if home.spaces_free(place_id) < 0 {
    place = home.place_name(place_id)
    fail calls.invalid(
      "There isn't room in “{place}”. Move something out first, or choose another place."
    )
  }
}
