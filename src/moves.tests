import ../share/entries { Mark, PlaceKind }
import ./household { add_place, add_routine, add_thing, bathroom, set_kind, set_mark }

const towel_down = Move { thing_id: "towel", from: "cupboard", to: "trolley" }
const dryer_up = Move { thing_id: "dryer", from: "trolley", to: "cupboard" }

test "a thing isn't recorded in a place that has no room for it" {
  var home = bathroom()
  expect record(edit home, [towel_down]) fails e
    and e.message
      == "There isn't room in “trolley (Bathroom)”. Move something out first, or choose another place."
}

test "things can swap between two places that are both full" {
  var home = bathroom()
  add_thing(edit home, "sheets", :medium, "cupboard")
  carry_out(edit home, Step { bring: towel_down, clear: [dryer_up] })
  expect home.locations.get("towel") == "trolley" and home.locations.get("dryer") == "cupboard"
}

test "a needed thing can be recorded as out of reach or lost, since that's the truth" {
  var home = bathroom()
  record(edit home, [Move { thing_id: "soap", from: "trolley", to: each(some("cupboard"), none) }])
  expect readiness.missing(home).has("soap")
}

test "a move is refused if the thing isn't where the person thought" {
  var home = bathroom()
  record(edit home, [dryer_up])
  expect record(edit home, [dryer_up]) fails e
    and e.message == "Someone has just moved “dryer”. It's now recorded as: cupboard (Bathroom)."
}

test "a move is refused if its thing or its place has gone" {
  var home = bathroom()
  expect record(edit home, [Move { ..dryer_up, thing_id: "ghost" }]) fails e
    and e.message == "That thing has been removed from this home."
  expect record(edit home, [Move { ..dryer_up, to: "attic" }]) fails e
    and e.message == "That place has been removed from this home."
}

test "a step that would clear away a thing that has become needed is refused" {
  var home = bathroom()
  add_routine(edit home, "hair", ["dryer"])
  expect carry_out(edit home, Step { bring: towel_down, clear: [dryer_up] }) fails e
    and e.message.starts_with("“dryer” is needed now, so it has to stay where it was: trolley")
  expect carry_out(edit home, Step { bring: dryer_up }) fails _
}

test "five moves can be recorded at once, and not six" {
  var home = bathroom()
  stay = Move { ..dryer_up, to: "trolley" }
  record(edit home, List.filled(5, stay))
  expect record(edit home, List.filled(6, stay)) fails e
    and e.message == "That's too many things to move at once."
}

const swap = Step { bring: towel_down, clear: [dryer_up] }

// Whether Done accepts the swap, with this mark on one of its things and this kind of place for it.
fn accepts_swap(move: Move, mark: Mark, kind: PlaceKind) -> Bool {
  var home = bathroom()
  set_mark(edit home, move.thing_id, mark)
  set_kind(edit home, move.to else "", kind)
  carry_out(edit home, swap) catch _ {
    expect home.locations == bathroom().locations
    return false
  }

  true
}

test "a step is refused whole unless what it brings and what it clears both suit their places" {
  move = each(towel_down, dryer_up)
  expect PlaceKind.all.filter(kind => accepts_swap(move, :unmarked, kind))
    == [:ordinary, :childproof]
  expect PlaceKind.all.filter(kind => accepts_swap(move, :cold, kind)) == [:cold]
  expect PlaceKind.all.filter(kind => accepts_swap(move, :dangerous, kind)) == [:childproof]
}

test "the refusal says why the place doesn't suit the thing" {
  var home = bathroom()
  set_mark(edit home, "dryer", :dangerous)
  expect carry_out(edit home, swap) fails e
    and e.message.starts_with(
      "“dryer” should be kept from the child, so it can't go in cupboard (Bathroom)."
    )
  home = bathroom()
  set_kind(edit home, "trolley", :cold)
  expect carry_out(edit home, swap) fails e
    and e.message.starts_with(
      "“towel” isn't marked “Keep cold”, so it can't go in trolley (Bathroom)."
    )
}

test "a refusal doesn't ask for a needed thing to be put back where it doesn't suit" {
  var home = bathroom()
  add_routine(edit home, "hair", ["dryer"])
  set_mark(edit home, "dryer", :dangerous)
  expect carry_out(edit home, swap) fails e
    and e.message
      == "“dryer” is needed now, so it's no longer to be moved. If you've moved it, record where it is."
}

// ## Putting away

// The soap is needed and dangerous. She can reach the lockbox, and not the cupboard.
fn with_dangerous_soap() -> Household {
  var home = bathroom()
  add_place(edit home, "lockbox", 1, is_reachable: true)
  for id in ["lockbox", "cupboard"] { set_kind(edit home, id, :childproof) }
  set_mark(edit home, "soap", :dangerous)
  home
}

const soap_away = Move { thing_id: "soap", from: "trolley", to: "lockbox" }

test "a warning's Done may shift a needed thing that she can reach, and a step's may not" {
  var home = with_dangerous_soap()
  expect carry_out(edit home, Step { bring: soap_away }) fails _
  put_away(edit home, soap_away)
  expect home.locations.get("soap") == "lockbox"
}

test "a warning's Done only takes a thing out of her reach if she doesn't need it" {
  var home = with_dangerous_soap()
  away = Move { ..soap_away, to: each(some("cupboard"), none) }
  expect put_away(edit home, away) fails e
    and e.message
      == "“soap” is needed now, so it has to stay within reach. If you've moved it, record where it is."
  add_routine(edit home, "bath", ["towel"])
  put_away(edit home, away)
  expect home.locations.get("soap") == away.to
}

test "a warning's Done has a step's refusals" {
  var home = with_dangerous_soap()
  reason: Str = match each(0..5) {
    0 => {
      set_kind(edit home, "lockbox", :ordinary)
      "“soap” should be kept from the child, so it can't go in lockbox (Bathroom)."
    }
    1 => {
      add_thing(edit home, "key", :small, "lockbox")
      "There isn't room in “lockbox (Bathroom)”."
    }
    2 => {
      home.locations["soap"] = "cupboard"
      "Someone has just moved “soap”."
    }
    3 => {
      _ = home.setup.places.swap_remove("lockbox")
      "That place has been removed from this home."
    }
    else => {
      set_mark(edit home, "soap", :unmarked)
      "“soap” is needed now, so it has to stay where it was: trolley (Bathroom)."
    }
  }

  expect put_away(edit home, soap_away) fails e and e.message.starts_with(reason)
}
