// Examples of where a step brings a thing, what it clears, and who goes first.
import ../household {
  add_essential, add_place, add_routine, add_thing, bathroom, make_essential, set_kind, set_spot,
}

test "room is made by clearing a spare thing, and never a needed one" {
  var home = bathroom()
  expect in_words(plan(home)) == ["dryer to cupboard, towel to trolley"]
  add_routine(edit home, "hair", ["dryer"])
  expect plan(home) == Plan { no_room: ["towel"] }
}

test "an essential thing isn't cleared away, though no routine uses it" {
  var home = bathroom()
  make_essential(edit home, "dryer")
  expect plan(home) == Plan { no_room: ["towel"] }
}

test "a thing goes to free room nearby before anything is cleared, but not to another room" {
  var home = bathroom()
  add_place(edit home, "table", 9, is_reachable: true, room: "Kitchen")
  expect in_words(plan(home)) == ["dryer to cupboard, towel to trolley"]
  add_place(edit home, "rail", 2, is_reachable: true)
  expect in_words(plan(home)) == ["towel to rail"]
}

test "a thing goes to the spot that its routine asks for" {
  var home = bathroom()
  add_place(edit home, "table", 9, is_reachable: true, room: "Kitchen")
  set_spot(edit home, "bath", "table")
  expect in_words(plan(home)) == ["towel to table"]
}

test "only a ticked routine's spot counts, and of those the first" {
  var home = bathroom()
  for id in ["table", "bench", "stool"] {
    add_place(edit home, id, 9, is_reachable: true, room: "Kitchen")
  }

  add_routine(edit home, "swim", ["towel"], is_coming: false)
  set_spot(edit home, "swim", "table")
  expect in_words(plan(home)) == ["dryer to cupboard, towel to trolley"]
  for (routine, spot) in [("picnic", "stool"), ("beach", "bench")] {
    add_routine(edit home, routine, ["towel"])
    set_spot(edit home, routine, spot)
  }

  expect in_words(plan(home)) == ["towel to stool"]
}

test "if a spot is too small or out of reach, the thing goes to that spot's room" {
  var home = bathroom()
  (capacity, is_reachable) = each((1, true), (9, false))
  add_place(edit home, "rail", 9, is_reachable: true)
  add_place(edit home, "hook", capacity, is_reachable, room: "Kitchen")
  add_place(edit home, "table", 9, is_reachable: true, room: "Kitchen")
  set_spot(edit home, "bath", "hook")
  expect in_words(plan(home)) == ["towel to table"]
}

test "a spot that doesn't suit is skipped for another routine's, or else for the rest of its room" {
  var home = bathroom()
  for id in ["fridge", "table"] {
    add_place(edit home, id, 9, is_reachable: true, room: "Kitchen")
  }

  add_place(edit home, "bench", 9, is_reachable: true, room: "Hall")
  set_kind(edit home, "fridge", :cold)
  set_spot(edit home, "bath", "fridge")
  expect in_words(plan(home)) == ["towel to table"]
  add_routine(edit home, "swim", ["towel"])
  set_spot(edit home, "swim", "bench")
  expect in_words(plan(home)) == ["towel to bench"]
}

test "a spare stays in its own room if there's storage there" {
  var home = bathroom()
  add_place(edit home, "loft", 9, is_reachable: false, room: "Hall")
  home.locations["towel"] = "loft"
  expect in_words(plan(home)) == ["dryer to cupboard, towel to trolley"]
}

test "no more is cleared than has to be" {
  var home = bathroom()
  add_place(edit home, "trolley", 8, is_reachable: true)
  add_place(edit home, "cupboard", 20, is_reachable: false)
  add_thing(edit home, "comb", :small, "trolley")
  add_thing(edit home, "scales", :large, "trolley")
  expect in_words(plan(home)) == ["dryer to cupboard, towel to trolley"]
}

test "of two stores in the room, a spare goes to the one that the needed thing comes from" {
  var home = bathroom()
  add_place(edit home, "loft", 9, is_reachable: false)
  home.locations["towel"] = "loft"
  expect in_words(plan(home)) == ["dryer to loft, towel to trolley"]
}

test "if no one spare makes enough room, the largest goes first" {
  var home = bathroom()
  add_place(edit home, "trolley", 6, is_reachable: true)
  add_place(edit home, "cupboard", 20, is_reachable: false)
  add_thing(edit home, "comb", :small, "trolley")
  add_thing(edit home, "scales", :medium, "trolley")
  add_routine(edit home, "bath", ["soap", "tub"])
  expect plan(home).steps[0].clear.map(it => it.thing_id).sorted() == ["dryer", "scales"]
}

test "a spare that has nowhere to go is passed over for ones that have" {
  var home = bathroom()
  add_place(edit home, "trolley", 7, is_reachable: true)
  add_place(edit home, "cupboard", 6, is_reachable: false)
  add_thing(edit home, "dryer", :large, "trolley")
  for id in ["comb", "brush"] { add_thing(edit home, id, :small, "trolley") }
  expect in_words(plan(home)) == ["comb to cupboard, brush to cupboard, towel to trolley"]
}

test "a lost thing that only a routine needs is listed, and holds no room" {
  var home = bathroom()
  _ = home.locations.swap_remove("towel")
  expect plan(home) == Plan { lost: ["towel"] }
}

test "if not everything fits, an essential thing goes first" {
  var home = bathroom()
  add_essential(edit home, "pills", :small, "cupboard")
  expect in_words(plan(home)) == ["dryer to cupboard, pills to trolley"]
  expect plan(home).no_room == ["towel"]
}

test "if everything can fit, an essential thing doesn't take the only room for a larger one" {
  var home = bathroom()
  add_place(edit home, "sill", 1, is_reachable: true, room: "Kitchen")
  add_essential(edit home, "pills", :small, "cupboard")
  expect in_words(plan(home)) == ["dryer to cupboard, towel to trolley", "pills to sill"]
}

// If the pills went first they would take the trolley, where a medium thing then wouldn't fit.
test "the essential things are packed largest first too" {
  var home = bathroom()
  add_place(edit home, "sill", 1, is_reachable: true, room: "Kitchen")
  add_thing(edit home, "pills", :small, "cupboard")
  add_place(edit home, "loft", 9, is_reachable: false)
  add_thing(edit home, "inhaler", :medium, "loft")
  add_thing(edit home, "bucket", :large, "loft")
  add_place(edit home, "bench", 4, is_reachable: true, room: "Hall")
  add_thing(edit home, "mask", :medium, "loft")
  add_thing(edit home, "pump", :medium, "loft")
  add_routine(edit home, "mop", ["bucket"])
  for id in ["pills", "inhaler", "mask", "pump"] { make_essential(edit home, id) }
  expect plan(home).no_room == ["bucket", "towel"]
}

// The scales only fit in the cupboard once all three things have left it.
test "a thing that had room doesn't lose it partway through the list" {
  var home = Household {}
  add_place(edit home, "cupboard", 4, is_reachable: false)
  add_place(edit home, "rail", 2, is_reachable: true)
  add_place(edit home, "trolley", 4, is_reachable: true)
  add_thing(edit home, "scales", :large, "trolley")
  add_thing(edit home, "towel", :medium, "cupboard")
  add_routine(edit home, "bath", ["towel"])
  for id in ["pills", "drops"] { add_essential(edit home, id, :small, "cupboard") }

  found = plan(home)
  expect in_words(found)
    == ["pills to rail", "drops to rail", "scales to cupboard, towel to trolley"]
  moves.carry_out(edit home, found.steps[0])
  expect plan(home) == Plan { steps: found.steps[1..] }
}

// The scales can only be cleared once the soap has left the cupboard.
test "an essential thing gets room that a later step makes, before anything else does" {
  var home = Household {}
  add_place(edit home, "trolley", 4, is_reachable: true)
  add_place(edit home, "cupboard", 4, is_reachable: false)
  add_place(edit home, "cabinet", 5, is_reachable: false)
  add_thing(edit home, "scales", :large, "trolley")
  add_thing(edit home, "soap", :small, "cupboard")
  add_thing(edit home, "inhaler", :medium, "cabinet")
  for id in ["duck", "boat"] { add_thing(edit home, id, :small, "cabinet") }
  make_essential(edit home, "inhaler")
  add_routine(edit home, "bath", ["soap", "duck", "boat"])
  expect plan(home).no_room == ["boat"]
  expect in_words(plan(home))
    == ["scales to cupboard, soap to trolley", "inhaler to trolley", "duck to trolley"]
}

test "an empty home has an empty plan" { expect plan(Household {}) == Plan {} }
