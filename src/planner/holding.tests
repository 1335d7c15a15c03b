// Examples of the room that lost things hold.
import ../../share/entries { Capacity }
import ../household { add_essential, add_place, add_routine, add_thing, set_spot }

// She can reach a counter, but not the shelf. Breakfast is coming, and its oats are on the shelf.
fn kitchen(counter: Capacity) -> Household {
  var home = Household {}
  add_place(edit home, "shelf", 20, is_reachable: false)
  add_place(edit home, "counter", counter, is_reachable: true)
  add_thing(edit home, "oats", :medium, "shelf")
  add_routine(edit home, "breakfast", ["oats"])
  home
}

test "her lost pills still have room once the list is done and they're found" {
  var home = kitchen(counter: 2)
  add_essential(edit home, "pills", :small, none)
  follow_the_list(edit home)
  home.locations["pills"] = "shelf"
  expect in_words(plan(home)) == ["pills to counter"]
  expect plan(home).no_room == ["oats"]
}

// The trolley is the bath's spot, and its towel is on the shelf. The nebuliser is lost.
fn with_rail(rail: Capacity) -> Household {
  var home = Household {}
  add_place(edit home, "shelf", 20, is_reachable: false)
  add_place(edit home, "trolley", 4, is_reachable: true)
  add_place(edit home, "rail", rail, is_reachable: true)
  add_thing(edit home, "towel", :medium, "shelf")
  add_routine(edit home, "bath", ["towel"])
  set_spot(edit home, "bath", "trolley")
  add_essential(edit home, "nebuliser", :large, none)
  home
}

test "a thing only gives up its spot if a lost one would fit nowhere else" {
  expect in_words(plan(with_rail(2))) == ["towel to rail"]
  expect in_words(plan(with_rail(4))) == ["towel to trolley"]
}

test "an essential thing picks a place that leaves room for a lost one, before the rest get any" {
  var home = with_rail(2)
  add_essential(edit home, "pills", :small, "shelf")
  found = plan(home)
  expect in_words(found) == ["pills to rail"]
  expect held(found) == ["nebuliser"] and found.no_room == ["towel"]
}

test "an essential thing whose place is known comes before a lost one" {
  var home = kitchen(counter: 2)
  add_essential(edit home, "pills", :small, none)
  add_essential(edit home, "inhaler", :medium, "shelf")
  expect in_words(plan(home)) == ["inhaler to counter"] and plan(home).held.is_empty()
}

test "a lost thing that couldn't fit anyway holds no room" {
  var home = kitchen(counter: 2)
  add_essential(edit home, "nebuliser", :large, none)
  expect in_words(plan(home)) == ["oats to counter"] and plan(home).held.is_empty()
}

// The nebuliser would fit on the counter, but not beside the inhaler.
test "a lost thing that's crowded out doesn't stop the rest from fitting" {
  var home = kitchen(counter: 4)
  add_place(edit home, "sill", 1, is_reachable: true, room: "Hall")
  add_essential(edit home, "nebuliser", :large, none)
  add_essential(edit home, "inhaler", :medium, "shelf")
  add_essential(edit home, "pills", :small, "shelf")
  expect in_words(plan(home)) == ["inhaler to counter", "oats to counter", "pills to sill"]
}

test "a spare's room counts for a lost thing, but it's only cleared once that's found" {
  var home = kitchen(counter: 4)
  add_thing(edit home, "pan", :medium, "counter")
  add_essential(edit home, "pills", each(Bulk.small, Bulk.medium), none)
  expect in_words(plan(home)) == ["oats to counter"] and held(plan(home)) == ["pills"]
  follow_the_list(edit home)
  home.locations["pills"] = "shelf"
  expect in_words(plan(home)) == ["pan to shelf, pills to counter"]
}

test "a step clears its own room, though a lost thing would have cleared the same spare" {
  var home = kitchen(counter: 4)
  add_thing(edit home, "kettle", :large, "counter")
  add_essential(edit home, "inhaler", :medium, none)
  expect in_words(plan(home)) == ["kettle to shelf, oats to counter"]
}

test "a spare's room only counts if there's storage for it once the step is done" {
  var home = kitchen(counter: 6)
  add_thing(edit home, "kettle", :large, "counter")
  add_essential(edit home, "pills", :small, none)
  add_place(edit home, "shelf", 3, is_reachable: false)
  expect plan(home).no_room == ["oats"] and held(plan(home)) == ["pills"]
  add_place(edit home, "shelf", 4, is_reachable: false)
  expect in_words(plan(home)) == ["oats to counter"] and held(plan(home)) == ["pills"]
}

// The kettle can only be cleared by a swap with the oats.
test "a lost thing holds room that a step makes, before anything else gets it" {
  var home = kitchen(counter: 4)
  add_place(edit home, "shelf", 4, is_reachable: false)
  add_place(edit home, "hook", 1, is_reachable: false)
  add_thing(edit home, "kettle", :large, "counter")
  add_thing(edit home, "bib", :small, "hook")
  add_routine(edit home, "feed", ["bib"])
  add_essential(edit home, "inhaler", :medium, none)
  found = plan(home)
  expect in_words(found) == ["kettle to shelf, oats to counter"]
  expect held(found) == ["inhaler"] and found.no_room == ["bib"]
}
