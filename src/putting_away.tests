// Where the warnings send things.
import ../share/entries { Bulk, Capacity, Mark, Name, PlaceKind }
import ./household { Household, Place, add_routine, add_thing, set_kind, set_mark }
import ./planner

// The ticket's home also has Oats (2) on the Counter, for Breakfast, which is ticked.
const flat_places: [(Name, Name, Capacity, Bool, PlaceKind)] = [
  ("Counter", "Kitchen", 4, true, :childproof),
  ("Drawer", "Kitchen", 10, true, :ordinary),
  ("Fridge door", "Kitchen", 4, true, :cold),
  ("Cupboard", "Kitchen", 6, false, :childproof),
  ("Fridge top", "Kitchen", 10, false, :cold),
  ("Top shelf", "Kitchen", 8, false, :ordinary),
  ("Basket", "Bedroom", 4, true, :ordinary),
  ("Lockbox", "Bedroom", 2, true, :childproof),
  ("Rack", "Hall", 4, true, :ordinary),
  ("Cabinet", "Bathroom", 20, false, :childproof),
]

fn plain_flat() -> Household {
  var home = Household {}
  for (name, room, capacity, is_reachable, kind) in flat_places {
    home.setup.places[name] = Place { name, room, capacity, is_reachable, kind }
  }

  add_thing(edit home, "Oats", :medium, "Counter")
  add_routine(edit home, "Breakfast", ["Oats"])
  home
}

fn add_marked(edit home: Household, id: Name, bulk: Bulk, mark: Mark, place_id: Str?) {
  add_thing(edit home, id, bulk, place_id)
  set_mark(edit home, id, mark)
}

fn add_needed(edit home: Household, id: Name, bulk: Bulk, mark: Mark, place_id: Str?) {
  add_marked(edit home, id, bulk, mark, place_id)
  add_routine(edit home, id, [id])
}

// Such as "Bleach to Cupboard".
fn sent(home: Household) -> List<Text> {
  found = planner.places_to_put_away(home, planner.plan(home))
  found.map(move => "{move.thing_id} to {move.to else "?"}")
}

test "a thing is sent to its own room, and then to the place that holds the most" {
  var home = plain_flat()
  (from, to) = each(("Drawer", "Cupboard"), ("Basket", "Lockbox"), ("Rack", "Cabinet"))
  add_marked(edit home, "Bleach", :medium, :dangerous, from)
  expect sent(home) == ["Bleach to {to}"]
}

test "what a place holds is its size, and not what's free in it" {
  var home = plain_flat()
  add_thing(edit home, "Pan", :large, "Cupboard")
  add_thing(edit home, "Cup", :small, "Cupboard")
  add_marked(edit home, "Bleach", :small, :dangerous, "Drawer")
  expect sent(home) == ["Bleach to Cupboard"]
}

test "places of one size go by their names and then their rooms', whatever the case" {
  var home = plain_flat()
  for (name, room) in [("Safe", "Attic"), ("box", "Study"), ("box", "porch")] {
    home.setup.places["{room} {name}"] = Place {
      name,
      room,
      capacity: 4,
      is_reachable: false,
      kind: :cold,
    }
  }

  for id in ["Fridge door", "Fridge top"] { set_kind(edit home, id, :ordinary) }
  for id in ["Cream", "Fish"] { add_marked(edit home, id, :large, :cold, "Drawer") }
  add_marked(edit home, "Ham", :large, :cold, "Rack")
  expect sent(home) == ["Cream to porch box", "Fish to Study box", "Ham to Attic Safe"]
}

test "a warning doesn't count on the space that another would free" {
  var home = plain_flat()
  add_marked(edit home, "Juice", :medium, :cold, "Lockbox")
  add_marked(edit home, "Bleach", :large, :dangerous, "Fridge door")
  set_kind(edit home, "Fridge top", :ordinary)
  expect sent(home) == ["Bleach to Cupboard"]
}

test "a needed thing that she can reach is only sent where she still can" {
  var home = plain_flat()
  add_needed(edit home, "Knife", :medium, :dangerous, "Drawer")
  expect sent(home) == ["Knife to Counter"]
  add_thing(edit home, "Tin", :small, "Counter")
  expect sent(home) == ["Knife to Lockbox"]
  add_thing(edit home, "Key", :small, "Lockbox")
  expect sent(home).is_empty()
}

test "a needed thing that's out of reach and has no room may be sent to storage" {
  var home = plain_flat()
  add_needed(edit home, "Kettle", :large, :dangerous, "Top shelf")
  expect planner.plan(home).no_room == ["Kettle"] and sent(home) == ["Kettle to Cupboard"]
}

test "a spare that a step clears isn't sent anywhere else" {
  var home = plain_flat()
  add_marked(edit home, "Juice", :medium, :cold, "Counter")
  expect sent(home) == ["Juice to Fridge top"]
  add_needed(edit home, "Knife", :small, :dangerous, "Cupboard")
  expect sent(home).is_empty()
}

test "a warning doesn't take the room that a step brings a thing to" {
  var home = plain_flat()
  add_needed(edit home, "Knife", :medium, :dangerous, "Drawer")
  add_needed(edit home, "Peeler", :small, :dangerous, "Cupboard")
  expect sent(home) == ["Knife to Lockbox"]
}

test "a warning doesn't count on the room that a step will free, or take what one clears to" {
  var home = plain_flat()
  add_marked(edit home, "Bleach", :medium, :dangerous, "Drawer")
  add_thing(edit home, "Pan", :large, "Cupboard")
  if each(true, false) {
    add_needed(edit home, "Bread", :medium, :unmarked, "Cupboard")
    add_thing(edit home, "Tin", :medium, "Counter")
  } else {
    add_needed(edit home, "Knife", :small, :dangerous, "Top shelf")
    add_marked(edit home, "Blender", :medium, :dangerous, "Counter")
  }

  expect sent(home) == ["Bleach to Cabinet"]
}
