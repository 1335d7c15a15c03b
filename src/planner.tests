import ../share/entries { Bulk }
import ./household { Routine, add_place, add_routine, add_thing, bathroom, make_essential }

// Such as "dryer to cupboard, towel to trolley".
fn in_words(found: Plan) -> List<Text> {
  found.steps.map(step => step.moves().map(it => "{it.thing_id} to {it.to else "?"}").join(", "))
}

test "room is made by clearing a spare thing, and never a needed one" {
  var home = bathroom()
  expect in_words(plan(home)) == ["dryer to cupboard, towel to trolley"]
  add_routine(edit home, "hair", ["dryer"])
  expect plan(home) == Plan { no_room: ["towel"] }
}

test "an essential thing isn't cleared away, though no routine uses it" {
  var home = bathroom()
  make_essential(edit home, "dryer")
  expect plan(home) == Plan { no_room: ["towel"] }
}

test "a thing goes to free room nearby before anything is cleared, but not to another room" {
  var home = bathroom()
  add_place(edit home, "table", 9, is_reachable: true, room: "Kitchen")
  expect in_words(plan(home)) == ["dryer to cupboard, towel to trolley"]
  add_place(edit home, "rail", 2, is_reachable: true)
  expect in_words(plan(home)) == ["towel to rail"]
}

test "a thing goes to the spot that its routine asks for" {
  var home = bathroom()
  add_place(edit home, "table", 9, is_reachable: true, room: "Kitchen")
  home.setup.routines["bath"] = Routine {
    name: "bath",
    thing_ids: ["towel"],
    spot: "table",
    is_coming: true,
  }

  expect in_words(plan(home)) == ["towel to table"]
}

test "a spare stays in its own room if there's storage there" {
  var home = bathroom()
  add_place(edit home, "loft", 9, is_reachable: false, room: "Hall")
  home.locations["towel"] = "loft"
  expect in_words(plan(home)) == ["dryer to cupboard, towel to trolley"]
}

test "no more is cleared than has to be" {
  var home = bathroom()
  add_place(edit home, "trolley", 8, is_reachable: true)
  add_place(edit home, "cupboard", 20, is_reachable: false)
  add_thing(edit home, "comb", :small, "trolley")
  add_thing(edit home, "scales", :large, "trolley")
  expect in_words(plan(home)) == ["dryer to cupboard, towel to trolley"]
}

test "a lost thing is listed, and holds no room" {
  var home = bathroom()
  _ = home.locations.swap_remove("towel")
  expect plan(home) == Plan { lost: ["towel"] }
}

test "if not everything fits, an essential thing goes first" {
  var home = bathroom()
  add_thing(edit home, "pills", :small, "cupboard")
  make_essential(edit home, "pills")
  expect in_words(plan(home)) == ["dryer to cupboard, pills to trolley"]
  expect plan(home).no_room == ["towel"]
}

test "an empty home has an empty plan" { expect plan(Household {}) == Plan {} }

// ## Generated homes

type Spaces = Int where 1 <= it <= 9
type Position = Int where 0 <= it <= 4
type Use = spare | bath | essential
data Shelf { capacity: Spaces, is_reachable: Bool, is_upstairs: Bool }
data Item { bulk: Bulk, position: Position, use: Use }

// An item goes on the first shelf with room, from its position on, and is lost if there's none.
fn home_of(shelves: [Shelf], items: [Item]) -> Household {
  var home = Household {}
  for i, shelf in shelves {
    room = if shelf.is_upstairs { "Bedroom" } else { "Kitchen" }
    add_place(edit home, "shelf {i}", shelf.capacity, shelf.is_reachable, room: room)
  }

  for i, item in items {
    choices = List.filled_by(shelves.size, n => "shelf {(item.position + n) % shelves.size}")
    add_thing(
      edit home,
      "item {i}",
      item.bulk,
      choices.first_where(id => home.spaces_free(id) >= item.bulk.spaces),
    )
    if item.use is :bath { add_routine(edit home, "routine {i}", ["item {i}"]) }
    if item.use is :essential { make_essential(edit home, "item {i}") }
  }

  home
}

test "a helper can follow the steps in order, and only the things with no step are left" (
  shelves: [Shelf; 5],
  items: [Item; 12],
) {
  var home = home_of(shelves, items)
  found = plan(home)
  for step in found.steps {
    moves.carry_out(edit home, step)
    expect home.overfull_place() is none
  }

  expect readiness.missing(home).sorted() == (found.lost + found.no_room).sorted()
}

test "if everything fits, doing a step leaves the rest of the list as it was" (
  shelves: [Shelf; 5],
  items: [Item; 8],
) {
  var home = home_of(shelves, items)
  found = plan(home)
  if not found.no_room.is_empty() { return }
  for done, step in found.steps {
    moves.carry_out(edit home, step)
    expect plan(home).steps == found.steps[done + 1..]
  }
}

// Tries every way of sharing these sizes out among the places.
fn could_fit(sizes: [Int], room: [Int]) -> Bool {
  size = sizes.first() else return true
  for i in 0..room.size {
    var left: List<Int> = copy room
    left[i] -= size
    if left[i] >= 0 and could_fit(sizes[1..], left) { return true }
  }

  false
}

test "given enough storage, it finds room for everything whenever there's a way" (
  shelves: [Shelf; 4],
  items: [Item; 9],
) {
  var home = home_of(shelves, items)
  add_place(edit home, "loft", 200, is_reachable: false)
  needed = readiness.needed(home.setup)
  to_bring = readiness.missing(home).filter(id => home.locations.has(id))
  room = places(home.setup, is_reachable: true).map(place_id => {
    spares = home.things_in(place_id).filter(id => not needed.has(id))
    home.spaces_free(place_id) + spares.sum(id => Int(home.spaces_of(id)))
  })

  expect plan(home).no_room.is_empty()
    == could_fit(to_bring.map(id => Int(home.spaces_of(id))), room)
}
