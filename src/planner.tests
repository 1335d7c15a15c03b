import codec
import random
import sha256
import ../share/entries { Bulk, Capacity, Mark, Name, PlaceKind }
import ./checklist
import ./household {
  add_essential, add_place, add_routine, add_thing, bathroom, make_essential, set_kind, set_mark,
  set_spot,
}

// Such as "dryer to cupboard".
pub fn move_in_words(move: Move) -> Text { "{move.thing_id} to {move.to else "?"}" }

// Each step, such as "dryer to cupboard, towel to trolley".
pub fn in_words(found: Plan) -> List<Text> {
  found.steps.map(step => step.moves().map(move_in_words).join(", "))
}

test "room is made by clearing a spare thing, and never a needed one" {
  var home = bathroom()
  expect in_words(plan(home)) == ["dryer to cupboard, towel to trolley"]
  add_routine(edit home, "hair", ["dryer"])
  expect plan(home) == Plan { no_room: ["towel"] }
}

test "an essential thing isn't cleared away, though no routine uses it" {
  var home = bathroom()
  make_essential(edit home, "dryer")
  expect plan(home) == Plan { no_room: ["towel"] }
}

test "a thing goes to free room nearby before anything is cleared, but not to another room" {
  var home = bathroom()
  add_place(edit home, "table", 9, is_reachable: true, room: "Kitchen")
  expect in_words(plan(home)) == ["dryer to cupboard, towel to trolley"]
  add_place(edit home, "rail", 2, is_reachable: true)
  expect in_words(plan(home)) == ["towel to rail"]
}

test "a thing goes to the spot that its routine asks for" {
  var home = bathroom()
  add_place(edit home, "table", 9, is_reachable: true, room: "Kitchen")
  set_spot(edit home, "bath", "table")
  expect in_words(plan(home)) == ["towel to table"]
}

test "only a ticked routine's spot counts, and of those the first" {
  var home = bathroom()
  for id in ["table", "bench", "stool"] {
    add_place(edit home, id, 9, is_reachable: true, room: "Kitchen")
  }

  add_routine(edit home, "swim", ["towel"], is_coming: false)
  set_spot(edit home, "swim", "table")
  expect in_words(plan(home)) == ["dryer to cupboard, towel to trolley"]
  for (routine, spot) in [("picnic", "stool"), ("beach", "bench")] {
    add_routine(edit home, routine, ["towel"])
    set_spot(edit home, routine, spot)
  }

  expect in_words(plan(home)) == ["towel to stool"]
}

test "if a spot is too small or out of reach, the thing goes to that spot's room" {
  var home = bathroom()
  (capacity, is_reachable) = each((1, true), (9, false))
  add_place(edit home, "rail", 9, is_reachable: true)
  add_place(edit home, "hook", capacity, is_reachable, room: "Kitchen")
  add_place(edit home, "table", 9, is_reachable: true, room: "Kitchen")
  set_spot(edit home, "bath", "hook")
  expect in_words(plan(home)) == ["towel to table"]
}

test "a spot that doesn't suit is skipped for another routine's, or else for the rest of its room" {
  var home = bathroom()
  for id in ["fridge", "table"] {
    add_place(edit home, id, 9, is_reachable: true, room: "Kitchen")
  }

  add_place(edit home, "bench", 9, is_reachable: true, room: "Hall")
  set_kind(edit home, "fridge", :cold)
  set_spot(edit home, "bath", "fridge")
  expect in_words(plan(home)) == ["towel to table"]
  add_routine(edit home, "swim", ["towel"])
  set_spot(edit home, "swim", "bench")
  expect in_words(plan(home)) == ["towel to bench"]
}

test "a spare stays in its own room if there's storage there" {
  var home = bathroom()
  add_place(edit home, "loft", 9, is_reachable: false, room: "Hall")
  home.locations["towel"] = "loft"
  expect in_words(plan(home)) == ["dryer to cupboard, towel to trolley"]
}

test "no more is cleared than has to be" {
  var home = bathroom()
  add_place(edit home, "trolley", 8, is_reachable: true)
  add_place(edit home, "cupboard", 20, is_reachable: false)
  add_thing(edit home, "comb", :small, "trolley")
  add_thing(edit home, "scales", :large, "trolley")
  expect in_words(plan(home)) == ["dryer to cupboard, towel to trolley"]
}

test "of two stores in the room, a spare goes to the one that the needed thing comes from" {
  var home = bathroom()
  add_place(edit home, "loft", 9, is_reachable: false)
  home.locations["towel"] = "loft"
  expect in_words(plan(home)) == ["dryer to loft, towel to trolley"]
}

test "if no one spare makes enough room, the largest goes first" {
  var home = bathroom()
  add_place(edit home, "trolley", 6, is_reachable: true)
  add_place(edit home, "cupboard", 20, is_reachable: false)
  add_thing(edit home, "comb", :small, "trolley")
  add_thing(edit home, "scales", :medium, "trolley")
  add_routine(edit home, "bath", ["soap", "tub"])
  expect plan(home).steps[0].clear.map(it => it.thing_id).sorted() == ["dryer", "scales"]
}

test "a spare that has nowhere to go is passed over for ones that have" {
  var home = bathroom()
  add_place(edit home, "trolley", 7, is_reachable: true)
  add_place(edit home, "cupboard", 6, is_reachable: false)
  add_thing(edit home, "dryer", :large, "trolley")
  for id in ["comb", "brush"] { add_thing(edit home, id, :small, "trolley") }
  expect in_words(plan(home)) == ["comb to cupboard, brush to cupboard, towel to trolley"]
}

test "a lost thing that only a routine needs is listed, and holds no room" {
  var home = bathroom()
  _ = home.locations.swap_remove("towel")
  expect plan(home) == Plan { lost: ["towel"] }
}

test "if not everything fits, an essential thing goes first" {
  var home = bathroom()
  add_essential(edit home, "pills", :small, "cupboard")
  expect in_words(plan(home)) == ["dryer to cupboard, pills to trolley"]
  expect plan(home).no_room == ["towel"]
}

test "if everything can fit, an essential thing doesn't take the only room for a larger one" {
  var home = bathroom()
  add_place(edit home, "sill", 1, is_reachable: true, room: "Kitchen")
  add_essential(edit home, "pills", :small, "cupboard")
  expect in_words(plan(home)) == ["dryer to cupboard, towel to trolley", "pills to sill"]
}

// If the pills went first they would take the trolley, where a medium thing then wouldn't fit.
test "the essential things are packed largest first too" {
  var home = bathroom()
  add_place(edit home, "sill", 1, is_reachable: true, room: "Kitchen")
  add_thing(edit home, "pills", :small, "cupboard")
  add_place(edit home, "loft", 9, is_reachable: false)
  add_thing(edit home, "inhaler", :medium, "loft")
  add_thing(edit home, "bucket", :large, "loft")
  add_place(edit home, "bench", 4, is_reachable: true, room: "Hall")
  add_thing(edit home, "mask", :medium, "loft")
  add_thing(edit home, "pump", :medium, "loft")
  add_routine(edit home, "mop", ["bucket"])
  for id in ["pills", "inhaler", "mask", "pump"] { make_essential(edit home, id) }
  expect plan(home).no_room == ["bucket", "towel"]
}

// The scales only fit in the cupboard once all three things have left it.
test "a thing that had room doesn't lose it partway through the list" {
  var home = Household {}
  add_place(edit home, "cupboard", 4, is_reachable: false)
  add_place(edit home, "rail", 2, is_reachable: true)
  add_place(edit home, "trolley", 4, is_reachable: true)
  add_thing(edit home, "scales", :large, "trolley")
  add_thing(edit home, "towel", :medium, "cupboard")
  add_routine(edit home, "bath", ["towel"])
  for id in ["pills", "drops"] { add_essential(edit home, id, :small, "cupboard") }

  found = plan(home)
  expect in_words(found)
    == ["pills to rail", "drops to rail", "scales to cupboard, towel to trolley"]
  moves.carry_out(edit home, found.steps[0])
  expect plan(home) == Plan { steps: found.steps[1..] }
}

// The scales can only be cleared once the soap has left the cupboard.
test "an essential thing gets room that a later step makes, before anything else does" {
  var home = Household {}
  add_place(edit home, "trolley", 4, is_reachable: true)
  add_place(edit home, "cupboard", 4, is_reachable: false)
  add_place(edit home, "cabinet", 5, is_reachable: false)
  add_thing(edit home, "scales", :large, "trolley")
  add_thing(edit home, "soap", :small, "cupboard")
  add_thing(edit home, "inhaler", :medium, "cabinet")
  for id in ["duck", "boat"] { add_thing(edit home, id, :small, "cabinet") }
  make_essential(edit home, "inhaler")
  add_routine(edit home, "bath", ["soap", "duck", "boat"])
  expect plan(home).no_room == ["boat"]
  expect in_words(plan(home))
    == ["scales to cupboard, soap to trolley", "inhaler to trolley", "duck to trolley"]
}

test "an empty home has an empty plan" { expect plan(Household {}) == Plan {} }

// ## Lost things

// She can reach a counter, but not the shelf. Breakfast is coming, and its oats are on the shelf.
fn kitchen(counter: Capacity) -> Household {
  var home = Household {}
  add_place(edit home, "shelf", 20, is_reachable: false)
  add_place(edit home, "counter", counter, is_reachable: true)
  add_thing(edit home, "oats", :medium, "shelf")
  add_routine(edit home, "breakfast", ["oats"])
  home
}

fn follow_the_list(edit home: Household) {
  for step in plan(home).steps { moves.carry_out(edit home, step) }
}

test "her lost pills still have room once the list is done and they're found" {
  var home = kitchen(counter: 2)
  add_essential(edit home, "pills", :small, none)
  follow_the_list(edit home)
  home.locations["pills"] = "shelf"
  expect in_words(plan(home)) == ["pills to counter"]
  expect plan(home).no_room == ["oats"]
}

fn held(found: Plan) -> List<Text> { found.held.map(move => move.thing_id) }

// The trolley is the bath's spot, and its towel is on the shelf. The nebuliser is lost.
fn with_rail(rail: Capacity) -> Household {
  var home = Household {}
  add_place(edit home, "shelf", 20, is_reachable: false)
  add_place(edit home, "trolley", 4, is_reachable: true)
  add_place(edit home, "rail", rail, is_reachable: true)
  add_thing(edit home, "towel", :medium, "shelf")
  add_routine(edit home, "bath", ["towel"])
  set_spot(edit home, "bath", "trolley")
  add_essential(edit home, "nebuliser", :large, none)
  home
}

test "a thing only gives up its spot if a lost one would fit nowhere else" {
  expect in_words(plan(with_rail(2))) == ["towel to rail"]
  expect in_words(plan(with_rail(4))) == ["towel to trolley"]
}

test "an essential thing picks a place that leaves room for a lost one, before the rest get any" {
  var home = with_rail(2)
  add_essential(edit home, "pills", :small, "shelf")
  found = plan(home)
  expect in_words(found) == ["pills to rail"]
  expect held(found) == ["nebuliser"] and found.no_room == ["towel"]
}

test "an essential thing whose place is known comes before a lost one" {
  var home = kitchen(counter: 2)
  add_essential(edit home, "pills", :small, none)
  add_essential(edit home, "inhaler", :medium, "shelf")
  expect in_words(plan(home)) == ["inhaler to counter"] and plan(home).held.is_empty()
}

test "a lost thing that couldn't fit anyway holds no room" {
  var home = kitchen(counter: 2)
  add_essential(edit home, "nebuliser", :large, none)
  expect in_words(plan(home)) == ["oats to counter"] and plan(home).held.is_empty()
}

// The nebuliser would fit on the counter, but not beside the inhaler.
test "a lost thing that's crowded out doesn't stop the rest from fitting" {
  var home = kitchen(counter: 4)
  add_place(edit home, "sill", 1, is_reachable: true, room: "Hall")
  add_essential(edit home, "nebuliser", :large, none)
  add_essential(edit home, "inhaler", :medium, "shelf")
  add_essential(edit home, "pills", :small, "shelf")
  expect in_words(plan(home)) == ["inhaler to counter", "oats to counter", "pills to sill"]
}

test "a spare's room counts for a lost thing, but it's only cleared once that's found" {
  var home = kitchen(counter: 4)
  add_thing(edit home, "pan", :medium, "counter")
  add_essential(edit home, "pills", each(Bulk.small, Bulk.medium), none)
  expect in_words(plan(home)) == ["oats to counter"] and held(plan(home)) == ["pills"]
  follow_the_list(edit home)
  home.locations["pills"] = "shelf"
  expect in_words(plan(home)) == ["pan to shelf, pills to counter"]
}

test "a step clears its own room, though a lost thing would have cleared the same spare" {
  var home = kitchen(counter: 4)
  add_thing(edit home, "kettle", :large, "counter")
  add_essential(edit home, "inhaler", :medium, none)
  expect in_words(plan(home)) == ["kettle to shelf, oats to counter"]
}

test "a spare's room only counts if there's storage for it once the step is done" {
  var home = kitchen(counter: 6)
  add_thing(edit home, "kettle", :large, "counter")
  add_essential(edit home, "pills", :small, none)
  add_place(edit home, "shelf", 3, is_reachable: false)
  expect plan(home).no_room == ["oats"] and held(plan(home)) == ["pills"]
  add_place(edit home, "shelf", 4, is_reachable: false)
  expect in_words(plan(home)) == ["oats to counter"] and held(plan(home)) == ["pills"]
}

// The kettle can only be cleared by a swap with the oats.
test "a lost thing holds room that a step makes, before anything else gets it" {
  var home = kitchen(counter: 4)
  add_place(edit home, "shelf", 4, is_reachable: false)
  add_place(edit home, "hook", 1, is_reachable: false)
  add_thing(edit home, "kettle", :large, "counter")
  add_thing(edit home, "bib", :small, "hook")
  add_routine(edit home, "feed", ["bib"])
  add_essential(edit home, "inhaler", :medium, none)
  found = plan(home)
  expect in_words(found) == ["kettle to shelf, oats to counter"]
  expect held(found) == ["inhaler"] and found.no_room == ["bib"]
}

// ## Giving way

// Lunch needs a pan and a knife from the childproof cupboard, and its spot is the childproof
// counter.
fn with_knife() -> Household {
  var home = Household {}
  add_place(edit home, "cupboard", 20, is_reachable: false)
  for id in ["counter", "drawer"] { add_place(edit home, id, 4, is_reachable: true) }
  for id in ["cupboard", "counter"] { set_kind(edit home, id, :childproof) }
  add_thing(edit home, "pan", :large, "cupboard")
  add_thing(edit home, "knife", :small, "cupboard", mark: :dangerous)
  add_routine(edit home, "lunch", ["pan", "knife"])
  set_spot(edit home, "lunch", "counter")
  home
}

test "only as many things give up a childproof spot as have to" {
  var home = with_knife()
  add_thing(edit home, "pan", :medium, "cupboard")
  add_thing(edit home, "pot", :medium, "cupboard")
  add_routine(edit home, "lunch", ["pan", "pot", "knife"])
  set_spot(edit home, "lunch", "counter")
  expect in_words(plan_ignoring_warnings(home))
    == ["pan to counter", "pot to drawer", "knife to counter"]
}

test "a thing gives way though something else has no room either way" {
  var home = with_knife()
  add_thing(edit home, "milk", :medium, "cupboard", mark: :cold)
  add_routine(edit home, "feed", ["milk"])
  expect in_words(plan_ignoring_warnings(home)) == ["pan to drawer", "knife to counter"]
}

test "if only one can have the childproof place, what she always needs gets it" {
  var home = with_knife()
  add_place(edit home, "drawer", 1, is_reachable: true)
  expect plan_ignoring_warnings(home).no_room == ["knife"]
  make_essential(edit home, "knife")
  expect plan_ignoring_warnings(home).no_room == ["pan"]
}

// With the oats in the drawer, the nebuliser would need the counter.
test "a thing leaves an ordinary spot if a lost one would otherwise crowd out a dangerous one" {
  var home = with_knife()
  add_place(edit home, "rail", 2, is_reachable: true)
  add_thing(edit home, "oats", :medium, "cupboard")
  add_essential(edit home, "nebuliser", :large, none)
  add_routine(edit home, "lunch", ["oats", "knife"])
  set_spot(edit home, "lunch", "drawer")
  add_place(edit home, "drawer", 4, is_reachable: true, room: "Hall")
  add_place(edit home, "rail", 2, is_reachable: true, room: "Hall")
  expect in_words(plan_ignoring_warnings(home)) == ["oats to rail", "knife to counter"]
}

test "an unmarked spare only gives up childproof storage if a dangerous one has to be cleared" {
  var home = with_knife()
  add_place(edit home, "cupboard", 5, is_reachable: false, kind: :childproof)
  add_place(edit home, "loft", 20, is_reachable: false, room: "Hall")
  home.locations["pan"] = "loft"
  add_thing(edit home, "wok", :large, "drawer")
  add_thing(edit home, "kettle", :large, "counter", mark: :dangerous)
  set_spot(edit home, "lunch", "drawer")
  expect in_words(plan_ignoring_warnings(home))
    == ["wok to loft, pan to drawer", "kettle to cupboard, knife to counter"]
  add_place(edit home, "box", 1, is_reachable: true, kind: :childproof)
  expect in_words(plan_ignoring_warnings(home))
    == ["wok to cupboard, pan to drawer", "knife to box"]
}

test "even the usual plan leaves storage for a dangerous spare that the same step has to clear" {
  var home = Household {}
  add_place(edit home, "counter", 4, is_reachable: true)
  add_place(edit home, "safe", 2, is_reachable: false)
  add_place(edit home, "loft", 2, is_reachable: false, room: "Hall")
  add_place(edit home, "freezer", 4, is_reachable: false)
  set_kind(edit home, "safe", :childproof)
  set_kind(edit home, "freezer", :cold)
  add_thing(edit home, "pan", :large, "freezer")
  add_routine(edit home, "lunch", ["pan"])
  is_bleach_first = each(true, false)
  if is_bleach_first {
    add_thing(edit home, "bleach", :medium, "counter", mark: :dangerous)
  }

  add_thing(edit home, "bowl", :medium, "counter")
  if not is_bleach_first {
    add_thing(edit home, "bleach", :medium, "counter", mark: :dangerous)
  }

  step = plan_once(home, ["pan"], [], gives_way: false).steps[0]
  expect step.clear.map(move_in_words).sorted() == ["bleach to safe", "bowl to loft"]
}

// ## Generated homes

type Spaces = Int where 1 <= it <= 9
type Position = Int where 0 <= it <= 4
type Use = spare | unticked | ticked | essential
data Shelf { capacity: Spaces, is_reachable: Bool, is_upstairs: Bool }
data Item { bulk: Bulk, position: Position, use: Use, spot: Position? }

// An item goes on the first shelf with room, from its position on, and is lost if there's none.
fn home_of(shelves: [Shelf], items: [Item]) -> Household {
  var home = Household {}
  for i, shelf in shelves {
    room = if shelf.is_upstairs { "Bedroom" } else { "Kitchen" }
    add_place(edit home, "shelf {i}", shelf.capacity, shelf.is_reachable, room: room)
  }

  for i, item in items {
    choices = List.filled_by(shelves.size, n => "shelf {(item.position + n) % shelves.size}")
    add_thing(
      edit home,
      "item {i}",
      item.bulk,
      choices.first_where(id => home.spaces_free(id) >= item.bulk.spaces),
    )
    if item.use is :essential { make_essential(edit home, "item {i}") }
    if item.use is :spare { continue }
    add_routine(edit home, "routine {i}", ["item {i}"], is_coming: item.use is :ticked)
    if item.spot is some(n) {
      set_spot(edit home, "routine {i}", "shelf {n % shelves.size}")
    }
  }

  home
}

// Marks for the places and things of any generated home.
data Marking { kinds: [PlaceKind; 6], marks: [Mark; 12] }

// The test is run twice: on the home as it is, and with these marks.
fn Marking.maybe_on(self, take home: Household) -> Household {
  if each(true, false) { home } else { @on(home) }
}

fn Marking.on(self, take home: Household) -> Household {
  for i, id in home.setup.places.keys() { set_kind(edit home, id, @kinds[i]) }
  for i, id in home.setup.things.keys() { set_mark(edit home, id, @marks[i]) }
  home
}

// Adds a store of each kind that the home's things call for.
fn add_lofts(edit home: Household) {
  for (mark, kind) in [
    (Mark.unmarked, PlaceKind.ordinary),
    (Mark.cold, PlaceKind.cold),
    (Mark.dangerous, PlaceKind.childproof),
  ] {
    if not home.setup.things.any((_, thing) => thing.mark == mark) { continue }
    id = Name.of("{kind.name} loft") else panic("that's a short name")
    add_place(edit home, id, 200, is_reachable: false, kind: kind)
  }
}

test "a helper can follow the steps in order, and only the things with no step are left" (
  shelves: [Shelf; 5],
  items: [Item; 12],
  marking: Marking,
) {
  var home = marking.maybe_on(home_of(shelves, items))
  found = plan_ignoring_warnings(home)
  for step in found.steps {
    moves.carry_out(edit home, step)
    expect home.overfull_place() is none
  }

  expect readiness.missing(home).sorted() == (found.lost + found.no_room).sorted()
}

fn fits_largest_first(home: Household) -> Bool {
  largest_first = readiness.missing(home).sorted_by(id => -Int(home.spaces_of(id)))
  sought = held(plan_ignoring_warnings(home))
  found = try_giving_way(home, largest_first, largest_first.filter(id => sought.has(id)))
  found.no_room.is_empty() and found.held.size == sought.size
}

// If storage is so tight that it only fits with the essentials first, a step may free enough for
// the usual order. The list is then worked out again, and everything still has to fit. The one
// exception is where a step frees enough for a lost thing that had no room, which then comes first.
test "if everything fits, doing a step leaves the rest of the list as it was" (
  shelves: [Shelf; 5],
  items: [Item; 8],
) {
  var home = home_of(shelves, items)
  found = plan_ignoring_warnings(home)
  if not found.no_room.is_empty() { return }
  was_tight = not fits_largest_first(home)
  for done, step in found.steps {
    moves.carry_out(edit home, step)
    if not keeps_all(found.held, plan_ignoring_warnings(home).held) { return }
    expect plan_ignoring_warnings(home).no_room.is_empty()
    if was_tight and fits_largest_first(home) { return }
    expect plan_ignoring_warnings(home).steps == found.steps[done + 1..]
  }
}

// The rule again, in the ticket's words.
fn may_go(mark: Mark, kind: PlaceKind) -> Bool {
  match mark {
    :cold => kind is :cold
    :dangerous => kind is :childproof
    :unmarked => kind is not :cold
  }
}

// Tries every way of sharing these sizes out among the places that suit them.
fn could_fit(things: [(Int, Mark)], room: [(Int, PlaceKind)]) -> Bool {
  (size, mark) = things.first() else return true
  for i in 0..room.size {
    var left: List<(Int, PlaceKind)> = copy room
    left[i].0 -= size
    if left[i].0 >= 0 and may_go(mark, left[i].1) and could_fit(things[1..], left) { return true }
  }

  false
}

// Whether these things could all be within reach, if every spare were cleared away that suits any
// storage.
fn could_bring(home: Household, ids: [ThingId]) -> Bool {
  needed = readiness.needed(home.setup)
  storage = places(home.setup, is_reachable: false).map(id => kind_of(home.setup, id))
  room = places(home.setup, is_reachable: true).map(place_id => {
    spares = home.things_in(place_id).filter(
      id => not needed.has(id) and storage.any(kind => may_go(mark_of(home.setup, id), kind))
    )
    (
      home.spaces_free(place_id) + spares.sum(id => Int(home.spaces_of(id))),
      kind_of(home.setup, place_id),
    )
  })

  could_fit(ids.map(id => (Int(home.spaces_of(id)), mark_of(home.setup, id))), room)
}

// The things that she always needs and that should get room: those whose place is known, and then
// the lost ones, as long as each could fit beside those before it.
fn owed_room(home: Household) -> List<ThingId> {
  essentials = readiness.missing(home).filter(id => home.setup.things.get(id)?.is_essential == true)
  var owed = List<ThingId>()
  for id in essentials.sorted_by(id => (not home.locations.has(id), -Int(home.spaces_of(id)))) {
    if could_bring(home, owed + [id]) { owed.push(id) }
  }

  owed
}

// Whether all that she needs and whose place is known could fit, beside the lost things that are
// owed room.
fn could_bring_everything(home: Household) -> Bool {
  known = readiness.missing(home).filter(id => home.locations.has(id))
  could_bring(home, known + owed_room(home).filter(id => not home.locations.has(id)))
}

test "given enough storage, it finds room for everything whenever there's a way" (
  shelves: [Shelf; 4],
  items: [Item; 9],
  marking: Marking,
) {
  var home = marking.maybe_on(home_of(shelves, items))
  add_lofts(edit home)
  expect plan_ignoring_warnings(home).no_room.is_empty() == could_bring_everything(home)
}

data Wanted { bulk: Bulk, is_essential: Bool }

// All that's wanted starts in the loft, so that there's seldom room for it all.
test "given enough storage, the essential things all get room whenever they could" (
  capacities: [Spaces; 3],
  wanted: [Wanted; 7],
  marking: Marking,
) {
  var home = Household {}, essentials = List<ThingId>()
  for i, capacity in capacities {
    add_place(edit home, "shelf {i}", capacity, is_reachable: true)
  }

  add_place(edit home, "loft", 200, is_reachable: false)
  for i, thing in wanted {
    add_thing(edit home, "item {i}", thing.bulk, "loft")
    add_routine(edit home, "routine {i}", ["item {i}"])
    if thing.is_essential { essentials.push("item {i}") }
  }

  for id in essentials { make_essential(edit home, id) }
  home = marking.maybe_on(home)
  expect plan_ignoring_warnings(home).no_room.all(id => not essentials.has(id))
    == could_bring(home, essentials)
}

type Kind = ticked | essential | lost_essential | lost_ticked | spare
data Belonging { bulk: Bulk, kind: Kind, position: Position }

// She can reach three shelves. What she needs is in the loft or lost, and `position` picks its
// spot, or a spare's shelf.
data WithLoft { capacities: [Spaces; 3], things: [Belonging; 7] }

fn WithLoft.home(self) -> Household {
  var home = Household {}
  add_place(edit home, "loft", 200, is_reachable: false)
  for i, capacity in @capacities {
    add_place(edit home, "shelf {i}", capacity, is_reachable: true)
  }

  for i, thing in @things {
    (id, shelf) = ("item {i}", "shelf {thing.position % 3}")
    add_thing(edit home, id, thing.bulk, none)
    if thing.kind is :spare {
      if home.spaces_free(shelf) >= thing.bulk.spaces { home.locations[id] = shelf }
      continue
    }

    add_routine(edit home, id, [copy id])
    set_spot(edit home, id, shelf)
    if thing.kind is :ticked | :essential { home.locations[id] = "loft" }
    if thing.kind is :essential | :lost_essential { make_essential(edit home, id) }
  }

  home
}

test "given enough storage, nothing else takes the room of a thing that she always needs" (
  drawn: WithLoft,
  marking: Marking,
) {
  var home = marking.maybe_on(drawn.home())
  add_lofts(edit home)
  owed = owed_room(home)
  expect plan_ignoring_warnings(home).no_room.is_empty() == could_bring_everything(home)
  expect held(plan_ignoring_warnings(home)).sorted()
    == owed.filter(id => not home.locations.has(id)).sorted()
  follow_the_list(edit home)
  for id in owed {
    if not home.locations.has(id) {
      home.locations[id] = "loft"
    } else {
      expect readiness.is_within_reach(home, id)
    }
  }

  follow_the_list(edit home)
  expect owed.all(id => readiness.is_within_reach(home, id))
}

test "a step only clears what its own thing needs cleared, whatever is lost" (
  drawn: WithLoft,
  marking: Marking,
) {
  var home = marking.maybe_on(drawn.home())
  for step in plan_ignoring_warnings(home).steps {
    if not step.clear.is_empty() {
      expect not accepts(home, [Step { ..step, clear: step.clear[..step.clear.size - 1] }])
    }

    moves.carry_out(edit home, step)
  }
}

test "given enough storage, a step leaves the rest of the list and its holds as they were" (
  drawn: WithLoft,
  marking: Marking,
) {
  var home = marking.maybe_on(drawn.home())
  add_lofts(edit home)
  found = plan_ignoring_warnings(home)
  for done, step in found.steps {
    moves.carry_out(edit home, step)
    expect held(plan_ignoring_warnings(home)).sorted() == held(found).sorted()
    if found.no_room.is_empty() {
      expect plan_ignoring_warnings(home).steps == found.steps[done + 1..]
    }
  }
}

test "if everything fits, a thing only leaves its spot where something would otherwise have no room" (
  drawn: WithLoft,
  marking: Marking,
) {
  var home = marking.maybe_on(drawn.home())
  add_lofts(edit home)
  found = plan_ignoring_warnings(home)
  if not found.no_room.is_empty() { return }
  for done, step in found.steps {
    id = step.bring.thing_id
    spot = home.setup.routines.get(id)?.spot else panic("each routine has a spot")
    if step.bring.to != spot and may_go(mark_of(home.setup, id), kind_of(home.setup, spot)) {
      var at_spot = copy home
      at_spot.locations[id] = spot
      rest = found.steps[done + 1..].map(it => it.bring.thing_id) + held(found)
      needed = at_spot.things_in(spot).filter(other => home.setup.routines.has(other))
      is_overfull = needed.sum(other => Int(home.spaces_of(other)))
        > (home.setup.places.get(spot)?.capacity else 0)
      expect is_overfull or not could_bring(at_spot, rest)
    }

    moves.carry_out(edit home, step)
  }
}

// Each kind of storage is either missing, or just enough for the spares that have its mark.
test "everything gets room whenever there's a way, though storage for a mark is snug or missing" (
  drawn: WithLoft,
  marking: Marking,
  has_cold_storage: Bool,
) {
  var home = marking.maybe_on(drawn.home())
  add_place(edit home, "loft", 200, is_reachable: false, room: "Hall")
  spares = home.locations.keys().filter(id => not home.setup.routines.has(id))
  for (id, mark, kind) in [
    ("safe", Mark.dangerous, PlaceKind.childproof),
    ("freezer", Mark.cold, PlaceKind.cold),
  ] {
    spaces = spares
      .filter(spare => mark_of(home.setup, spare) == mark)
      .sum(spare => Int(home.spaces_of(spare)))
    if spaces == 0 or (kind is :cold and not has_cold_storage) { continue }
    add_place(edit home, Name.of(id) else panic("that's a short name"), spaces, is_reachable: false)
    set_kind(edit home, id, kind)
  }

  (found, owed) = (plan_ignoring_warnings(home), owed_room(home))
  expect found.no_room.is_empty() == could_bring_everything(home)
  expect held(found).sorted() == owed.filter(id => not home.locations.has(id)).sorted()
  expect not owed.any(id => found.no_room.has(id))
}

fn expect_idle_marks_change_nothing(plain: Household) {
  var home = copy plain
  (mark, kind) = each(
    (Mark.cold, PlaceKind.cold),
    (Mark.dangerous, PlaceKind.childproof),
    (Mark.unmarked, PlaceKind.childproof),
  )
  for id in plain.setup.places.keys() { set_kind(edit home, id, kind) }
  for id in plain.setup.things.keys() { set_mark(edit home, id, mark) }
  expect plan_ignoring_warnings(home) == plan_ignoring_warnings(plain)
}

test "marks that rule no place out make no difference to the list" (
  shelves: [Shelf; 5],
  items: [Item; 12],
) {
  expect_idle_marks_change_nothing(home_of(shelves, items))
}

// Storage is tight here, and looking ahead would pack it differently.
test "nothing gives way in a home that has no ordinary place" {
  shelves = [
    (9, true, true), (9, true, false), (8, false, false), (1, false, false), (1, true, true),
  ].map(((capacity, is_reachable, is_upstairs)) => Shelf { capacity, is_reachable, is_upstairs })
  things: [(Bulk, Use)] = [
    (:large, :unticked), (:large, :ticked), (:medium, :unticked), (:medium, :ticked),
    (:large, :unticked), (:large, :unticked), (:small, :essential), (:small, :ticked),
    (:small, :ticked), (:large, :ticked), (:large, :essential), (:large, :unticked),
  ]

  var items = things.map(((bulk, use)) => Item { bulk, position: 0, use, spot: none })
  items[1].position = 1
  expect_idle_marks_change_nothing(home_of(shelves, items))
}

test "if everything fits in a home with marks, it still does after each step" (
  shelves: [Shelf; 5],
  items: [Item; 8],
  marking: Marking,
) {
  var home = marking.maybe_on(home_of(shelves, items))
  var found = plan_ignoring_warnings(home)
  while found.no_room.is_empty() and found.steps.first() is some(step) {
    moves.carry_out(edit home, step)
    next = plan_ignoring_warnings(home)
    if not keeps_all(found.held, next.held) { return }
    expect next.no_room.is_empty()
    found = next
  }
}

test "a routine that isn't ticked makes no difference to the list" (
  shelves: [Shelf; 5],
  items: [Item; 12],
) {
  home = home_of(shelves, items)
  var without = copy home
  without.setup.routines.retain((_, routine) => routine.is_coming)
  expect plan_ignoring_warnings(home) == plan_ignoring_warnings(without)
}

// ## Cramped homes

type Slack = Int where 0 <= it <= 2
data Stored { bulk: Bulk, is_essential: Bool, is_in_cabinet: Bool }

// No place starts with room for the scales, so whether they can be cleared depends on the steps.
pub data Cramped { stored: [Stored; 5], spare: Bulk, slack: [Slack; 4] }

pub fn Cramped.home(self) -> Household {
  var home = Household {}
  add_thing(edit home, "scales", :large, "trolley")
  add_thing(edit home, "spare", @spare, "rail")
  for i, thing in @stored {
    place_id: Str = if thing.is_in_cabinet { "cabinet" } else { "cupboard" }
    add_thing(edit home, "item {i}", thing.bulk, place_id)
    add_routine(edit home, "routine {i}", ["item {i}"])
    if thing.is_essential { make_essential(edit home, "item {i}") }
  }

  for i, id in ["trolley", "rail", "cupboard", "cabinet"] {
    add_place(edit home, id, max(1, home.spaces_used(id) + @slack[i]), is_reachable: i < 2)
  }

  home
}

// Whether Done would accept any step for this thing. Each low place has at most one spare.
fn has_any_step(home: Household, id: ThingId) -> Bool {
  for (low, spare) in [("trolley", "scales"), ("rail", "spare")] {
    bring = Move { thing_id: id, from: home.locations.get(id), to: low }
    for high in ["cupboard", "cabinet"] {
      away = Move { thing_id: spare, from: low, to: high }
      if [Step { bring }, Step { bring, clear: [away] }].any(step => accepts(home, [step])) {
        return true
      }
    }
  }

  false
}

// Whether Done would accept each of these steps in turn.
pub fn accepts(take home: Household, steps: [Step]) -> Bool {
  for step in steps {
    moves.carry_out(edit home, step) catch _ { return false }
  }

  true
}

test "however tight the storage, a thing only has no room if no step could bring it" (
  cramped: Cramped,
  marking: Marking,
) {
  var home = marking.maybe_on(cramped.home())
  found = plan_ignoring_warnings(home)
  essentials = found.no_room.filter(id => is_essential(home.setup, id))
  for step in found.steps {
    if not is_essential(home.setup, step.bring.thing_id) {
      expect not essentials.any(id => has_any_step(home, id))
    }

    moves.carry_out(edit home, step)
  }

  expect not found.no_room.any(id => has_any_step(home, id))
}

// ## Homes with no marks

// Up to six shelves and fourteen items, so that storage is anything from none to ample.
fn seeded_home(seed: Int) -> Household {
  var rng = random.new(u64(seed)), shelves = List<Shelf>(), items = List<Item>()
  for _ in 0..2 + rng.below(5) {
    shelves.push(Shelf {
      capacity: 1 + rng.below(9),
      is_reachable: rng.below(2) == 0,
      is_upstairs: rng.below(2) == 0,
    })
  }

  for _ in 0..3 + rng.below(12) {
    items.push(Item {
      bulk: Bulk.all[rng.below(3)],
      position: rng.below(5),
      use: Use.all[rng.below(4)],
      spot: if rng.below(2) == 0 { rng.below(5) } else { none },
    })
  }

  home_of(shelves, items)
}

// The digest was taken from the planner as it was before there were marks.
test "a home with no marks gets the same list as before" {
  set_time_limit(2m)
  var lists = ""
  for seed in 0..5000 {
    found = plan_ignoring_warnings(seeded_home(seed))
    lists.add(
      [in_words(found), found.lost, found.no_room, held(found)].map(it => it.join(";")).join("|")
    )
  }

  expect codec.hex(sha256.sha256(lists))
    == "c97a7a58bdada42456c05ce60c010bdd21c722f09b23df2ec0262c4359444346"
}

// ## Putting away

data Untidy { shelves: [Shelf; 6], items: [Item; 10], marking: Marking }

fn Untidy.home(self) -> Household { @marking.on(home_of(@shelves, @items)) }

// Whether Done would accept these warnings' moves in turn, and then each step.
fn accepts_all(take home: Household, away: [Move], steps: [Step]) -> Bool {
  for move in away {
    moves.put_away(edit home, move) catch _ { return false }
  }

  accepts(home, steps)
}

// The ticket's rule, by trial. It knows nothing of held room.
fn slowly_put_away(home: Household, steps: [Step]) -> List<Move> {
  var made = List<Move>(), claimed = copy home
  for warning in marks.warnings(home) {
    id = warning.thing_id
    if steps.any(step => step.moves().any(move => move.thing_id == id)) { continue }
    thing = home.setup.things.get(id) else panic("it has a warning")
    its_room = home.place_of(id)?.room
    ranked = home.setup.places.map((place_id, it) => (it.room != its_room, -it.capacity, place_id))
    for (_, _, to) in ranked.sorted() {
      move = Move { thing_id: id, from: home.locations.get(id), to }

      // A stand-in takes the space, so that the thing frees none.
      var trial = copy claimed
      trial.setup.things["for {id}"] = thing
      trial.locations["for {id}"] = to
      if accepts_all(home, [move], [])
          and trial.overfull_place() is none
          and accepts(trial, steps) {
        made.push(move)
        claimed = trial
        break
      }
    }
  }

  made
}

test "the warnings choose as a slow model does" (untidy: Untidy) {
  var home = untidy.home()
  for _, edit thing in home.setup.things { thing.is_essential = false }
  found = plan(home)
  expect places_to_put_away(home, found) == slowly_put_away(home, found.steps)
}

test "any of the warnings can be done, in any order, and the steps still fit" (
  untidy: Untidy,
  seed: u64,
) {
  home = untidy.home()
  found = plan(home)
  var away = places_to_put_away(home, found), rng = random.new(seed)
  rng.shuffle(edit away)
  for count in 0..=away.size { expect accepts_all(home, away[..count], found.steps) }
}

// Whether each missing thing has room, by priority, with her own things' warnings in their turn.
fn who_is_served(home: Household) -> List<Bool> {
  (missing, found) = (readiness.missing(home), plan(home))
  away = places_to_put_away(home, found)
  warned =
    wants(home).filter(it => it.is_warning).map(it => away.any(move => move.thing_id == it.id))
  first = missing.count(id => is_essential(home.setup, id) and home.locations.has(id))
  rooms = who_gets_room(home, missing, found)
  rooms[..first] + warned + rooms[first..]
}

test "given storage, no ordinary thing's warning costs a lost or needed thing its room" (
  untidy: Untidy,
  lost: [(Bulk, Mark); 2],
) {
  var home = untidy.home()
  for i, (bulk, mark) in lost { add_essential(edit home, "lost {i}", bulk, none, mark: mark) }

  add_lofts(edit home)
  found = plan(home)
  away = places_to_put_away(home, found)
  if away.any(move => is_essential(home.setup, move.thing_id)) { return }
  served = who_is_served(home)
  for done in away.map(move => List.filled(1, move)) + [away] {
    var tidier = copy home
    for move in done { moves.put_away(edit tidier, move) }
    expect who_is_served(tidier) >= served
  }
}

// ## Room for what she always needs

// She can reach a few small shelves of any kind, and things of any mark are on them, in a loft or
// lost. There's ample storage.
fn muddled_home(seed: Int) -> Household {
  var rng = random.new(u64(seed)), home = Household {}
  count = 2 + rng.below(3)
  for i in 0..count {
    add_place(
      edit home,
      "shelf {i}",
      1 + rng.below(6),
      is_reachable: true,
      kind: PlaceKind.all[rng.below(3)],
    )
  }

  for kind in PlaceKind.all {
    add_place(edit home, "{kind.name} loft", 200, is_reachable: false, kind: kind)
  }

  for i in 0..3 + rng.below(7) {
    (id, bulk, mark) = ("item {i}", Bulk.all[rng.below(5) / 2], Mark.all[rng.below(3)])
    (shelf, loft) = ("shelf {rng.below(count)}", "{PlaceKind.all[Int(mark)].name} loft")
    place_id = if rng.below(2) == 0 { copy shelf } else { loft }
    add_thing(edit home, id, bulk, none, mark: mark)
    if rng.below(10) > 0 and home.spaces_free(place_id) >= bulk.spaces {
      home.locations[id] = place_id
    }

    match rng.below(5) {
      0 | 1 => make_essential(edit home, id)
      2 | 3 => add_routine(edit home, id, [copy id])
      else => {}
    }

    if rng.below(2) == 0 { set_spot(edit home, id, shelf) }
  }

  home
}

// The steps and the warnings' moves, as Today shows them.
data Offer { steps: List<Step>, away: List<Move> }

fn offer_in(home: Household) -> Offer {
  list = checklist.of(home)
  Offer { steps: list.steps.map(it => it.step), away: list.put_away.map(it => it.move) }
}

fn Offer.done_in(self, take home: Household) -> Household {
  for move in @away { moves.put_away(edit home, move) }
  for step in @steps { moves.carry_out(edit home, step) }
  home
}

// Room within her reach, to bring a thing to or for its warning.
data Want { id: ThingId, is_warning: Bool = false }

// What the things that she always needs want, in the ticket's order.
fn wants(home: Household) -> List<Want> {
  missing = readiness.missing(home).sorted_by(id => -Int(home.spaces_of(id)))
  warned = marks.warnings(home).map(it => it.thing_id).filter(id => not missing.has(id))
  all = missing.filter(id => home.locations.has(id)).map(id => Want { id })
    + warned.map(id => Want { id, is_warning: true })
    + missing.filter(id => not home.locations.has(id)).map(id => Want { id })
  all.filter(want => is_essential(home.setup, want.id))
}

// Tries every free place for each warning, and then every way of bringing the rest.
fn could_meet(home: Household, wanted: [Want]) -> Bool {
  at = wanted.find_where(it => it.is_warning) else return could_bring(home, wanted.map(it => it.id))
  (id, rest) = (wanted[at].id, wanted[..at] + wanted[at + 1..])
  places_for(home.setup, id, is_reachable: true).any(place_id => {
    var trial = copy home
    trial.setup.things["for {id}"] = home.setup.things.get(id) else panic("it has a warning")
    trial.locations["for {id}"] = place_id
    trial.spaces_free(place_id) >= 0 and could_meet(trial, rest)
  })
}

// Whether each of these is met already, or could be beside the earlier ones that could. The better
// home's list is greater.
fn prospects(home: Household, wanted: [Want]) -> List<Bool> {
  var fitting = List<Want>()
  unmet = wants(home)
  for want in unmet {
    fitting.push(want)
    if not could_meet(home, fitting) { _ = fitting.pop() }
  }

  wanted.map(want => fitting.has(want) or not unmet.has(want))
}

test "what she always needs gets its steps, its warnings' places and its held room, in that order" {
  home = muddled_home(each(0..5000))
  (wanted, tidy) = (wants(home), offer_in(home).done_in(home))
  (owed, unmet) = (prospects(home, wanted), wants(tidy))
  known = wanted.filter(want => home.locations.has(want.id))
  expect known.map(want => not unmet.has(want)) >= owed[..known.size]
  expect prospects(tidy, wanted) >= owed
}

test "if there's a way to fit the steps beside what she always needs, nothing has no room" {
  home = muddled_home(each(0..5000))
  ordinary = readiness.missing(home)
    .filter(id => home.locations.has(id) and not is_essential(home.setup, id))
  if could_meet(home, wants(home) + ordinary.map(id => Want { id })) {
    expect checklist.of(home).no_room.is_empty()
  }
}

test "no Done for an ordinary thing costs her what doing the warnings would make room for" {
  home = muddled_home(each(0..5000))
  (wanted, offer) = (wants(home), offer_in(home))
  tidy = prospects(Offer { ..offer, steps: [] }.done_in(home), wanted)
  var rushed = Offer { ..offer, steps: [] }.done_in(home)
  for step in offer.steps {
    if is_essential(home.setup, step.bring.thing_id) or not accepts(rushed, [step]) { continue }
    moves.carry_out(edit rushed, step)
    expect prospects(rushed, wanted) >= tidy
  }

  // Her steps come before any warning, so room that they take isn't a warning's doing.
  hers = offer.steps.filter(step => is_essential(home.setup, step.bring.thing_id))
  steps = if accepts(home, hers) { hers } else { offer.steps }
  for move in offer.away {
    if is_essential(home.setup, move.thing_id) { continue }
    without = Offer { steps, away: offer.away.filter(other => other != move) }
    expect prospects(Offer { ..offer, steps }.done_in(home), wanted)
      >= prospects(without.done_in(home), wanted)
  }
}

// Whether these moves fit beside the steps, without any room that they free.
fn fit_together(home: Household, steps: [Step], away: [Move]) -> Bool {
  var trial = copy home
  for move in away {
    trial.setup.things["for {move.thing_id}"] =
      home.setup.things.get(move.thing_id) else panic("it has a warning")
    trial.locations["for {move.thing_id}"] = move.to else ""
  }

  trial.overfull_place() is none and accepts(trial, steps)
}

test "after any Done, the places that were shown are kept unless a step or her own things need them" {
  home = muddled_home(each(0..3000))
  Offer { steps, away } = offer_in(home)
  dones = away.map(move => Offer { steps: [], away: [move] })
    + steps.filter(step => accepts(home, [step])).map(step => Offer { steps: [step], away: [] })
  for done in dones {
    next = done.done_in(home)
    found = plan(next)
    shown =
      away.filter(move => not (done.away.has(move) or moved_by(found.steps).has(move.thing_id)))
    kept = places_to_put_away(next, found, shown)
    if prospects(next, wants(next)).all(it => it)
        and found.held.is_empty()
        and wants(next).all(want => not want.is_warning or shown.any(it => it.thing_id == want.id))
        and fit_together(next, found.steps, shown) {
      expect shown.all(move => kept.has(move))
    }

    // What's kept is safe, and asking again changes nothing that's shown.
    (wanted, afresh) = (wants(next), offer_in(next))
    expect prospects(Offer { ..afresh, away: kept }.done_in(next), wanted)
      >= prospects(afresh.done_in(next), wanted)
    again = places_to_put_away(next, found, kept)
    expect kept.all(move => again.has(move))
  }
}
