// The homes that the planner's generated tests draw.
import random
import ../../share/entries { Bulk, Mark, Name, PlaceKind }
import ../household {
  Household, add_place, add_routine, add_thing, make_essential, set_kind, set_mark, set_spot,
}

pub type Spaces = Int where 1 <= it <= 9
pub type Position = Int where 0 <= it <= 4
pub type Use = spare | unticked | ticked | essential
pub data Shelf { capacity: Spaces, is_reachable: Bool, is_upstairs: Bool }
pub data Item { bulk: Bulk, position: Position, use: Use, spot: Position? }

// An item goes on the first shelf with room, from its position on, and is lost if there's none.
pub fn home_of(shelves: [Shelf], items: [Item]) -> Household {
  var home = Household {}
  for i, shelf in shelves {
    room = if shelf.is_upstairs { "Bedroom" } else { "Kitchen" }
    add_place(edit home, "shelf {i}", shelf.capacity, shelf.is_reachable, room: room)
  }

  for i, item in items {
    choices = List.filled_by(shelves.size, n => "shelf {(item.position + n) % shelves.size}")
    add_thing(
      edit home,
      "item {i}",
      item.bulk,
      choices.first_where(id => home.spaces_free(id) >= item.bulk.spaces),
    )
    if item.use is :essential { make_essential(edit home, "item {i}") }
    if item.use is :spare { continue }
    add_routine(edit home, "routine {i}", ["item {i}"], is_coming: item.use is :ticked)
    if item.spot is some(n) {
      set_spot(edit home, "routine {i}", "shelf {n % shelves.size}")
    }
  }

  home
}

// Marks for the places and things of any generated home.
pub data Marking { kinds: [PlaceKind; 6], marks: [Mark; 12] }

// The test is run twice: on the home as it is, and with these marks.
pub fn Marking.maybe_on(self, take home: Household) -> Household {
  if each(true, false) { home } else { @on(home) }
}

pub fn Marking.on(self, take home: Household) -> Household {
  for i, id in home.setup.places.keys() { set_kind(edit home, id, @kinds[i]) }
  for i, id in home.setup.things.keys() { set_mark(edit home, id, @marks[i]) }
  home
}

// Adds a store of each kind that the home's things call for.
pub fn add_lofts(edit home: Household) {
  for (mark, kind) in [
    (Mark.unmarked, PlaceKind.ordinary),
    (Mark.cold, PlaceKind.cold),
    (Mark.dangerous, PlaceKind.childproof),
  ] {
    if not home.setup.things.any((_, thing) => thing.mark == mark) { continue }
    id = Name.of("{kind.name} loft") else panic("that's a short name")
    add_place(edit home, id, 200, is_reachable: false, kind: kind)
  }
}

pub data Untidy { shelves: [Shelf; 6], items: [Item; 10], marking: Marking }

pub fn Untidy.home(self) -> Household { @marking.on(home_of(@shelves, @items)) }

// ## Homes with a loft

pub type Kind = ticked | essential | lost_essential | lost_ticked | spare
pub data Belonging { bulk: Bulk, kind: Kind, position: Position }

// She can reach three shelves. What she needs is in the loft or lost, and `position` picks its
// spot, or a spare's shelf.
pub data WithLoft { capacities: [Spaces; 3], things: [Belonging; 7] }

pub fn WithLoft.home(self) -> Household {
  var home = Household {}
  add_place(edit home, "loft", 200, is_reachable: false)
  for i, capacity in @capacities {
    add_place(edit home, "shelf {i}", capacity, is_reachable: true)
  }

  for i, thing in @things {
    (id, shelf) = ("item {i}", "shelf {thing.position % 3}")
    add_thing(edit home, id, thing.bulk, none)
    if thing.kind is :spare {
      if home.spaces_free(shelf) >= thing.bulk.spaces { home.locations[id] = shelf }
      continue
    }

    add_routine(edit home, id, [copy id])
    set_spot(edit home, id, shelf)
    if thing.kind is :ticked | :essential { home.locations[id] = "loft" }
    if thing.kind is :essential | :lost_essential { make_essential(edit home, id) }
  }

  home
}

// ## Cramped homes

pub type Slack = Int where 0 <= it <= 2
pub data Stored { bulk: Bulk, is_essential: Bool, is_in_cabinet: Bool }

// No place starts with room for the scales, so whether they can be cleared depends on the steps.
pub data Cramped { stored: [Stored; 5], spare: Bulk, slack: [Slack; 4] }

pub fn Cramped.home(self) -> Household {
  var home = Household {}
  add_thing(edit home, "scales", :large, "trolley")
  add_thing(edit home, "spare", @spare, "rail")
  for i, thing in @stored {
    place_id: Str = if thing.is_in_cabinet { "cabinet" } else { "cupboard" }
    add_thing(edit home, "item {i}", thing.bulk, place_id)
    add_routine(edit home, "routine {i}", ["item {i}"])
    if thing.is_essential { make_essential(edit home, "item {i}") }
  }

  for i, id in ["trolley", "rail", "cupboard", "cabinet"] {
    add_place(edit home, id, max(1, home.spaces_used(id) + @slack[i]), is_reachable: i < 2)
  }

  home
}

// ## Homes from a seed

// Up to six shelves and fourteen items, so that storage is anything from none to ample.
pub fn seeded_home(seed: Int) -> Household {
  var rng = random.new(u64(seed)), shelves = List<Shelf>(), items = List<Item>()
  for _ in 0..2 + rng.below(5) {
    shelves.push(Shelf {
      capacity: 1 + rng.below(9),
      is_reachable: rng.below(2) == 0,
      is_upstairs: rng.below(2) == 0,
    })
  }

  for _ in 0..3 + rng.below(12) {
    items.push(Item {
      bulk: Bulk.all[rng.below(3)],
      position: rng.below(5),
      use: Use.all[rng.below(4)],
      spot: if rng.below(2) == 0 { rng.below(5) } else { none },
    })
  }

  home_of(shelves, items)
}

// She can reach a few small shelves of any kind, and things of any mark are on them, in a loft or
// lost. There's ample storage.
pub fn muddled_home(seed: Int) -> Household {
  var rng = random.new(u64(seed)), home = Household {}
  count = 2 + rng.below(3)
  for i in 0..count {
    add_place(
      edit home,
      "shelf {i}",
      1 + rng.below(6),
      is_reachable: true,
      kind: PlaceKind.all[rng.below(3)],
    )
  }

  for kind in PlaceKind.all {
    add_place(edit home, "{kind.name} loft", 200, is_reachable: false, kind: kind)
  }

  for i in 0..3 + rng.below(7) {
    (id, bulk, mark) = ("item {i}", Bulk.all[rng.below(5) / 2], Mark.all[rng.below(3)])
    (shelf, loft) = ("shelf {rng.below(count)}", "{PlaceKind.all[Int(mark)].name} loft")
    place_id = if rng.below(2) == 0 { copy shelf } else { loft }
    add_thing(edit home, id, bulk, none, mark: mark)
    if rng.below(10) > 0 and home.spaces_free(place_id) >= bulk.spaces {
      home.locations[id] = place_id
    }

    match rng.below(5) {
      0 | 1 => make_essential(edit home, id)
      2 | 3 => add_routine(edit home, id, [copy id])
      else => {}
    }

    if rng.below(2) == 0 { set_spot(edit home, id, shelf) }
  }

  home
}
