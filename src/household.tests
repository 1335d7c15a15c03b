// The other modules' tests build their homes with these. Each id is the same as its name.

pub fn add_place(
  edit home: Household,
  id: Name,
  capacity: Capacity,
  is_reachable: Bool,
  room: Name = "Bathroom",
  kind: PlaceKind = :ordinary,
) {
  home.setup.places[id] = Place { name: id, room, capacity, is_reachable, kind }
}

pub fn add_thing(
  edit home: Household,
  id: Name,
  bulk: Bulk,
  place_id: Str?,
  mark: Mark = :unmarked,
) {
  home.setup.things[id] = Thing { name: id, bulk, mark }
  if place_id is some(known) { home.locations[id] = Text(known) }
}

pub fn add_essential(
  edit home: Household,
  id: Name,
  bulk: Bulk,
  place_id: Str?,
  mark: Mark = :unmarked,
) {
  add_thing(edit home, id, bulk, place_id, mark: mark)
  make_essential(edit home, id)
}

// Adds a thing, and a ticked routine of the same name that lists it.
pub fn add_needed(
  edit home: Household,
  id: Name,
  bulk: Bulk,
  place_id: Str?,
  mark: Mark = :unmarked,
) {
  add_thing(edit home, id, bulk, place_id, mark: mark)
  add_routine(edit home, id, [id])
}

pub fn add_routine(edit home: Household, id: Name, thing_ids: ThingIds, is_coming: Bool = true) {
  home.setup.routines[id] = Routine { name: id, thing_ids, is_coming }
}

pub fn set_spot(edit home: Household, routine_id: Str, place_id: Str) {
  if edit home.setup.routines.get(routine_id) is some(routine) { routine.spot = Text(place_id) }
}

pub fn make_essential(edit home: Household, id: Str) {
  if edit home.setup.things.get(id) is some(thing) { thing.is_essential = true }
}

pub fn set_mark(edit home: Household, id: Str, mark: Mark) {
  if edit home.setup.things.get(id) is some(thing) { thing.mark = mark }
}

pub fn set_kind(edit home: Household, id: Str, kind: PlaceKind) {
  if edit home.setup.places.get(id) is some(place) { place.kind = kind }
}

// The trolley is low and full, and the bath is coming. Its soap is on the trolley, and its towel is
// up in the cupboard.
pub fn bathroom() -> Household {
  var home = Household {}
  add_place(edit home, "trolley", 3, is_reachable: true)
  add_place(edit home, "cupboard", 8, is_reachable: false)
  add_thing(edit home, "soap", :small, "trolley")
  add_thing(edit home, "dryer", :medium, "trolley")
  add_thing(edit home, "towel", :medium, "cupboard")
  add_thing(edit home, "tub", :large, "cupboard")
  add_routine(edit home, "bath", ["soap", "towel"])
  add_routine(edit home, "hair", ["dryer"], is_coming: false)
  home
}

test "a place's things take 1, 2 or 4 spaces each" {
  home = bathroom()
  expect home.spaces_used("trolley") == 3 and home.spaces_free("trolley") == 0
  expect home.spaces_used("cupboard") == 6 and home.spaces_free("cupboard") == 2
}

test "a full place isn't overfull until one more thing goes in" {
  var home = bathroom()
  expect home.overfull_place() is none
  add_thing(edit home, "duck", :small, "trolley")
  expect home.overfull_place() == "trolley"
}

test "a mention of a place or a thing that doesn't exist is a loose end" {
  var home = bathroom()
  expect home.has_no_loose_ends()
  match each(0..4) {
    0 => home.locations["soap"] = "attic"
    1 => home.locations["ghost"] = "cupboard"
    2 => add_routine(edit home, "haunting", ["ghost"])
    else => home.setup.routines["wash"] = Routine {
      name: "wash",
      thing_ids: ["soap"],
      spot: "attic",
    }
  }

  expect not home.has_no_loose_ends()
}
