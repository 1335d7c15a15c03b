// A home as plain values, with nothing about accounts or storage.
import ../share/entries { Bulk, Capacity, Mark, Name, Note, PlaceKind }
import ./soundness { all_mentioned_exists, holds_together, load, nothing_is_overfull, size_of }

pub type PlaceId = Text
pub type ThingId = Text
pub type RoutineId = Text

pub data Place {
  name: Name,
  room: Name,
  capacity: Capacity,
  is_reachable: Bool,
  kind: PlaceKind = :ordinary,
}

// An essential thing, such as her medicine, is needed whichever routines are coming.
pub data Thing {
  name: Name,
  bulk: Bulk = :small,
  is_essential: Bool = false,
  note: Note = "",
  mark: Mark = :unmarked,
}

// A routine with no things would always look ready.
pub type ThingIds = List<ThingId> where 1 <= it.size <= 40, "Choose from 1 to 40 things."

// `spot` is where she'd like its things to be set out, if there's room.
pub data Routine { name: Name, thing_ids: ThingIds, spot: PlaceId? = none, is_coming: Bool = false }

// All that only the parent decides.
pub data Setup {
  places: Map<PlaceId, Place> = Map(),
  things: Map<ThingId, Thing> = Map(),
  routines: Map<RoutineId, Routine> = Map(),
}

pub fn Setup.coming_routines_with(self, thing_id: ThingId) -> List<Routine> {
  @routines.values().filter(routine => routine.is_coming and routine.thing_ids.has(thing_id))
}

// A thing whose place isn't known has no entry.
pub type Locations = Map<ThingId, PlaceId>

pub data Household { setup: Setup = Setup {}, locations: Locations = Map() }

pub fn Household.place_of(self, thing_id: Str) -> read Place? {
  from self

  @setup.places.get(try @locations.get(thing_id))
}

pub fn Household.thing_name(self, thing_id: Str) -> Text {
  @setup.things.get(thing_id)?.name else "Something that's gone"
}

// A name such as "Top shelf" may be used in several rooms, so this gives the room too.
pub fn Household.place_name(self, place_id: Str) -> Text {
  place = @setup.places.get(place_id) else return "Place not known"
  "{place.name} ({place.room})"
}

pub fn Household.whereabouts(self, thing_id: Str) -> Text {
  @place_name(@locations.get(thing_id) else "")
}

pub fn Household.spaces_of(self, thing_id: Str) -> Size {
  claim result == size_of(@setup.things, thing_id)

  @setup.things.get(thing_id)?.bulk.spaces else 0
}

pub fn Household.things_in(self, place_id: Str) -> List<ThingId> {
  claim every id: Text { result.has(id) == (@locations.get(id) == place_id) }

  @locations.keys().filter(thing_id => @locations.get(thing_id) == place_id)
}

pub fn Household.spaces_used(self, place_id: Str) -> Int {
  claim result == load(@setup.things, @locations, place_id)

  @things_in(place_id).sum(thing_id => Int(@spaces_of(thing_id)))
}

pub fn Household.spaces_free(self, place_id: Str) -> Int {
  Int(@setup.places.get(place_id)?.capacity else 0) - @spaces_used(place_id)
}

// Returns a place that's recorded as holding more than it can, if there is one.
pub fn Household.overfull_place(self) -> PlaceId? {
  claim (result is none) == nothing_is_overfull(self)

  @setup.places.keys().first_where(place_id => @spaces_free(place_id) < 0)
}

// Whether each place and thing that's mentioned exists.
pub fn Household.has_no_loose_ends(self) -> Bool {
  claim result == all_mentioned_exists(self)

  Setup { places, things, routines } = @setup
  @locations.all((thing_id, place_id) => things.has(thing_id) and places.has(place_id))
    and routines.all((_, routine) => routine.thing_ids.all(id => things.has(id)))
    and routines.all((_, routine) => routine.spot.map(id => places.has(id)) else true)
}

pub fn Household.is_sound(self) -> Bool {
  claim result == holds_together(self)

  @overfull_place() is none and @has_no_loose_ends()
}
