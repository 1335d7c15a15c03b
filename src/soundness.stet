// What the claims mean by a home that holds together. The code shares none of these definitions.
import ./household { Household, Locations, Thing }

pub spec fn size_of(things: Map<Text, Thing>, thing_id: Text) -> Int {
  claim 0 <= result <= 4

  if things.get(thing_id) is some(thing) { thing.bulk.spaces } else { 0 }
}

// The spaces that are taken by what's recorded in a place.
pub spec fn load(things: Map<Text, Thing>, locations: Locations, place_id: Text) -> Int {
  locations.entry_list().sum(it => if it.value == place_id { size_of(things, it.key) } else { 0 })
}

pub spec fn nothing_is_overfull(home: Household) -> Bool {
  every place_id, place in home.setup.places {
    load(home.setup.things, home.locations, place_id) <= place.capacity
  }
}

pub spec fn all_mentioned_exists(home: Household) -> Bool {
  (every thing_id, place_id in home.locations {
    home.setup.things.has(thing_id) and home.setup.places.has(place_id)
  })
    and (every _, routine in home.setup.routines {
      (every id in routine.thing_ids { home.setup.things.has(id) })
        and (if routine.spot is some(id) { home.setup.places.has(id) })
    })
}

pub spec fn holds_together(home: Household) -> Bool {
  opaque

  nothing_is_overfull(home) and all_mentioned_exists(home)
}

pub proof fn forgetting_adds_no_load(was: Household, now: Household, id: Text, place_id: Text) {
  require identical(
    now.locations.entry_list(),
    was.locations.entry_list().filter(it => it.key != id),
  )
  require every other: Text {
    size_of(now.setup.things, other) <= size_of(was.setup.things, other)
  }

  claim load(now.setup.things, now.locations, place_id)
    <= load(was.setup.things, was.locations, place_id)
}
