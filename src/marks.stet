// Which places suit which things, and the warnings about things that are in the wrong one.
import extra/text_order
import ../share/entries { Mark, PlaceKind, goes_in }
import ./household { Household, Setup, ThingId }

// The claims here and in other modules use this definition, which the code doesn't share.
pub spec fn suits(setup: Setup, thing_id: Text, place_id: Text) -> Bool {
  (mark, kind) = (setup.things.get(thing_id)?.mark, setup.places.get(place_id)?.kind)
  (mark is some(:cold)) == (kind is some(:cold))
    and (if mark is some(:dangerous) { kind is some(:childproof) })
}

pub fn mark_of(setup: Setup, thing_id: Str) -> Mark {
  setup.things.get(thing_id)?.mark else :unmarked
}

pub fn kind_of(setup: Setup, place_id: Str) -> PlaceKind {
  setup.places.get(place_id)?.kind else :ordinary
}

pub fn is_suitable(setup: Setup, thing_id: Text, place_id: Text) -> Bool {
  claim result == suits(setup, thing_id, place_id)

  goes_in(mark_of(setup, thing_id), kind_of(setup, place_id))
}

// A marked thing that's recorded where it doesn't suit.
pub data Warning { key thing_id: ThingId, thing: Text, place: Text, mark: Mark }

pub spec fn is_misplaced(home: Household, thing_id: Text) -> Bool {
  home.setup.things.get(thing_id)?.mark is some(:cold | :dangerous)
    and home.locations.get(thing_id) is some(place_id)
    and not suits(home.setup, thing_id, place_id)
}

pub fn is_in_wrong_place(home: Household, thing_id: Text) -> Bool {
  claim result == is_misplaced(home, thing_id)

  place_id = home.locations.get(thing_id) else return false
  mark_of(home.setup, thing_id) is not :unmarked and not is_suitable(home.setup, thing_id, place_id)
}

// Whether each such thing has one warning, with its own name, place and mark, and nothing else has.
pub spec fn are_all_warnings(home: Household, found: [Warning]) -> Bool {
  (every id: Text { found.any(it => it.thing_id == id) == is_misplaced(home, id) })
    and found.all_distinct(it => it.thing_id)
    and (every warning in found {
      home.setup.things.get(warning.thing_id) is some(thing)
        and warning.thing == thing.name
        and warning.mark == thing.mark
        and warning.place == home.whereabouts(warning.thing_id)
    })
}

// Dangerous things are first, and then they go by name.
pub fn warnings(home: Household) -> List<Warning> {
  claim are_all_warnings(home, result)

  misplaced = home.locations.keys().filter(id => is_in_wrong_place(home, id))
  in_order = misplaced.sorted_by(
    id => (mark_of(home.setup, id) is :cold, text_order.sort_key(home.thing_name(id)))
  )
  prove in_order.all_distinct(id => id)
  in_order.map(id => Warning {
    thing_id: id,
    thing: home.thing_name(id),
    place: home.whereabouts(id),
    mark: mark_of(home.setup, id),
  })
}
