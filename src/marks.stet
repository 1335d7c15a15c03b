// Which places suit which things.
import ../share/entries { Mark, PlaceKind, goes_in }
import ./household { Setup }

// The claims here and in other modules use this definition, which the code doesn't share.
pub spec fn suits(setup: Setup, thing_id: Text, place_id: Text) -> Bool {
  (mark, kind) = (setup.things.get(thing_id)?.mark, setup.places.get(place_id)?.kind)
  (mark is some(:cold)) == (kind is some(:cold))
    and (if mark is some(:dangerous) { kind is some(:childproof) })
}

pub fn mark_of(setup: Setup, thing_id: Str) -> Mark {
  setup.things.get(thing_id)?.mark else :unmarked
}

pub fn kind_of(setup: Setup, place_id: Str) -> PlaceKind {
  setup.places.get(place_id)?.kind else :ordinary
}

pub fn is_suitable(setup: Setup, thing_id: Text, place_id: Text) -> Bool {
  claim result == suits(setup, thing_id, place_id)

  goes_in(mark_of(setup, thing_id), kind_of(setup, place_id))
}
