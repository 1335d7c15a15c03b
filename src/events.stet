// What a home's history records. It keeps names, so an entry still reads properly once
// its thing, place or routine has gone.
import ../share/entries { Note }
import ./household { Household }
import ./marks { Warning }
import ./moves { NamedMove }
import ./readiness { Readiness, can_reach, needs }

// Whether a home is ready, the names of what's keeping it from that, and what's in the wrong place.
pub data Standing { readiness: Readiness, missing: List<Text>, warnings: List<Warning> = [] }

// Whether this is the right verdict on a home, names all that she needs and can't reach, and warns
// of all that's misplaced.
pub spec fn Standing.is_true_of(self, home: Household) -> Bool {
  has_all = every id: Text {
    if needs(home.setup, id) { can_reach(home, id) }
  }

  is_ticked = any _, routine in home.setup.routines { routine.is_coming }
  (@readiness is :ready) == (has_all and is_ticked)
    and (@readiness is :not_ready) == not has_all
    and @missing.is_empty() == has_all
    and (every id, thing in home.setup.things {
      if needs(home.setup, id) and not can_reach(home, id) { @missing.has(thing.name) }
    })
    and marks.are_all_warnings(home, @warnings)
}

pub fn Standing.new(home: Household) -> Standing {
  claim result.is_true_of(home)

  Standing {
    readiness: readiness.of(home),
    missing: readiness.missing(home).map(id => home.thing_name(id)),
    warnings: marks.warnings(home),
  }
}

pub data Handover { standing: Standing, note: Note }

pub type Event =
  | moved(moves: List<NamedMove>)
  | ticked(routine: Text, is_coming: Bool)
  | marked(place: Text, is_reachable: Bool)
  | left(handover: Handover)

pub data Entry { at: Moment, event: Event }

// Each home keeps this many of its latest entries.
pub const kept_entries = 300
