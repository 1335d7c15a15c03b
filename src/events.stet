// What a home's history records. It keeps names and not ids, so an entry still reads properly once
// its thing, place or routine has gone.
import ../share/entries { Note }
import ./household { Household }
import ./moves { NamedMove }
import ./readiness { Readiness }

// Whether a home is ready, and the names of what's keeping it from that.
pub data Standing { readiness: Readiness, missing: List<Text> }

pub fn Standing.new(home: Household) -> Standing {
  Standing {
    readiness: readiness.of(home),
    missing: readiness.missing(home).map(id => home.thing_name(id)),
  }
}

pub data Handover { standing: Standing, note: Note }

pub type Event =
  | moved(moves: List<NamedMove>)
  | ticked(routine: Text, is_coming: Bool)
  | marked(place: Text, is_reachable: Bool)
  | left(handover: Handover)

pub data Entry { at: Moment, event: Event }

// Each home keeps this many of its latest entries.
pub const kept_entries = 300
