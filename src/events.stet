// What a home's history records. It keeps names and not ids, so an entry still reads properly once
// its thing, place or routine has gone.
import ./moves { NamedMove }

pub type Event =
  | moved(moves: List<NamedMove>)
  | ticked(routine: Text, is_coming: Bool)
  | marked(place: Text, is_reachable: Bool)

pub data Entry { at: Moment, event: Event }

// Each home keeps this many of its latest entries.
pub const kept_entries = 300
