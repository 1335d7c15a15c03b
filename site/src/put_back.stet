// The list can change when a helper has cleared something and hasn't yet pressed Done. That thing
// is still recorded where it was, so they're asked to put it back, unless that place doesn't suit
// it.
import json { Json }
import storage
import ../../src/checklist { Checklist }
import ../../src/moves { Move }

// A thing, and the place that it was recorded in.
data Position { thing_id: Text, place_id: Text? }

Position is Json

// By home, each clearing that this helper has been shown and nobody has recorded. The area :unsent
// is the account's own, and outlasts a sign-out or a killed browser.
live unrecorded = storage.slot("clearings", Map<Text, List<Position>>(), area: :unsent)

fn shown_in(home_id: Str) -> List<Position> { @unrecorded.value.get(home_id) else [] }

// Another tab may have saved since this one heard, so the change is made to the newest value.
fn revise(home_id: Text, revised: pure fn([Position]) -> List<Position>) {
  if revised(shown_in(home_id)) == shown_in(home_id) { return }
  @unrecorded.change(homes => homes[home_id] = revised(homes.get(home_id) else []))
}

// Adds the list's clearings, and drops those of things that are now recorded somewhere else.
pub fn remember(home_id: Text, list: Checklist) {
  cleared = list.steps.flat_map(it => it.step.clear).map(start_of)
  uncleared = list.staying.map(it => Position { thing_id: it.thing_id, place_id: it.place_id })
    + list.steps.map(it => start_of(it.step.bring))
  revise(home_id, shown => shown.filter(it => uncleared.has(it)) + cleared)
}

pub fn forget(home_id: Text, thing_id: Text) {
  revise(home_id, shown => shown.filter(it => it.thing_id != thing_id))
}

pub fn forget_all(home_id: Text) { revise(home_id, _ => []) }

fn start_of(move: Move) -> Position { Position { thing_id: move.thing_id, place_id: move.from } }

pub view PutBack(home_id: Text, list: Checklist) {
  live shown = shown_in(home_id)

  for thing in list.staying {
    if not @shown.has(Position { thing_id: thing.thing_id, place_id: thing.place_id }) { continue }
    <div class="alert warning stack" role="alert">
      <strong>
        if list.put_away.any(it => it.thing_id == thing.thing_id) {
          "{thing.name} is no longer to be moved to make room. "
        } else {
          "{thing.name} is no longer to be moved. "
        }
        if thing.is_suited {
          "If you've moved it, put it back: {thing.place}."
        } else {
          "It's recorded in {thing.place}, which doesn't suit it. If you've moved it, record where it is."
        }
      </strong>
      <div class="row">
        <button
          type="button"
          aria-label="{thing.name} is there"
          on.click={forget(home_id, thing.thing_id)}
        >
          "It's there"
        </button>
      </div>
    </div>
  }
}
