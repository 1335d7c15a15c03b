// The list can change when a helper has cleared something and hasn't yet pressed Done. That thing
// is still recorded as within reach, so they're asked to put it back.
import ../../src/checklist { Checklist, Staying }
import ../../src/moves { Move }

// By home, each clearing that this page has shown and nobody has recorded. It's kept here so that
// it outlasts a look at another screen.
var unrecorded: Map<Text, List<Move>> = Map()

pub view PutBack(home_id: Text, list: Checklist) {
  live shown = @unrecorded.get(home_id) else []

  task remember_clearings {
    restart on list

    dropped = @shown.filter(move => list.staying.any(thing => would_clear(move, thing)))
    @unrecorded[home_id] = dropped + list.steps.flat_map(listed => listed.step.clear)
  }

  for thing in list.staying if @shown.any(move => would_clear(move, thing)) {
    <div class="alert warning stack" role="alert">
      <strong>
        "{thing.name} is no longer to be moved. If you've moved it, put it back: {thing.place}."
      </strong>
      <div class="row">
        <button
          aria-label="{thing.name} is there"
          on.click={@unrecorded[home_id] = @shown.filter(move => not would_clear(move, thing))}
        >
          "It's there"
        </button>
      </div>
    </div>
  }
}

fn would_clear(move: Move, thing: Staying) -> Bool {
  move.thing_id == thing.thing_id and move.from == thing.place_id
}
