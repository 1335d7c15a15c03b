// An open page keeps the place that it has shown for each warning, since a helper may have put the
// thing there already. Each new list names the best places afresh, so:
//
// 1. The page remembers the places that it shows.
// 2. If a new list has all of those, the page shows the list's places.
// 3. If not, it asks the server which to keep, and where the other warnings then go. Until the
//    answer comes it shows the old places, and those that the list doesn't have are in doubt.
import ../../src/checklist { Checklist, PutAway }
import ../../src/moves { Move }

// By home. This outlasts a visit to another screen, but not a reload.
var remembered: Map<Text, List<PutAway>> = Map()

// Whether a place is the list's own, or else whether the server has answered for it yet.
pub type Status = as_listed | in_doubt | confirmed

// `listed` is the move that the list itself has for this thing.
pub data ShownPlace { away: PutAway, listed: Move?, status: Status }

pub helper places_to_show(home_id: Text, list: Checklist) {
  live shown = still_to_do(@remembered.get(home_id) else [], list)
  live list_agrees = @shown.all(away => list.put_away.has(away))
  live to_keep: List<Move> = if @list_agrees { [] } else { @shown.map(it => it.move) }
  live answer = Server.checklist.put_away_keeping(home_id, @to_keep)
  live places = if @list_agrees { list.put_away } else { still_to_do(@answer else @shown, list) }

  task remember {
    restart on @places

    @remembered[home_id] = @places
  }

  pub live all = @places.map(away => {
    listed = list.put_away.first_where(it => it.thing_id == away.thing_id)?.move
    status: Status = if listed == away.move {
      :as_listed
    } else if @answer is none {
      :in_doubt
    } else {
      :confirmed
    }

    ShownPlace { away, listed, status }
  })
}

// Those whose things are still in the same wrong place, and have no step.
fn still_to_do(places: [PutAway], list: Checklist) -> List<PutAway> {
  places.filter(away => list.staying.any(thing => {
    thing.thing_id == away.thing_id and thing.place_id == away.move.from and not thing.is_suited
  }))
}
