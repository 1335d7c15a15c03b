// Stops the first press of a warning's Done if its place has changed, so that a helper doesn't
// confirm a place that they haven't read.
import calls { Seen }
import ../../src/moves { Move }
import ./kept_places { ShownPlace }

// While a line follows the list, `deciding_on` does that, as it does for a step. It knows which
// changes were the helper's own, and lets those pass. But it only hears of changes in the list, so
// once a line has shown a place that the list doesn't have, the line compares the places itself.
pub helper guard(place: ShownPlace) {
  live list_decision = calls.deciding_on(place.listed else place.away.move)
  var has_left_the_list = false

  // The move when this line appeared, or when its Done was last pressed.
  var last_read = place.away.move

  task notice_leaving_the_list {
    run while place.status is :confirmed

    @has_left_the_list = true
  }

  // The move to send for this press. Either this or the call that sends it fails if it's stale.
  pub fn press() -> Seen<Move> {
    was = replace(edit @last_read, place.away.move)
    if not @has_left_the_list { return @list_decision.seen }

    // allow(unchecked-edit): the next line is the check
    as_read = Seen.of(was)
    as_read.check_unchanged(place.away.move)
    as_read
  }
}
