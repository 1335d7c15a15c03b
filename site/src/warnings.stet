// The marked things that are recorded where they don't suit.
import calls { Seen }
import icons { Icon }
import ../../src/checklist
import ../../src/marks { Warning }
import ../../src/moves { Move, Step }
import ../../src/today { Today }
import ./kept_places { ShownPlace, places_to_show }
import ./stale_press
import ./undoing
import ./where_dialog { WhereDialog }

pub view Warnings(home_id: Text, today: Today) {
  var moving: Text? = none
  live places = places_to_show(home_id, today.list)

  if not today.standing.warnings.is_empty() {
    <ul class="warnings" aria-label="Things to put away">
      for warning in today.standing.warnings {
        <WarningLine warning={warning}>
          if @places.all.first_where(it => it.away.thing_id == warning.thing_id) is some(place) {
            <PutItIn home_id={home_id} name={warning.thing} place={place}/>
          }
          <button
            aria-label="Record a new place for {warning.thing}"
            on.click={@moving = warning.thing_id}
          >
            <Icon name={icons.map_pin}/>"Record a new place"
          </button>
        </WarningLine>
      }
    </ul>
  }
  if @moving is some(id) {
    <WhereDialog home_id={home_id} thing_id={id} on.close={@moving = none}/>
  }
}

view PutItIn(home_id: Text, name: Text, place: ShownPlace) {
  live guard = stale_press.guard(place)

  <div class="put-it-in">"Put it in " <b>{place.away.place}</b>"."</div>
  <button
    aria-label="Done: {name}"
    disabled={place.status is :in_doubt}
    on.click={await mark_done(home_id, @guard.press(), name)}
  >
    <Icon name={icons.check}/>"Done"
  </button>
}

fn mark_done(home_id: Text, seen: Seen<Move>, name: Text) {
  await Server.checklist.put_away(home_id, seen)
  undoing.offer(home_id, Step { bring: seen.value }, name)
}

// The focus starts here, so that they're in view when a long dialog opens.
pub view RepeatedWarnings(warnings: [Warning]) {
  if not warnings.is_empty() {
    <ul class="warnings repeated" aria-label="Things to put away" tabindex="-1" autofocus>
      for warning in warnings { <WarningLine warning={warning}/> }
    </ul>
  }
}

view WarningLine(warning: Warning, children: view()) {
  live is_cold = warning.mark is :cold

  <li class.cold={@is_cold}>
    <p>
      <Icon name={if @is_cold { icons.snowflake } else { icons.triangle_alert }}/>
      "{warning.thing} is in {warning.place}, and should be kept {if @is_cold { "cold" } else { "from the child" }}."
    </p>
    children()
  </li>
}

pub view PutAwayCount(warnings: [Warning]) {
  if not warnings.is_empty() {
    <p class="put-away">"{warnings.size.with_noun("thing needs", "things need")} putting away."</p>
  }
}
