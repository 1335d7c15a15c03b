// The marked things that are recorded where they don't suit.
import calls { Seen }
import icons { Icon }
import ../../src/checklist { Checklist, PutAway }
import ../../src/marks { Warning }
import ../../src/moves { Move, Step }
import ../../src/today { Today }
import ./undoing
import ./where_dialog { WhereDialog }

// By home, the places that this page has named. A helper may have put things there already.
var named: Map<Text, List<PutAway>> = Map()

pub view Warnings(home_id: Text, today: Today) {
  var moving: Text? = none
  live shown = still_to_do(@named.get(home_id) else [], today.list)

  // The list names the best places afresh. If those differ, the server says which of these to keep.
  live differs = not @shown.all(away => today.list.put_away.has(away))
  live asked: List<Move> = if @differs { @shown.map(it => it.move) } else { [] }
  live kept = Server.checklist.put_away_keeping(home_id, @asked)
  live places = if @differs {
    still_to_do(@kept else @shown, today.list)
  } else {
    today.list.put_away
  }

  task remember_places {
    restart on @places

    @named[home_id] = @places
  }

  if not today.standing.warnings.is_empty() {
    <ul class="warnings" aria-label="Things to put away">
      for warning in today.standing.warnings {
        <WarningLine warning={warning}>
          if @places.first_where(it => it.thing_id == warning.thing_id) is some(away) {
            <PutItIn
              home_id={home_id}
              name={warning.thing}
              away={away}
              afresh={today.list.put_away.first_where(it => it.thing_id == away.thing_id)?.move}
              is_asking={@differs and @kept is none}
            />
          }
          <button
            aria-label="Record a new place for {warning.thing}"
            on.click={@moving = warning.thing_id}
          >
            <Icon name={icons.map_pin}/>"Record a new place"
          </button>
        </WarningLine>
      }
    </ul>
  }
  if @moving is some(id) {
    <WhereDialog home_id={home_id} thing_id={id} on.close={@moving = none}/>
  }
}

// Those whose things are still in the same wrong place, and have no step.
fn still_to_do(places: [PutAway], list: Checklist) -> List<PutAway> {
  places.filter(away => list.staying.any(thing => {
    thing.thing_id == away.thing_id and thing.place_id == away.move.from and not thing.is_suited
  }))
}

// `afresh` is the move that the list itself has for this thing.
view PutItIn(home_id: Text, name: Text, away: PutAway, afresh: Move?, is_asking: Bool) {
  // As with a step, the first press is stopped if the place has changed since it was shown.
  live decision = calls.deciding_on(afresh else away.move)

  // The decision only hears of changes in the list itself, so it's no use once the two have parted.
  var has_parted = false
  var last_read = away.move

  task notice_parting {
    run while afresh != away.move and not is_asking

    @has_parted = true
  }

  fn seen() -> Seen<Move> {
    was = replace(edit @last_read, away.move)
    if not @has_parted { return @decision.seen }

    // allow(unchecked-edit): the next line is the check
    as_read = Seen.of(was)
    as_read.check_unchanged(away.move)
    as_read
  }

  <div class="put-it-in">"Put it in " <b>{away.place}</b>"."</div>
  <button
    aria-label="Done: {name}"
    disabled={is_asking and afresh != away.move}
    on.click={await mark_done(home_id, seen(), name)}
  >
    <Icon name={icons.check}/>"Done"
  </button>
}

fn mark_done(home_id: Text, seen: Seen<Move>, name: Text) {
  await Server.checklist.put_away(home_id, seen)
  undoing.offer(home_id, Step { bring: seen.value }, name)
}

// The focus starts here, so that they're in view when a long dialog opens.
pub view RepeatedWarnings(warnings: [Warning]) {
  if not warnings.is_empty() {
    <ul class="warnings repeated" aria-label="Things to put away" tabindex="-1" autofocus>
      for warning in warnings { <WarningLine warning={warning}/> }
    </ul>
  }
}

view WarningLine(warning: Warning, children: view()) {
  live is_cold = warning.mark is :cold

  <li class.cold={@is_cold}>
    <p>
      <Icon name={if @is_cold { icons.snowflake } else { icons.triangle_alert }}/>
      "{warning.thing} is in {warning.place}, and should be kept {if @is_cold { "cold" } else { "from the child" }}."
    </p>
    children()
  </li>
}

pub view PutAwayCount(warnings: [Warning]) {
  if not warnings.is_empty() {
    <p class="put-away">"{warnings.size.with_noun("thing needs", "things need")} putting away."</p>
  }
}
