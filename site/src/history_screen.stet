// What has happened in the home, day by day.
import avatar { Avatar }
import locale
import ../../src/history { Line }
import ../../src/moves { NamedMove }
import ./home_layout { HomeLayout }
import ./signing_off { HandoverWords }

view HistoryScreen(home_id: Text) at "/homes/{home_id}/history" in HomeLayout {
  live lines = await Server.history.list(home_id)

  <title>"History"</title>
  <header><hgroup><h1>"History"</h1><p>"Who moved what, and when."</p></hgroup></header>
  if @lines.is_empty() { <p class="empty">"Nothing has happened here yet."</p> }
  <ol class="history">
    for i, line in @lines {
      <li>
        if i == 0 or day_of(@lines[i - 1]) != day_of(line) { <h2>{day_of(line)}</h2> }
        <div class="entry">
          <Avatar name={line.who}/>
          <div class="words"><Words line={line}/></div>
          <small class="muted">{locale.moment_time(line.at)}</small>
        </div>
      </li>
    }
  </ol>
}

fn day_of(line: Line) -> Text { locale.moment_date(line.at, :full) }

view Words(line: Line) {
  match line.event {
    :moved(moves) => {
      for i, move in moves key i { <Moved who={line.who} move={move}/> }
    }
    :left(handover) => {
      <p><b>"{line.who} left."</b></p>
      <HandoverWords handover={handover}/>
    }
    :ticked(routine, is_coming) => {
      <p>"{line.who} {if is_coming { "ticked" } else { "unticked" }} "<b>{routine}</b>"."</p>
    }
    :marked(place, is_reachable) => {
      <p>
        "{line.who} marked "
        <b>{place}</b>
        " as {if is_reachable { "within" } else { "out of" }} reach."
      </p>
    }
  }
}

view Moved(who: Str, move: NamedMove) {
  <p>
    match (move.from, move.to) {
      (some(from), some(to)) => { "{who} moved "<b>{move.thing}</b>" from {from} to {to}." }
      (none, some(to)) => { "{who} found "<b>{move.thing}</b>", which is now in {to}." }
      (from, none) => {
        "{who} said that "<b>{move.thing}</b>" is no longer in {from else "its place"}."
      }
    }
  </p>
}
