// The banner that says whether the home is ready.
import icons { Icon }
import locale
import ../../src/checklist
import ../../src/homes { Home }
import ../../src/today { Today }
import ../../src/routines
import ./falling_behind
import ./warnings { PutAwayCount }

pub view Verdict(home: Home, today: Today) {
  live who = if home.is_mine { Text("you") } else { copy home.parent }
  live coming =
    locale.list(today.routines.filter(it => it.is_coming).map(it => Text(it.details.name)))

  // The old verdict mustn't stand while a tick or an Undo is being saved.
  live is_checking = not Server.routines.set_coming.pending.is_empty()
    or not Server.checklist.undo.pending.is_empty()

  task catch_up {
    run while falling_behind.may_have_caught_up
    restart on today

    await falling_behind.catch_up(home.id, today)
  }

  <div
    class="verdict {today.standing.readiness.name}"
    class.unsure={@is_checking or falling_behind.is_behind}
    role="status"
  >
    if @is_checking {
      <Words today={today} icon={icons.hourglass} heading="Checking…">
        "Your change is being saved."
      </Words>
    } else if falling_behind.is_behind {
      <Words today={today} icon={icons.wifi_off} heading="Can't tell just now">
        "This page is out of date, and what's below may have changed."
      </Words>
    } else {
      match today.standing.readiness {
        :ready => {
          <Words today={today} icon={icons.check} heading="Ready">
            "Everything for {@coming} is within reach."
          </Words>
        }
        :not_ready => {
          <Words today={today} icon={icons.arrow_down_to_line} heading="Not ready yet">
            "Of the {today.needed_count.with_noun("thing", "things")} {@who} will need, {today.standing.missing.size.with_noun("is", "are")} out of reach."
          </Words>
        }
        :nothing_ticked => {
          <Words today={today} icon={icons.list_checks} heading="Nothing ticked yet">
            if home.is_mine {
              "Tick the routines you'll do before the next visit."
            } else {
              "Before you go, ask {home.parent} to tick the routines that are coming."
            }
          </Words>
        }
      }
    }
  </div>
}

view Words(today: Today, icon: icons.Drawing, heading: Str, children: view()) {
  <span class="seal"><Icon name={icon}/></span>
  <div>
    <h1>{heading}</h1>
    <p>children()</p>
    <PutAwayCount warnings={today.standing.warnings}/>
  </div>
}
