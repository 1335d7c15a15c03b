// A helper's last look before they go, and what they left behind.
import avatar { Avatar }
import calls
import icons { Icon }
import locale
import widgets/relative_time { RelativeTime }
import widgets/toasts
import ../../src/events { Handover, Standing }
import ../../src/homes { Home }
import ../../src/routines { Need }
import ../../src/today { Today }
import ../../src/visits { Departure }
import ./falling_behind
import ./layout { Modal }
import ./put_back { PutBack }
import ./routines_screen { Needs }
import ./warnings { RepeatedWarnings }

// By home. A helper may write one, and then go back to fetch or record something.
var unsent_notes: Map<Text, Text> = Map()

pub view SignOff(home: Home, today: Today) {
  var is_open = false

  <button class="sign-off" class.primary={is_all_done(today.standing)} on.click={@is_open = true}>
    <Icon name={icons.door_open}/>"I'm leaving"
  </button>
  if @is_open {
    <LastLook home={home} today={today} on.close={@is_open = false}/>
  }
}

fn is_all_done(standing: Standing) -> Bool {
  standing.readiness is :ready and standing.warnings.is_empty()
}

view LastLook(home: Home, today: Today, on.close) {
  live decision = calls.deciding_on(today.standing)
  live readiness = today.standing.readiness
  live has_warnings = not today.standing.warnings.is_empty()

  <Modal title="Before you go" on.close={on.close()}>
    <form
      on.submit={
        await Server.visits.leave(home.id, @decision.seen, form)
        put_back.forget_all(home.id)
        _ = @unsent_notes.swap_remove(home.id)
        toasts.show("Thank you. {home.parent} can see how you left things.", kind: :success)
        await on.close()
      }
    >
      if falling_behind.is_behind {
        <p class="alert warning">
          "This page is out of date, so it can't tell just now whether {home.parent} can reach everything."
        </p>
      }
      <RepeatedWarnings warnings={today.standing.warnings}/>
      <PutBack home_id={home.id} list={today.list}/>
      match @readiness {
        :ready => {
          // The focus starts here, so that a long list opens at its top.
          <p tabindex="-1" autofocus={not @has_warnings}>
            "Take a last look. Is each of these where it should be?"
          </p>
          <Needs needs={all_needs(today)} is_urgent={true}/>
        }
        :not_ready => <p class="alert warning">
          "{home.parent} won't be able to reach {locale.list(today.standing.missing)}."
        </p>
        :nothing_ticked => <p class="alert warning">
          "No routines are ticked, so ask what {home.parent} will need."
        </p>
      }
      <div>
        <label>
          "A note for {home.parent}"
          <textarea
            name="note"
            autofocus={@readiness is not :ready and not @has_warnings}
            value={@unsent_notes.get(home.id) else ""}
            on.input={@unsent_notes[home.id] = value}
          ></textarea>
        </label>
      </div>
      <footer>
        <button class.primary={is_all_done(today.standing)}>
          if is_all_done(today.standing) { "It's all there" } else { "Leave anyway" }
        </button>
        <button type="button" on.click={on.close()}>"Not yet"</button>
      </footer>
    </form>
  </Modal>
}

// Sorted by place, so that one walk round the home checks them all.
fn all_needs(today: Today) -> List<Need> {
  claim every need in today.essentials { result.has(need) }
  claim every routine in today.routines {
    if routine.is_coming {
      every need in routine.needs { result.has(need) }
    }
  }

  var needs = copy today.essentials
  ticked = today.routines.filter(it => it.is_coming).flat_map(it => it.needs)
  for done, need in ticked {
    invariant every earlier in ticked[..done] { needs.has(earlier) }

    if not needs.has(need) { needs.push(need) }
  }

  needs.sorted_by(need => need.whereabouts[..])
}

pub view LastDeparture(departure: Departure) {
  <div class="fact departure">
    <Avatar name={departure.who}/>
    <div>
      <p>
        <strong>"{departure.who} left "<RelativeTime at={departure.at} is_past={true}/></strong>
      </p>
      <HandoverWords handover={departure.handover}/>
    </div>
  </div>
}

// This is in the past tense, so that nobody takes it for how things are now.
pub view HandoverWords(handover: Handover) {
  <p class="muted">
    match handover.standing.readiness {
      :ready => "Everything needed then was within reach."
      :not_ready => "Out of reach then: {locale.list(handover.standing.missing)}."
      :nothing_ticked => "No routines were ticked then."
    }
  </p>
  if not handover.standing.warnings.is_empty() {
    <p class="not-put-away">
      "Not put away then: {locale.list(handover.standing.warnings.map(it => it.thing))}."
    </p>
  }
  if not handover.note.is_blank() { <p class="note">"“{handover.note}”"</p> }
}
