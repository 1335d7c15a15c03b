// When the next helper comes, which is how long the ticked routines have to cover.
import editing { Draft }
import icons { Icon }
import locale
import ../../src/homes { Home }
import ../../src/visits { NextVisit }
import ./layout { Field, Modal }

pub view NextVisitFact(home: Home, next: NextVisit) {
  var is_editing = false
  var now = Clock.now()

  task keep_time {
    loop {
      await sleep(30s)
      @now = Clock.now()
    }
  }

  <div class="fact next-visit">
    <span class="mark"><Icon name={icons.calendar_clock}/></span>
    <div>
      match next.at {
        none => {
          <p><strong>"Next visit not set"</strong></p>
          <p class="muted">"Add it, so everyone knows how long to plan for."</p>
        }
        some(at) if at < @now => {
          <p><strong>"A visit was due {in_words(at)}"</strong></p>
          <p class="muted">"Set the next one, and check that the ticks still cover it."</p>
        }
        some(at) => {
          <p><strong>"Next visit {locale.relative_time(at, @now)}"</strong></p>
          <p class="muted">{in_words(at)}</p>
        }
      }
    </div>
    <button aria-label="Set the next visit" on.click={@is_editing = true}>"Set"</button>
  </div>
  if @is_editing {
    <NextVisitEditor home_id={home.id} next={next} on.close={@is_editing = false}/>
  }
}

fn in_words(at: Moment) -> Text {
  "{locale.moment_date(at, :weekday)}, {locale.moment_date(at, :month_and_day)} at {locale.moment_time(at)}"
}

view NextVisitEditor(home_id: Str, next: NextVisit, on.close) {
  var draft = Draft.of(next)

  <Modal title="When is the next visit?" on.close={on.close()}>
    <form
      edits={edit @draft}
      key={home_id}
      on.submit={
        await Server.visits.set_next(home_id, form)
        await on.close()
      }
    >
      <Field label="Date and time" type="datetime-local" value={edit @draft.at}/>
      <footer>
        <button class="primary">"Save"</button>
        <button type="button" on.click={on.close()}>"Cancel"</button>
      </footer>
    </form>
  </Modal>
}
