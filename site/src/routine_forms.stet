// The parent's forms for adding and editing a routine.
import calls
import editing { Draft }
import unicode
import ../../share/suggestions
import ../../src/places
import ../../src/routines { Details, ListedRoutine }
import ./layout { Field, Modal, confirm_removal }
import ./needs_field { NeedsField }

pub view NewRoutineDialog(home_id: Str, taken: [Text], things: [Text], on.close) {
  var draft = Draft<Details>.blank()
  var typed = ""
  live taken_keys = taken.map(name => unicode.name_key(name))
  live offered = suggestions.all.filter(it => not @taken_keys.has(unicode.name_key(it.name)))

  <Modal title="Add a routine" on.close={on.close()}>
    <form
      edits={edit @draft}
      key={1}
      on.submit={
        needs_field.enter(edit @draft.things, edit @typed, things)
        _ = await Server.routines.add(home_id, form)
        form.reset()
        await on.close()
      }
    >
      <div class="row">
        if not @offered.is_empty() { <span class="muted">"Start from"</span> }
        for suggestion in @offered {
          <button
            type="button"
            class="small"
            aria-label="Start from {suggestion.name}"
            on.click={
              @draft.name.set(suggestion.name)
              @draft.things.set(suggestion.things.map(((name, _)) => name))
            }
          >
            {suggestion.name}
          </button>
        }
      </div>
      <RoutineFields home_id={home_id} things={things} routine={edit @draft} typed={edit @typed}/>
      <footer>
        <button class="primary">"Add"</button>
        <button type="button" on.click={on.close()}>"Cancel"</button>
      </footer>
    </form>
  </Modal>
}

pub view RoutineEditor(home_id: Str, routine: ListedRoutine, things: [Text], on.close) {
  var draft = Draft.of(routine.details)
  var typed = ""
  live decision = calls.deciding_on(routine.details)

  <Modal title="Edit {routine.details.name}" on.close={on.close()}>
    <form
      edits={edit @draft}
      key={routine.id}
      on.submit={
        needs_field.enter(edit @draft.things, edit @typed, things)
        await Server.routines.update(home_id, routine.id, form)
        await on.close()
      }
    >
      <RoutineFields home_id={home_id} things={things} routine={edit @draft} typed={edit @typed}/>
      <footer>
        <button class="primary">"Save"</button>
        <button type="button" on.click={on.close()}>"Cancel"</button>
        <button
          type="button"
          class="ghost danger"
          on.click={
            if await confirm_removal(
              routine.details.name,
              detail: "Its things stay on your list.",
            ) {
              await Server.routines.remove(home_id, routine.id, @decision.seen)
            }
          }
        >
          "Remove"
        </button>
      </footer>
    </form>
  </Modal>
}

view RoutineFields(home_id: Str, things: [Text], edit routine: Draft<Details>, edit typed: Text) {
  live all_places = Server.places.list(home_id)

  <Field label="Name" placeholder="Baby's bath" value={edit @routine.name} required/>
  <NeedsField known={things} names={edit @routine.things} typed={edit @typed}/>
  if @all_places is some(choices) {
    <label>
      "Where should its things be set out?"
      <select value={edit @routine.spot}>
        <option value="">"Anywhere I can reach"</option>
        for place in choices if place.details.is_reachable or place.id == @routine.spot.text() {
          <option value={place.id}>"{place.details.name} ({place.details.room})"</option>
        }
      </select>
    </label>
  }
}
