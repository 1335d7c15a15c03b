// The parent's forms for adding and editing a routine.
import calls
import editing { Draft }
import text_search
import unicode
import widgets/combobox { MultiSelect, Option }
import ../../share/suggestions
import ../../src/places
import ../../src/routines { Details, ListedRoutine }
import ../../src/things
import ./layout { Field, Modal, confirm_removal }

pub view NewRoutineDialog(home_id: Str, taken: [Text], on.close) {
  var draft = Draft<Details>.blank()
  live taken_keys = taken.map(name => unicode.name_key(name))
  live offered = suggestions.all.filter(it => not @taken_keys.has(unicode.name_key(it.name)))

  <Modal title="Add a routine" on.close={on.close()}>
    <form
      edits={edit @draft}
      key={1}
      on.submit={
        _ = await Server.routines.add(home_id, form)
        form.reset()
        await on.close()
      }
    >
      <div class="row">
        if not @offered.is_empty() { <span class="muted">"Start from"</span> }
        for suggestion in @offered {
          <button
            type="button"
            class="small"
            aria-label="Start from {suggestion.name}"
            on.click={
              @draft.name.set(suggestion.name)
              @draft.things.set(suggestion.things.map(((name, _)) => name))
            }
          >
            {suggestion.name}
          </button>
        }
      </div>
      <RoutineFields home_id={home_id} routine={edit @draft}/>
      <footer>
        <button class="primary">"Add"</button>
        <button type="button" on.click={on.close()}>"Cancel"</button>
      </footer>
    </form>
  </Modal>
}

pub view RoutineEditor(home_id: Str, routine: ListedRoutine, on.close) {
  var draft = Draft.of(routine.details)
  live decision = calls.deciding_on(routine.details)

  <Modal title="Edit {routine.details.name}" on.close={on.close()}>
    <form
      edits={edit @draft}
      key={routine.id}
      on.submit={
        await Server.routines.update(home_id, routine.id, form)
        await on.close()
      }
    >
      <RoutineFields home_id={home_id} routine={edit @draft}/>
      <footer>
        <button class="primary">"Save"</button>
        <button type="button" on.click={on.close()}>"Cancel"</button>
        <button
          type="button"
          class="ghost danger"
          on.click={
            if await confirm_removal(
              routine.details.name,
              detail: "Its things stay on your list.",
            ) {
              await Server.routines.remove(home_id, routine.id, @decision.seen)
            }
          }
        >
          "Remove"
        </button>
      </footer>
    </form>
  </Modal>
}

fn option(name: Text) -> Option { Option { value: name, label: name } }

view RoutineFields(home_id: Str, edit routine: Draft<Details>) {
  live all_things = Server.things.list(home_id)
  live all_places = Server.places.list(home_id)
  live names = (@all_things else []).map(thing => Text(thing.details.name))
  var typed = ""

  <Field label="Name" placeholder="Baby's bath" value={edit @routine.name} required/>
  <div class="field">
    <label for="things">"What it needs"</label>
    <MultiSelect
      id="things"
      form-part={edit @routine.things}
      allows_custom={true}
      chosen={@routine.things.map(name => option(name.text()))}
      options={@names.filter(name => text_search.contains(name, @typed)).map(option)}
      on.search={@typed = value}
      on.change={@routine.things.set(value.map(it => it.value))}
    />
    <small class="muted">
      "Pick from your things, or type a new one and press Enter. You can set its size and place under Things."
    </small>
  </div>
  if @all_places is some(choices) {
    <label>
      "Where should its things be set out?"
      <select value={edit @routine.spot}>
        <option value="">"Anywhere I can reach"</option>
        for place in choices if place.details.is_reachable or place.id == @routine.spot.text() {
          <option value={place.id}>"{place.details.name} ({place.details.room})"</option>
        }
      </select>
    </label>
  }
}
