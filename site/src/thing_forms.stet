// The parent's forms for adding and editing a thing.
import calls
import editing { Draft }
import ../../share/entries { Bulk, Mark, goes_in }
import ../../src/places
import ../../src/things { ListedThing, Thing }
import ./layout { Field, Modal, confirm_removal }

pub view NewThingDialog(home_id: Str, on.close) {
  live all_places = Server.places.list(home_id)
  var draft = Draft<Thing>.blank()
  live mark = @draft.mark.value() else :unmarked

  <Modal title="Add a thing" on.close={on.close()}>
    <form
      edits={edit @draft}
      key={1}
      on.submit={
        _ = await Server.things.add(home_id, form)
        form.reset()
        await on.close()
      }
    >
      <ThingFields thing={edit @draft}/>
      <label>
        "Where is it now?"
        <select name="place_id">
          <option value="">"I don't know"</option>
          for place in @all_places else [] {
            <option value={place.id}>
              "{place.details.name} ({place.details.room})"
              if not goes_in(@mark, place.details.kind) { " · doesn't suit it" }
            </option>
          }
        </select>
      </label>
      <footer>
        <button class="primary">"Add"</button>
        <button type="button" on.click={on.close()}>"Cancel"</button>
      </footer>
    </form>
  </Modal>
}

pub view ThingEditor(home_id: Str, thing: ListedThing, on.close) {
  var draft = Draft.of(thing.details)
  live decision = calls.deciding_on(thing.details)

  <Modal title="Edit {thing.details.name}" on.close={on.close()}>
    <form
      edits={edit @draft}
      key={thing.id}
      on.submit={
        await Server.things.update(home_id, thing.id, form)
        await on.close()
      }
    >
      <ThingFields thing={edit @draft}/>
      <footer>
        <button class="primary">"Save"</button>
        <button type="button" on.click={on.close()}>"Cancel"</button>
        <button
          type="button"
          class="ghost danger"
          on.click={
            if await confirm_removal(thing.details.name) {
              await Server.things.remove(home_id, thing.id, @decision.seen)
            }
          }
        >
          "Remove"
        </button>
      </footer>
    </form>
  </Modal>
}

view ThingFields(edit thing: Draft<Thing>) {
  <Field label="Name" placeholder="Hooded towel" value={edit @thing.name} required/>
  <div>
    <label>
      "Size"
      <select value={edit @thing.bulk}>
        for bulk in Bulk.all {
          <option value={bulk.name}>"{bulk.label}, like {bulk.example}"</option>
        }
      </select>
    </label>
  </div>
  <div>
    <label>
      "Mark"
      <select value={edit @thing.mark}>
        for mark in Mark.all { <option value={mark.name}>{mark.label}</option> }
      </select>
    </label>
  </div>
  <Field label="Note for helpers" placeholder="Leave the lid loose" value={edit @thing.note}/>
  <label>
    <input type="checkbox" role="switch" checked={edit @thing.is_essential}/>
    "I always need this within reach"
  </label>
}
