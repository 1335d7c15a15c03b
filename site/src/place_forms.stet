// The parent's forms for adding and editing a place.
import calls
import editing { Draft }
import locale
import text_search
import widgets/combobox
import ../../share/entries { PlaceKind }
import ../../src/places { Kept, ListedPlace, Place }
import ./layout { Field, Modal, confirm_removal }

pub view NewPlaceDialog(home_id: Str, rooms: [Text], on.close) {
  var draft = Draft<Place>.blank()

  <Modal title="Add a place" on.close={on.close()}>
    <form
      edits={edit @draft}
      key={1}
      on.submit={
        _ = await Server.places.add(home_id, form)
        form.reset()
        await on.close()
      }
    >
      <PlaceFields place={edit @draft} rooms={rooms}/>
      <footer>
        <button class="primary">"Add"</button>
        <button type="button" on.click={on.close()}>"Cancel"</button>
      </footer>
    </form>
  </Modal>
}

pub view PlaceEditor(home_id: Str, place: ListedPlace, rooms: [Text], on.close) {
  var draft = Draft.of(place.details)
  live decision = calls.deciding_on(place.details)
  live is_becoming_cold = @draft.kind.value() is some(:cold) and place.details.kind is not :cold
  live unmarked = place.things.filter(thing => thing.mark is :unmarked)

  <Modal title="Edit {place.details.name}" on.close={on.close()}>
    <form
      edits={edit @draft}
      key={place.id}
      on.submit={
        await Server.places.update(home_id, place.id, form)
        await on.close()
      }
    >
      <PlaceFields place={edit @draft} rooms={rooms}/>
      if @is_becoming_cold and not @unmarked.is_empty() { <KeepColdOffer things={@unmarked}/> }
      <footer>
        <button class="primary">"Save"</button>
        <button type="button" on.click={on.close()}>"Cancel"</button>
        <button
          type="button"
          class="ghost danger"
          on.click={
            if await confirm_removal(place.details.name) {
              await Server.places.remove(home_id, place.id, @decision.seen)
            }
          }
        >
          "Remove"
        </button>
      </footer>
    </form>
  </Modal>
}

// The form sends the things that were named, so that one which arrives later isn't marked unseen.
view KeepColdOffer(things: [Kept]) {
  var is_accepted = false

  <label>
    <input type="checkbox" role="switch" checked={edit @is_accepted}/>
    "Mark {locale.list(things.map(thing => thing.name))} “Keep cold” too"
  </label>
  for thing in things if @is_accepted { <input type="hidden" name="keep_cold" value={thing.id}/> }
}

view PlaceFields(edit place: Draft<Place>, rooms: [Text]) {
  live room = @place.room.text()

  <Field label="Name" placeholder="Top cupboard" value={edit @place.name} required/>
  <div class="field">
    <label for="room">"Room"</label>
    <combobox.Combobox
      id="room"
      placeholder="Kitchen"
      form-part={edit @place.room}
      text={@room}
      options={rooms.filter(known => known != @room and text_search.contains(known, @room))}
      on.input={editing.enter(edit @place.room, value)}
      on.pick={editing.enter(edit @place.room, value)}
    >
      view row(known) { {known} }
    </combobox.Combobox>
  </div>
  <div>
    <label>
      "Spaces"
      <input inputmode="numeric" aria-label="Spaces" value={edit @place.capacity} required/>
      <small>"How much it holds. A bottle takes 1, a towel 2 and a tub 4."</small>
    </label>
  </div>
  <label>
    <input type="checkbox" role="switch" checked={edit @place.is_reachable}/>
    "I can reach this on my own"
  </label>
  <div>
    <label>
      "Kind of place"
      <select aria-label="Kind of place" value={edit @place.kind}>
        for kind in PlaceKind.all { <option value={kind.name}>{kind.label}</option> }
      </select>
      <small>"Cold things need a cold place, and dangerous things a childproof one."</small>
    </label>
  </div>
}
