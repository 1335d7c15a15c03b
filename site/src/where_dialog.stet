// Recording where a thing is, which takes one tap on its place.
import icons { Icon }
import widgets/toasts
import ../../share/entries { goes_in }
import ../../src/moves { Move }
import ../../src/places { ListedPlace }
import ../../src/things { ListedThing }
import ./layout { Modal }
import ./put_back

pub view WhereDialog(home_id: Str, thing_id: Str, reminder: Str = "", on.close) {
  live all_things = Server.things.list(home_id)
  live all_places = Server.places.list(home_id)
  live found = (@all_things else []).first_where(thing => thing.id == thing_id)

  if @found is some(thing) and @all_places is some(choices) {
    <Modal title="Where is {thing.details.name} now?" on.close={on.close()}>
      if not reminder.is_empty() { <p class="alert warning">{reminder}</p> }
      <Choices home_id={home_id} thing={thing} choices={choices} on.close={on.close()}/>
    </Modal>
  }
}

view Choices(home_id: Str, thing: ListedThing, choices: [ListedPlace], on.close) {
  live from = choices.first_where(place => place.things.any(kept => kept.id == thing.id))?.id

  fn record(to: Text?) {
    await Server.things.record_move(home_id, Move { thing_id: thing.id, from: @from, to })
    put_back.forget(home_id, thing.id)
    toasts.show("Recorded where {thing.details.name} is.", kind: :success)
    await on.close()
  }

  <div class="stack where">
    if thing.is_needed {
      <p class="muted">"It's needed before the next visit."</p>
    }
    for is_reachable in [true, false] {
      group = choices.filter(place => place.details.is_reachable == is_reachable)
      if group.is_empty() { continue }
      <h3>
        if is_reachable { "Within reach" } else { "Out of reach" }
      </h3>
      <div class="choices" class.low={is_reachable}>
        for place in group {
          <Choice
            place={place}
            spaces={thing.details.bulk.spaces}
            is_here={place.id == @from}
            is_suitable={goes_in(thing.details.mark, place.details.kind)}
            on.click={await record(place.id)}
          />
        }
      </div>
    }
    <div class="row">
      <button disabled={@from is none} on.click={await record(none)}>
        <Icon name={icons.search}/>"Somewhere else, or can't find it"
      </button>
      <button class="ghost end" on.click={on.close()}>"Cancel"</button>
    </div>
  </div>
}

view Choice(place: ListedPlace, spaces: Int, is_here: Bool, is_suitable: Bool, ...button) {
  live free = place.details.capacity - place.spaces_used

  <button
    class="choice"
    class.here={is_here}
    aria-label="{place.details.name} ({place.details.room})"
    aria-description={if not is_suitable { "Doesn't suit it" }}
    disabled={is_here or @free < spaces}
    ...
  >
    <strong>{place.details.name}</strong>
    <small>
      "{place.details.room} · "
      if is_here { "recorded here" } else if @free < spaces { "no room" } else { "{@free} free" }
    </small>
    if not is_suitable { <span class="unsuitable">"Doesn't suit it"</span> }
  </button>
}

pub fn reach_in_words(thing: ListedThing) -> Text {
  if thing.is_within_reach { return "Within reach" }
  if thing.is_needed { "Needed, out of reach" } else { "Out of reach" }
}

pub view ReachBadge(thing: ListedThing) {
  <span
    class="badge"
    class.success={thing.is_within_reach}
    class.warning={thing.is_needed and not thing.is_within_reach}
  >
    {reach_in_words(thing)}
  </span>
}
