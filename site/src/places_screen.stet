// Each room, drawn as its shelves above and below the line of her reach.
import icons { Icon }
import ../../src/homes { Home }
import ../../src/places { ListedPlace }
import ./home_layout { HomeLayout }
import ./mark_badges { KindBadge, MarkBadge }
import ./place_forms { NewPlaceDialog, PlaceEditor }
import ./where_dialog { WhereDialog }

view PlacesScreen(home_id: Text) at "/homes/{home_id}/places" in HomeLayout {
  live home = await Server.homes.one(home_id)
  live all = await Server.places.list(home_id)
  live rooms = rooms_of(@all)
  var is_adding = false
  var editing: Text? = none
  var moving: Text? = none

  <title>"Places"</title>
  <header>
    <hgroup>
      <h1>"Places"</h1>
      <p>
        "A star marks what's needed before the next visit. Tap a thing to record a new place for it."
      </p>
    </hgroup>
    if @home.is_mine {
      <button class="primary" on.click={@is_adding = true}>
        <Icon name={icons.plus}/>"Add a place"
      </button>
    }
  </header>
  if @all.is_empty() {
    <p class="empty">
      if @home.is_mine {
        "Add the places that you can reach, and also the ones where things get put away."
      } else {
        "{@home.parent} hasn't listed any places yet."
      }
    </p>
  }
  <div class="cards">
    for room in @rooms {
      <Room
        home={@home}
        name={room}
        here={@all.filter(place => place.details.room == room)}
        on.edit={@editing = value}
        on.move={@moving = value}
      />
    }
  </div>
  if @is_adding {
    <NewPlaceDialog home_id={home_id} rooms={@rooms} on.close={@is_adding = false}/>
  }
  if @all.first_where(place => place.id == @editing) is some(place) {
    <PlaceEditor home_id={home_id} place={place} rooms={@rooms} on.close={@editing = none}/>
  }
  if @moving is some(id) {
    <WhereDialog home_id={home_id} thing_id={id} on.close={@moving = none}/>
  }
}

pub fn rooms_of(all: [ListedPlace]) -> List<Text> {
  var rooms = List<Text>()
  for place in all {
    if not rooms.has(place.details.room) { rooms.push(place.details.room) }
  }

  rooms
}

view Room(home: Home, name: Str, here: [ListedPlace], on.edit: Text, on.move: Text) {
  <article class="card room" aria-label={name}>
    <h2>{name}</h2>
    for is_reachable in [false, true] {
      shelves = here.filter(place => place.details.is_reachable == is_reachable)
      <div class="zone" class.low={is_reachable}>
        <h3>
          <Icon name={if is_reachable { icons.hand } else { icons.arrow_up_to_line }}/>
          if is_reachable { "Within reach" } else { "Out of reach" }
        </h3>
        if shelves.is_empty() { <p class="muted">"No such place in this room."</p> }
        for place in shelves {
          <Shelf home={home} place={place} on.edit={on.edit(place.id)} on.move={on.move(value)}/>
        }
      </div>
    }
  </article>
}

view Shelf(home: Home, place: ListedPlace, on.edit, on.move: Text) {
  live details = place.details

  <div class="shelf">
    <div class="label">
      <div class="name"><h4>{@details.name}</h4><KindBadge kind={@details.kind}/></div>
      <span class="muted used">
        "{place.spaces_used} of {Int(@details.capacity).with_noun("space", "spaces")}"
      </span>
      if home.is_mine {
        <button
          class="ghost icon"
          aria-label="Edit {@details.name} ({@details.room})"
          on.click={on.edit()}
        >
          <Icon name={icons.pencil}/>
        </button>
      }
    </div>
    <div class="kept">
      for thing in place.things {
        <button
          class="plain {thing.bulk.name}"
          class.needed={thing.is_needed}
          aria-label="Move {thing.name}"
          aria-description={if thing.mark is not :unmarked { thing.mark.label }}
          on.click={on.move(thing.id)}
        >
          if thing.is_needed { <Icon name={icons.star}/> }
          <span class="name">{thing.name}<MarkBadge mark={thing.mark}/></span>
        </button>
      }
    </div>
    <div class="plank" aria-hidden="true">
      <div style.width="{place.spaces_used * 100 / @details.capacity}%"></div>
    </div>
  </div>
}
