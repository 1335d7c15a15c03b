// Her routines, and what each of them needs.
import icons { Icon }
import ../../src/homes
import ../../src/routines { ListedRoutine, Need }
import ../../src/things
import ./home_layout { HomeLayout }
import ./routine_forms { NewRoutineDialog, RoutineEditor }

view RoutinesScreen(home_id: Text) at "/homes/{home_id}/routines" in HomeLayout {
  live home = await Server.homes.one(home_id)
  live all = await Server.routines.list(home_id)

  // The forms can't tell a name from a list of names without these.
  live all_things = await Server.things.list(home_id)
  live thing_names = @all_things.map(thing => Text(thing.details.name))
  var is_adding = false
  var editing: Text? = none

  <title>"Routines"</title>
  <header>
    <hgroup>
      <h1>"Routines"</h1><p>"What each one needs, and where those things are now."</p>
    </hgroup>
    if @home.is_mine {
      <button class="primary" on.click={@is_adding = true}>
        <Icon name={icons.plus}/>"Add a routine"
      </button>
    }
  </header>
  if @all.is_empty() {
    <p class="empty">
      if @home.is_mine {
        "Add the things that you do on your own, such as the baby's bath or breakfast."
      } else {
        "{@home.parent} hasn't listed any routines yet."
      }
    </p>
  }
  <div class="cards">
    for routine in @all {
      <RoutineCard routine={routine} may_edit={@home.is_mine} on.edit={@editing = routine.id}/>
    }
  </div>
  if @is_adding {
    <NewRoutineDialog
      home_id={home_id}
      taken={@all.map(routine => Text(routine.details.name))}
      things={@thing_names}
      on.close={@is_adding = false}
    />
  }
  if @all.first_where(routine => routine.id == @editing) is some(routine) {
    <RoutineEditor
      home_id={home_id}
      routine={routine}
      things={@thing_names}
      on.close={@editing = none}
    />
  }
}

view RoutineCard(routine: ListedRoutine, may_edit: Bool, on.edit) {
  <article class="card stack routine" aria-label={routine.details.name}>
    <div class="row">
      <h2>{routine.details.name}</h2>
      if routine.is_coming { <span class="badge primary">"Coming up"</span> }
      if may_edit {
        <button
          class="ghost icon end"
          aria-label="Edit {routine.details.name}"
          on.click={on.edit()}
        >
          <Icon name={icons.pencil}/>
        </button>
      }
    </div>
    <Needs needs={routine.needs} is_urgent={routine.is_coming}/>
    if routine.spot is some(spot) { <p class="muted">"Set out at: {spot}"</p> }
  </article>
}

// `is_urgent` is for things that she needs before the next visit.
pub view Needs(needs: [Need], is_urgent: Bool) {
  <ul class="needs" class.urgent={is_urgent}>
    for need in needs {
      <li class.reached={need.is_within_reach}>
        <span
          role="img"
          aria-label={if need.is_within_reach { "Within reach" } else { "Out of reach" }}
        >
          <Icon
            name={if need.is_within_reach { icons.circle_check } else { icons.circle_arrow_up }}
          />
        </span>
        <div><strong>{need.name}</strong><small>{need.whereabouts}</small></div>
      </li>
    }
  </ul>
}
