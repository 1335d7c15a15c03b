// The routines before the next visit, which only the parent can tick, and where their things are.
import ../../src/homes { Home }
import ../../src/routines { ListedRoutine, Need }
import ../../src/today { Today }
import ./routines_screen { Needs }

pub view ComingUp(home: Home, today: Today) {
  <div class="stack coming-up">
    <h2>
      if home.is_mine {
        "What will you do before the next visit?"
      } else {
        "What {home.parent} has coming"
      }
    </h2>
    for routine in today.routines if home.is_mine or routine.is_coming {
      <RoutineTile home={home} routine={routine}/>
    }
    if not home.is_mine and not today.routines.any(routine => routine.is_coming) {
      <p class="empty">"No routines are ticked."</p>
    }
    if not today.essentials.is_empty() {
      <div class="tile ticked">
        <div class="top">
          <strong>"Always needed"</strong><Tally needs={today.essentials} is_urgent={true}/>
        </div>
        <Needs needs={today.essentials} is_urgent={true}/>
      </div>
    }
  </div>
}

view RoutineTile(home: Home, routine: ListedRoutine) {
  live is_coming =
    Server.routines.set_coming.pending_for(routine.id)?.is_coming else routine.is_coming

  <div class="tile" class.ticked={@is_coming}>
    if home.is_mine {
      <label class="top">
        <input
          type="checkbox"
          aria-label={routine.details.name}
          checked={@is_coming}
          on.change={Server.routines.set_coming(routine.id, home.id, checked)}
        />
        <strong>{routine.details.name}</strong>
        <Tally needs={routine.needs} is_urgent={@is_coming}/>
      </label>
    } else {
      <div class="top">
        <strong>{routine.details.name}</strong><Tally needs={routine.needs} is_urgent={true}/>
      </div>
    }
    if @is_coming { <Needs needs={routine.needs} is_urgent={true}/> }
  </div>
}

view Tally(needs: [Need], is_urgent: Bool) {
  live reached = needs.count(need => need.is_within_reach)
  live is_whole = @reached == needs.size

  <span
    class="badge tally"
    class.success={is_urgent and @is_whole}
    class.warning={is_urgent and not @is_whole}
  >
    "{@reached} of {needs.size} in reach"
  </span>
}
