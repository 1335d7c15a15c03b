// What a helper should move before they leave.
import calls { Seen }
import icons { Icon }
import locale
import ../../share/entries { Mark }
import ../../src/checklist { Checklist, ListedStep }
import ../../src/homes { Home }
import ../../src/moves { NamedMove, Step }
import ../../src/routines { Need }
import ./put_back { PutBack }
import ./undoing
import ./where_dialog { WhereDialog }

pub view LeavingList(home: Home, list: Checklist) {
  var moving: Text? = none
  var reminder = ""

  task remember_clearings {
    restart on list

    if not home.is_mine { put_back.remember(home.id, list) }
  }

  <div class="stack leaving">
    <h2>
      if home.is_mine { "Your helper's list" } else { "Before you leave" }
    </h2>
    if not home.is_mine { <PutBack home_id={home.id} list={list}/> }
    if list.steps.is_empty()
        and (list.lost_essentials + list.other_lost + list.no_room).is_empty() {
      <p class="empty">"There's nothing to bring down."</p>
    }
    <ol>
      for need in list.lost_essentials {
        <LostCard need={need} on.correct={(@moving, @reminder) = (need.id, "")}/>
      }
      for listed in list.steps {
        <StepCard
          home={home}
          listed={listed}
          on.correct={(@moving, @reminder) = (listed.thing_id, reminder_for(listed))}
        />
      }
      for need in list.other_lost {
        <LostCard need={need} on.correct={(@moving, @reminder) = (need.id, "")}/>
      }
    </ol>
    if not list.no_room.is_empty() { <NoRoom home={home} list={list}/> }
    if @moving is some(id) {
      <WhereDialog home_id={home.id} thing_id={id} reminder={@reminder} on.close={@moving = none}/>
    }
  </div>
}

// A step that's abandoned halfway would leave a spare recorded as within reach when it isn't.
fn reminder_for(listed: ListedStep) -> Text {
  if listed.clear.is_empty() { return "" }
  "If you've already moved {locale.list(listed.clear.map(move => move.thing))}, record that under Things too."
}

// The list can change while a helper is carrying something. The decision then stops their first
// press, so that they don't confirm a place that they haven't read.
view StepCard(home: Home, listed: ListedStep, on.correct) {
  live decision = calls.deciding_on(listed.step)
  live name = listed.bring.thing

  <li class="card step">
    <hgroup>
      <h3>"Bring down {@name}"</h3>
      <p>
        if listed.routines.is_empty() {
          "Always needed"
        } else {
          "For {locale.list(listed.routines)}"
        }
      </p>
    </hgroup>
    <ul class="moves">
      for i, move in listed.clear key i { <MoveLine move={move} is_clearing={true}/> }
      <MoveLine move={listed.bring} is_clearing={false}/>
    </ul>
    if not listed.note.is_blank() { <p class="note">"{home.parent} says: “{listed.note}”"</p> }
    <div class="row">
      <button
        class="done"
        class.primary={not home.is_mine}
        aria-label="Done: {@name}"
        disabled={listed.is_waiting}
        on.click={await mark_done(home.id, @decision.seen, @name)}
      >
        <Icon name={icons.check}/>"Done"
      </button>
      <button class="ghost" aria-label="{@name} is somewhere else" on.click={on.correct()}>
        "It's somewhere else"
      </button>
    </div>
    if listed.is_waiting {
      <p class="muted">"Do the steps above first, so that each one has room."</p>
    }
  </li>
}

fn mark_done(home_id: Text, seen: Seen<Step>, name: Text) {
  await Server.checklist.mark_done(home_id, seen)
  undoing.offer(home_id, seen.value, name)
}

view MoveLine(move: NamedMove, is_clearing: Bool) {
  <li class.clearing={is_clearing}>
    <Icon name={if is_clearing { icons.arrow_up } else { icons.arrow_down }}/>
    <p>
      if is_clearing { "To make room, move " } else { "Take " }
      <b>{move.thing}</b>
      " from {move.from else "where it is"} to "
      <b>{move.to else "somewhere else"}</b>"."
    </p>
  </li>
}

view LostCard(need: Need, on.correct) {
  <li class="card step">
    <hgroup><h3>"Find {need.name}"</h3><p>"Nobody has recorded where this is."</p></hgroup>
    <div class="row">
      <button aria-label="Say where {need.name} is" on.click={on.correct()}>
        <Icon name={icons.map_pin}/>"Say where it is"
      </button>
    </div>
  </li>
}

view NoRoom(home: Home, list: Checklist) {
  live reserved_or_held = list.kept_for.filter(need => not list.held.has(need)) + list.held

  <div class="no-room">
    for mark in Mark.all {
      names = list.no_room.filter(need => need.mark == mark).map(need => need.name)
      if not names.is_empty() { <h3>{no_room_for(locale.list(names), mark)}</h3> }
    }
    <p>
      "The list found no way to make room without taking away something that's needed. "
      if not home.is_mine {
        "Tell {home.parent}, who can add a place or untick a routine."
      } else if list.no_room.all(need => need.mark is :unmarked) {
        "You could add a place, such as a chair or a basket, or untick a routine."
      } else {
        "You could add or mark a suitable place, or untick a routine."
      }
    </p>
    if not @reserved_or_held.is_empty() {
      <p>"Room is being kept for {locale.list(@reserved_or_held.map(need => need.name))}."</p>
    }
  </div>
}

fn no_room_for(names: Str, mark: Mark) -> Text {
  match mark {
    :unmarked => "No room within reach for {names}"
    :cold => "No cold place within reach has room for {names}."
    :dangerous => "No childproof place within reach has room for {names}."
  }
}
