// The departing helper's list, in words, and the ticking off of its steps.
import calls { Seen }
import server/backend { Tx, User }
import ./access
import ./household { Household, PlaceId, ThingId }
import ./marks { suits }
import ./moves { Move, NamedMove, Step }
import ./planner { Plan, always_needs, is_essential }
import ./readiness { can_reach, needs }
import ./routines { Need }
import ./state { State }

pub data ListedStep {
  key thing_id: ThingId,
  step: Step,
  bring: NamedMove,
  clear: List<NamedMove>,
  routines: List<Text>,
  note: Text,
  // True if it needs room that an earlier step makes, or would take room that one needs.
  is_waiting: Bool,
}

// Where a warning says to put its thing. It's kept out of the Warning, which a sign-off compares
// and saves.
pub data PutAway { key thing_id: ThingId, move: Move, place: Text }

// A thing whose place is known, and that no step moves.
pub data Staying {
  key thing_id: ThingId,
  name: Text,
  place_id: PlaceId,
  place: Text,
  is_suited: Bool,
}

pub data Checklist {
  steps: List<ListedStep>,
  lost_essentials: List<Need>,
  other_lost: List<Need>,
  no_room: List<Need>,
  // The lost things that room is held for.
  held: List<Need>,
  // The things that room is reserved for. Open pages read this by its name, so that can't change.
  kept_for: List<Need>,
  staying: List<Staying>,
  put_away: List<PutAway>,
}

pub spec fn Checklist.shows(self, home: Household, plan: Plan) -> Bool {
  @steps.map(it => it.step) == plan.steps
    and @lost_essentials.map(it => it.id) == plan.lost.filter(id => always_needs(home.setup, id))
    and @other_lost.map(it => it.id) == plan.lost.filter(id => not always_needs(home.setup, id))
    and @no_room.map(it => it.id) == plan.no_room
    and @held.map(it => it.id) == plan.held.map(move => move.thing_id)
    and @kept_for.map(it => it.id) == plan.reserved_for
    and @put_away.map(it => it.move) == planner.places_to_put_away(home, plan)
}

pub fn of(home: Household) -> Checklist {
  claim result.shows(home, planner.plan(home))

  plan = planner.plan(home)
  waiting = planner.waiting_steps(home, plan.steps)
  essentials = plan.lost.filter(id => is_essential(home.setup, id))
  others = plan.lost.filter(id => not is_essential(home.setup, id))
  Checklist {
    steps: plan.steps.map(step => listed(home, step, waiting)),
    lost_essentials: essentials.map(id => routines.need(home, id)),
    other_lost: others.map(id => routines.need(home, id)),
    no_room: plan.no_room.map(id => routines.need(home, id)),
    held: plan.held.map(move => routines.need(home, move.thing_id)),
    kept_for: plan.reserved_for.map(id => routines.need(home, id)),
    staying: staying(home, plan),
    put_away: places_named(home, plan, []),
  }
}

fn places_named(home: Household, plan: Plan, shown: [Move]) -> List<PutAway> {
  planner.places_to_put_away(home, plan, shown)
    .map(move => PutAway { thing_id: move.thing_id, move, place: home.place_name(move.to else "") })
}

// The list's `put_away` for a page that has already shown these moves, which a helper may have
// carried out. A page with none to ask about gets none, which saves planning its list twice.
export query put_away_keeping(
  user: User,
  db: State,
  home_id: Text,
  shown: List<Move>,
) -> List<PutAway> {
  spec saved = db.saved_home(home_id)
  claim if succeeds and not shown.is_empty() {
    result.map(it => it.move) == planner.places_to_put_away(saved, planner.plan(saved), shown)
  }

  home = access.viewer(db, user, home_id).household(db)
  if shown.is_empty() { return [] }
  places_named(home, planner.plan(home), shown)
}

fn staying(home: Household, plan: Plan) -> List<Staying> {
  moved = planner.moved_by(plan.steps)
  var found = List<Staying>()
  for thing_id, place_id in home.locations {
    if moved.has(thing_id) { continue }
    (name, place) = (home.thing_name(thing_id), home.place_name(place_id))
    is_suited = marks.is_suitable(home.setup, thing_id, place_id)
    found.push(Staying { thing_id, name, place_id, place, is_suited })
  }

  found
}

fn listed(home: Household, step: Step, waiting: Set<ThingId>) -> ListedStep {
  id = step.bring.thing_id
  ListedStep {
    thing_id: id,
    step,
    bring: step.bring.named(home),
    clear: step.clear.map(move => move.named(home)),
    routines: home.setup.coming_routines_with(id).map(routine => Text(routine.name)),
    note: home.setup.things.get(id)?.note else "",
    is_waiting: waiting.has(id),
  }
}

// The helper has already carried these things. So the step is recorded as they saw it, as long as
// it's still safe, even if the list would now say something else.
export mutation mark_done(edit db: State, edit tx: Tx, home_id: Text, seen: Seen<Step>) {
  spec was = (old db).saved_home(home_id)
  claim every id: Text {
    if needs(was.setup, id) and can_reach(was, id) {
      db.saved_home(home_id).locations.get(id) == was.locations.get(id)
        and can_reach(db.saved_home(home_id), id)
    }
  }

  claim if succeeds {
    moves.are_recorded(was, db.saved_home(home_id), moves.moves_of(seen.value))
  }

  // However old the step is, it leaves nothing in a place that doesn't suit it.
  claim every id, place_id in db.saved_home(home_id).locations {
    was.locations.get(id) == place_id or suits(db.saved_home(home_id).setup, id, place_id)
  }

  claim if (old db).admits(old tx.user_id, home_id) and moves.is_fair(was, seen.value) { succeeds }

  writer = access.writer(db, tx, home_id)
  var home = writer.household(db)
  moves.carry_out(edit home, seen.value)
  writer.save_moves(edit db, edit tx, home, seen.value.moves())
}

// The Done on a warning, which is also recorded as they saw it as long as it's still safe.
export mutation put_away(edit db: State, edit tx: Tx, home_id: Text, seen: Seen<Move>) {
  spec was = (old db).saved_home(home_id)
  claim if succeeds {
    moves.are_recorded(was, db.saved_home(home_id), [seen.value])
  }

  // However old the warning is, she can still reach each needed thing that she could, and nothing
  // is left in a place that doesn't suit it.
  claim every id: Text {
    if needs(was.setup, id) and can_reach(was, id) { can_reach(db.saved_home(home_id), id) }
  }

  claim every id, place_id in db.saved_home(home_id).locations {
    was.locations.get(id) == place_id or suits(db.saved_home(home_id).setup, id, place_id)
  }

  claim if (old db).admits(old tx.user_id, home_id) and moves.is_fair_to_put_away(was, seen.value) {
    succeeds
  }

  writer = access.writer(db, tx, home_id)
  var home = writer.household(db)
  moves.put_away(edit home, seen.value)
  writer.save_moves(edit db, edit tx, home, [seen.value])
}

// For a Done that was pressed by mistake.
export mutation undo(edit db: State, edit tx: Tx, home_id: Text, step: Step) {
  writer = access.writer(db, tx, home_id)
  var home = writer.household(db)
  back = step.moves().reversed().map(move => Move { ..move, from: move.to, to: move.from })
  moves.record(edit home, back)
  writer.save_moves(edit db, edit tx, home, back)
}
