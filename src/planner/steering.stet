// Stage 2, which steers the steps off the room that's reserved for what she always needs. Stage 1
// knows nothing of warnings, so this runs it on a home that has less room, and drops any step that
// would still do harm.
part of planner

// Tries up to four plans, and picks the one that's best for the things that she always needs.
fn steer_off_reserve(home: Household, usual: Plan) -> Plan {
  // This is what she could have if no step had been chosen yet.
  var ideal = Reserve(home, [], usual.no_room)
  if ideal.reserved_for().is_empty() { return usual }

  // First comes the usual plan, less any step that does harm. Mostly there's none.
  var best = Candidate(home, usual)
  if best.plan.steps == usual.steps
      and best.outcome is :serves(served)
      and served >= ideal.who_is_served(home)
      and holds_all_of(best.plan.held, usual.held) {
    return usual
  }

  // Second, the steps are planned around the reserve. The ordinary things are added to that first,
  // so that it's arranged to leave them the most room.
  ideal.add_if_room(:now, wish => not wish.is_warning() and not is_essential(home.setup, wish.id))
  around = Candidate(home, plan_ignoring_warnings(ideal.set_aside(copy home, may_clear: true)))
  if around.score(home) > best.score(home) { best = around }

  // Third, a step would rather go elsewhere than clear more than its own thing needs.
  if best.plan.no_room.size <= usual.no_room.size and clears_too_much(home, best.plan.steps) {
    elsewhere =
      Candidate(home, plan_ignoring_warnings(ideal.set_aside(copy home, may_clear: false)))
    if elsewhere.score(home) >= best.score(home) { best = elsewhere }
  }

  if best.outcome is :serves(_) { return best.plan }

  // If all of those lose one of her steps, hers are planned by themselves, and the rest wait.
  hers = missing_by_size(home).filter(id => is_essential(home.setup, id))
  sought = hers.filter(id => not home.locations.has(id))
  Candidate(home, try_essentials_first(home, hers, sought)).plan
}

// Whether some step leaves room for the last spare that it clears.
fn clears_too_much(home: Household, steps: [Step]) -> Bool {
  var free = free_spaces(home)
  for step in steps {
    free = free_after(home, free, step)
    last = step.clear.last() else continue
    if (free.get(last.from else "") else 0) >= home.spaces_of(last.thing_id) { return true }
  }

  false
}

// A plan that takes no reserved room, and how it does for the things that she always needs.
data Candidate { plan: Plan, outcome: Outcome }

type Outcome =
  // A step for one of those things needed the room that a dropped step would have cleared.
  | loses_her_step
  // This holds `Reserve.who_is_served`.
  | serves(List<Bool>)

fn Candidate.new(home: Household, proposed: Plan) -> Candidate {
  hers = proposed.steps.filter(step => is_for_essential(home, step))
  reserve = Reserve(home, hers, proposed.no_room)
  served = reserve.who_is_served(home)
  var found = harmless_part(home, proposed, steps => reserve.allows_steps(home, steps))
  found.reserved_for = reserve.reserved_for()
  if served.has(false) { found = harmless_after_warnings(home, found) }

  // A warning may have taken the room that a lost thing held.
  found.held.retain(move => found.reserved_for.has(move.thing_id))
  has_all_hers = hers.all(step => found.steps.has(step))
  Candidate { plan: found, outcome: if has_all_hers { :serves(served) } else { :loses_her_step } }
}

// The better candidate's score is greater. It goes by whether her steps are all there, then by
// which always-needed things are served, and last by which other things have a step.
fn Candidate.score(self, home: Household) -> (Bool, List<Bool>, List<Bool>) {
  known = readiness.missing(home).filter(id => home.locations.has(id))
  have_steps = who_gets_room(home, known, @plan)
  match @outcome {
    :serves(served) => (true, served, have_steps)
    :loses_her_step => (false, [], have_steps)
  }
}

// If the warnings are done before any step, their room may go to an always-needed thing that has
// none now. This drops the ordinary steps that would take that room, and reserves it.
fn harmless_after_warnings(home: Household, take proposed: Plan) -> Plan {
  var tidy = copy home
  for move in places_to_put_away(home, proposed) {
    if move.to is some(place_id) { tidy.locations[move.thing_id] = place_id }
  }

  (reserve, step_count) = (Reserve(tidy, [], []), proposed.steps.size)
  var found = harmless_part(home, proposed, steps => {
    reserve.allows_steps(tidy, steps.filter(step => not is_for_essential(home, step)))
  })

  if found.steps.size < step_count {
    brought = moved_by(found.steps)
    found.reserved_for += reserve.reserved_for()
      .filter(id => not found.reserved_for.has(id) and not brought.has(id))
  }

  found
}

// Drops each ordinary step that does harm beside hers and the earlier ones, and then any step that
// can't be done without those.
fn harmless_part(home: Household, take proposed: Plan, are_harmless: fn([Step]) -> Bool) -> Plan {
  if are_harmless(proposed.steps) { return workable_part(home, proposed) }
  var left = List<Step>()
  for at, step in proposed.steps {
    left.push(step)
    if is_for_essential(home, step) { continue }
    to_come = proposed.steps[at + 1..].filter(later => is_for_essential(home, later))
    if not are_harmless(copy left + to_come) { _ = left.pop() }
  }

  workable_part(home, Plan { ..proposed, steps: left })
}

fn is_for_essential(home: Household, step: Step) -> Bool {
  is_essential(home.setup, step.bring.thing_id)
}

// ## A home with less room

// A copy of the home in which stage 1 can't use the reserved room. Stage 1 counts a place's free
// spaces and its spares as room, so this fills the first with stand-ins, and has the second count
// as needed. Unless `may_clear`, no spare at all may be cleared from a place that has less room.
fn Reserve.set_aside(self, take home: Household, may_clear: Bool) -> Household {
  // Misplaced spares come first, since their own warnings can take them away.
  spares = spares_within_reach(home).sorted_by(id => not marks.is_in_wrong_place(home, id))
  for place, for_steps in @left_for_steps() {
    (place_id, was) = (@place_ids[place], @start.ledgers[place].now)
    if for_steps == was { continue }

    // Stand-ins will bring the free spaces down to `for_steps.free`. Stage 1 would still count
    // every spare's room on top of that, which is this much more than the steps may have.
    var overcount = for_steps.free + was.under_spares() - for_steps.if_cleared

    // A spare that stays takes all its spaces with it. That may be more than the overcount, as long
    // as the difference comes out of room that no wish has.
    unwished = @layout.ledgers[place].at_all_times().if_cleared
    for id in spares {
      if home.locations.get(id) != place_id { continue }
      size = home.spaces_of(id)
      is_in_reserved_room = overcount > 0 and size <= overcount + unwished
      if is_in_reserved_room or not may_clear {
        count_as_needed(edit home, id)
        overcount -= size
      }
    }

    // Any overcount that's left comes out of the free spaces.
    still_free = max(for_steps.free - max(overcount, 0), 0)
    add_stand_ins(edit home, place_id, was.free - still_free)
  }

  home
}

// The room in each place that stage 1 may use. It finds room by itself for steps and holds, so that
// isn't taken out, unless it's only there once the warnings are done.
fn Reserve.left_for_steps(self) -> List<Vacancy> {
  var ledgers = copy @layout.ledgers
  for at, wish in @wishes {
    if wish.is_warning() or @timings[at] is :later { continue }
    :at(place) = @layout.placings[at] else continue
    ledgers[place].now.if_cleared += wish.size
    if @timings[at] is :now { ledgers[place].later.if_cleared += wish.size }
  }

  ledgers.map(ledger => ledger.at_all_times())
}

fn count_as_needed(edit home: Household, id: ThingId) {
  if edit home.setup.things.get(id) is some(thing) { thing.is_essential = true }
}

// Fills spaces with small things that stage 1 won't move. Within reach they're needed, or it would
// clear them, and in storage they aren't, or it would bring them.
fn add_stand_ins(edit home: Household, place_id: PlaceId, spaces: Int) {
  is_reachable = home.setup.places.get(place_id)?.is_reachable == true
  for space in 0..spaces {
    id = "space {space} of {place_id}"
    home.setup.things[id] = Thing { name: "Stand-in", is_essential: is_reachable }
    home.locations[id] = place_id
  }
}
