// Stage 2, which steers the steps off the room that's reserved for what she always needs. Stage 1
// knows nothing of warnings, so this runs it on a home that has less room, and drops any step that
// would still do harm.
part of planner

fn steer_off_reserve(home: Household, usual: Plan) -> Plan {
  var ideal = Reserve(home, [], usual.no_room)
  if ideal.reserved_for().is_empty() { return usual }
  var best = Candidate(home, usual)
  if best.found.steps == usual.steps
      and best.rank >= ideal.rank(home)
      and holds_all_of(best.found.held, usual.held) {
    return usual
  }

  // This moves the room that's reserved to where it leaves the most for the rest.
  ideal.add_if_room(:now, wish => not wish.is_warning() and not is_essential(home.setup, wish.id))
  around = Candidate(home, plan_ignoring_warnings(ideal.set_aside(copy home, may_clear: true)))
  if around.score(home) > best.score(home) { best = around }

  // A step would rather go elsewhere than clear more than its own thing needs.
  if best.found.no_room.size <= usual.no_room.size and clears_too_much(home, best.found.steps) {
    elsewhere =
      Candidate(home, plan_ignoring_warnings(ideal.set_aside(copy home, may_clear: false)))
    if elsewhere.score(home) >= best.score(home) { best = elsewhere }
  }

  if not best.rank.is_empty() { return best.found }

  // Her steps are planned by themselves, and the rest wait for them.
  hers = missing_by_size(home).filter(id => is_essential(home.setup, id))
  Candidate(
    home,
    try_essentials_first(home, hers, hers.filter(id => not home.locations.has(id))),
  ).found
}

fn clears_too_much(home: Household, steps: [Step]) -> Bool {
  var free = free_spaces(home)
  for step in steps {
    free = free_after(home, free, step)
    last = step.clear.last() else continue
    if (free.get(last.from else "") else 0) >= home.spaces_of(last.thing_id) { return true }
  }

  false
}

// A plan without the ordinary things' steps that would take reserved room, and who is then reserved
// it.
data Candidate { found: Plan, rank: List<Bool> }

fn Candidate.new(home: Household, proposed: Plan) -> Candidate {
  for_essentials = proposed.steps.filter(step => is_for_essential(home, step))
  reserve = Reserve(home, for_essentials, proposed.no_room)
  var found = harmless_part(home, proposed, steps => reserve.allows_steps(home, steps))
  var reserved_for = reserve.reserved_for(), rank = reserve.rank(home)

  // If the warnings are done before any step, their room may go to one that has none now.
  if rank.has(false) {
    var tidy = copy home
    for move in places_to_put_away(home, found) {
      if move.to is some(place_id) { tidy.locations[move.thing_id] = place_id }
    }

    (next, count) = (Reserve(tidy, [], []), found.steps.size)
    found = harmless_part(home, found, steps => {
      next.allows_steps(tidy, steps.filter(step => not is_for_essential(home, step)))
    })

    if found.steps.size < count {
      brought = moved_by(found.steps)
      reserved_for += next.reserved_for()
        .filter(id => not reserved_for.has(id) and not brought.has(id))
    }
  }

  // It has no rank if one of her steps needed the room that a dropped one cleared.
  if not for_essentials.all(step => found.steps.has(step)) { rank.clear() }

  // A warning may have taken the room that a lost thing held.
  found.held.retain(move => reserved_for.has(move.thing_id))
  Candidate { found: Plan { ..found, reserved_for }, rank }
}

fn Candidate.score(self, home: Household) -> (List<Bool>, List<Bool>) {
  known = readiness.missing(home).filter(id => home.locations.has(id))
  (copy @rank, who_gets_room(home, known, @found))
}

fn is_for_essential(home: Household, step: Step) -> Bool {
  is_essential(home.setup, step.bring.thing_id)
}

fn harmless_part(home: Household, take proposed: Plan, are_harmless: fn([Step]) -> Bool) -> Plan {
  if are_harmless(proposed.steps) { return workable_part(home, proposed) }
  var left = List<Step>()
  for at, step in proposed.steps {
    left.push(step)
    if is_for_essential(home, step) { continue }
    to_come = proposed.steps[at + 1..].filter(later => is_for_essential(home, later))
    if not are_harmless(copy left + to_come) { _ = left.pop() }
  }

  workable_part(home, Plan { ..proposed, steps: left })
}

// The home without the room that's reserved to anything that `plan_ignoring_warnings` wouldn't find
// room for by itself. Stand-ins fill the free spaces, and spares that are in that room count as
// needed. Unless `may_clear`, so do the others in the same place.
fn Reserve.set_aside(self, take home: Household, may_clear: Bool) -> Household {
  var ledgers = copy @layout.ledgers
  for at, wish in @wishes {
    if wish.is_warning() or @timings[at] is :later { continue }
    place = @layout.spots[at] else continue
    ledgers[place].now.clearable += wish.size
    if @timings[at] is :now { ledgers[place].later.clearable += wish.size }
  }

  spares = spares_within_reach(home).sorted_by(id => not marks.is_in_wrong_place(home, id))
  for place, place_id in @place_ids {
    (was, left) = (@start.ledgers[place].now, ledgers[place].at_all_times())
    if left == was { continue }
    var excess = left.free + (was.clearable - was.free) - left.clearable
    unwanted = @layout.ledgers[place].at_all_times().clearable
    for id in spares {
      size = home.spaces_of(id)
      is_in_reserved_room = excess > 0 and size <= excess + unwanted
      if home.locations.get(id) != place_id or (may_clear and not is_in_reserved_room) { continue }
      if edit home.setup.things.get(id) is some(thing) { thing.is_essential = true }
      excess -= size
    }

    for space in max(left.free - max(excess, 0), 0)..was.free {
      id = "space {space} of {place_id}"
      home.setup.things[id] = Thing { name: "Stand-in", is_essential: @places[place].is_reachable }
      home.locations[id] = place_id
    }
  }

  home
}
