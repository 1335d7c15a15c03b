// Works out a departing helper's list: what to bring down, where to put it, and what to clear
// first.
part planner/bringing
part planner/checking
part planner/clearing
part planner/following
part planner/giving_way
part planner/holding
part planner/promises
part planner/proofs
part planner/putting_away
part planner/reserving
part planner/retrying
part planner/spaces
part planner/sparing
part planner/waiting

import extra/text_order
import ../share/entries { Bulk, Mark, PlaceKind, goes_in }
import ./household { Household, Place, PlaceId, Setup, Thing, ThingId }
import ./marks { is_misplaced, is_suitable, kind_of, mark_of, suits }
import ./moves { Move, Step, all_suit, are_current, gain, gain_by, moves_of }
import ./readiness { can_reach, needs }
import ./soundness { holds_together, load, size_of }

// Each thing that she needs and can't reach is in one of the first three lists.
pub data Plan {
  steps: List<Step> = [],
  lost: List<ThingId> = [],
  no_room: List<ThingId> = [],
  // Where room is kept for the lost things that she always needs.
  held: List<Move> = [],
  // The things that she always needs and that are owed room, if a warning made the steps change.
  kept_for: List<ThingId> = [],
}

// The plan that the list shows.
pub fn plan_with_warnings(home: Household) -> Plan {
  claim is_complete_and_safe(home, result)

  // All else that `plan` claims holds too, unless the list says that it's keeping room.
  claim if result.kept_for.is_empty() or marks.warnings(home).is_empty() {
    identical(result, plan(home))
  }

  // Keeping room never costs a thing that she always needs its step.
  claim every id in result.no_room {
    if always_needs(home.setup, id) { plan(home).no_room.has(id) }
  }

  usual = plan(home)
  if marks.warnings(home).is_empty() { return usual }
  best = most_sparing(home, usual)
  is_the_same =
    best.steps == usual.steps and (best.no_room.is_empty() or keeps_all(best.held, usual.held))
  if best.kept_for.is_empty() or is_the_same { return usual }
  found = Plan { ..workable_part(home, best), kept_for: best.kept_for }
  loses_a_step = found.no_room.any(id => is_essential(home.setup, id) and not usual.no_room.has(id))
  if loses_a_step { usual } else { found }
}

// Placing the largest things first wastes no room, since each size divides the next.
fn missing_by_size(home: Household) -> List<ThingId> {
  claim are_missing(home, result)
  claim every id: Text {
    result.count_of(id) == Int(needs(home.setup, id) and not can_reach(home, id))
  }

  readiness.missing(home).sorted_by(id => -Int(home.spaces_of(id)))
}

pub fn moved_by(steps: [Step]) -> Set<ThingId> {
  Set.of(steps.flat_map(step => step.moves()).map(move => move.thing_id))
}

pub fn is_essential(setup: Setup, id: Str) -> Bool { setup.things.get(id)?.is_essential else false }
