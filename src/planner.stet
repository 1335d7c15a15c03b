// Works out a departing helper's list: what to bring down, where to put it, and what to clear
// first. A list goes through these stages, from a home to the screen. `plan` runs the first three.
//
// 1. `plan_ignoring_warnings` (planner/retrying) plans the steps as if no warning took or freed
//    any room, which for most homes is the answer. It makes one plan with `plan_once`
//    (planner/bringing), largest things first, and only tries again if something has no room:
//    a. `try_giving_way` has unmarked things give up childproof room, for the dangerous ones.
//    b. `try_essentials_first` repeats all of that with the things that she always needs first.
//    c. Last, all of that is repeated without the lost things that turned out to fit nowhere, so
//       that they don't steer the steps.
// 2. `steer_off_reserve` (planner/steering) only runs if there are warnings. If the steps would
//    take room that something she always needs gets from a warning, or for one, it drops them, or
//    runs stage 1 again on a home without that room.
// 3. `workable_part` (planner/checking) checks each step from stage 2. Stage 1 is proved safe, but
//    stage 2 isn't, so this is what's proved in its place.
// 4. `places_to_put_away` (planner/putting_away) gives the warnings the room that the steps leave.
// 5. `waiting_steps` (planner/waiting) says which steps have to wait for an earlier one.
// 6. `checklist.of` calls `plan` and stages 4 and 5, and puts their answers into words.
//    `today.summary` sends that to the page, where leaving_list and warnings draw it. If it names
//    another place than the page has shown, kept_places asks stage 4 which to keep.
//
// Room for a thing that she always needs, and that no step brings it to, is one of two kinds:
// - It's *held* if the thing is lost (`Holds`, in planner/holding). Stage 1 does that.
// - It's *reserved* once the room that warnings take and free is counted too (`Reserve`, in
//   planner/reserving). That's either for now, or for later, when the warnings are done. A Reserve
//   weighs all her always-needed things together, lost or not, so it can overrule a hold.
// The screen says "Room is being kept" of both. In the planner, to *keep* is something else: it's
// to give a warning the same place that an open page has already shown.
//
// planner/promises defines the words that the claims use. planner/proofs and planner/following are
// only for the prover.
part planner/bringing
part planner/checking
part planner/clearing
part planner/following
part planner/giving_way
part planner/holding
part planner/promises
part planner/proofs
part planner/putting_away
part planner/reserving
part planner/retrying
part planner/spaces
part planner/steering
part planner/waiting

import extra/text_order
import ../share/entries { Bulk, Mark, PlaceKind, goes_in }
import ./household { Household, Place, PlaceId, Setup, Thing, ThingId }
import ./marks { is_misplaced, is_suitable, kind_of, mark_of, suits }
import ./moves { Move, Step, all_suit, are_current, gain, gain_by, moves_of }
import ./readiness { can_reach, needs }
import ./soundness { holds_together, load, size_of }

// Each thing that she needs and can't reach is in one of the first three lists.
pub data Plan {
  steps: List<Step> = [],
  lost: List<ThingId> = [],
  no_room: List<ThingId> = [],
  // Where room is held for the lost things that she always needs.
  held: List<Move> = [],
  // The things that room is reserved for. This is empty unless stage 2 changed the plan.
  reserved_for: List<ThingId> = [],
}

// The steps that Today shows.
pub fn plan(home: Household) -> Plan {
  claim is_complete_and_safe(home, result)

  // All else that `plan_ignoring_warnings` claims holds too, unless room is reserved.
  claim if result.reserved_for.is_empty() or marks.warnings(home).is_empty() {
    identical(result, plan_ignoring_warnings(home))
  }

  // Reserving room never costs a thing that she always needs its step.
  claim every id in result.no_room {
    if always_needs(home.setup, id) { plan_ignoring_warnings(home).no_room.has(id) }
  }

  usual = plan_ignoring_warnings(home)
  if marks.warnings(home).is_empty() { return usual }
  best = steer_off_reserve(home, usual)
  is_the_same =
    best.steps == usual.steps and (best.no_room.is_empty() or holds_all_of(best.held, usual.held))
  if best.reserved_for.is_empty() or is_the_same { return usual }
  found = workable_part(home, best)
  loses_a_step = found.no_room.any(id => is_essential(home.setup, id) and not usual.no_room.has(id))
  if loses_a_step { usual } else { found }
}

// Placing the largest things first wastes no room, since each size divides the next.
fn missing_by_size(home: Household) -> List<ThingId> {
  claim are_missing(home, result)
  claim every id: Text {
    result.count_of(id) == Int(needs(home.setup, id) and not can_reach(home, id))
  }

  readiness.missing(home).sorted_by(id => -Int(home.spaces_of(id)))
}

pub fn moved_by(steps: [Step]) -> Set<ThingId> {
  Set.of(steps.flat_map(step => step.moves()).map(move => move.thing_id))
}

pub fn is_essential(setup: Setup, id: Str) -> Bool { setup.things.get(id)?.is_essential else false }
