// Stage 5, which finds the steps that have to wait for an earlier one.
part of planner

// The things whose steps can't be done first, since they need room that an earlier step makes or
// would take room that it needs.
pub fn waiting_steps(home: Household, steps: [Step]) -> Set<ThingId> {
  var free = free_spaces(home), ids = Set<ThingId>()
  var least_free = copy free
  for step in steps {
    var if_first = copy least_free
    account_for_all(edit if_first, home, step.moves())
    if if_first.any((_, spaces) => spaces < 0) { ids.add(step.bring.thing_id) }
    account_for_all(edit free, home, step.moves())
    lower_to(edit least_free, free)
  }

  ids
}
