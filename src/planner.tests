// What the tests in planner/ share.

// Such as "dryer to cupboard".
pub fn move_in_words(move: Move) -> Text { "{move.thing_id} to {move.to else "?"}" }

// Each step, such as "dryer to cupboard, towel to trolley".
pub fn in_words(found: Plan) -> List<Text> {
  found.steps.map(step => step.moves().map(move_in_words).join(", "))
}

fn held(found: Plan) -> List<Text> { found.held.map(move => move.thing_id) }

fn follow_the_list(edit home: Household) {
  for step in plan_ignoring_warnings(home).steps { moves.carry_out(edit home, step) }
}
