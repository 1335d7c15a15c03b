// These tests break each rule in `State.rules` on purpose. The mutations never do, so nothing else
// would notice if a rule were weakened or removed.

// Maya has a home.
fn sample_state() -> State {
  var sample = State {}
  sample.setups.insert("maya", Private("maya", Setup {}))
  sample
}

fn is_allowed(user_id: Str, make_edit: fn(edit State)) -> Bool {
  before = sample_state()
  var after = copy before, tx = saved_state.fake_tx(user_id, Moment.epoch())
  make_edit(edit after)
  saved_state.run_rules(before, after, edit tx)
  tx.broken_rule is none
}

test "nobody can set someone else's name" {
  expect is_allowed("sam", db => db.names.put("sam", "Sam"))
  expect not is_allowed("maya", db => db.names.put("sam", "Sam"))
}

test "only the parent decides what's reachable or coming" {
  expect is_allowed("maya", db => db.setups.remove("maya"))
  expect not is_allowed(each("sam", ""), db => db.setups.remove("maya"))
}
