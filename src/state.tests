// These tests break each rule in `State.rules` on purpose. The mutations never do, so nothing else
// would notice if a rule were weakened or removed.

import ./household { bathroom }

// Maya has a home, where Sam and Lou help. She has invited Jo, and Mal is a stranger.
fn sample_state() -> State {
  var sample = State {}
  for id in ["maya", "sam", "lou", "jo", "mal"] { sample.people.insert(id, person(id)) }
  sample.setups.insert("maya", Private("maya", bathroom().setup))
  for id in ["sam", "lou"] { sample.helpers.insert(("maya", id), Moment.epoch()) }
  sample.invitations.insert(("maya", "jo@example.com"), Moment.epoch())
  sample.history.insert(("maya", "1", "sam"), entry("Bath"))
  sample
}

fn entry(routine: Text) -> Private<Entry> {
  Private("maya", Entry { at: Moment.epoch(), event: :ticked(routine, true) })
}

fn person(name: Name) -> Person { Person { name, address: "{name}@example.com" } }

fn is_allowed(user_id: Str, make_edit: fn(edit State)) -> Bool {
  before = sample_state()
  var after = copy before, tx = saved_state.fake_tx(user_id, Moment.epoch())
  make_edit(edit after)
  saved_state.run_rules(before, after, edit tx)
  tx.broken_rule is none
}

test "a name and an address are only set by their owner, on joining" {
  expect is_allowed("di", db => db.people.put("di", person("di")))
  expect not is_allowed("maya", db => db.people.put("di", person("di")))
  expect not is_allowed("mal", db => db.people.put("mal", person("jo")))
}

test "only the parent invites people" {
  key = ("maya", "mal@example.com")
  expect is_allowed("maya", db => db.invitations.put(key, Moment.epoch()))
  expect not is_allowed(each("sam", "mal"), db => db.invitations.put(key, Moment.epoch()))
  expect is_allowed(each("maya", "jo"), db => db.invitations.remove(("maya", "jo@example.com")))
  expect not is_allowed("sam", db => db.invitations.remove(("maya", "jo@example.com")))
}

fn use_jos_invitation(edit db: State, helper_id: Str) {
  db.invitations.remove(("maya", "jo@example.com"))
  db.helpers.put(("maya", helper_id), Moment.epoch())
}

test "a helper joins by using up an invitation, and isn't removed by another" {
  expect is_allowed("jo", db => use_jos_invitation(edit db, "jo"))
  expect not is_allowed("maya", db => use_jos_invitation(edit db, "jo"))
  expect not is_allowed("jo", db => use_jos_invitation(edit db, "mal"))
  expect not is_allowed("jo", db => db.helpers.put(("maya", "jo"), Moment.epoch()))
  expect not is_allowed("mal", db => db.helpers.put(("maya", "mal"), Moment.epoch()))
  expect is_allowed(each("maya", "sam"), db => db.helpers.remove(("maya", "sam")))
  expect not is_allowed("lou", db => db.helpers.remove(("maya", "sam")))
}

test "only the parent decides what's reachable or coming" {
  var changed = bathroom()
  household.add_place(edit changed, "cupboard", 8, is_reachable: true)
  expect is_allowed("maya", db => db.setups.put("maya", Private("maya", changed.setup)))
  expect not is_allowed("sam", db => db.setups.put("maya", Private("maya", changed.setup)))
  expect is_allowed("maya", db => close_home(edit db))
  expect not is_allowed(each("sam", ""), db => close_home(edit db))
}

fn close_home(edit db: State) {
  db.setups.remove("maya")
  db.history.remove(("maya", "1", "sam"))
  db.invitations.remove(("maya", "jo@example.com"))
  for id in ["sam", "lou"] { db.helpers.remove(("maya", id)) }
}

test "a closed home keeps no helpers or invitations" {
  expect not is_allowed("maya", db => db.setups.remove("maya"))
  expect not is_allowed("mal", db => db.invitations.put(("mal", "jo@example.com"), Moment.epoch()))
}

fn record(edit db: State, locations: [(Text, Text)]) {
  db.locations.put("maya", Private("maya", Map.of(locations, it => copy it)))
}

test "only those who belong to a home record where things are" {
  expect is_allowed(each("maya", "sam"), db => record(edit db, [("soap", "trolley")]))
  expect not is_allowed(each("jo", "mal", ""), db => record(edit db, [("soap", "trolley")]))
}

test "no place is overfull, and all that's mentioned exists" {
  expect not is_allowed("sam", db => record(edit db, [("tub", "trolley")]))
  expect not is_allowed("sam", db => record(edit db, [("tub", "attic")]))

  var forgetful = bathroom().setup
  _ = forgetful.things.swap_remove("soap")
  expect not is_allowed("maya", db => db.setups.put("maya", Private("maya", forgetful)))
}

test "the history is written in one's own name, and never altered" {
  expect is_allowed("sam", db => db.history.put(("maya", "2", "sam"), entry("Hair")))
  expect not is_allowed("sam", db => db.history.put(("maya", "2", "lou"), entry("Hair")))
  expect not is_allowed("mal", db => db.history.put(("maya", "2", "mal"), entry("Hair")))
  expect not is_allowed("sam", db => db.history.put(("maya", "1", "sam"), entry("Hair")))
}

test "the history only loses entries when it's full or the home is closed" {
  expect not is_allowed(each("sam", "maya"), db => db.history.remove(("maya", "1", "sam")))
}

test "only those who belong to a home set its next visit" {
  visit = Private("maya", Moment.epoch())
  expect is_allowed(each("maya", "sam"), db => db.next_visits.put("maya", visit))
  expect not is_allowed(each("jo", "mal"), db => db.next_visits.put("maya", visit))
}
