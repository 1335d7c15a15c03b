// The room that's reserved for what she always needs, on generated homes. src/putting_away.tests
// has the examples and scenes.
import ../checklist
import ./generated_homes { muddled_home }
import ./slow_models { Want, accepts, could_meet, fit_together, prospects, wants }

// The steps and the warnings' moves, as Today shows them.
data Offer { steps: List<Step>, away: List<Move> }

fn offer_in(home: Household) -> Offer {
  list = checklist.of(home)
  Offer { steps: list.steps.map(it => it.step), away: list.put_away.map(it => it.move) }
}

fn Offer.done_in(self, take home: Household) -> Household {
  for move in @away { moves.put_away(edit home, move) }
  for step in @steps { moves.carry_out(edit home, step) }
  home
}

test "what she always needs gets its steps, its warnings' places and its held room, in that order" {
  home = muddled_home(each(0..5000))
  (wanted, tidy) = (wants(home), offer_in(home).done_in(home))
  (expected, unmet) = (prospects(home, wanted), wants(tidy))
  known = wanted.filter(want => home.locations.has(want.id))
  expect known.map(want => not unmet.has(want)) >= expected[..known.size]
  expect prospects(tidy, wanted) >= expected
}

test "if there's a way to fit the steps beside what she always needs, nothing has no room" {
  home = muddled_home(each(0..5000))
  ordinary = readiness.missing(home)
    .filter(id => home.locations.has(id) and not is_essential(home.setup, id))
  if could_meet(home, wants(home) + ordinary.map(id => Want { id })) {
    expect checklist.of(home).no_room.is_empty()
  }
}

test "no Done for an ordinary thing costs her what doing the warnings would make room for" {
  home = muddled_home(each(0..5000))
  (wanted, offer) = (wants(home), offer_in(home))
  tidy = prospects(Offer { ..offer, steps: [] }.done_in(home), wanted)
  var rushed = Offer { ..offer, steps: [] }.done_in(home)
  for step in offer.steps {
    if is_essential(home.setup, step.bring.thing_id) or not accepts(rushed, [step]) { continue }
    moves.carry_out(edit rushed, step)
    expect prospects(rushed, wanted) >= tidy
  }

  // Her steps come before any warning, so room that they take isn't a warning's doing.
  hers = offer.steps.filter(step => is_essential(home.setup, step.bring.thing_id))
  steps = if accepts(home, hers) { hers } else { offer.steps }
  for move in offer.away {
    if is_essential(home.setup, move.thing_id) { continue }
    without = Offer { steps, away: offer.away.filter(other => other != move) }
    expect prospects(Offer { ..offer, steps }.done_in(home), wanted)
      >= prospects(without.done_in(home), wanted)
  }
}

test "after any Done, the places that were shown are kept unless a step or her own things need them" {
  home = muddled_home(each(0..3000))
  Offer { steps, away } = offer_in(home)
  dones = away.map(move => Offer { steps: [], away: [move] })
    + steps.filter(step => accepts(home, [step])).map(step => Offer { steps: [step], away: [] })
  for done in dones {
    next = done.done_in(home)
    found = plan(next)
    shown =
      away.filter(move => not (done.away.has(move) or moved_by(found.steps).has(move.thing_id)))
    kept = places_to_put_away(next, found, shown)
    if prospects(next, wants(next)).all(it => it)
        and found.held.is_empty()
        and wants(next).all(want => not want.is_warning or shown.any(it => it.thing_id == want.id))
        and fit_together(next, found.steps, shown) {
      expect shown.all(move => kept.has(move))
    }

    // What's kept is safe, and asking again changes nothing that's shown.
    (wanted, afresh) = (wants(next), offer_in(next))
    expect prospects(Offer { ..afresh, away: kept }.done_in(next), wanted)
      >= prospects(afresh.done_in(next), wanted)
    again = places_to_put_away(next, found, kept)
    expect kept.all(move => again.has(move))
  }
}
