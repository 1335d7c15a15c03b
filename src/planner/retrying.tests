// Stage 1 on generated homes.
import codec
import sha256
import ../../share/entries { Name }
import ../household { add_place, add_routine, add_thing, make_essential, set_kind, set_mark }
import ./generated_homes {
  Cramped, Item, Marking, Shelf, Spaces, Use, WithLoft, add_lofts, home_of, seeded_home,
}
import ./slow_models {
  accepts, could_bring, could_bring_everything, has_any_step, may_go, essentials_that_fit,
}

test "a helper can follow the steps in order, and only the things with no step are left" (
  shelves: [Shelf; 5],
  items: [Item; 12],
  marking: Marking,
) {
  var home = marking.maybe_on(home_of(shelves, items))
  found = plan_ignoring_warnings(home)
  for step in found.steps {
    moves.carry_out(edit home, step)
    expect home.overfull_place() is none
  }

  expect readiness.missing(home).sorted() == (found.lost + found.no_room).sorted()
}

fn fits_largest_first(home: Household) -> Bool {
  largest_first = readiness.missing(home).sorted_by(id => -Int(home.spaces_of(id)))
  sought = held(plan_ignoring_warnings(home))
  found = try_giving_way(home, largest_first, largest_first.filter(id => sought.has(id)))
  found.no_room.is_empty() and found.held.size == sought.size
}

// If storage is so tight that it only fits with the essentials first, a step may free enough for
// the usual order. The list is then worked out again, and everything still has to fit. The one
// exception is where a step frees enough for a lost thing that had no room, which then comes first.
test "if everything fits, doing a step leaves the rest of the list as it was" (
  shelves: [Shelf; 5],
  items: [Item; 8],
) {
  var home = home_of(shelves, items)
  found = plan_ignoring_warnings(home)
  if not found.no_room.is_empty() { return }
  was_tight = not fits_largest_first(home)
  for done, step in found.steps {
    moves.carry_out(edit home, step)
    if not holds_all_of(found.held, plan_ignoring_warnings(home).held) { return }
    expect plan_ignoring_warnings(home).no_room.is_empty()
    if was_tight and fits_largest_first(home) { return }
    expect plan_ignoring_warnings(home).steps == found.steps[done + 1..]
  }
}

test "given enough storage, it finds room for everything whenever there's a way" (
  shelves: [Shelf; 4],
  items: [Item; 9],
  marking: Marking,
) {
  var home = marking.maybe_on(home_of(shelves, items))
  add_lofts(edit home)
  expect plan_ignoring_warnings(home).no_room.is_empty() == could_bring_everything(home)
}

data Wanted { bulk: Bulk, is_essential: Bool }

// All that's wanted starts in the loft, so that there's seldom room for it all.
test "given enough storage, the essential things all get room whenever they could" (
  capacities: [Spaces; 3],
  wanted: [Wanted; 7],
  marking: Marking,
) {
  var home = Household {}, essentials = List<ThingId>()
  for i, capacity in capacities {
    add_place(edit home, "shelf {i}", capacity, is_reachable: true)
  }

  add_place(edit home, "loft", 200, is_reachable: false)
  for i, thing in wanted {
    add_thing(edit home, "item {i}", thing.bulk, "loft")
    add_routine(edit home, "routine {i}", ["item {i}"])
    if thing.is_essential { essentials.push("item {i}") }
  }

  for id in essentials { make_essential(edit home, id) }
  home = marking.maybe_on(home)
  expect plan_ignoring_warnings(home).no_room.all(id => not essentials.has(id))
    == could_bring(home, essentials)
}

test "given enough storage, nothing else takes the room of a thing that she always needs" (
  drawn: WithLoft,
  marking: Marking,
) {
  var home = marking.maybe_on(drawn.home())
  add_lofts(edit home)
  expected = essentials_that_fit(home)
  expect plan_ignoring_warnings(home).no_room.is_empty() == could_bring_everything(home)
  expect held(plan_ignoring_warnings(home)).sorted()
    == expected.filter(id => not home.locations.has(id)).sorted()
  follow_the_list(edit home)
  for id in expected {
    if not home.locations.has(id) {
      home.locations[id] = "loft"
    } else {
      expect readiness.is_within_reach(home, id)
    }
  }

  follow_the_list(edit home)
  expect expected.all(id => readiness.is_within_reach(home, id))
}

test "a step only clears what its own thing needs cleared, whatever is lost" (
  drawn: WithLoft,
  marking: Marking,
) {
  var home = marking.maybe_on(drawn.home())
  for step in plan_ignoring_warnings(home).steps {
    if not step.clear.is_empty() {
      expect not accepts(home, [Step { ..step, clear: step.clear[..step.clear.size - 1] }])
    }

    moves.carry_out(edit home, step)
  }
}

test "given enough storage, a step leaves the rest of the list and its holds as they were" (
  drawn: WithLoft,
  marking: Marking,
) {
  var home = marking.maybe_on(drawn.home())
  add_lofts(edit home)
  found = plan_ignoring_warnings(home)
  for done, step in found.steps {
    moves.carry_out(edit home, step)
    expect held(plan_ignoring_warnings(home)).sorted() == held(found).sorted()
    if found.no_room.is_empty() {
      expect plan_ignoring_warnings(home).steps == found.steps[done + 1..]
    }
  }
}

test "if everything fits, a thing only leaves its spot where something would otherwise have no room" (
  drawn: WithLoft,
  marking: Marking,
) {
  var home = marking.maybe_on(drawn.home())
  add_lofts(edit home)
  found = plan_ignoring_warnings(home)
  if not found.no_room.is_empty() { return }
  for done, step in found.steps {
    id = step.bring.thing_id
    spot = home.setup.routines.get(id)?.spot else panic("each routine has a spot")
    if step.bring.to != spot and may_go(mark_of(home.setup, id), kind_of(home.setup, spot)) {
      var at_spot = copy home
      at_spot.locations[id] = spot
      rest = found.steps[done + 1..].map(it => it.bring.thing_id) + held(found)
      needed = at_spot.things_in(spot).filter(other => home.setup.routines.has(other))
      is_overfull = needed.sum(other => Int(home.spaces_of(other)))
        > (home.setup.places.get(spot)?.capacity else 0)
      expect is_overfull or not could_bring(at_spot, rest)
    }

    moves.carry_out(edit home, step)
  }
}

// Each kind of storage is either missing, or just enough for the spares that have its mark.
test "everything gets room whenever there's a way, though storage for a mark is snug or missing" (
  drawn: WithLoft,
  marking: Marking,
  has_cold_storage: Bool,
) {
  var home = marking.maybe_on(drawn.home())
  add_place(edit home, "loft", 200, is_reachable: false, room: "Hall")
  spares = home.locations.keys().filter(id => not home.setup.routines.has(id))
  for (id, mark, kind) in [
    ("safe", Mark.dangerous, PlaceKind.childproof),
    ("freezer", Mark.cold, PlaceKind.cold),
  ] {
    spaces = spares
      .filter(spare => mark_of(home.setup, spare) == mark)
      .sum(spare => Int(home.spaces_of(spare)))
    if spaces == 0 or (kind is :cold and not has_cold_storage) { continue }
    add_place(edit home, Name.of(id) else panic("that's a short name"), spaces, is_reachable: false)
    set_kind(edit home, id, kind)
  }

  (found, expected) = (plan_ignoring_warnings(home), essentials_that_fit(home))
  expect found.no_room.is_empty() == could_bring_everything(home)
  expect held(found).sorted() == expected.filter(id => not home.locations.has(id)).sorted()
  expect not expected.any(id => found.no_room.has(id))
}

fn expect_idle_marks_change_nothing(plain: Household) {
  var home = copy plain
  (mark, kind) = each(
    (Mark.cold, PlaceKind.cold),
    (Mark.dangerous, PlaceKind.childproof),
    (Mark.unmarked, PlaceKind.childproof),
  )
  for id in plain.setup.places.keys() { set_kind(edit home, id, kind) }
  for id in plain.setup.things.keys() { set_mark(edit home, id, mark) }
  expect plan_ignoring_warnings(home) == plan_ignoring_warnings(plain)
}

test "marks that rule no place out make no difference to the list" (
  shelves: [Shelf; 5],
  items: [Item; 12],
) {
  expect_idle_marks_change_nothing(home_of(shelves, items))
}

// Storage is tight here, and looking ahead would pack it differently.
test "nothing gives way in a home that has no ordinary place" {
  shelves = [
    (9, true, true), (9, true, false), (8, false, false), (1, false, false), (1, true, true),
  ].map(((capacity, is_reachable, is_upstairs)) => Shelf { capacity, is_reachable, is_upstairs })
  things: [(Bulk, Use)] = [
    (:large, :unticked), (:large, :ticked), (:medium, :unticked), (:medium, :ticked),
    (:large, :unticked), (:large, :unticked), (:small, :essential), (:small, :ticked),
    (:small, :ticked), (:large, :ticked), (:large, :essential), (:large, :unticked),
  ]

  var items = things.map(((bulk, use)) => Item { bulk, position: 0, use, spot: none })
  items[1].position = 1
  expect_idle_marks_change_nothing(home_of(shelves, items))
}

test "if everything fits in a home with marks, it still does after each step" (
  shelves: [Shelf; 5],
  items: [Item; 8],
  marking: Marking,
) {
  var home = marking.maybe_on(home_of(shelves, items))
  var found = plan_ignoring_warnings(home)
  while found.no_room.is_empty() and found.steps.first() is some(step) {
    moves.carry_out(edit home, step)
    next = plan_ignoring_warnings(home)
    if not holds_all_of(found.held, next.held) { return }
    expect next.no_room.is_empty()
    found = next
  }
}

test "a routine that isn't ticked makes no difference to the list" (
  shelves: [Shelf; 5],
  items: [Item; 12],
) {
  home = home_of(shelves, items)
  var without = copy home
  without.setup.routines.retain((_, routine) => routine.is_coming)
  expect plan_ignoring_warnings(home) == plan_ignoring_warnings(without)
}

// ## Cramped homes

test "however tight the storage, a thing only has no room if no step could bring it" (
  cramped: Cramped,
  marking: Marking,
) {
  var home = marking.maybe_on(cramped.home())
  found = plan_ignoring_warnings(home)
  essentials = found.no_room.filter(id => is_essential(home.setup, id))
  for step in found.steps {
    if not is_essential(home.setup, step.bring.thing_id) {
      expect not essentials.any(id => has_any_step(home, id))
    }

    moves.carry_out(edit home, step)
  }

  expect not found.no_room.any(id => has_any_step(home, id))
}

// ## Homes with no marks

// The digest was taken from the planner as it was before there were marks.
test "a home with no marks gets the same list as before" {
  set_time_limit(2m)
  var lists = ""
  for seed in 0..5000 {
    found = plan_ignoring_warnings(seeded_home(seed))
    lists.add(
      [in_words(found), found.lost, found.no_room, held(found)].map(it => it.join(";")).join("|")
    )
  }

  expect codec.hex(sha256.sha256(lists))
    == "c97a7a58bdada42456c05ce60c010bdd21c722f09b23df2ec0262c4359444346"
}
