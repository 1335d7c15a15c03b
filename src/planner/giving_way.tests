// Examples of unmarked things giving way to dangerous ones.
import ../household {
  add_essential, add_place, add_routine, add_thing, make_essential, set_kind, set_spot,
}

// Lunch needs a pan and a knife from the childproof cupboard, and its spot is the childproof
// counter.
fn with_knife() -> Household {
  var home = Household {}
  add_place(edit home, "cupboard", 20, is_reachable: false)
  for id in ["counter", "drawer"] { add_place(edit home, id, 4, is_reachable: true) }
  for id in ["cupboard", "counter"] { set_kind(edit home, id, :childproof) }
  add_thing(edit home, "pan", :large, "cupboard")
  add_thing(edit home, "knife", :small, "cupboard", mark: :dangerous)
  add_routine(edit home, "lunch", ["pan", "knife"])
  set_spot(edit home, "lunch", "counter")
  home
}

test "only as many things give up a childproof spot as have to" {
  var home = with_knife()
  add_thing(edit home, "pan", :medium, "cupboard")
  add_thing(edit home, "pot", :medium, "cupboard")
  add_routine(edit home, "lunch", ["pan", "pot", "knife"])
  set_spot(edit home, "lunch", "counter")
  expect in_words(plan_ignoring_warnings(home))
    == ["pan to counter", "pot to drawer", "knife to counter"]
}

test "a thing gives way though something else has no room either way" {
  var home = with_knife()
  add_thing(edit home, "milk", :medium, "cupboard", mark: :cold)
  add_routine(edit home, "feed", ["milk"])
  expect in_words(plan_ignoring_warnings(home)) == ["pan to drawer", "knife to counter"]
}

test "if only one can have the childproof place, what she always needs gets it" {
  var home = with_knife()
  add_place(edit home, "drawer", 1, is_reachable: true)
  expect plan_ignoring_warnings(home).no_room == ["knife"]
  make_essential(edit home, "knife")
  expect plan_ignoring_warnings(home).no_room == ["pan"]
}

// With the oats in the drawer, the nebuliser would need the counter.
test "a thing leaves an ordinary spot if a lost one would otherwise crowd out a dangerous one" {
  var home = with_knife()
  add_place(edit home, "rail", 2, is_reachable: true)
  add_thing(edit home, "oats", :medium, "cupboard")
  add_essential(edit home, "nebuliser", :large, none)
  add_routine(edit home, "lunch", ["oats", "knife"])
  set_spot(edit home, "lunch", "drawer")
  add_place(edit home, "drawer", 4, is_reachable: true, room: "Hall")
  add_place(edit home, "rail", 2, is_reachable: true, room: "Hall")
  expect in_words(plan_ignoring_warnings(home)) == ["oats to rail", "knife to counter"]
}

test "an unmarked spare only gives up childproof storage if a dangerous one has to be cleared" {
  var home = with_knife()
  add_place(edit home, "cupboard", 5, is_reachable: false, kind: :childproof)
  add_place(edit home, "loft", 20, is_reachable: false, room: "Hall")
  home.locations["pan"] = "loft"
  add_thing(edit home, "wok", :large, "drawer")
  add_thing(edit home, "kettle", :large, "counter", mark: :dangerous)
  set_spot(edit home, "lunch", "drawer")
  expect in_words(plan_ignoring_warnings(home))
    == ["wok to loft, pan to drawer", "kettle to cupboard, knife to counter"]
  add_place(edit home, "box", 1, is_reachable: true, kind: :childproof)
  expect in_words(plan_ignoring_warnings(home))
    == ["wok to cupboard, pan to drawer", "knife to box"]
}

test "even the usual plan leaves storage for a dangerous spare that the same step has to clear" {
  var home = Household {}
  add_place(edit home, "counter", 4, is_reachable: true)
  add_place(edit home, "safe", 2, is_reachable: false)
  add_place(edit home, "loft", 2, is_reachable: false, room: "Hall")
  add_place(edit home, "freezer", 4, is_reachable: false)
  set_kind(edit home, "safe", :childproof)
  set_kind(edit home, "freezer", :cold)
  add_thing(edit home, "pan", :large, "freezer")
  add_routine(edit home, "lunch", ["pan"])
  is_bleach_first = each(true, false)
  if is_bleach_first {
    add_thing(edit home, "bleach", :medium, "counter", mark: :dangerous)
  }

  add_thing(edit home, "bowl", :medium, "counter")
  if not is_bleach_first {
    add_thing(edit home, "bleach", :medium, "counter", mark: :dangerous)
  }

  step = plan_once(home, ["pan"], [], gives_way: false).steps[0]
  expect step.clear.map(move_in_words).sorted() == ["bleach to safe", "bowl to loft"]
}
