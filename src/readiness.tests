import ./household { add_routine, bathroom, make_essential }

test "the home is ready once the last thing for a ticked routine is within reach" {
  var home = bathroom()
  expect of(home) is :not_ready and missing(home) == ["towel"]
  home.locations["dryer"] = "cupboard"
  home.locations["towel"] = "trolley"
  expect of(home) is :ready
}

test "a thing whose place isn't known is out of reach" {
  var home = bathroom()
  _ = home.locations.swap_remove("soap")
  expect missing(home) == ["soap", "towel"]
}

test "a thing that two routines share is only missing once" {
  var home = bathroom()
  add_routine(edit home, "swim", ["towel", "towel"])
  expect missing(home) == ["towel"]
}

test "with nothing ticked the home isn't ready, and an essential thing is still needed" {
  var home = bathroom()
  add_routine(edit home, "bath", ["soap", "towel"], is_coming: false)
  make_essential(edit home, "soap")
  expect of(home) is :nothing_ticked and of(Household {}) is :nothing_ticked
  make_essential(edit home, "tub")
  expect of(home) is :not_ready and missing(home) == ["tub"]
}
