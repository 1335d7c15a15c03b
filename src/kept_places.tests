// The places that an open page keeps for its warnings, and the presses that are stopped if one
// changes.
import random
import test_tabs { css }
import server/scenarios { wait }
import ../share/entries { Bulk, Capacity, Mark, Name, PlaceKind }
import ./checklist { press_done }
import ./main { play }
import ./putting_away {
  flat, in_fridge_top, in_lockbox, lines_shown, moves_made, put_it_in, warnings_and_buttons,
}
import ./sample { Sample, home_with }

// Once the juice has left the lockbox, that's the best place for the razor.
fn with_razor_and_juice(cabinet: Capacity = 20) -> Sample {
  var home = home_with([
    ("Basket", "Bedroom", 4, true, :ordinary),
    ("Lockbox", "Bedroom", 2, true, :childproof),
    ("Cabinet", "Bathroom", cabinet, false, :childproof),
    ("Fridge top", "Kitchen", 10, false, :cold),
  ])
  home.add_thing("Razor", :medium, "Basket", mark: :dangerous)
  home.add_thing("Juice", :medium, "Lockbox", mark: :cold)
  home
}

const in_cabinet = "Put it in Cabinet (Bathroom)."

test "one Done doesn't change another warning's place, though a new page names a better one"
    with scenarios, test_tabs {
  play(() => {
    home = with_razor_and_juice()
    tab = home.sams_tab()
    expect put_it_in(tab) == [in_cabinet, in_fridge_top]
    press_done(if each(true, false) { tab } else { home.mayas_tab() }, ["Juice"])
    expect put_it_in(tab) == [in_cabinet]
    expect put_it_in(home.mayas_tab()) == [in_lockbox]
    press_done(tab, ["Razor"])
    expect home.whereabouts("Razor") == "Cabinet (Bathroom)"
      and warnings_and_buttons(tab).is_empty()
  })
}

test "one Done doesn't give a warning's place to another that had none" with scenarios, test_tabs {
  play(() => {
    var home = home_with([
      ("Drawer", "Kitchen", 10, true, :ordinary),
      ("Fridge", "Kitchen", 4, true, :cold),
      ("Cupboard", "Kitchen", 20, false, :childproof),
    ])
    home.add_thing("Bleach", :medium, "Fridge", mark: :dangerous)
    home.add_thing("Ham", :large, "Drawer", mark: :cold)
    home.add_thing("Juice", :medium, "Drawer", mark: :cold)
    tab = home.sams_tab()
    expect put_it_in(tab) == ["Put it in Cupboard (Kitchen).", "Put it in Fridge (Kitchen)."]
    press_done(tab, ["Bleach"])
    expect put_it_in(tab) == ["Put it in Fridge (Kitchen)."] and not tab.is_visible("Done: Ham")
    press_done(tab, ["Juice"])
    expect home.whereabouts("Juice") == "Fridge (Kitchen)"
  })
}

type Low = Int where 2 <= it <= 6
type Shelf = Int where 0 <= it <= 3
data Stray { is_cold: Bool, is_small: Bool, shelf: Shelf }

test "whatever the order of the Dones, each thing is recorded where the page first sent it" (
  capacities: [Low; 4],
  strays: [Stray; 5],
  seed: u64,
) with scenarios, test_tabs {
  set_time_limit(2m)
  play(() => {
    names: [Name] = ["Lockbox", "Fridge", "Cabinet", "Freezer"]
    kinds: [PlaceKind] = [:childproof, :cold]
    rooms: [Name] = ["Kitchen", "Hall"]
    var home = home_with(
      List.filled_by(
        4,
        at => (copy names[at], copy rooms[at / 2], Capacity(capacities[at]), at < 2, kinds[at % 2]),
      )
    )
    var free = capacities.map(it => Int(it)), rng = random.new(seed)
    for i, stray in strays {
      (bulk, mark) = (
        if stray.is_small { Bulk.small } else { Bulk.medium },
        if stray.is_cold { Mark.cold } else { Mark.dangerous },
      )
      if free[stray.shelf] < bulk.spaces { continue }
      free[stray.shelf] -= bulk.spaces
      home.add_thing("Thing{i}", bulk, names[stray.shelf], mark: mark)
    }

    tab = home.sams_tab()
    var sent_to = lines_shown(tab)
    rng.shuffle(edit sent_to)
    for (name, place) in sent_to {
      expect lines_shown(tab).has((name, place))
      press_done(tab, [name])
      expect home.whereabouts(name) == place
    }
  })
}

test "a place is kept after a step's Done, and after a look at another screen"
    with scenarios, test_tabs {
  play(() => {
    var home = flat()
    home.add_thing("Bleach", :medium, "Drawer", mark: :dangerous)
    home.add_thing("Tin", :medium, "Counter")
    home.add_thing("Pan", :large, "Cupboard")
    home.add_thing("Bread", :medium, "Cupboard")
    home.add_routine("Lunch", ["Bread"])
    home.tick("Lunch")
    tab = home.sams_tab()
    press_done(tab, ["Bread"])
    for section in ["Things", "Today"] { tab.click(css("nav a", text: section)) }
    expect put_it_in(tab) == [in_cabinet]
    expect put_it_in(home.mayas_tab()) == ["Put it in Cupboard (Kitchen)."]
    press_done(tab, ["Bleach"])
    expect home.whereabouts("Bleach") == "Cabinet (Bathroom)"
  })
}

test "a kept place goes once it's wrong, and Done is then stopped once" with scenarios, test_tabs {
  play(() => {
    home = with_razor_and_juice()
    tab = home.sams_tab()
    press_done(tab, ["Juice"])
    home.set_kind("Cabinet", :ordinary)
    wait(5s)
    expect put_it_in(tab) == [in_lockbox]
    press_done(tab, ["Razor"])
    expect tab.has_text(css("body"), "has changed since") and moves_made(home).size == 1
    press_done(tab, ["Razor"])
    expect home.whereabouts("Razor") == "Lockbox (Bedroom)"
  })
}

test "a kept place goes once it's full, and Done is then stopped once" with scenarios, test_tabs {
  play(() => {
    var home = with_razor_and_juice(cabinet: 2)
    home.add_thing("Comb", :small, "Basket")
    tab = home.sams_tab()
    press_done(tab, ["Juice"])
    expect put_it_in(tab) == [in_cabinet]
    home.record("Comb", "Basket", "Cabinet", by_maya: true)
    wait(5s)
    expect put_it_in(tab) == [in_lockbox]
    press_done(tab, ["Razor"])
    expect tab.has_text(css("body"), "has changed since")
    expect home.whereabouts("Razor") == "Basket (Bedroom)"
    press_done(tab, ["Razor"])
    expect home.whereabouts("Razor") == "Lockbox (Bedroom)"
  })
}

test "neither an Undo nor a reload stops the next Done, and only a reload gives up a kept place"
    with scenarios, test_tabs {
  play(() => {
    var home = with_razor_and_juice(cabinet: 2)
    home.add_thing("Comb", :small, "Basket")
    tab = home.sams_tab()
    press_done(tab, ["Juice"])
    is_undone = each(true, false)
    if is_undone {
      tab.click("Undo")
      expect home.whereabouts("Juice") == "Lockbox (Bedroom)"
      expect put_it_in(tab) == [in_cabinet, in_fridge_top]
    } else {
      tab.reload()
      expect put_it_in(tab) == [in_lockbox]
    }

    wait(1s)
    press_done(tab, ["Razor"])
    expect home.whereabouts("Razor")
      == if is_undone { "Cabinet (Bathroom)" } else { "Lockbox (Bedroom)" }
  })
}

test "Done isn't stopped if the helper's own move changed a place that followed the list"
    with scenarios, test_tabs {
  play(() => {
    home = with_razor_and_juice(cabinet: 2)
    tab = home.sams_tab()
    tab.click("Record a new place for Juice")
    tab.click("Cabinet (Bathroom)")
    wait(1s)
    expect put_it_in(tab) == [in_lockbox, in_fridge_top]
    press_done(tab, ["Razor"])
    expect home.whereabouts("Razor") == "Lockbox (Bedroom)"
  })
}

test "Done is stopped once if a place changes to one that a new page wouldn't name"
    with scenarios, test_tabs {
  play(() => {
    var home = home_with([
      ("Basket", "Bedroom", 4, true, :ordinary),
      ("Lockbox", "Bedroom", 2, true, :childproof),
      ("Safe", "Hall", 3, false, :childproof),
      ("Box", "Hall", 2, false, :childproof),
    ])
    for name in [Name("Bleach"), "Razor"] {
      home.add_thing(name, :medium, "Basket", mark: :dangerous)
    }

    tab = home.sams_tab()
    expect put_it_in(tab) == ["Put it in Lockbox (Bedroom).", "Put it in Safe (Hall)."]
    home.set_kind("Lockbox", :ordinary)
    wait(5s)
    expect put_it_in(tab) == ["Put it in Box (Hall).", "Put it in Safe (Hall)."]
    press_done(tab, ["Bleach"])
    expect tab.has_text(css("body"), "has changed since") and moves_made(home).is_empty()
    press_done(tab, ["Bleach", "Razor"])
    expect ["Bleach", "Razor"].map(name => home.whereabouts(name)) == ["Box (Hall)", "Safe (Hall)"]
  })
}

test "until the server says that a place is kept, the page names it and holds back its Done"
    with scenarios, test_tabs {
  play(() => {
    home = with_razor_and_juice()
    tab = home.sams_tab()
    tab.set_network(:lost_request(1000), only: "/_calls/checklist/put_away_keeping")
    press_done(tab, ["Juice"])
    expect put_it_in(tab) == [in_cabinet] and tab.is_disabled("Done: Razor")
    tab.set_network(:ok)
    wait(10s)
    press_done(tab, ["Razor"])
    expect home.whereabouts("Razor") == "Cabinet (Bathroom)"
  })
}
