import sim { always }
import test_tabs { BrowserTab, css }
import server/scenarios { becomes_true, wait }
import ../share/entries { Name }
import ./main { play }
import ./places { Place }
import ./sample { furnished }

pub fn verdict(tab: BrowserTab) -> Text { tab.texts(css(".verdict h1, .verdict p")).join(": ") }

test "the verdict follows her ticks and a helper's moves, on both of their screens"
    with scenarios, test_tabs {
  play(() => {
    home = furnished()
    (maya, sam) = (home.mayas_tab(), home.sams_tab())
    expect verdict(maya) == "Nothing ticked yet: Tick the routines you'll do before the next visit."
    expect maya.texts(css(".tally")) == ["1 of 2 in reach", "1 of 2 in reach", "1 of 1 in reach"]
    maya.click("Hair")
    expect verdict(maya) == "Ready: Everything for Hair is within reach."
    maya.click("Breakfast")
    expect verdict(maya) == "Not ready yet: Of the 3 things you will need, 1 is out of reach."
    wait(2s)
    expect verdict(sam) == "Not ready yet: Of the 3 things Maya will need, 1 is out of reach."
    expect sam.texts(css(".top strong")) == ["Breakfast", "Hair"] and sam.count(css("input")) == 0
    expect sam.texts(css(".needs li:not(.reached) strong")) == ["Oats"]

    home.record("Oats", "Top shelf", "Counter")
    expect becomes_true(
      2s,
      () => verdict(maya) == "Ready: Everything for Breakfast and Hair is within reach.",
    )
  })
}

test "a ready home stops being ready when she can no longer reach a place"
    with scenarios, test_tabs {
  play(() => {
    home = furnished()
    home.tick("Hair")
    sam = home.sams_tab()
    expect verdict(sam).starts_with("Ready")
    home.set_reach("Trolley", false)
    expect becomes_true(
      2s,
      () => verdict(sam) == "Not ready yet: Of the 1 thing Maya will need, 1 is out of reach.",
    )
  })
}

test "something that she always needs counts beside the ticked routines" with scenarios, test_tabs {
  play(() => {
    var home = furnished()
    home.tick("Hair")
    home.add_essential("Pills", :small, "Top shelf")
    tab = home.sams_tab()
    expect verdict(tab) == "Not ready yet: Of the 2 things Maya will need, 1 is out of reach."
    expect tab.texts(css(".top strong")) == ["Hair", "Always needed"]
    expect tab.texts(css(".tally")) == ["1 of 1 in reach", "0 of 1 in reach"]
  })
}

test "the home doesn't show as ready beside a tick that hasn't been saved"
    with scenarios, test_tabs {
  play(() => {
    home = furnished()
    home.tick("Hair")
    tab = home.mayas_tab()
    tab.set_network(:offline)
    tab.click("Bath")
    expect tab.is_checked("Bath") and verdict(tab) == "Checking…: Your change is being saved."
    wait(1m)
    expect not tab.is_checked("Bath") and tab.has_text(css("body"), "The server can't be reached")
  })
}

test "a page that has lost the server stops saying that the home is ready"
    with scenarios, test_tabs {
  play(() => {
    home = furnished()
    home.tick("Hair")
    tab = home.sams_tab()
    tab.set_network(:offline)
    home.tick("Bath")
    wait(1m)
    expect verdict(tab)
      == "Can't tell just now: This page is out of date, and what's below may have changed."
    tab.set_network(:ok)
    expect becomes_true(1m, () => verdict(tab).starts_with("Not ready yet"))
  })
}

test "however the network fails, a page isn't left saying that the home is ready when it isn't"
    with scenarios, test_tabs {
  set_time_limit(2m)
  play(() => {
    home = furnished()
    home.tick("Hair")
    tab = if each(true, false) { home.mayas_tab() } else { home.sams_tab() }
    match each(0..3) {
      0 => tab.set_network(:offline)
      1 => tab.set_network(:lost_request(1000), only: "/_calls/")
      else => tab.set_network(:lost_reply(1000), only: "/_calls/")
    }

    home.record("Dryer", "Trolley", "Cupboard")
    wait(1m)
    if tab.is_visible("Dismiss") { tab.click("Dismiss") }
    expect not verdict(tab).starts_with("Ready")
    tab.set_network(:ok)
    expect becomes_true(1m, () => verdict(tab).starts_with("Not ready yet"))
  })
}

test "no screen is wider than a phone or a tablet, even with the longest names"
    with scenarios, test_tabs {
  set_time_limit(3m)
  play(() => {
    var home = furnished()
    long = Name.of("W".repeat(60)) else panic("that's the limit")
    home.add_place(Place { name: long, room: long, capacity: 9, is_reachable: false, kind: :cold })
    home.add_thing(long, :small, long, mark: :dangerous)
    home.add_thing("Juice", :small, "Counter", mark: :cold)
    home.add_routine(long, [copy long])
    home.tick(long)
    tab = home.mayas_tab()
    expect tab.is_visible("Put it in {long} ({long}).")
    for width in [360, 640, 720, 800, 1130] {
      tab.resize(width, 800)
      for section in ["Things", "Places", "Routines", "Helpers", "History", "Today"] {
        tab.click(css("nav a", text: section))
        expect not tab.overflows_horizontally(css("html"))
        expect not tab.overflows_horizontally(css(".shell > header"))
      }
    }
  })
}

// ## A page that's out of date

const cannot_tell =
  "Can't tell just now: This page is out of date, and what's below may have changed."

fn dismiss_all(tab: BrowserTab) {
  while tab.is_visible("Dismiss") { tab.click("Dismiss") }
}

test "dismissing the notice doesn't bring back an old verdict" with scenarios, test_tabs {
  play(() => {
    home = furnished()
    home.tick("Hair")
    (opener, closer) = each(
      ("Set the next visit", some("Cancel")),
      ("I'm leaving", some("Not yet")),
      ("Your account", none),
    )
    tab = if opener == "I'm leaving" { home.sams_tab() } else { home.mayas_tab() }
    tab.click(opener)
    if closer is none { tab.click("All my homes") }
    tab.set_network(:offline)
    home.record("Dryer", "Trolley", "Cupboard")
    wait(1m)
    dismiss_all(tab)
    if closer == "Not yet" {
      expect tab.has_text(css("dialog"), "can't tell just now whether Maya can reach everything")
    }

    if closer is some(button) { tab.click(button) } else { tab.back() }
    expect verdict(tab) == cannot_tell
    wait(10m)
    expect verdict(tab) == cannot_tell
    tab.set_network(:ok)
    expect becomes_true(1m, () => verdict(tab).starts_with("Not ready yet"))
  })
}

test "the verdict comes back with the connection, though nothing has changed"
    with scenarios, test_tabs {
  play(() => {
    home = furnished()
    home.tick("Hair")
    tab = home.sams_tab()
    tab.click("I'm leaving")
    tab.set_network(:offline)
    wait(1m)
    dismiss_all(tab)
    tab.click("Not yet")
    expect verdict(tab) == cannot_tell
    tab.set_network(:ok)
    wait(1m)
    expect verdict(tab) == "Ready: Everything for Hair is within reach."
  })
}

type Press = dismiss | escape | open_dialog | things | all_homes | back | switch_tabs | pause

fn press(tab: BrowserTab, what: Press) {
  is_in_dialog = tab.count(css("dialog[open]")) > 0
  match what {
    :dismiss => dismiss_all(tab)
    :escape => tab.press("escape")
    :open_dialog => {
      button = ["I'm leaving", "Close my home", "Add a thing", "Set the next visit"].first_where(
        label => tab.is_visible(label)
      )
      if not is_in_dialog and button is some(label) { tab.click(label) }
    }
    :things => if not is_in_dialog and tab.is_visible("Things") { tab.click("Things") }
    :all_homes => if not is_in_dialog and tab.is_visible("Your account") {
      tab.click("Your account")
      tab.click("All my homes")
    }
    :back => if tab.count(css(".verdict")) == 0 { tab.back() }
    :switch_tabs => {
      tab.hide()
      tab.show()
    }
    :pause => wait(20s)
  }
}

test "a page that knows it's out of date gives no verdict until it has caught up, whatever is pressed" (
  is_helper: Bool,
  before: [Press; 2],
  after: [Press; 5],
) with scenarios, test_tabs {
  set_time_limit(2m)
  play(() => {
    home = furnished()
    home.tick("Hair")
    tab = if is_helper { home.sams_tab() } else { home.mayas_tab() }
    for what in before { press(tab, what) }
    tab.set_network(:offline)
    home.record("Dryer", "Trolley", "Cupboard")
    wait(1m)
    dismiss_all(tab)
    for what in after {
      press(tab, what)
      expect verdict(tab).is_empty() or verdict(tab) == cannot_tell
    }

    // Nor does the old verdict show for a moment when the connection is back.
    always(
      () => not verdict(tab).starts_with("Ready"),
      () => {
        tab.set_network(:ok)
        wait(1m)
        while verdict(tab).is_empty() { tab.back() }
        wait(5s)
      },
    )
    expect verdict(tab).starts_with("Not ready yet")
  })
}
