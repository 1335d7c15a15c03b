// Scenes in a kitchen that has cold and childproof places.
import calls { Seen }
import test_tabs { BrowserTab, css }
import server/scenarios { wait }
import ./checklist { headings, lines, press_done }
import ./household { add_thing, bathroom, set_kind, set_mark }
import ./main { play }
import ./sample { Sample, home_with, marked_kitchen }
import ./today { verdict }
import ./history
import ./visits

const milk_down = "Take Milk from Fridge top (Kitchen) to Fridge door (Kitchen)."
const oats_down = "Take Oats from Cupboard (Kitchen) to Drawer (Kitchen)."
const knife_down = "Take Knife from Cupboard (Kitchen) to Counter (Kitchen)."
const no_room_for_milk = "No cold place within reach has room for Milk."
const milk_warning = "Milk is in Drawer (Kitchen), and should be kept cold."
const knife_warning = "Knife is in Drawer (Kitchen), and should be kept from the child."

fn warning_texts(tab: BrowserTab) -> List<Text> { tab.texts(css(".warnings:not(dialog *) p")) }

test "each thing is brought to a place that suits it, whatever its routine's spot"
    with scenarios, test_tabs {
  play(() => {
    tab = marked_kitchen().sams_tab()
    expect lines(tab) == [milk_down, oats_down, knife_down]
    press_done(tab, ["Milk", "Oats", "Knife"])
    expect verdict(tab) == "Ready: Everything for Breakfast is within reach."
    expect warning_texts(tab).is_empty()
  })
}

test "a cold spare is cleared to cold storage, and a cold thing may have no room"
    with scenarios, test_tabs {
  play(() => {
    var home = marked_kitchen()
    home.add_thing("Juice", :medium, "Fridge door", mark: :cold)
    juice_up = "To make room, move Juice from Fridge door (Kitchen) to Fridge top (Kitchen)."
    expect lines(home.mayas_tab()) == [juice_up, milk_down, oats_down, knife_down]

    home.add_to_routine("Breakfast", "Juice")
    tab = home.sams_tab()
    expect lines(tab) == [oats_down, knife_down] and headings(tab).last() == no_room_for_milk
  })
}

test "a dangerous spare is only cleared to childproof storage" with scenarios, test_tabs {
  play(() => {
    var home = marked_kitchen()
    home.add_thing("Kettle", :large, "Counter", mark: :dangerous)
    tab = home.mayas_tab()
    kettle_up = "To make room, move Kettle from Counter (Kitchen) to Cupboard (Kitchen)."
    expect lines(tab) == [milk_down, oats_down, kettle_up, knife_down]
    home.set_kind("Cupboard", :ordinary)
    wait(5s)
    expect lines(tab) == [milk_down, oats_down]
    expect headings(tab).last() == "No childproof place within reach has room for Knife."
    expect warning_texts(tab)
      == ["Knife is in Cupboard (Kitchen), and should be kept from the child."]
  })
}

test "the pan only gives up its childproof spot to a dangerous thing, even a lost one"
    with scenarios, test_tabs {
  play(() => {
    var home = marked_kitchen()
    home.untick("Breakfast")
    (has_knife, has_lost_pills) = each((false, false), (true, false), (false, true))
    home.add_routine("Lunch", if has_knife { ["Pan", "Knife"] } else { ["Pan"] }, spot: "Counter")
    home.tick("Lunch")
    if has_lost_pills { home.add_lost_essential("Pills", :small, mark: :dangerous) }
    place: Str = if has_knife or has_lost_pills { "Drawer" } else { "Counter" }
    pan_down = "Take Pan from Cupboard (Kitchen) to {place} (Kitchen)."
    expect lines(home.sams_tab()) == if has_knife { [pan_down, knife_down] } else { [pan_down] }
  })
}

test "lost insulin holds cold room, and no other" with scenarios, test_tabs {
  play(() => {
    var home = marked_kitchen()
    home.add_lost_essential("Insulin", :small, mark: :cold)
    tab = home.sams_tab()
    expect headings(tab)
      == ["Find Insulin", "Bring down Oats", "Bring down Knife", no_room_for_milk]
    expect lines(tab) == [oats_down, knife_down]
    expect tab.is_visible("Room is being kept for Insulin.") and warning_texts(tab).is_empty()
  })
}

test "things with no room are named under their marks" with scenarios, test_tabs {
  play(() => {
    home = marked_kitchen()
    for place in ["Counter", "Drawer"] { home.set_kind(place, :cold) }
    expect headings(home.sams_tab())[1..]
      == ["No room within reach for Oats", "No childproof place within reach has room for Knife."]
    for place in ["Counter", "Drawer", "Fridge door"] { home.set_kind(place, :ordinary) }
    home.set_mark("Oats", :cold)
    expect headings(home.sams_tab()) == [
      "No cold place within reach has room for Milk and Oats.",
      "No childproof place within reach has room for Knife.",
    ]
  })
}

test "a Done from before she marked the milk is refused, and a move by hand isn't"
    with scenarios, test_tabs {
  play(() => {
    home = marked_kitchen()
    home.set_mark("Milk", :unmarked)
    tab = home.sams_tab()
    expect lines(tab)[0] == "Take Milk from Fridge top (Kitchen) to Drawer (Kitchen)."
    expect warning_texts(tab).is_empty()
    tab.set_network(:late_request(1s))
    tab.click("Done: Milk")
    home.set_mark("Milk", :cold)
    wait(5s)
    tab.set_network(:ok)
    expect tab.has_text(
      css("body"),
      "“Milk” should be kept cold, so it can't go in Drawer (Kitchen).",
    )
    expect home.whereabouts("Milk") == "Fridge top (Kitchen)" and lines(tab)[0] == milk_down
    expect not home.maya.send(Server.history.list(home.home_id)).any(it => it.event is :moved(_))

    tab.click("Milk is somewhere else")
    expect tab.has_text("Drawer (Kitchen)", "Doesn't suit it")
    tab.click("Drawer (Kitchen)")
    expect home.whereabouts("Milk") == "Drawer (Kitchen)" and warning_texts(tab) == [milk_warning]
  })
}

// ## Warnings

test "warnings are for marked things whose place is known, dangerous first and then by name" {
  var home = bathroom()
  set_kind(edit home, "trolley", :cold)
  for id in ["Yoghurt", "éclairs", "bleach", "Scissors", "cream"] {
    add_thing(
      edit home,
      id,
      :small,
      "cupboard",
      mark: if id is "bleach" | "Scissors" { :dangerous } else { :cold },
    )
  }

  add_thing(edit home, "pills", :small, none, mark: :dangerous)
  set_mark(edit home, "soap", :cold)
  expect warnings(home).map(it => it.thing) == ["bleach", "Scissors", "cream", "éclairs", "Yoghurt"]
}

// Breakfast's things are all within reach, but the milk is in the drawer.
fn with_milk_left_out() -> Sample {
  home = marked_kitchen()
  home.record("Milk", "Fridge top", "Drawer")
  for name in ["Oats", "Knife"] { home.record(name, "Cupboard", "Counter") }
  home
}

test "a warning makes no step and leaves the verdict, until the thing is recorded as put away"
    with scenarios, test_tabs {
  play(() => {
    home = with_milk_left_out()
    tab = if each(true, false) { home.mayas_tab() } else { home.sams_tab() }
    ready = "Ready: Everything for Breakfast is within reach."
    expect verdict(tab) == "{ready}: 1 thing needs putting away."
    expect warning_texts(tab) == [milk_warning] and lines(tab).is_empty()
    home.record("Knife", "Counter", "Drawer")
    wait(5s)
    expect verdict(tab) == "{ready}: 2 things need putting away."
    expect tab.texts(css(".warnings p, .leaving p"))
      == [knife_warning, milk_warning, "There's nothing to bring down."]
    tab.click("Record a new place for Milk")
    tab.click("Fridge door (Kitchen)")
    expect warning_texts(tab) == [knife_warning]
      and home.whereabouts("Milk") == "Fridge door (Kitchen)"
  })
}

// There are no routines, so nothing is needed, and she still has the guide to getting started.
fn with_only_a_knife() -> Sample {
  var home = home_with([("Drawer", "Kitchen", 4, true, :ordinary)])
  home.add_thing("Knife", :small, "Drawer", mark: :dangerous)
  home
}

test "a thing that isn't needed is warned of too, even before she has any routines"
    with scenarios, test_tabs {
  play(() => {
    home = with_only_a_knife()
    for tab in [home.mayas_tab(), home.sams_tab()] {
      expect warning_texts(tab) == [knife_warning] and tab.is_visible("1 thing needs putting away.")
    }
  })
}

// ## Signing off

fn last_look(tab: BrowserTab) -> List<Text> { tab.texts(css("dialog .warnings p")) }

fn has_signed_off(home: Sample) -> Bool {
  home.maya.send(Server.visits.last_departure(home.home_id)) is not none
}

test "a helper only signs off on the warnings as they are, and she's told of each"
    with scenarios, test_tabs {
  play(() => {
    home = with_milk_left_out()
    tab = home.sams_tab()
    tab.click("I'm leaving")
    expect last_look(tab) == [milk_warning] and not tab.is_visible("It's all there")
    expect tab.is_focused(css("dialog .warnings"))
    first_read = Seen.of(home.sam.send(Server.today.summary(home.home_id)).standing)
    home.record("Knife", "Counter", "Drawer")
    expect home.sam.send(Server.visits.leave(home.home_id, first_read, "")) fails e
      and e.message.starts_with("What needs putting away has changed since you looked.")
    wait(5s)
    tab.click("Leave anyway")
    expect last_look(tab) == [knife_warning, milk_warning] and not has_signed_off(home)
    wait(1s)
    tab.click("Leave anyway")

    maya = home.mayas_tab()
    then: List<Text> = [
      "Everything needed then was within reach.",
      "Not put away then: Knife and Milk.",
    ]
    expect maya.texts(css(".departure p"))[1..] == then
    maya.click("History")
    expect maya.texts(css(".history p"))[1..3] == then
  })
}

test "however the warnings change under an open dialog, the helper has to look again"
    with scenarios, test_tabs {
  set_time_limit(2m)
  play(() => {
    home = with_milk_left_out()
    way = each(0..4)
    if way == 0 { home.record("Milk", "Drawer", "Fridge door") }
    tab = home.sams_tab()
    tab.click("I'm leaving")
    is_late = each(false, true)
    press = css("dialog footer button:first-child")
    if is_late {
      tab.set_network(:late_request(1s))
      tab.click(press)
    }

    match way {
      0 => home.record("Milk", "Fridge door", "Drawer")
      1 => home.record("Milk", "Drawer", "Fridge door")
      2 => home.set_mark("Milk", :dangerous)
      else => home.set_kind("Counter", :ordinary)
    }

    wait(5s)
    tab.set_network(:ok)
    if not is_late { tab.click(press) }
    expect not has_signed_off(home) and tab.has_text(css("dialog"), "has changed since")
    wait(1s)
    tab.click(press)
    expect has_signed_off(home)
  })
}

test "a sign-off is refused if a warning's thing has only gone to another wrong place"
    with scenarios {
  play(() => {
    home = marked_kitchen()
    home.record("Knife", "Cupboard", "Drawer")
    first_read = Seen.of(home.sam.send(Server.today.summary(home.home_id)).standing)
    home.record("Knife", "Drawer", "Fridge door")
    expect home.sam.send(Server.visits.leave(home.home_id, first_read, "")) fails e
      and e.code == "changed_elsewhere"
  })
}

test "she's told what wasn't put away, even before she has any routines" with scenarios, test_tabs {
  play(() => {
    home = with_only_a_knife()
    tab = home.sams_tab()
    tab.click("I'm leaving")
    expect last_look(tab) == [knife_warning]
    tab.click("Leave anyway")
    home.set_kind("Drawer", :childproof)
    maya = home.mayas_tab()
    expect maya.is_visible("Not put away then: Knife.") and warning_texts(maya).is_empty()
  })
}
