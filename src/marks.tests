// Scenes in a kitchen that has cold and childproof places.
import calls { Edit, Seen }
import test_tabs { BrowserTab, css }
import server/scenarios { wait }
import ./checklist { headings, lines }
import ./main { play }
import ./routines { Details }
import ./sample { Sample, marked_kitchen }
import ./today { verdict }
import ./history

const milk_down = "Take Milk from Fridge top (Kitchen) to Fridge door (Kitchen)."
const oats_down = "Take Oats from Cupboard (Kitchen) to Drawer (Kitchen)."
const knife_down = "Take Knife from Cupboard (Kitchen) to Counter (Kitchen)."
const no_room_for_milk = "No cold place within reach has room for Milk."

test "each thing is brought to a place that suits it, whatever its routine's spot"
    with scenarios, test_tabs {
  play(() => {
    tab = marked_kitchen().sams_tab()
    expect lines(tab) == [milk_down, oats_down, knife_down]
    for name in ["Milk", "Oats", "Knife"] {
      tab.click("Done: {name}")
      wait(1s)
    }

    expect verdict(tab) == "Ready: Everything for Breakfast is within reach."
  })
}

test "a cold spare is cleared to cold storage, and a cold thing may have no room"
    with scenarios, test_tabs {
  play(() => {
    var home = marked_kitchen()
    home.add_thing("Juice", :medium, "Fridge door", mark: :cold)
    juice_up = "To make room, move Juice from Fridge door (Kitchen) to Fridge top (Kitchen)."
    expect lines(home.mayas_tab()) == [juice_up, milk_down, oats_down, knife_down]

    was = Details { name: "Breakfast", things: ["Milk", "Oats", "Knife"], spot: home.id("Drawer") }
    change = Edit.of(was, Details { ..was, things: was.things + ["Juice"] })
    _ = home.maya.send(Server.routines.update(home.home_id, home.id("Breakfast"), change))
    tab = home.sams_tab()
    expect lines(tab) == [oats_down, knife_down] and headings(tab).last() == no_room_for_milk
  })
}

test "a dangerous spare is only cleared to childproof storage" with scenarios, test_tabs {
  play(() => {
    var home = marked_kitchen()
    home.add_thing("Kettle", :large, "Counter", mark: :dangerous)
    tab = home.mayas_tab()
    kettle_up = "To make room, move Kettle from Counter (Kitchen) to Cupboard (Kitchen)."
    expect lines(tab) == [milk_down, oats_down, kettle_up, knife_down]
    home.set_kind("Cupboard", :ordinary)
    wait(5s)
    expect lines(tab) == [milk_down, oats_down]
    expect headings(tab).last() == "No childproof place within reach has room for Knife."
  })
}

test "the pan only gives up its childproof spot to a dangerous thing, even a lost one"
    with scenarios, test_tabs {
  play(() => {
    var home = marked_kitchen()
    home.untick("Breakfast")
    (has_knife, has_lost_pills) = each((false, false), (true, false), (false, true))
    home.add_routine("Lunch", if has_knife { ["Pan", "Knife"] } else { ["Pan"] }, spot: "Counter")
    home.tick("Lunch")
    if has_lost_pills { home.add_lost_essential("Pills", :small, mark: :dangerous) }
    place: Str = if has_knife or has_lost_pills { "Drawer" } else { "Counter" }
    pan_down = "Take Pan from Cupboard (Kitchen) to {place} (Kitchen)."
    expect lines(home.sams_tab()) == if has_knife { [pan_down, knife_down] } else { [pan_down] }
  })
}

test "lost insulin holds cold room, and no other" with scenarios, test_tabs {
  play(() => {
    var home = marked_kitchen()
    home.add_lost_essential("Insulin", :small, mark: :cold)
    tab = home.sams_tab()
    expect headings(tab)
      == ["Find Insulin", "Bring down Oats", "Bring down Knife", no_room_for_milk]
    expect lines(tab) == [oats_down, knife_down]
    expect tab.is_visible("Room is being kept for Insulin.")
  })
}

test "things with no room are named under their marks" with scenarios, test_tabs {
  play(() => {
    home = marked_kitchen()
    for place in ["Counter", "Drawer"] { home.set_kind(place, :cold) }
    expect headings(home.sams_tab())[1..]
      == ["No room within reach for Oats", "No childproof place within reach has room for Knife."]
    for place in ["Counter", "Drawer", "Fridge door"] { home.set_kind(place, :ordinary) }
    home.set_mark("Oats", :cold)
    expect headings(home.sams_tab()) == [
      "No cold place within reach has room for Milk and Oats.",
      "No childproof place within reach has room for Knife.",
    ]
  })
}

test "a Done from before she marked the milk is refused, and a move by hand isn't"
    with scenarios, test_tabs {
  play(() => {
    home = marked_kitchen()
    home.set_mark("Milk", :unmarked)
    tab = home.sams_tab()
    expect lines(tab)[0] == "Take Milk from Fridge top (Kitchen) to Drawer (Kitchen)."
    tab.set_network(:late_request(1s))
    tab.click("Done: Milk")
    home.set_mark("Milk", :cold)
    wait(5s)
    tab.set_network(:ok)
    expect tab.has_text(
      css("body"),
      "“Milk” should be kept cold, so it can't go in Drawer (Kitchen).",
    )
    expect home.whereabouts("Milk") == "Fridge top (Kitchen)" and lines(tab)[0] == milk_down
    expect not home.maya.send(Server.history.list(home.home_id)).any(it => it.event is :moved(_))

    tab.click("Milk is somewhere else")
    expect tab.has_text("Drawer (Kitchen)", "Doesn't suit it")
    tab.click("Drawer (Kitchen)")
    expect home.whereabouts("Milk") == "Drawer (Kitchen)"
  })
}
