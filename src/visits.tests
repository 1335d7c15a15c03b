import test_tabs { BrowserTab, css }
import time
import server/scenarios { wait }
import ./account { joined }
import ./helpers { address }
import ./homes
import ./main { play }
import ./sample { furnished }
import ./today { verdict }

fn departure(tab: BrowserTab) -> List<Text> { tab.texts(css(".departure p")) }

test "a helper checks each needed thing once, signs off, and she sees their note"
    with scenarios, test_tabs {
  play(() => {
    var home = furnished()
    home.add_routine("Wash", ["Soap", "Dryer", "Bowl"])
    for routine in ["Hair", "Wash"] { home.tick(routine) }
    tab = home.sams_tab()
    tab.click("I'm leaving")
    expect tab.texts(css("dialog .needs strong")) == ["Bowl", "Dryer", "Soap"]
    tab.type("A note for Maya", "Soup is on the hob")
    tab.click("It's all there")

    wait(2h)
    maya = home.mayas_tab()
    expect departure(maya) == [
      "Sam left 2 hours ago",
      "Everything needed then was within reach.",
      "“Soup is on the hob”",
    ]
    expect not maya.is_visible("I'm leaving")
    maya.click("Bath")
    expect verdict(maya).starts_with("Not ready")
  })
}

test "the last look has what she always needs, as well as what's ticked" with scenarios, test_tabs {
  play(() => {
    var home = furnished()
    home.add_essential("Pills", :small, "Counter")
    home.tick("Hair")
    tab = home.sams_tab()
    tab.click("I'm leaving")
    expect tab.texts(css("dialog .needs strong")) == ["Pills", "Dryer"]
    expect tab.texts(css("dialog .needs small")) == ["Counter (Kitchen)", "Trolley (Bathroom)"]
  })
}

test "a helper who leaves early is warned, and the latest departure says what was missing"
    with scenarios, test_tabs {
  play(() => {
    home = furnished()
    tab = home.sams_tab()
    tab.click("I'm leaving")
    expect tab.is_visible("No routines are ticked, so ask what Maya will need.")
    tab.click("Leave anyway")
    for routine in ["Bath", "Breakfast"] { home.tick(routine) }
    wait(1m)
    tab.click("I'm leaving")
    expect tab.is_visible("Maya won't be able to reach Towel and Oats.")
    tab.click("Leave anyway")
    expect departure(tab)[1..] == ["Out of reach then: Towel and Oats."]
    tab.click("History")
    expect tab.texts(css(".history p"))[..2] == ["Sam left.", "Out of reach then: Towel and Oats."]
  })
}

test "a helper's note is still there after they go back to fetch something"
    with scenarios, test_tabs {
  play(() => {
    home = furnished()
    home.tick("Breakfast")
    tab = home.sams_tab()
    tab.click("I'm leaving")
    tab.type("A note for Maya", "The hob is still hot")
    tab.click("Not yet")
    tab.click("Done: Oats")
    wait(1s)
    tab.click("I'm leaving")
    tab.click("It's all there")
    expect departure(tab).last() == "“The hob is still hot”"
    wait(1s)
    tab.click("I'm leaving")
    expect tab.value("A note for Maya") == ""
  })
}

test "however a helper goes back, their note is kept, and only for that home"
    with scenarios, test_tabs {
  set_time_limit(2m)
  play(() => {
    (home, ines) = (furnished(), joined("Ines"))
    ines_home = ines.send(Server.homes.set_up())
    ines.send(Server.helpers.invite(ines_home, address("sam")))
    home.sam.send(Server.helpers.answer(ines_home, true))
    tab = home.sams_tab()
    tab.click("I'm leaving")
    tab.type("A note for Maya", "The hob is still hot")
    if each(true, false) { tab.click("Not yet") } else { tab.press("escape") }
    tab.click(each("Today", "Routines"))
    for (parent, note) in [("Ines", ""), ("Maya", "The hob is still hot")] {
      tab.click("Your account")
      tab.click("All my homes")
      tab.click("{parent}'s home")
      tab.click("I'm leaving")
      expect tab.value("A note for {parent}") == note
      tab.click("Not yet")
    }
  })
}

test "nobody signs off as ready if she has ticked more since they looked" with scenarios {
  play(() => {
    home = furnished()
    home.tick("Hair")
    seen = Seen.of(home.sam.send(Server.today.summary(home.home_id)).standing)
    expect home.maya.send(Server.visits.leave(home.home_id, seen, "")) fails e
      and e.message == "Only a helper can sign off from a visit."
    home.tick("Bath")
    expect home.sam.send(Server.visits.leave(home.home_id, seen, "")) fails e
      and e.message.starts_with("What's needed has changed since you looked.")
    expect home.maya.send(Server.visits.last_departure(home.home_id)) is none
  })
}

test "the next visit has to be in the coming year, and is shown as due once it has passed"
    with scenarios, test_tabs {
  play(() => {
    home = furnished()
    home.tick("Hair")
    (sam, maya) = (home.sams_tab(), home.mayas_tab())
    sam.click("Set the next visit")
    for (typed, refusal) in [
      ("2027-03-01T08:00", "That time has already passed."),
      ("2072-03-01T14:30", "That's over a year away."),
    ] {
      sam.type("Date and time", typed)
      sam.click("Save")
      expect sam.is_visible(refusal)
    }

    sam.type("Date and time", "2027-03-01T12:10")
    sam.click("Save")
    wait(2s)
    expect maya.texts(css(".next-visit p"))
      == ["Next visit in 3 hours", "Monday, Mar 1 at 12:10 PM"]
    wait(200m)
    expect maya.is_visible("A visit was due Monday, Mar 1 at 12:10 PM")
    expect maya.is_checked("Hair")
  })
}

test "the next visit may be a year ahead, and no more" with scenarios {
  play(() => {
    home = furnished()
    (unset, home_id) = (NextVisit { at: none }, home.home_id)
    (latest, too_late) = (
      NextVisit { at: time.parse("2028-03-01T09:00:00Z") },
      NextVisit { at: time.parse("2028-03-01T10:00:00Z") },
    )
    expect home.sam.send(Server.visits.set_next(home_id, Edit.of(unset, too_late))) fails e
      and e.message == "That's over a year away."
    expect home.sam.send(Server.visits.set_next(home_id, Edit.of(unset, latest))) == latest
  })
}
