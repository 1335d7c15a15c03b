import calls { Edit }
import tasks
import test_tabs { BrowserTab, css }
import server/scenarios { becomes_true, kill, start, wait }
import ../share/entries { Capacity }
import ./account { sign_in_by_form }
import ./helpers { new_helper }
import ./household { add_place, add_routine, add_thing, make_essential }
import ./main { play }
import ./places { Place }
import ./planner/generated_homes { Cramped }
import ./planner/slow_models { accepts }
import ./routines
import ./sample { PlaceRow, Sample, furnished, home_with }
import ./things { Thing }
import ./today { verdict }
import ./history

pub fn lines(tab: BrowserTab) -> List<Text> { tab.texts(css(".moves li")) }

pub fn press_done(tab: BrowserTab, names: [Str]) {
  for name in names {
    tab.click("Done: {name}")
    wait(1s)
  }
}

fn first_step(home: Sample) -> Step {
  copy home.maya.send(Server.today.summary(home.home_id)).list.steps[0].step
}

test "a helper works through the list, and the home becomes ready" with scenarios, test_tabs {
  play(() => {
    home = furnished()
    for routine in ["Bath", "Breakfast"] { home.tick(routine) }
    tab = home.sams_tab()
    expect tab.texts(css(".step hgroup p")) == ["For Bath", "For Breakfast"]
    expect lines(tab) == [
      "To make room, move Dryer from Trolley (Bathroom) to Cupboard (Bathroom).",
      "Take Towel from Cupboard (Bathroom) to Trolley (Bathroom).",
      "Take Oats from Top shelf (Kitchen) to Counter (Kitchen).",
    ]

    tab.click("Done: Oats")
    expect verdict(tab) == "Not ready yet: Of the 4 things Maya will need, 1 is out of reach."
    wait(1s)
    tab.click("Done: Towel")
    expect verdict(tab) == "Ready: Everything for Bath and Breakfast is within reach."
    expect tab.is_visible("There's nothing to bring down.")
    expect home.whereabouts("Dryer") == "Cupboard (Bathroom)"
  })
}

test "a step gives her note, and names only the ticked routines" with scenarios, test_tabs {
  play(() => {
    var home = furnished()
    pills = Thing { name: "Pills", is_essential: true, note: "Lid loose" }
    _ = home.maya.send(Server.things.add(home.home_id, pills, home.id("Top shelf")))
    for name in ["Swim", "Picnic"] { home.add_routine(name, ["Towel"]) }
    for name in ["Bath", "Picnic"] { home.tick(name) }
    tab = home.sams_tab()
    expect tab.texts(css(".step hgroup p")) == ["For Bath and Picnic", "Always needed"]
    expect tab.texts(css(".step .note")) == ["Maya says: “Lid loose”"]
  })
}

test "Undo puts the whole step back on the list" with scenarios, test_tabs {
  play(() => {
    home = furnished()
    home.tick("Bath")
    tab = home.sams_tab()
    press_done(tab, ["Towel"])
    tab.click("Undo")
    expect verdict(tab).starts_with("Not ready yet") and lines(tab).size == 2
    expect home.whereabouts("Dryer") == "Trolley (Bathroom)"
  })
}

test "an Undo that couldn't be saved can be pressed again" with scenarios, test_tabs {
  play(() => {
    home = furnished()
    home.tick("Bath")
    tab = home.sams_tab()
    press_done(tab, ["Towel"])
    tab.set_network(:offline)
    tab.click("Undo")
    wait(2m)
    tab.set_network(:ok)
    wait(2m)
    expect tab.is_visible("That wasn't undone, so Towel is still recorded as moved.")
    tab.click("Undo")
    expect verdict(tab).starts_with("Not ready yet") and not tab.is_visible("Undo")
  })
}

test "whatever the network does, an Undo withdraws the verdict, and is saved or offered again"
    with scenarios, test_tabs {
  set_time_limit(2m)
  play(() => {
    home = furnished()
    home.tick("Bath")
    tab = home.sams_tab()
    press_done(tab, ["Towel"])
    tab.set_network(each(:offline, :lost_request(1000), :lost_reply(1000), :late_request(5s)))
    tab.click("Undo")
    expect not verdict(tab).starts_with("Ready")
    wait(each(5s, 2m))
    tab.set_network(:ok)
    wait(1m)
    is_saved = home.whereabouts("Towel") == "Cupboard (Bathroom)"
    is_in_doubt = tab.is_visible("That may not have been undone. Check where Towel is recorded.")
    expect tab.is_visible("Undo") == (is_in_doubt or not is_saved)
  })
}

test "when everything low down is needed, the list says so and takes nothing away"
    with scenarios, test_tabs {
  play(() => {
    home = furnished()
    for routine in ["Bath", "Breakfast", "Hair"] { home.tick(routine) }
    tab = home.sams_tab()
    expect lines(tab) == ["Take Towel from Cupboard (Bathroom) to Counter (Kitchen)."]
    tab.click("Done: Towel")
    expect tab.is_visible("No room within reach for Oats") and verdict(tab).starts_with("Not ready")
    expect not tab.is_visible("There's nothing to bring down.")
  })
}

test "a thing that isn't where the list says has to be found" with scenarios, test_tabs {
  play(() => {
    home = furnished()
    home.tick("Breakfast")
    tab = home.sams_tab()
    tab.click("Oats is somewhere else")
    tab.click("Somewhere else, or can't find it")
    expect tab.texts(css(".step h3")) == ["Find Oats"] and verdict(tab).starts_with("Not ready")
    tab.click("Say where Oats is")
    tab.click("Cupboard (Bathroom)")
    expect lines(tab).last() == "Take Oats from Cupboard (Bathroom) to Trolley (Bathroom)."
  })
}

pub fn headings(tab: BrowserTab) -> List<Text> { tab.texts(css(".leaving h3")) }

fn say_where(tab: BrowserTab, thing: Str, place: Str) {
  tab.click("Say where {thing} is")
  tab.click("{place} (Kitchen)")
  wait(1s)
}

const high_shelf: PlaceRow = ("Shelf", "Kitchen", 20, false, :ordinary)

// She can only reach the counter. Breakfast is ticked, its oats are on the shelf, and her pills are
// lost.
fn with_lost_pills(counter: Capacity) -> Sample {
  var home = home_with([high_shelf, ("Counter", "Kitchen", counter, true, :ordinary)])
  home.add_thing("Oats", :medium, "Shelf")
  home.add_lost_essential("Pills", :small)
  home.add_routine("Breakfast", ["Oats"])
  home.tick("Breakfast")
  home
}

const kept_for_pills = "Room is being kept for Pills."

test "room is held for her lost pills, and they get it once they're found"
    with scenarios, test_tabs {
  play(() => {
    home = with_lost_pills(counter: 2)
    tab = home.sams_tab()
    expect headings(tab) == ["Find Pills", "No room within reach for Oats"]
    expect tab.is_visible(kept_for_pills) and home.mayas_tab().is_visible(kept_for_pills)
    say_where(tab, "Pills", "Shelf")
    expect headings(tab) == ["Bring down Pills", "No room within reach for Oats"]
    expect lines(tab) == ["Take Pills from Shelf (Kitchen) to Counter (Kitchen)."]
    expect not tab.has_text(css("body"), "Room is being kept")
  })
}

test "the message names each lost thing that has room, and no other" with scenarios, test_tabs {
  play(() => {
    var home = with_lost_pills(counter: 3)
    home.add_lost_essential("Inhaler", :medium)
    home.add_lost_essential("Nebuliser", :large)
    tab = home.sams_tab()
    expect headings(tab)
      == ["Find Nebuliser", "Find Inhaler", "Find Pills", "No room within reach for Oats"]
    expect tab.is_visible("Room is being kept for Inhaler and Pills.")
  })
}

test "lost pills that only a routine needs hold no room, and come after the steps"
    with scenarios, test_tabs {
  play(() => {
    home = with_lost_pills(counter: 2)
    pills = Edit.of(Thing { name: "Pills", is_essential: true }, Thing { name: "Pills" })
    _ = home.maya.send(Server.things.update(home.home_id, home.id("Pills"), pills))
    home.add_to_routine("Breakfast", "Pills")
    expect headings(home.sams_tab()) == ["Bring down Oats", "Find Pills"]
  })
}

test "a move by hand may use held room, and the home still isn't ready" with scenarios, test_tabs {
  play(() => {
    home = with_lost_pills(counter: 2)
    home.record("Oats", "Shelf", "Counter")
    tab = home.sams_tab()
    expect home.whereabouts("Oats") == "Counter (Kitchen)"
    expect headings(tab) == ["Find Pills"] and verdict(tab).starts_with("Not ready")
    expect not tab.is_visible("There's nothing to bring down.")
  })
}

test "the towel leaves its spot for a lost nebuliser, and the home ends up ready"
    with scenarios, test_tabs {
  play(() => {
    var home = home_with([
      high_shelf,
      ("Trolley", "Kitchen", 4, true, :ordinary),
      ("Rail", "Kitchen", 2, true, :ordinary),
    ])
    home.add_thing("Towel", :medium, "Shelf")
    home.add_lost_essential("Nebuliser", :large)
    home.add_routine("Bath", ["Towel"], spot: "Trolley")
    home.tick("Bath")
    tab = home.sams_tab()
    expect headings(tab) == ["Find Nebuliser", "Bring down Towel"]
    expect lines(tab) == ["Take Towel from Shelf (Kitchen) to Rail (Kitchen)."]
    tab.click("Done: Towel")
    say_where(tab, "Nebuliser", "Shelf")
    expect lines(tab) == ["Take Nebuliser from Shelf (Kitchen) to Trolley (Kitchen)."]
    tab.click("Done: Nebuliser")
    expect verdict(tab).starts_with("Ready")
  })
}

test "a helper who gives up on a step is reminded of what they cleared for it"
    with scenarios, test_tabs {
  play(() => {
    home = furnished()
    home.tick("Bath")
    tab = home.sams_tab()
    tab.click("Towel is somewhere else")
    expect tab.is_visible("If you've already moved Dryer, record that under Things too.")
  })
}

test "a step waits for the one that makes its room" with scenarios, test_tabs {
  play(() => {
    var home = furnished()
    for name in ["Duck", "Sponge"] { home.add_thing(name, :small, "Cupboard") }
    home.add_routine("Play", ["Soap", "Duck", "Sponge"])
    home.tick("Play")
    tab = home.sams_tab()
    expect tab.is_enabled("Done: Duck") and tab.is_disabled("Done: Sponge")
    tab.click("Done: Duck")
    expect tab.is_enabled("Done: Sponge")
  })
}

// If the duck took the last space, nothing could be cleared to make room for the pills.
test "a step waits if it would take the room that an earlier one needs" {
  var home = Household {}
  add_place(edit home, "trolley", 3, is_reachable: true)
  add_place(edit home, "cabinet", 2, is_reachable: false)
  add_place(edit home, "hook", 1, is_reachable: false)
  add_thing(edit home, "dryer", :medium, "trolley")
  for id in ["pills", "soap"] { add_thing(edit home, id, :small, "cabinet") }
  add_thing(edit home, "duck", :small, "hook")
  make_essential(edit home, "pills")
  add_routine(edit home, "bath", ["soap", "duck"])
  expect of(home).steps.map(it => (it.thing_id, it.is_waiting))
    == [("pills", false), ("soap", true), ("duck", true)]
}

test "a step is offered just when the rest of the list could still be done after it" (
  cramped: Cramped,
) {
  home = cramped.home()
  list = of(home).steps
  for first in list {
    rest = list.filter(it => it != first).map(it => it.step)
    expect first.is_waiting != accepts(home, [first.step] + rest)
  }
}

test "a late Done can't clear away a thing that she has ticked since" with scenarios, test_tabs {
  play(() => {
    home = furnished()
    home.tick("Bath")
    tab = home.sams_tab()
    tab.set_network(:late_request(1s))
    tab.click("Done: Towel")
    home.tick("Hair")
    expect becomes_true(
      5s,
      () => tab.has_text(css("body"), "“Dryer” is needed now, so it has to stay"),
    )
    expect home.whereabouts("Dryer") == "Trolley (Bathroom)"
    expect lines(tab) == ["Take Towel from Cupboard (Bathroom) to Counter (Kitchen)."]
  })
}

test "Done is stopped once if the step changed while the helper was carrying it"
    with scenarios, test_tabs {
  play(() => {
    var home = furnished()
    home.tick("Bath")
    tab = home.sams_tab()
    home.add_place(Place { name: "Rail", room: "Bathroom", capacity: 2, is_reachable: true })
    wait(5s)
    tab.click("Done: Towel")
    expect tab.has_text(css("body"), "has changed since")
    expect home.whereabouts("Towel") == "Cupboard (Bathroom)"
    wait(1s)
    tab.click("Done: Towel")
    expect home.whereabouts("Towel") == "Rail (Bathroom)"
  })
}

const put_dryer_back =
  "Dryer is no longer to be moved. If you've moved it, put it back: Trolley (Bathroom)."

test "a helper who has cleared a thing is told to put it back once she needs it"
    with scenarios, test_tabs {
  play(() => {
    home = furnished()
    home.tick("Bath")
    tab = home.sams_tab()
    home.tick("Hair")
    for _ in 0..2 {
      wait(5s)
      tab.click("Done: Towel")
    }

    expect verdict(tab).starts_with("Ready") and tab.is_visible(put_dryer_back)
    tab.click("Dryer is there")
    expect not tab.is_visible(put_dryer_back)
  })
}

test "a helper isn't told to put a thing back where it doesn't suit" with scenarios, test_tabs {
  play(() => {
    home = furnished()
    home.set_kind("Cupboard", :childproof)
    home.set_mark("Dryer", :dangerous)
    home.tick("Bath")
    tab = home.sams_tab()
    home.tick("Hair")
    wait(5s)
    expect tab.texts(css(".leaving [role=alert] strong")) == [
      "Dryer is no longer to be moved. It's recorded in Trolley (Bathroom), which doesn't suit it. If you've moved it, record where it is.",
    ]
  })
}

test "Undo says where a thing really is, so no mark refuses it" with scenarios {
  play(() => {
    home = furnished()
    home.tick("Bath")
    step = first_step(home)
    home.sam.send(Server.checklist.mark_done(home.home_id, Seen.of(step)))
    home.set_mark("Towel", :cold)
    home.set_mark("Dryer", :dangerous)
    home.sam.send(Server.checklist.undo(home.home_id, step))
    expect home.whereabouts("Towel") == "Cupboard (Bathroom)"
    expect home.whereabouts("Dryer") == "Trolley (Bathroom)"
  })
}

test "if she marks the towel just as Done is pressed, it's brought before the mark or not at all"
    with scenarios {
  play(() => {
    simulate(only: [], () => {
      home = furnished()
      home.tick("Bath")
      done = Server.checklist.mark_done(home.home_id, Seen.of(first_step(home)))
      towel = home.thing("Towel")
      mark = Server.things.update(
        home.home_id,
        home.id("Towel"),
        Edit.of(towel, Thing { ..towel, mark: :cold }),
      )
      replies = tasks.map_index(2, i => if i == 0 {
        home.sam.post_call(done)
      } else {
        home.maya.post_call(mark)
      })

      was_brought = replies[0].status() == 200
      expect replies[1].status() == 200
        and (was_brought or replies[0].contains("should be kept cold"))
      expect (home.whereabouts("Towel") == "Trolley (Bathroom)") == was_brought
      expect (home.whereabouts("Dryer") == "Cupboard (Bathroom)") == was_brought
    })
  })
}

test "a helper is told to put a thing back though their tab was closed, until they answer"
    with scenarios, test_tabs {
  play(() => {
    home = furnished()
    home.tick("Bath")
    home.sams_tab().close()
    home.tick("Hair")
    tab = home.sams_tab()
    expect tab.is_visible(put_dryer_back)
    tab.reload()
    expect tab.is_visible(put_dryer_back)
    tab.click("I'm leaving")
    expect tab.texts(css("dialog [role=alert] strong")) == [put_dryer_back]
    tab.click("Not yet")
    tab.click("Dryer is there")
    tab.reload()
    expect not tab.is_visible(put_dryer_back)
  })
}

// Each way that the step which clears the dryer can change, stay or be done by someone else.
fn change_the_list(edit home: Sample, way: Int) {
  match way {
    0 => home.tick("Hair")
    1 => home.tick("Breakfast")
    2 => home.untick("Bath")
    3 => home.add_place(Place { name: "Rail", room: "Bathroom", capacity: 2, is_reachable: true })
    4 => home.record("Towel", "Cupboard", "Counter", by_maya: true)
    5 => home.record("Dryer", "Trolley", "Counter", by_maya: true)
    6 => home.set_reach("Trolley", false)
    else => home.maya.send(Server.checklist.mark_done(home.home_id, Seen.of(first_step(home))))
  }
}

type Away = stays | on_another_screen | closed | signed_out

fn sign_out(tab: BrowserTab) {
  tab.click("Your account")
  tab.click("Sign out")
}

// Sam is shown the list, and then this happens while he's away. Returns the tab that he's back in.
fn after_being(away: Away, edit home: Sample, meanwhile: fn(edit Sample)) -> BrowserTab {
  tab = home.sams_tab()
  match away {
    :stays => {}
    :on_another_screen => tab.click("Routines")
    :closed => tab.close()
    :signed_out => sign_out(tab)
  }

  meanwhile(edit home)
  wait(5s)
  if away is :closed { return home.sams_tab() }
  if away is :signed_out { sign_in_by_form(tab, "sam", "a-password") }
  tab.click("Today")
  tab
}

test "a thing that a helper was told to clear is still listed, recorded as moved, or called back"
    with scenarios, test_tabs {
  set_time_limit(5m)
  play(() => {
    var home = furnished()
    home.tick("Bath")
    (away, way) = (each(Away.all), each(0..8))
    tab = after_being(away, edit home, it => change_the_list(edit it, way))
    is_listed = lines(tab).any(line => line.contains("Dryer"))
    is_recorded = home.whereabouts("Dryer") != "Trolley (Bathroom)"
    alerts = Int(not is_listed and not is_recorded)
    expect tab.count(css(".leaving [role=alert]")) == alerts
    tab.reload()
    expect tab.count(css(".leaving [role=alert]")) == alerts
    tab.click("I'm leaving")
    expect tab.count(css("dialog [role=alert]")) == alerts
  })
}

test "a thing that's recorded somewhere else isn't called back when it returns"
    with scenarios, test_tabs {
  play(() => {
    home = furnished()
    home.tick("Bath")
    tab = home.sams_tab()
    home.tick("Hair")
    wait(5s)
    expect tab.is_visible(put_dryer_back)
    is_by_sam = each(true, false)
    if is_by_sam { tab.click("Things") }
    for (from, to) in [("Trolley", "Cupboard"), ("Cupboard", "Trolley")] {
      if is_by_sam {
        tab.click("Move Dryer")
        tab.click("{to} (Bathroom)")
      } else {
        home.record("Dryer", from, to, by_maya: true)
      }

      wait(5s)
    }

    tab.click("Today")
    expect home.whereabouts("Dryer") == "Trolley (Bathroom)" and not tab.is_visible(put_dryer_back)
  })
}

test "a sign-off ends the alert, and forgets the clearings that were shown"
    with scenarios, test_tabs {
  play(() => {
    home = furnished()
    home.tick("Bath")
    tab = home.sams_tab()
    if each(true, false) { home.tick("Hair") }
    wait(5s)
    tab.click("I'm leaving")
    tab.click("Leave anyway")
    wait(5s)
    home.tick("Hair")
    wait(5s)
    expect not tab.is_visible(put_dryer_back)
    tab.reload()
    expect tab.is_visible("Bring down Towel") and not tab.is_visible(put_dryer_back)
  })
}

test "nobody else who signs in to that browser is told to put it back" with scenarios, test_tabs {
  play(() => {
    home = furnished()
    _ = new_helper(home.maya, home.home_id, "Lou")
    home.tick("Bath")
    tab = home.sams_tab()
    home.tick("Hair")
    wait(5s)
    for name in ["lou", "maya", "sam"] {
      sign_out(tab)
      sign_in_by_form(tab, name, "a-password")
      expect tab.is_visible("Bring down Towel")
      expect tab.is_visible(put_dryer_back) == (name == "sam")
    }
  })
}

test "a helper's tabs share the alert, and either can answer it" with scenarios, test_tabs {
  play(() => {
    home = furnished()
    home.tick("Bath")
    first = home.sams_tab()
    home.tick("Hair")
    second = home.sams_tab()
    wait(5s)
    expect first.is_visible(put_dryer_back) and second.is_visible(put_dryer_back)
    second.click("I'm leaving")
    expect second.is_focused("A note for Maya")
    second.click(css("dialog [role=alert] button"))
    expect not first.is_visible(put_dryer_back) and not second.is_visible(put_dryer_back)
    expect second.is_visible("Before you go")
  })
}

test "the alert is still shown in a browser that can't store it" with scenarios, test_tabs {
  play(() => {
    home = furnished()
    tab = home.sams_tab()
    tab.set_storage_full(true)
    for routine in ["Bath", "Hair"] {
      home.tick(routine)
      wait(5s)
    }

    expect tab.is_visible(put_dryer_back)
    tab.click("I'm leaving")
    expect tab.texts(css("dialog [role=alert] strong")) == [put_dryer_back]
  })
}

test "a step is recorded without complaint, whatever the network does" with scenarios, test_tabs {
  play(() => {
    home = furnished()
    home.tick("Bath")
    tab = home.sams_tab()
    tab.set_network(each(:lost_request(1), :lost_reply(1), :repeat(5s)))
    tab.click("Done: Towel")
    wait(45s)
    expect verdict(tab).starts_with("Ready") and not tab.has_text(css("body"), "just moved")
  })
}

test "of two helpers who press Done at once, the second is told that it has been moved"
    with scenarios {
  play(() => {
    simulate(only: [], () => {
      home = furnished()
      home.tick("Bath")
      pair = [copy home.sam, new_helper(home.maya, home.home_id, "Lou")]
      done = Server.checklist.mark_done(home.home_id, Seen.of(first_step(home)))
      replies = tasks.map_index(2, i => pair[i].post_call(done))
      expect replies.count(reply => reply.status() == 200) == 1
      expect replies.count(reply => reply.contains("Someone has just moved")) == 1
    })
  })
}

test "if she ticks Hair just as Done is pressed, the dryer is cleared before the tick or not at all"
    with scenarios {
  play(() => {
    simulate(only: [], () => {
      home = furnished()
      home.tick("Bath")
      done = Server.checklist.mark_done(home.home_id, Seen.of(first_step(home)))
      tick = Server.routines.set_coming(home.id("Hair"), home.home_id, true)
      replies = tasks.map_index(2, i => if i == 0 {
        home.sam.post_call(done)
      } else {
        home.maya.post_call(tick)
      })

      was_cleared = replies[0].status() == 200
      expect replies[1].status() == 200 and (was_cleared or replies[0].contains("is needed now"))
      expect home.maya.send(Server.history.list(home.home_id))[0].event == :ticked("Hair", true)
      expect home.maya.send(Server.today.summary(home.home_id)).standing.missing
        == [if was_cleared { "Dryer" } else { "Towel" }]
    })
  })
}

test "a step is saved whole or not at all if the server crashes, and lasts through a restart"
    with scenarios {
  play(() => {
    home = furnished()
    home.tick("Bath")
    done = Server.checklist.mark_done(home.home_id, Seen.of(first_step(home)))
    same_call = home.sam.with_header("idempotency-key", "towel")
    _ = simulate(() => same_call.post_call(done))
    expect home.whereabouts("Towel") != home.whereabouts("Dryer")
    same_call.send(done)
    kill()
    start([])
    expect home.whereabouts("Towel") == "Trolley (Bathroom)"
    expect home.maya.send(Server.today.summary(home.home_id)).standing.readiness is :ready
  })
}
