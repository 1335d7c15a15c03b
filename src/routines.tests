import test_tabs { BrowserTab, css, role }
import server/scenarios
import ./checklist { headings }
import ./main { play }
import ./places { Place }
import ./sample { Sample, furnished, home_with }
import ./today { verdict }

test "a parent lists a routine with old and new things, edits it and removes it"
    with scenarios, test_tabs {
  play(() => {
    home = furnished()
    tab = home.mayas_tab("/routines")
    tab.click("Add a routine")
    tab.type("Name", "Nappy change")
    tab.click("Add")
    expect tab.is_visible("List from 1 to 40 things.")
    for name in ["soap", "Wipes"] {
      tab.type("What it needs", name)
      tab.press("enter")
    }

    tab.click("Add")
    card = "[aria-label='Nappy change']"
    expect tab.texts(css("{card} strong")) == ["Soap", "Wipes"]
    expect tab.texts(css("{card} small")) == ["Trolley (Bathroom)", "Place not known"]
    expect tab.texts(css("{card} .reached strong")) == ["Soap"]

    tab.click("Edit Nappy change")
    tab.type("Where should its things be set out?", home.id("Counter"))
    tab.click("Save")
    expect tab.is_visible("Set out at: Counter (Kitchen)")

    tab.click("Edit Nappy change")
    tab.click("Remove")
    tab.click("Yes, remove")
    expect tab.texts(css("article h2")) == ["Bath", "Breakfast", "Hair"]
  })
}

test "a suggested routine brings its things' sizes, but says nothing of where they are"
    with scenarios, test_tabs {
  play(() => {
    home = furnished()
    tab = home.mayas_tab("/routines")
    tab.click("Add a routine")
    expect not tab.is_visible("Start from Breakfast")
    tab.click("Start from Baby's bath")
    tab.click("Add")
    added = home.maya.send(Server.things.list(home.home_id))
      .filter(it => it.whereabouts == "Place not known")
    expect added.map(it => "{it.details.name}: {it.details.bulk.spaces}")
      == ["Baby tub: 4", "Hooded towel: 2", "Baby wash: 1"]
  })
}

test "a suggestion is known by its name, whatever its case" with scenarios, test_tabs {
  play(() => {
    home = furnished()
    typed = Details { name: "bottle feed", things: ["kettle", " FORMULA", "Bottle", "Brush"] }
    _ = home.maya.send(Server.routines.add(home.home_id, typed))
    added = home.maya.send(Server.things.list(home.home_id))[6..]
    expect added.map(it => it.details.bulk) == [:large, :medium, :small, :small]
    tab = home.mayas_tab("/routines")
    tab.click("Add a routine")
    expect tab.is_visible("Start from Bedtime") and not tab.is_visible("Start from Bottle feed")
  })
}

const hair = Details { name: "Hair", things: ["Dryer"] }

test "a helper can't tick, add, edit or remove a routine" with scenarios, test_tabs {
  play(() => {
    home = furnished()
    (sam, home_id, id, refusal) =
      (home.sam, home.home_id, home.id("Hair"), "Only Maya can change that.")
    expect sam.send(Server.routines.set_coming(id, home_id, each(true, false))) fails e
      and e.message == refusal
    expect sam.send(Server.routines.add(home_id, hair)) fails e and e.message == refusal
    expect sam.send(Server.routines.update(home_id, id, Edit.of(hair, hair))) fails e
      and e.message == refusal
    expect sam.send(Server.routines.remove(home_id, id, Seen.of(hair))) fails e
      and e.message == refusal
    tab = home.sams_tab("/routines")
    expect tab.is_visible("Hair")
      and not tab.is_visible("Edit Hair")
      and not tab.is_visible("Add a routine")
  })
}

test "editing a routine keeps its tick, and a thing that's named twice is listed once"
    with scenarios {
  play(() => {
    home = furnished()
    home.tick("Hair")
    longer = Details { ..hair, things: ["Dryer", "Comb", " comb"] }
    saved =
      home.maya.send(Server.routines.update(home.home_id, home.id("Hair"), Edit.of(hair, longer)))
    expect saved.things == ["Dryer", "Comb"]
    expect home.maya.send(Server.routines.list(home.home_id)).map(it => it.is_coming)
      == [false, false, true]
  })
}

test "a thing can't be removed from under a routine, but its spot can" with scenarios {
  play(() => {
    var home = furnished()
    expect home.maya.send(
      Server.things.remove(home.home_id, home.id("Soap"), Seen.of(Thing { name: "Soap" }))
    ) fails e and e.message == "“Bath” uses this. Take it out of that routine first."

    stool = Place { name: "Stool", room: "Hall", capacity: 2, is_reachable: true }
    home.add_place(stool)
    at_stool = Edit.of(hair, Details { ..hair, spot: home.id("Stool") })
    _ = home.maya.send(Server.routines.update(home.home_id, home.id("Hair"), at_stool))
    home.maya.send(Server.places.remove(home.home_id, home.id("Stool"), Seen.of(stool)))
    expect home.maya.send(Server.routines.list(home.home_id))[2].details == hair
    expect home.maya.send(Server.routines.update(home.home_id, home.id("Hair"), at_stool)) fails e
      and e.message == "That place has been removed from this home."
  })
}

test "only a ticked routine is marked as coming up" with scenarios, test_tabs {
  play(() => {
    home = furnished()
    home.tick("Breakfast")
    expect home.sams_tab("/routines").texts(css("article:has(.badge) h2")) == ["Breakfast"]
  })
}

test "a routine's name is unique whatever its case, and it has at most 40 things" with scenarios {
  play(() => {
    home = furnished()
    (maya, home_id) = (home.maya, home.home_id)
    expect maya.send(Server.routines.add(home_id, Details { ..hair, name: "HAIR" })) fails e
      and e.message == "You already have a routine with this name."
    packing = Details { name: "Packing", things: List.filled_by(41, n => "Sock {n}") }
    expect maya.send(Server.routines.add(home_id, packing)) fails e
      and e.message == "List from 1 to 40 things."
    _ = maya.send(Server.routines.add(home_id, Details { ..packing, things: packing.things[..40] }))
    expect maya.send(Server.routines.list(home_id)).map(it => it.needs.size) == [2, 2, 1, 40]
  })
}

test "a routine that has changed since she looked isn't removed" with scenarios {
  play(() => {
    home = furnished()
    earlier = Seen.of(Details { ..hair, things: ["Soap"] })
    expect home.maya.send(Server.routines.remove(home.home_id, home.id("Hair"), earlier)) fails e
      and e.code == "changed_elsewhere"
  })
}

// ## Naming a routine's things

fn with_bottles() -> Sample {
  var home = furnished()
  home.add_thing("Bottle brush", :small, "Counter")
  home.add_thing("Bottle", :small, "Top shelf")
  home.add_thing("Soap, baby", :small, "Cupboard")
  home
}

// Maya starts a routine called Feed, and types this under "What it needs".
fn start_feed(home: Sample, typed: Str) -> BrowserTab {
  tab = home.mayas_tab("/routines")
  tab.click("Add a routine")
  tab.type("Name", "Feed")
  tab.type("What it needs", typed)
  tab
}

fn feed_needs(tab: BrowserTab) -> List<Text> { tab.texts(css("[aria-label=Feed] strong")) }

fn new_things(home: Sample) -> List<Text> {
  listed = home.maya.send(Server.things.list(home.home_id))
  listed.map(it => Text(it.details.name)).filter(name => not home.ids.has(name))
}

test "Enter lists the thing that she typed, and not the first suggestion"
    with scenarios, test_tabs {
  play(() => {
    home = with_bottles()
    (typed, listed, place) = each(
      ("Bottle", "Bottle", "Top shelf (Kitchen)"),
      ("bottle", "Bottle", "Top shelf (Kitchen)"),
      ("Brush", "Brush", "Place not known"),
    )
    tab = start_feed(home, typed)
    tab.press("enter")
    tab.click("Add")
    expect feed_needs(tab) == [listed] and tab.texts(css("[aria-label=Feed] small")) == [place]
    tab.click("Today")
    tab.click("Feed")
    expect verdict(tab).starts_with("Not ready yet")
  })
}

test "she can pick a suggestion by a tap, or by the arrows and Enter" with scenarios, test_tabs {
  play(() => {
    home = with_bottles()
    tab = start_feed(home, "Bot")
    if each(true, false) {
      tab.click(role(:option, "Bottle brush"))
    } else {
      tab.press("down")
      tab.press("enter")
    }

    tab.click("Add")
    expect feed_needs(tab) == ["Bottle brush"] and new_things(home).is_empty()
  })
}

test "text is only split at commas if it isn't a thing's name" with scenarios, test_tabs {
  play(() => {
    home = with_bottles()
    tab = start_feed(home, "Soap, baby")
    tab.press("enter")
    tab.type("What it needs", "Cup, Spoon")
    tab.press("enter")
    tab.click("Add")
    expect feed_needs(tab) == ["Soap, baby", "Cup", "Spoon"]
    expect new_things(home) == ["Cup", "Spoon"]
  })
}

test "saving an edit lists what she has typed, and nothing twice" with scenarios, test_tabs {
  play(() => {
    home = with_bottles()
    home.tick("Hair")
    tab = home.mayas_tab("/routines")
    tab.click("Edit Hair")
    tab.type("What it needs", "bottle; dryer")
    tab.click("Save")
    expect home.routine("Hair").things == ["Dryer", "Bottle"]
    tab.click("Today")
    expect verdict(tab).starts_with("Not ready yet") and headings(tab) == ["Bring down Bottle"]
  })
}

// Names that hold one another, and each sign that could end a name.
const tricky_names: [Name] = [
  "Soap", "Soap, baby", "baby", "Soap; dry", "Bar soap", "Bar", "9\" soap dish", "Bébé, soap",
]

type TrickyName = Int where 0 <= it <= 7
type Ending = enter | leave_field | save

test "a routine lists just the things that she names, whatever else she has" (
  owned: [TrickyName; 4],
  capitals: [Bool; 2],
  ending: Ending,
) with scenarios, test_tabs {
  set_time_limit(2m)
  play(() => {
    var home = home_with([("Shelf", "Hall", 9, true, :ordinary)])
    for name in Set.of(owned.map(at => copy tricky_names[at])) {
      home.add_thing(name, :small, "Shelf")
    }

    // The last is new, and is part of most of the others.
    named: List<Text> = [tricky_names[owned[3]], tricky_names[owned[2]], "oap"]
    tab = start_feed(home, "")
    for i, name in named.reversed() {
      tab.type(
        "What it needs",
        if capitals.get(i - 1) == true { unicode.upper(name) } else { copy name },
      )
      match if i < 2 { Ending.enter } else { ending } {
        :enter => tab.press("enter")
        :leave_field => tab.focus("Name")
        // A phone doesn't always take the focus from a field when a button is tapped.
        :save => tab.fire_event(css("dialog form"), "submit")
      }
    }

    if ending is not :save { tab.click("Add") }
    expect Set.of(feed_needs(tab)) == Set.of(named) and new_things(home) == ["oap"]
  })
}

test "she can paste a list, pick after a comma, and correct or remove what she has listed"
    with scenarios, test_tabs {
  play(() => {
    home = with_bottles()
    tab = start_feed(home, "Cup, ow")
    expect tab.texts(css("[role=option]")) == ["Towel", "Bowl"]
    tab.click(role(:option, "Bowl"))
    tab.type("What it needs", "soap, b")
    tab.click(role(:option, "Soap, baby"))
    tab.paste("What it needs", "Bib; Tub\nSpon")
    tab.press("backspace")
    expect tab.value("What it needs") == "Spon"
    tab.type("What it needs", "Spoon")
    tab.click("Remove: Bib")
    tab.click("Cup")
    expect tab.value("What it needs") == "Cup" and tab.is_focused("What it needs")
    tab.type("What it needs", "Mug")
    tab.click("Add")
    expect feed_needs(tab) == ["Bowl", "Soap, baby", "Tub", "Spoon", "Mug"]
  })
}
