import test_tabs { BrowserTab, css }
import server/scenarios
import ../share/entries { Mark, PlaceKind }
import ./helpers { new_helper, new_home }
import ./main { play }
import ./sample { Sample, furnished, marked_kitchen }

const shelf = Place { name: "Top shelf", room: "Kitchen", capacity: 6, is_reachable: false }

fn add_by_form(tab: BrowserTab, name: Str, room: Str, spaces: Str, is_reachable: Bool) {
  tab.click("Add a place")
  tab.type("Name", name)
  tab.type("Room", room)
  tab.type("Spaces", spaces)
  if is_reachable { tab.click("I can reach this on my own") }
  tab.click("Add")
}

test "a parent adds places, changes what she can reach, and removes one" with scenarios, test_tabs {
  play(() => {
    tab = new_home().0.open_tab("/")
    tab.click("Places")
    add_by_form(tab, "Top shelf", "Kitchen", "6", is_reachable: false)
    add_by_form(tab, "Low drawer", "kitchen ", "1", is_reachable: true)
    expect tab.texts(css(".room h2")) == ["Kitchen"]
    expect tab.texts(css(".low h4")) == ["Low drawer"]
    expect tab.texts(css(".used")) == ["0 of 6 spaces", "0 of 1 space"]

    tab.click("Edit Top shelf (Kitchen)")
    tab.click("I can reach this on my own")
    tab.click("Save")
    expect tab.texts(css(".low h4")) == ["Top shelf", "Low drawer"]

    tab.click("Edit Low drawer (Kitchen)")
    tab.click("Remove")
    tab.click("Yes, remove")
    expect tab.texts(css("h4")) == ["Top shelf"]
  })
}

test "a mistake in a place is explained, and what was typed stays" with scenarios, test_tabs {
  play(() => {
    (maya, home_id) = new_home()
    _ = maya.send(Server.places.add(home_id, shelf))
    tab = maya.open_tab("/homes/{home_id}/places")
    add_by_form(tab, "top shelf", "Kitchen", "0", is_reachable: false)
    expect tab.is_visible("Enter a number from 1 to 200.")
    tab.type("Spaces", "3")
    tab.click("Add")
    expect tab.is_visible("That room already has a place with this name.")
    tab.type("Room", "Bathroom")
    tab.click("Add")
    expect tab.texts(css("h4")) == ["Top shelf", "top shelf"]
  })
}

test "a helper sees the places, but can't say that one is reachable" with scenarios, test_tabs {
  play(() => {
    (maya, home_id) = new_home()
    (sam, id) = (new_helper(maya, home_id, "Sam"), maya.send(Server.places.add(home_id, shelf)))
    tab = sam.open_tab("/homes/{home_id}/places")
    expect tab.is_visible("Top shelf")
    expect not tab.is_visible("Add a place") and not tab.is_visible("Edit Top shelf (Kitchen)")

    lowered = Place { ..shelf, is_reachable: true }
    refusal = "Only Maya can change that."
    expect sam.send(Server.places.update(home_id, id, Edit.of(shelf, lowered))) fails e
      and e.message == refusal
    expect sam.send(Server.places.add(home_id, lowered)) fails e and e.message == refusal
    expect sam.send(Server.places.remove(home_id, id, Seen.of(shelf))) fails e
      and e.message == refusal
  })
}

test "an old form doesn't make a place reachable again" with scenarios {
  play(() => {
    (maya, home_id) = new_home()
    low = Place { ..shelf, is_reachable: true }
    id = maya.send(Server.places.add(home_id, low))
    _ = maya.send(Server.places.update(home_id, id, Edit.of(low, shelf)))
    late = Edit.of(low, Place { ..low, capacity: 9 })
    expect maya.send(Server.places.update(home_id, id, late)) fails e
      and e.code == "changed_elsewhere"
  })
}

test "a place that has changed since she looked isn't removed" with scenarios {
  play(() => {
    (maya, home_id) = new_home()
    id = maya.send(Server.places.add(home_id, shelf))
    expect maya.send(Server.places.remove(home_id, id, Seen.of(Place {
      ..shelf,
      capacity: 9,
    }))) fails e and e.code == "changed_elsewhere"
  })
}

test "a place can be made just as small as what's in it" with scenarios {
  play(() => {
    home = furnished()
    snug = Place { ..shelf, capacity: 2 }
    expect home.maya.send(
      Server.places.update(home.home_id, home.id("Top shelf"), Edit.of(shelf, snug))
    ) == snug
  })
}

test "the shelves star just what's needed, above or below the line" with scenarios, test_tabs {
  play(() => {
    home = furnished()
    home.tick("Bath")
    tab = home.sams_tab("/places")
    expect tab.texts(css(".kept .needed")) == ["Towel", "Soap"]
    expect tab.texts(css(".kept button:has(svg)")) == ["Towel", "Soap"]
    expect tab.texts(css(".low .needed")) == ["Soap"]
    expect tab.texts(css(".kept .large")) == ["Tub"]
  })
}

test "she marks a place, and a helper sees the marks of places and of what's in them"
    with scenarios, test_tabs {
  play(() => {
    home = marked_kitchen()
    maya = home.mayas_tab("/places")
    maya.click("Edit Drawer (Kitchen)")
    maya.type("Kind of place", "childproof")
    maya.click("Save")
    maya.click("Edit Counter (Kitchen)")
    maya.type("Kind of place", "ordinary")
    maya.click("Save")
    sam = home.sams_tab("/places")
    expect sam.texts(css(".label h4, .label .mark")) == [
      "Cupboard", "Childproof", "Fridge top", "Cold",
      "Counter", "Drawer", "Childproof", "Fridge door", "Cold",
    ]

    expect sam.texts(css(".kept .mark")) == ["Keep from the child", "Keep cold"]
    expect sam.has_text("Move Knife", "Keep from the child")
  })
}

test "a place may be of any kind whatever is in it, and only she says which" with scenarios {
  play(() => {
    home = marked_kitchen()
    (name, kind) = (each("Cupboard", "Fridge top"), each(PlaceKind.all))
    was = home.place(name)
    change = Edit.of(was, Place { ..was, kind })
    expect home.sam.send(Server.places.update(home.home_id, home.id(name), change)) fails e
      and e.message == "Only Maya can change that."
    expect home.place(name) == was
    home.set_kind(name, kind)
    expect home.place(name).kind == kind
  })
}

fn marks(home: Sample) -> List<Mark> {
  ["Oats", "Pan", "Knife", "Milk"].map(name => home.thing(name).mark)
}

test "making a place cold offers to mark its unmarked things, in the same save"
    with scenarios, test_tabs {
  play(() => {
    home = marked_kitchen()
    home.set_mark("Milk", :unmarked)
    (tab, offer) = (home.mayas_tab("/places"), "Mark Oats and Pan “Keep cold” too")
    tab.click("Edit Cupboard (Kitchen)")
    expect not tab.is_visible(offer)
    tab.type("Kind of place", "cold")
    (is_accepted, kind) =
      each((true, PlaceKind.cold), (false, PlaceKind.cold), (true, PlaceKind.ordinary))
    if is_accepted { tab.click(offer) }
    tab.type("Kind of place", kind.name)
    tab.click("Save")
    mark: Mark = if is_accepted and kind is :cold { :cold } else { :unmarked }
    expect home.place("Cupboard").kind == kind
    expect marks(home) == [mark, mark, :dangerous, :unmarked]
  })
}

test "a late save only marks the things that were offered, and are still there and unmarked"
    with scenarios {
  play(() => {
    var home = marked_kitchen()
    home.add_thing("Jam", :small, "Cupboard")
    offered = ["Oats", "Pan", "Jam"].map(name => home.id(name))
    home.set_mark("Oats", :dangerous)
    home.set_mark("Milk", :unmarked)
    home.record("Pan", "Cupboard", "Drawer")
    home.record("Milk", "Fridge top", "Cupboard")
    (id, was) = (home.id("Cupboard"), home.place("Cupboard"))
    too_small = Edit.of(was, Place { ..was, kind: :cold, capacity: 1 })
    expect home.maya.send(Server.places.update(home.home_id, id, too_small, offered)) fails _
    expect home.thing("Jam").mark is :unmarked
    change = Edit.of(was, Place { ..was, kind: :cold })
    _ = home.maya.send(Server.places.update(home.home_id, id, change, offered))
    expect marks(home) == [:dangerous, :unmarked, :dangerous, :unmarked]
    expect home.thing("Jam").mark is :cold
  })
}
