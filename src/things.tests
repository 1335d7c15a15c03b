import tasks
import test_tabs { BoundingBox, css }
import server/scenarios { wait }
import ../share/entries { Mark }
import ./helpers { new_helper }
import ./main { play }
import ./places { Place }
import ./sample { furnished, marked_kitchen }

test "a parent adds a thing, edits it and removes it" with scenarios, test_tabs {
  play(() => {
    home = furnished()
    tab = home.mayas_tab("/things")
    tab.click("Add a thing")
    tab.type("Name", "Pills")
    tab.type("Where is it now?", home.id("Top shelf"))
    tab.click("Add")
    expect tab.texts(css("td strong")) == ["Bowl", "Dryer", "Oats", "Pills", "Soap", "Towel", "Tub"]
    expect home.whereabouts("Pills") == "Top shelf (Kitchen)"

    tab.click("Edit Pills")
    tab.click("I always need this within reach")
    tab.click("Save")
    (low, high) = ("Within reach", "Out of reach")
    expect tab.texts(css("td .badge")) == [low, low, high, "Needed, out of reach", low, high, high]

    tab.click("Edit Pills")
    tab.click("Remove")
    tab.click("Yes, remove")
    expect tab.count(css("td strong")) == 6
  })
}

test "a helper records a move, and the shelves show it" with scenarios, test_tabs {
  play(() => {
    tab = furnished().sams_tab("/places")
    expect tab.texts(css(".used"))
      == ["6 of 12 spaces", "3 of 3 spaces", "2 of 6 spaces", "1 of 3 spaces"]
    expect tab.texts(css(".low .kept button")) == ["Soap", "Dryer", "Bowl"]
    tab.click("Move Towel")
    expect tab.texts(css(".choice small"))
      == ["Bathroom · no room", "Kitchen · 2 free", "Bathroom · recorded here", "Kitchen · 4 free"]
    expect tab.is_disabled("Trolley (Bathroom)")
    tab.click("Counter (Kitchen)")
    expect tab.texts(css(".used"))
      == ["4 of 12 spaces", "3 of 3 spaces", "2 of 6 spaces", "3 of 3 spaces"]
    expect tab.attribute(css(".room:last-child .shelf:not(.low *) .plank div"), "style")
        ?.contains("33%")
      == true

    tab.click("Things")
    expect not tab.is_visible("Add a thing") and not tab.is_visible("Edit Soap")
    tab.click("Move Soap")
    tab.click("Somewhere else, or can't find it")
    expect tab.is_visible("Place not known")
  })
}

test "a helper can't add, edit or remove a thing" with scenarios {
  play(() => {
    home = furnished()
    (soap, refusal) = (Thing { name: "Soap" }, "Only Maya can change that.")
    change = Edit.of(soap, Thing { ..soap, is_essential: true })
    expect home.sam.send(Server.things.add(home.home_id, Thing { name: "Comb" }, none)) fails e
      and e.message == refusal
    expect home.sam.send(Server.things.update(home.home_id, home.id("Soap"), change)) fails e
      and e.message == refusal
    expect home.sam.send(Server.things.remove(home.home_id, home.id("Soap"), Seen.of(soap))) fails e
      and e.message == refusal
  })
}

test "nothing that the parent edits can overfill a place or strand a thing" with scenarios {
  play(() => {
    home = furnished()
    (maya, home_id, trolley_id) = (home.maya, home.home_id, home.id("Trolley"))
    expect maya.send(Server.things.add(home_id, Thing { name: "Comb" }, trolley_id)) fails e
      and e.message.starts_with("There isn't room in “Trolley (Bathroom)”.")
    expect maya.send(Server.things.add(home_id, Thing { name: " SOAP" }, none)) fails e
      and e.message.starts_with("Something else has this name")

    grown = Edit.of(Thing { name: "Soap" }, Thing { name: "Soap", bulk: :medium })
    expect maya.send(Server.things.update(home_id, home.id("Soap"), grown)) fails e
      and e.message.starts_with("At this size it wouldn't fit")

    trolley = Place { name: "Trolley", room: "Bathroom", capacity: 3, is_reachable: true }
    shrunk = Edit.of(trolley, Place { ..trolley, capacity: 2 })
    expect maya.send(Server.places.update(home_id, trolley_id, shrunk)) fails e
      and e.message.starts_with("What's there now takes 3 spaces.")
    expect maya.send(Server.places.remove(home_id, trolley_id, Seen.of(trolley))) fails e
      and e.message.starts_with("There are still things in that place.")
    expect maya.send(Server.things.list(home_id)).size == 6
  })
}

test "three people race for the counter's last two spaces, and one gets them" with scenarios {
  play(() => {
    simulate(only: [], () => {
      home = furnished()
      people = [copy home.maya, copy home.sam, new_helper(home.maya, home.home_id, "Lou")]
      tries = [
        home.move("Towel", "Cupboard", "Counter"),
        home.move("Oats", "Top shelf", "Counter"),
        home.move("Dryer", "Trolley", "Counter"),
      ]
      replies = tasks.map_index(
        3,
        i => people[i].post_call(Server.things.record_move(home.home_id, tries[i])),
      )
      expect replies.count(reply => reply.status() == 200) == 1
      expect replies.count(reply => reply.contains("There isn't room")) == 2
    })
  })
}

test "a search finds things by their room, with each one's place and size"
    with scenarios, test_tabs {
  play(() => {
    tab = furnished().sams_tab("/things")
    tab.type(css("input[type=search]"), "kitchen")
    wait(1s)
    expect tab.texts(css("tbody td")) == [
      "Bowl", "Counter (Kitchen)", "Within reach", "Small", "Move",
      "Oats", "Top shelf (Kitchen)", "Out of reach", "Medium", "Move",
    ]
  })
}

test "a thing that has changed since she looked isn't removed" with scenarios {
  play(() => {
    home = furnished()
    earlier = Seen.of(Thing { name: "Tub", bulk: :medium })
    expect home.maya.send(Server.things.remove(home.home_id, home.id("Tub"), earlier)) fails e
      and e.code == "changed_elsewhere"
  })
}

test "she marks things, and a helper sees the marks" with scenarios, test_tabs {
  play(() => {
    home = marked_kitchen()
    maya = home.mayas_tab("/things")
    maya.click("Add a thing")
    maya.type("Name", "Bleach")
    maya.type("Mark", "dangerous")
    maya.click("Add")
    maya.click("Edit Oats")
    maya.type("Mark", "cold")
    maya.click("Save")
    maya.click("Edit Knife")
    maya.type("Mark", "unmarked")
    maya.click("Save")
    expect home.sams_tab("/things").texts(css("td strong, td .mark"))
      == ["Bleach", "Keep from the child", "Knife", "Milk", "Keep cold", "Oats", "Keep cold", "Pan"]
  })
}

test "a thing may have any mark wherever it is, and only she says which" with scenarios {
  play(() => {
    home = marked_kitchen()
    (name, mark) = (each("Knife", "Milk"), each(Mark.all))
    was = home.thing(name)
    change = Edit.of(was, Thing { ..was, mark })
    expect home.sam.send(Server.things.update(home.home_id, home.id(name), change)) fails e
      and e.message == "Only Maya can change that."
    expect home.thing(name) == was
    home.set_mark(name, mark)
    expect home.thing(name).mark == mark
  })
}

test "each choice of places labels those that don't suit the thing, and still takes them"
    with scenarios, test_tabs {
  play(() => {
    home = marked_kitchen()
    tab = home.mayas_tab("/things")
    unsuitable = css(".choice:has(.unsuitable) strong")
    tab.click("Move Oats")
    expect tab.texts(unsuitable) == ["Fridge door", "Fridge top"]
    tab.click("Cancel")
    tab.click("Move Knife")
    expect tab.texts(unsuitable) == ["Drawer", "Fridge door", "Fridge top"]
    tab.click("Drawer (Kitchen)")
    expect home.whereabouts("Knife") == "Drawer (Kitchen)"

    tab.click("Add a thing")
    tab.type("Name", "Juice")
    tab.type("Mark", "cold")
    expect tab.texts(css("[name=place_id] option"))[1..] == [
      "Counter (Kitchen) · doesn't suit it",
      "Drawer (Kitchen) · doesn't suit it",
      "Fridge door (Kitchen)",
      "Cupboard (Kitchen) · doesn't suit it",
      "Fridge top (Kitchen)",
    ]

    tab.type("Where is it now?", home.id("Counter"))
    tab.click("Add")
    expect home.whereabouts("Juice") == "Counter (Kitchen)"
  })
}

test "on a phone, a thing with a short name takes two lines, with its mark"
    with scenarios, test_tabs {
  play(() => {
    var home = marked_kitchen()
    home.add_lost_essential("Tablets", :medium, mark: :dangerous)
    tab = if each(true, false) { home.mayas_tab("/things") } else { home.sams_tab("/things") }
    for width in [360, 390, 768] {
      tab.resize(width, 1200)
      expect tab.texts(css("td .mark"))
        == ["Keep from the child", "Keep cold", "Keep from the child"]
      for name in ["Knife", "Milk", "Oats", "Pan", "Tablets"] {
        row = "tr:has([aria-label='Move {name}'])"
        first = tab.bounding_boxes(css("{row} :is(.thing-name, .actions)"))
        second = tab.bounding_boxes(css("{row} td:not(.name-cell, :has(.actions))"))
        expect first.size == 2 and is_one_line(first) and first[0].height < 30.0
        expect second.size == 3 and is_one_line(second) and second.all(box => box.height < 30.0)
        expect tab.bounding_box(css(row)).height < 85.0
      }
    }
  })
}

fn is_one_line(boxes: [BoundingBox]) -> Bool {
  middles = boxes.map(box => box.y + box.height / 2.0)
  middles.all(middle => (middle - middles[0]).abs() < 4.0)
}

test "on a phone, “Always needed” has a sign that isn't the star on Places"
    with scenarios, test_tabs {
  play(() => {
    var home = furnished()
    home.add_essential("Pills", :small, "Counter")
    tab = home.sams_tab("/places")
    tab.resize(390, 800)
    star = tab.attribute(css(".kept button path"), "d")
    tab.click("Things")
    expect tab.texts(css(".thing-name:has(.always svg) strong")) == ["Pills"]
    expect tab.is_visible(css(".always svg")) and tab.has_text(css(".always"), "Always needed")
    sign = tab.attribute(css(".always path"), "d")
    expect star is not none and sign is not none and sign != star
  })
}
