// Where the warnings send things.
import calls { Seen }
import tasks
import test_tabs { BrowserTab, css }
import server/scenarios { wait }
import ../share/entries { Bulk, Capacity, Mark, Name, PlaceKind }
import ./household {
  Household, Place, add_essential, add_needed, add_place, add_routine, add_thing, make_essential,
  set_kind, set_spot,
}
import ./checklist { headings, lines, press_done }
import ./helpers { new_helper }
import ./main { play }
import ./moves { NamedMove }
import ./planner { in_words, move_in_words, places_to_put_away, plan }
import ./routines
import ./sample { PlaceRow, Sample, home_with }
import ./today { verdict }
import ./history

// The flat also has Oats (2) on the Counter, for Breakfast, which is ticked.
const flat_places: [PlaceRow] = [
  ("Counter", "Kitchen", 4, true, :childproof),
  ("Drawer", "Kitchen", 10, true, :ordinary),
  ("Fridge door", "Kitchen", 4, true, :cold),
  ("Cupboard", "Kitchen", 6, false, :childproof),
  ("Fridge top", "Kitchen", 10, false, :cold),
  ("Top shelf", "Kitchen", 8, false, :ordinary),
  ("Basket", "Bedroom", 4, true, :ordinary),
  ("Lockbox", "Bedroom", 2, true, :childproof),
  ("Rack", "Hall", 4, true, :ordinary),
  ("Cabinet", "Bathroom", 20, false, :childproof),
]

fn plain_flat() -> Household {
  var home = Household {}
  for (name, room, capacity, is_reachable, kind) in flat_places {
    add_place(edit home, name, capacity, is_reachable, room: room, kind: kind)
  }

  add_thing(edit home, "Oats", :medium, "Counter")
  add_routine(edit home, "Breakfast", ["Oats"])
  home
}

// Such as "Bleach to Cupboard".
fn sent(home: Household) -> List<Text> { places_to_put_away(home, plan(home)).map(move_in_words) }

test "a thing is sent to its own room, and then to the place that holds the most" {
  var home = plain_flat()
  (from, to) = each(("Drawer", "Cupboard"), ("Basket", "Lockbox"), ("Rack", "Cabinet"))
  add_thing(edit home, "Bleach", :medium, from, mark: :dangerous)
  expect sent(home) == ["Bleach to {to}"]
}

test "what a place holds is its size, and not what's free in it" {
  var home = plain_flat()
  add_thing(edit home, "Pan", :large, "Cupboard")
  add_thing(edit home, "Cup", :small, "Cupboard")
  add_thing(edit home, "Bleach", :small, "Drawer", mark: :dangerous)
  expect sent(home) == ["Bleach to Cupboard"]
}

test "places of one size go by their names and then their rooms', whatever the case" {
  var home = plain_flat()
  for (name, room) in [("Safe", "Attic"), ("box", "Study"), ("box", "porch")] {
    home.setup.places["{room} {name}"] = Place {
      name,
      room,
      capacity: 4,
      is_reachable: false,
      kind: :cold,
    }
  }

  for id in ["Fridge door", "Fridge top"] { set_kind(edit home, id, :ordinary) }
  for id in ["Cream", "Fish"] { add_thing(edit home, id, :large, "Drawer", mark: :cold) }
  add_thing(edit home, "Ham", :large, "Rack", mark: :cold)
  expect sent(home) == ["Cream to porch box", "Fish to Study box", "Ham to Attic Safe"]
}

test "a warning doesn't count on the space that another would free" {
  var home = plain_flat()
  add_thing(edit home, "Juice", :medium, "Lockbox", mark: :cold)
  add_thing(edit home, "Bleach", :large, "Fridge door", mark: :dangerous)
  set_kind(edit home, "Fridge top", :ordinary)
  expect sent(home) == ["Bleach to Cupboard"]
}

test "a needed thing that she can reach is only sent where she still can" {
  var home = plain_flat()
  add_needed(edit home, "Knife", :medium, "Drawer", mark: :dangerous)
  expect sent(home) == ["Knife to Counter"]
  add_thing(edit home, "Tin", :small, "Counter")
  expect sent(home) == ["Knife to Lockbox"]
  add_thing(edit home, "Key", :small, "Lockbox")
  expect sent(home).is_empty()
}

test "a needed thing that's out of reach and has no room may be sent to storage" {
  var home = plain_flat()
  add_needed(edit home, "Kettle", :large, "Top shelf", mark: :dangerous)
  expect planner.plan_ignoring_warnings(home).no_room == ["Kettle"]
    and sent(home) == ["Kettle to Cupboard"]
}

test "a spare that a step clears isn't sent anywhere else" {
  var home = plain_flat()
  add_thing(edit home, "Juice", :medium, "Counter", mark: :cold)
  expect sent(home) == ["Juice to Fridge top"]
  add_needed(edit home, "Knife", :small, "Cupboard", mark: :dangerous)
  expect sent(home).is_empty()
}

test "a warning doesn't take the room that a step brings a thing to" {
  var home = plain_flat()
  add_needed(edit home, "Knife", :medium, "Drawer", mark: :dangerous)
  add_needed(edit home, "Peeler", :small, "Cupboard", mark: :dangerous)
  expect sent(home) == ["Knife to Lockbox"]
}

test "a warning doesn't count on the room that a step will free, or take what one clears to" {
  var home = plain_flat()
  add_thing(edit home, "Bleach", :medium, "Drawer", mark: :dangerous)
  add_thing(edit home, "Pan", :large, "Cupboard")
  if each(true, false) {
    add_needed(edit home, "Bread", :medium, "Cupboard")
    add_thing(edit home, "Tin", :medium, "Counter")
  } else {
    add_needed(edit home, "Knife", :small, "Top shelf", mark: :dangerous)
    add_thing(edit home, "Blender", :medium, "Counter", mark: :dangerous)
  }

  expect sent(home) == ["Bleach to Cabinet"]
}

// ## What she always needs

// The Lockbox is the only childproof room that she can reach.
fn with_full_counter() -> Household {
  var home = plain_flat()
  add_needed(edit home, "Bread", :medium, "Counter")
  home
}

test "a warning doesn't take the only room for her lost pills, unless she always needs its thing" {
  var home = with_full_counter()
  add_essential(edit home, "Pills", :small, none, mark: :dangerous)
  add_thing(edit home, "Razor", :medium, "Basket", mark: :dangerous)
  expect sent(home) == ["Razor to Cabinet"]
  add_routine(edit home, "Shave", ["Razor"])
  expect sent(home).is_empty()
  make_essential(edit home, "Razor")
  expect sent(home) == ["Razor to Lockbox"]
}

test "held room isn't tied to a place, but two warnings don't take all of it" {
  var home = plain_flat()
  add_essential(edit home, "Pills", :small, none, mark: :dangerous)
  (from, to) = each(("Drawer", "Counter"), ("Basket", "Lockbox"))
  add_needed(edit home, "Knife", :medium, from, mark: :dangerous)
  add_needed(edit home, "Razor", :medium, from, mark: :dangerous)
  expect sent(home) == ["Knife to {to}"]
}

test "a warning doesn't take the storage for a spare that's in held room" {
  var home = plain_flat()
  add_essential(edit home, "Insulin", :small, none, mark: :cold)
  add_thing(edit home, "Melon", :large, "Fridge door", mark: :cold)
  add_thing(edit home, "Ham", :large, "Fridge top", mark: :cold)
  for id in ["Cream", "Juice"] { add_thing(edit home, id, :medium, "Drawer", mark: :cold) }
  expect sent(home) == ["Cream to Fridge top"]
}

test "a spare that's in held room may take the storage that was counted on for it" {
  var home = with_full_counter()
  add_essential(edit home, "Pills", :small, none, mark: :dangerous)
  add_thing(edit home, "Juice", :medium, "Lockbox", mark: :cold)
  for id in ["Ham", "Cake"] { add_thing(edit home, id, :large, "Fridge top", mark: :cold) }
  expect planner.plan_ignoring_warnings(home).held.size == 1
    and sent(home) == ["Juice to Fridge top"]
}

test "a warning doesn't take held room on the strength of another being done first" {
  var home = plain_flat()
  set_kind(edit home, "Rack", :cold)
  add_essential(edit home, "Insulin", :large, none, mark: :cold)
  add_needed(edit home, "Knife", :small, "Rack", mark: :dangerous)
  add_needed(edit home, "Milk", :large, "Drawer", mark: :cold)
  expect sent(home) == ["Knife to Counter"]
}

test "her pills only choose before their turn if they would otherwise have no place" {
  is_counter_full = each(false, true)
  var home = if is_counter_full { with_full_counter() } else { plain_flat() }
  add_thing(edit home, "Bleach", :medium, "Basket", mark: :dangerous)
  add_essential(edit home, "Pills", :small, "Basket", mark: :dangerous)
  if is_counter_full {
    expect sent(home) == ["Pills to Lockbox", "Bleach to Cabinet"]
  } else {
    expect sent(home) == ["Bleach to Lockbox", "Pills to Counter"]
  }
}

// The Lockbox is the only safe place for her pills, and nothing is in the Bedroom yet.
fn with_pills_left_out() -> Household {
  var home = with_full_counter()
  add_essential(edit home, "Pills", :small, "Basket", mark: :dangerous)
  home
}

test "a step keeps its spot if her pills can go somewhere else" {
  var home = plain_flat()
  add_essential(edit home, "Pills", :small, "Basket", mark: :dangerous)
  add_needed(edit home, "Nappies", :medium, "Cabinet")
  set_spot(edit home, "Nappies", "Lockbox")
  expect in_words(plan(home)) == ["Nappies to Lockbox"] and sent(home) == ["Pills to Counter"]
}

test "even a step for something that she always needs leaves her pills their place if it can" {
  var home = with_pills_left_out()
  add_needed(edit home, "Nappies", :medium, "Cabinet")
  make_essential(edit home, "Nappies")
  set_spot(edit home, "Nappies", "Lockbox")
  expect in_words(plan(home)) == ["Nappies to Basket"] and sent(home) == ["Pills to Lockbox"]
}

test "a step only clears a spare to fit beside her pills if it can go nowhere else" {
  var home = with_pills_left_out()
  add_thing(edit home, "Candle", :small, "Lockbox")
  (mark, step) =
    each((Mark.unmarked, "Comb to Basket"), (Mark.dangerous, "Candle to Cabinet, Comb to Lockbox"))
  add_needed(edit home, "Comb", :small, "Cabinet", mark: mark)
  set_spot(edit home, "Comb", "Lockbox")
  expect in_words(plan(home)) == [step] and sent(home) == ["Pills to Lockbox"]
}

test "her pills' warning comes before a lost thing, which then holds no room against a step" {
  var home = with_pills_left_out()
  add_essential(edit home, "Razor", :medium, none, mark: :dangerous)
  add_needed(edit home, "Knife", :small, "Cabinet", mark: :dangerous)
  expect in_words(plan(home)) == ["Knife to Lockbox"] and sent(home) == ["Pills to Lockbox"]
  expect plan(home).held.is_empty()
}

test "a step doesn't clear a spare and take the room that its warning would make for her pills" {
  var home = with_pills_left_out()
  add_thing(edit home, "Juice", :medium, "Lockbox", mark: :cold)
  add_needed(edit home, "Nappies", :medium, "Cabinet")
  set_spot(edit home, "Nappies", "Lockbox")
  expect in_words(plan(home)) == ["Nappies to Basket"] and sent(home) == ["Juice to Fridge top"]
}

// Her oxygen only fits on the Counter, once the milk has left it.
fn with_milk_in_the_way() -> Household {
  var home = plain_flat()
  home.locations["Oats"] = "Drawer"
  add_needed(edit home, "Milk", :medium, "Counter", mark: :cold)
  add_essential(edit home, "Oxygen", :large, "Cabinet", mark: :dangerous)
  home
}

test "a warning doesn't take the room that another is about to make for her oxygen" {
  var home = with_milk_in_the_way()
  if each(true, false) { _ = home.locations.swap_remove("Oxygen") }
  add_needed(edit home, "Knife", :small, "Drawer", mark: :dangerous)
  expect sent(home) == ["Knife to Lockbox", "Milk to Fridge door"]
}

test "the warning that makes room for her oxygen gets its place before a step or another warning" {
  var home = with_milk_in_the_way()
  add_needed(edit home, "Ham", :large, each("Fridge top", "Drawer"), mark: :cold)
  expect in_words(plan(home)).is_empty() and sent(home) == ["Milk to Fridge door"]
}

test "room that a warning will make is reserved for her oxygen, though a lost thing holds some now" {
  var home = with_milk_in_the_way()
  add_needed(edit home, "Bread", :medium, "Lockbox")
  add_essential(edit home, "Pills", :small, none, mark: :dangerous)
  add_needed(edit home, "Knife", :small, each("Drawer", "Cabinet"), mark: :dangerous)
  expect in_words(plan(home)).is_empty() and not sent(home).has("Knife to Counter")
}

test "her step clears its own room if the step that would have cleared it has to wait" {
  var home = with_full_counter()
  add_place(edit home, "Lockbox", 6, is_reachable: true, room: "Hall", kind: :childproof)
  add_thing(edit home, "Lamp", :large, "Lockbox")
  for id in [Name("Butter"), "Milk"] { add_needed(edit home, id, :small, "Lockbox", mark: :cold) }
  add_essential(edit home, "Pills", :small, "Cabinet", mark: :dangerous)
  add_essential(edit home, "Oxygen", :large, none, mark: :dangerous)
  add_needed(edit home, "Knife", :medium, "Cabinet", mark: :dangerous)
  expect in_words(plan(home)) == ["Lamp to Cabinet, Pills to Lockbox"]
}

// ## Scenes

pub fn flat() -> Sample {
  var home = home_with(flat_places)
  home.add_thing("Oats", :medium, "Counter")
  home.add_routine("Breakfast", ["Oats"])
  home.tick("Breakfast")
  home
}

fn with_juice_left_out() -> Sample {
  var home = flat()
  home.add_thing("Juice", :medium, "Drawer", mark: :cold)
  home
}

pub fn warnings_and_buttons(tab: BrowserTab) -> List<Text> {
  tab.texts(css(".warnings:not(dialog *) li > *"))
}

pub fn put_it_in(tab: BrowserTab) -> List<Text> { tab.texts(css(".put-it-in")) }

// Each line's thing and place.
pub fn lines_shown(tab: BrowserTab) -> List<(Text, Text)> {
  names = tab.texts(css(".warnings li:has(.put-it-in) > p")).map(it => Text(it.cut(' ').0))
  List.filled_by(names.size, at => (copy names[at], copy tab.texts(css(".put-it-in b"))[at]))
}

fn warning_count(tab: BrowserTab) -> Int { tab.count(css(".warnings li")) }

pub fn moves_made(home: Sample) -> List<(Text, List<NamedMove>)> {
  home.maya.send(Server.history.list(home.home_id)).filter_map(line => {
    if line.event is :moved(made) { some((line.who, made)) } else { none }
  })
}

const ready = "Ready: Everything for Breakfast is within reach."
const juice_warning = "Juice is in Drawer (Kitchen), and should be kept cold."
pub const in_lockbox = "Put it in Lockbox (Bedroom)."
pub const in_fridge_top = "Put it in Fridge top (Kitchen)."
const in_fridge_door = "Put it in Fridge door (Kitchen)."

test "Done puts a thing away under the name of whoever pressed it, and Undo brings its warning back"
    with scenarios, test_tabs {
  play(() => {
    home = with_juice_left_out()
    is_by_sam = each(true, false)
    tab = if is_by_sam { home.sams_tab() } else { home.mayas_tab() }
    shown: List<Text> = [juice_warning, in_fridge_top, "Done", "Record a new place"]
    expect warnings_and_buttons(tab) == shown
      and verdict(tab) == "{ready}: 1 thing needs putting away."
    tab.click("Done: Juice")
    expect warnings_and_buttons(tab).is_empty() and verdict(tab) == ready
    move = NamedMove { thing: "Juice", from: "Drawer (Kitchen)", to: "Fridge top (Kitchen)" }
    expect moves_made(home) == [(if is_by_sam { "Sam" } else { "Maya" }, [move])]
    wait(1s)
    tab.click("Undo")
    expect warnings_and_buttons(tab) == shown and home.whereabouts("Juice") == "Drawer (Kitchen)"
  })
}

test "warnings don't count on the same space, so each Done is accepted in any order"
    with scenarios, test_tabs {
  play(() => {
    var home = flat()
    things: [(Name, Bulk)] = [("Kettle", :large), ("Iron", :large), ("Bleach", :medium)]
    for (name, bulk) in things { home.add_thing(name, bulk, "Drawer", mark: :dangerous) }
    names: [Str] = ["Bleach", "Iron", "Kettle"]
    places: List<Text> = ["Cupboard (Kitchen)", "Cupboard (Kitchen)", "Cabinet (Bathroom)"]
    tab = home.sams_tab()
    expect put_it_in(tab) == places.map(place => "Put it in {place}.")
    (first, stride) = (each(0..3), each(1, 2))
    for i in 0..3 { press_done(tab, [names[(first + i * stride) % 3]]) }
    expect warnings_and_buttons(tab).is_empty()
      and names.map(name => home.whereabouts(name)) == places
  })
}

test "her pills are put away within her reach, and the home stays ready" with scenarios, test_tabs {
  play(() => {
    var home = flat()
    home.add_essential("Pills", :small, "Basket", mark: :dangerous)
    tab = home.sams_tab()
    expect put_it_in(tab) == [in_lockbox]
    tab.click("Done: Pills")
    expect home.whereabouts("Pills") == "Lockbox (Bedroom)" and verdict(tab) == ready
  })
}

test "a warning names no place for a thing that a step moves" with scenarios, test_tabs {
  play(() => {
    var home = flat()
    home.add_thing("Knife", :small, "Top shelf", mark: :dangerous)
    home.add_to_routine("Breakfast", "Knife")
    tab = home.sams_tab()
    expect lines(tab) == ["Take Knife from Top shelf (Kitchen) to Counter (Kitchen)."]
    expect warnings_and_buttons(tab) == [
      "Knife is in Top shelf (Kitchen), and should be kept from the child.",
      "Record a new place",
    ]
  })
}

test "nothing is cleared for a warning, so it names no place if the fridge is full"
    with scenarios, test_tabs {
  play(() => {
    var home = with_juice_left_out()
    home.add_thing("Melon", :large, "Fridge door", mark: :cold)
    home.add_thing("Ham", :large, "Fridge top", mark: :cold)
    home.add_thing("Cake", :large, "Fridge top", mark: :cold)
    home.add_thing("Cream", :medium, "Fridge top", mark: :cold)
    expect warnings_and_buttons(home.sams_tab()) == [juice_warning, "Record a new place"]
  })
}

test "a late Done for a place that no longer suits is refused, and the warning names another"
    with scenarios, test_tabs {
  play(() => {
    home = with_juice_left_out()
    tab = home.sams_tab()
    tab.set_network(:late_request(1s))
    tab.click("Done: Juice")
    home.set_kind("Fridge top", :ordinary)
    wait(5s)
    expect tab.has_text(
      css("body"),
      "“Juice” should be kept cold, so it can't go in Fridge top (Kitchen).",
    )
    expect home.whereabouts("Juice") == "Drawer (Kitchen)" and moves_made(home).is_empty()
    expect warnings_and_buttons(tab)
      == [juice_warning, in_fridge_door, "Done", "Record a new place"]
  })
}

test "a late Done can't take away a thing that she has ticked since" with scenarios, test_tabs {
  play(() => {
    var home = with_juice_left_out()
    home.add_routine("Snack", ["Juice"])
    tab = home.sams_tab()
    tab.set_network(:late_request(1s))
    tab.click("Done: Juice")
    home.tick("Snack")
    wait(5s)
    expect tab.has_text(css("body"), "“Juice” is needed now, so it has to stay within reach.")
    expect moves_made(home).is_empty() and put_it_in(tab) == [in_fridge_door]
  })
}

test "Done is stopped once if the place changed while the helper was carrying the thing"
    with scenarios, test_tabs {
  play(() => {
    home = with_juice_left_out()
    tab = home.sams_tab()
    home.set_kind("Fridge top", :ordinary)
    wait(5s)
    tab.click("Done: Juice")
    expect tab.has_text(css("body"), "has changed since") and moves_made(home).is_empty()
    wait(1s)
    tab.click("Done: Juice")
    expect home.whereabouts("Juice") == "Fridge door (Kitchen)"
  })
}

test "the last look names no place, and a different one doesn't stop a sign-off"
    with scenarios, test_tabs {
  play(() => {
    home = with_juice_left_out()
    tab = home.sams_tab()
    tab.click("I'm leaving")
    expect tab.texts(css("dialog .warnings li > *")) == [juice_warning]
    home.set_kind("Fridge top", :ordinary)
    wait(5s)
    expect put_it_in(tab) == [in_fridge_door]
    tab.click("Leave anyway")
    expect home.mayas_tab().is_visible("Not put away then: Juice.")
  })
}

test "she can put a thing away before she has any routines" with scenarios, test_tabs {
  play(() => {
    home = with_juice_left_out()
    breakfast = home.routine("Breakfast")
    home.maya.send(Server.routines.remove(home.home_id, home.id("Breakfast"), Seen.of(breakfast)))
    tab = home.mayas_tab()
    expect tab.is_visible("List your places") and put_it_in(tab) == [in_fridge_top]
    tab.click("Done: Juice")
    expect warnings_and_buttons(tab).is_empty()
      and home.whereabouts("Juice") == "Fridge top (Kitchen)"
  })
}

test "the alert about a clearing that's off doesn't contradict a warning, and ends with its Done"
    with scenarios, test_tabs {
  play(() => {
    var home = flat()
    home.add_thing("Juice", :medium, "Counter", mark: :cold)
    home.add_thing("Knife", :small, "Cupboard", mark: :dangerous)
    home.add_routine("Lunch", ["Knife"])
    home.tick("Lunch")
    tab = home.sams_tab()
    expect lines(tab)[0].starts_with("To make room, move Juice") and put_it_in(tab).is_empty()
    home.untick("Lunch")
    wait(5s)
    alert = css(".leaving [role=alert]")
    expect tab.has_text(alert, "Juice is no longer to be moved to make room. It's recorded in")
    expect put_it_in(tab) == [in_fridge_top]
    tab.click("Done: Juice")
    expect tab.count(alert) == 0 and warnings_and_buttons(tab).is_empty()
  })
}

test "a warning stays until its Done is saved, and that's saved once, whatever the network does"
    with scenarios, test_tabs {
  play(() => {
    home = with_juice_left_out()
    tab = home.sams_tab()
    tab.set_network(each(:offline, :lost_request(1), :lost_reply(1), :repeat(5s)))
    tab.click("Done: Juice")
    expect tab.is_visible(juice_warning) or moves_made(home).size == 1
    wait(5s)
    tab.set_network(:ok)
    wait(45s)
    expect warnings_and_buttons(tab).is_empty() and moves_made(home).size == 1
    expect not tab.has_text(css("body"), "just moved")
  })
}

test "of two helpers who put things in the last space at once, the second is told that it's full"
    with scenarios {
  play(() => {
    simulate(only: [], () => {
      var home = flat()
      names: [Name] = ["Bleach", "Razor"]
      for name in names { home.add_thing(name, :medium, "Basket", mark: :dangerous) }
      pair = [copy home.sam, new_helper(home.maya, home.home_id, "Lou")]
      dones = names.map(name => {
        Server.checklist.put_away(home.home_id, Seen.of(home.move(name, "Basket", "Lockbox")))
      })

      replies = tasks.map_index(2, i => pair[i].post_call(dones[i]))
      expect replies.count(reply => reply.status() == 200) == 1 and moves_made(home).size == 1
      expect replies.count(reply => reply.contains("There isn't room in")) == 1
    })
  })
}

// ## Room for what she always needs

fn no_room(tab: BrowserTab) -> List<Text> { tab.texts(css(".no-room h3, .no-room p + p")) }

test "a step leaves her pills their only safe place, even if that's its spot"
    with scenarios, test_tabs {
  play(() => {
    var home = home_with([
      ("Lockbox", "Bedroom", 2, true, :childproof),
      ("Basket", "Bedroom", 4, true, :ordinary),
      ("Wardrobe", "Bedroom", 20, false, :childproof),
    ])
    home.add_essential("Pills", :small, "Basket", mark: :dangerous)
    home.add_thing("Nappies", :medium, "Wardrobe")
    home.add_routine("Change", ["Nappies"], spot: each(none, some("Lockbox")))
    home.tick("Change")
    tab = home.sams_tab()
    expect lines(tab) == ["Take Nappies from Wardrobe (Bedroom) to Basket (Bedroom)."]
    expect put_it_in(tab) == [in_lockbox]
    press_done(tab, each(["Pills", "Nappies"], ["Nappies", "Pills"]))
    expect home.whereabouts("Pills") == "Lockbox (Bedroom)"
    expect home.whereabouts("Nappies") == "Basket (Bedroom)"
  })
}

test "if only one can have the fridge it's her insulin, unless she always needs the other too"
    with scenarios, test_tabs {
  play(() => {
    var home = home_with([
      ("Drawer", "Kitchen", 10, true, :ordinary),
      ("Fridge door", "Kitchen", 4, true, :cold),
      ("Fridge top", "Kitchen", 10, false, :cold),
    ])
    home.add_essential("Insulin", :medium, "Drawer", mark: :cold)
    if each(true, false) {
      home.add_thing("Milk", :large, "Fridge top", mark: :cold)
      home.add_routine("Feed", ["Milk"])
      home.tick("Feed")
      tab = home.sams_tab()
      expect put_it_in(tab) == [in_fridge_door] and lines(tab).is_empty()
      expect no_room(tab)
        == ["No cold place within reach has room for Milk.", "Room is being kept for Insulin."]
    } else {
      home.add_essential("Milk", :large, "Fridge top", mark: :cold)
      tab = home.sams_tab()
      expect lines(tab) == ["Take Milk from Fridge top (Kitchen) to Fridge door (Kitchen)."]
      expect put_it_in(tab).is_empty() and no_room(tab).is_empty()
    }
  })
}

test "a step doesn't take the room that a warning is about to make for her nebuliser"
    with scenarios, test_tabs {
  play(() => {
    var home = home_with([
      ("Counter", "Kitchen", 4, true, :ordinary),
      ("Fridge door", "Kitchen", 2, true, :cold),
      ("Cupboard", "Kitchen", 40, false, :childproof),
      ("Fridge top", "Kitchen", 40, false, :cold),
    ])
    home.add_essential("Nebuliser", :large, "Cupboard")
    home.add_thing("Oats", :medium, "Cupboard")
    home.add_thing("Milk", :medium, "Counter", mark: :cold)
    home.add_routine("Breakfast", ["Milk", "Oats"])
    home.tick("Breakfast")
    tab = home.sams_tab()
    expect lines(tab).is_empty() and put_it_in(tab) == [in_fridge_door]
    expect no_room(tab)
      == ["No room within reach for Nebuliser and Oats", "Room is being kept for Nebuliser."]
    press_done(tab, ["Milk"])
    expect lines(tab) == ["Take Nebuliser from Cupboard (Kitchen) to Counter (Kitchen)."]
    expect no_room(tab) == ["No room within reach for Oats"]
  })
}

test "a warning leaves her lost pills their room, and one that may go to storage is sent there"
    with scenarios, test_tabs {
  play(() => {
    var home = home_with([
      ("Basket", "Bedroom", 4, true, :ordinary),
      ("Lockbox", "Bedroom", 2, true, :childproof),
      ("Cabinet", "Bedroom", 20, false, :childproof),
    ])
    home.add_lost_essential("Pills", :small, mark: :dangerous)
    for name in [Name("Knife"), "Razor"] {
      home.add_thing(name, :medium, "Basket", mark: :dangerous)
    }

    home.add_routine("Lunch", ["Knife"])
    home.tick("Lunch")
    tab = home.sams_tab()
    expect warning_count(tab) == 2 and lines_shown(tab) == [("Razor", "Cabinet (Bedroom)")]
  })
}

test "“no room” names what a warning's room is for, and then the lost things"
    with scenarios, test_tabs {
  play(() => {
    var home = home_with([
      ("Drawer", "Kitchen", 4, true, :ordinary),
      ("Fridge door", "Kitchen", 4, true, :cold),
      ("Fridge top", "Kitchen", 10, false, :cold),
    ])
    home.add_lost_essential("Drops", :small, mark: :cold)
    home.add_essential("Insulin", :medium, "Drawer", mark: :cold)
    home.add_thing("Milk", :medium, "Fridge top", mark: :cold)
    home.add_routine("Feed", ["Milk"])
    home.tick("Feed")
    (tab, for_milk) = (home.sams_tab(), "No cold place within reach has room for Milk.")
    expect lines_shown(tab) == [("Insulin", "Fridge door (Kitchen)")]
    expect headings(tab) == ["Find Drops", for_milk]
    expect no_room(tab) == [for_milk, "Room is being kept for Insulin and Drops."]
    press_done(tab, ["Insulin"])
    expect no_room(tab) == [for_milk, "Room is being kept for Drops."]
  })
}

// The insulin needs the knife's place, and the knife needs the juice's.
fn with_swapped_things() -> Sample {
  var home = home_with([
    ("Lockbox", "Kitchen", 4, true, :childproof),
    ("Fridge door", "Kitchen", 3, true, :cold),
    ("Cupboard", "Kitchen", 20, false, :childproof),
    ("Fridge top", "Kitchen", 20, false, :cold),
  ])
  home.add_essential("Insulin", :medium, "Lockbox", mark: :cold)
  home.add_thing("Juice", :small, "Lockbox", mark: :cold)
  home.add_thing("Knife", :medium, "Fridge door", mark: :dangerous)
  home.add_thing("Razor", :medium, "Cupboard", mark: :dangerous)
  home.add_routine("Lunch", ["Knife"])
  home.tick("Lunch")
  home
}

test "warnings that each need the last one's room are offered one at a time"
    with scenarios, test_tabs {
  play(() => {
    tab = with_swapped_things().sams_tab()
    for (name, place) in [
      ("Juice", "Fridge top"), ("Knife", "Lockbox"), ("Insulin", "Fridge door"),
    ] {
      expect lines_shown(tab) == [(Text(name), "{place} (Kitchen)")] and lines(tab).is_empty()
      press_done(tab, [name])
    }

    expect warning_count(tab) == 0
  })
}

// This is a limit that README.md gives, and not a rule. Looking further ahead would be welcome.
test "a step may take room that her insulin would get after two other warnings"
    with scenarios, test_tabs {
  play(() => {
    home = with_swapped_things()
    home.add_to_routine("Lunch", "Razor")
    tab = home.sams_tab()
    expect put_it_in(tab).is_empty()
      and lines(tab) == [
        "To make room, move Juice from Lockbox (Kitchen) to Fridge top (Kitchen).",
        "Take Razor from Cupboard (Kitchen) to Lockbox (Kitchen).",
      ]
    press_done(tab, ["Razor"])
    expect warning_count(tab) == 2 and put_it_in(tab).is_empty()
  })
}
