// The homes that scenes start from, and the ways to change them.
import calls { Edit }
import test_tabs { BrowserTab }
import server/scenarios { TestClient }
import ../share/entries { Bulk, Capacity, Mark, Name, PlaceKind }
import ./helpers { new_helper, new_home }
import ./moves { Move, Step }
import ./places { Place }
import ./routines { Details }
import ./things { Thing }

// `ids` has each place, thing and routine by its name.
pub data Sample { maya: TestClient, sam: TestClient, home_id: Text, ids: Map<Text, Text> = Map() }

// A place's name, room and capacity, whether she can reach it, and its kind.
pub type PlaceRow = (Name, Name, Capacity, Bool, PlaceKind)

// Her trolley is full, and her counter has 2 spaces free. No routine is ticked.
pub fn furnished() -> Sample {
  var sample = home_with([
    ("Cupboard", "Bathroom", 12, false, :ordinary),
    ("Trolley", "Bathroom", 3, true, :ordinary),
    ("Top shelf", "Kitchen", 6, false, :ordinary),
    ("Counter", "Kitchen", 3, true, :ordinary),
  ])
  sample.add_thing("Soap", :small, "Trolley")
  sample.add_thing("Dryer", :medium, "Trolley")
  sample.add_thing("Towel", :medium, "Cupboard")
  sample.add_thing("Tub", :large, "Cupboard")
  sample.add_thing("Oats", :medium, "Top shelf")
  sample.add_thing("Bowl", :small, "Counter")
  sample.add_routine("Bath", ["Soap", "Towel"])
  sample.add_routine("Breakfast", ["Oats", "Bowl"])
  sample.add_routine("Hair", ["Dryer"])
  sample
}

// A kitchen with marks. What she can reach is empty, and Breakfast is ticked.
pub fn marked_kitchen() -> Sample {
  var sample = home_with([
    ("Counter", "Kitchen", 4, true, :childproof),
    ("Drawer", "Kitchen", 4, true, :ordinary),
    ("Fridge door", "Kitchen", 2, true, :cold),
    ("Cupboard", "Kitchen", 20, false, :childproof),
    ("Fridge top", "Kitchen", 10, false, :cold),
  ])
  sample.add_thing("Milk", :medium, "Fridge top", mark: :cold)
  sample.add_thing("Oats", :medium, "Cupboard")
  sample.add_thing("Pan", :large, "Cupboard")
  sample.add_thing("Knife", :small, "Cupboard", mark: :dangerous)
  sample.add_routine("Breakfast", ["Milk", "Oats", "Knife"], spot: "Drawer")
  sample.tick("Breakfast")
  sample
}

// Maya is the parent, and Sam helps.
pub fn home_with(places: [PlaceRow]) -> Sample {
  (maya, home_id) = new_home()
  var sample = Sample { sam: new_helper(maya, home_id, "Sam"), maya, home_id }
  for (name, room, capacity, is_reachable, kind) in places {
    sample.add_place(Place { name, room, capacity, is_reachable, kind })
  }

  sample
}

pub fn Sample.id(self, name: Str) -> Text { @ids.get(name) else panic("there's no {name}") }

pub fn Sample.add_place(edit self, place: Place) {
  @ids[place.name] = @maya.send(Server.places.add(@home_id, place))
}

pub fn Sample.add_thing(edit self, name: Name, bulk: Bulk, place: Str, mark: Mark = :unmarked) {
  @ids[name] = @maya.send(Server.things.add(@home_id, Thing { name, bulk, mark }, @id(place)))
}

pub fn Sample.add_essential(edit self, name: Name, bulk: Bulk, place: Str, mark: Mark = :unmarked) {
  thing = Thing { name, bulk, mark, is_essential: true }
  @ids[name] = @maya.send(Server.things.add(@home_id, thing, @id(place)))
}

pub fn Sample.add_lost_essential(edit self, name: Name, bulk: Bulk, mark: Mark = :unmarked) {
  thing = Thing { name, bulk, mark, is_essential: true }
  @ids[name] = @maya.send(Server.things.add(@home_id, thing, none))
}

pub fn Sample.add_routine(edit self, name: Name, things: List<Text>, spot: Str? = none) {
  details = Details { name, things, spot: spot.map(place => @id(place)) }
  @ids[name] = @maya.send(Server.routines.add(@home_id, details))
}

pub fn Sample.thing(self, name: Str) -> Thing {
  listed = @maya.send(Server.things.list(@home_id))
  listed.first_where(it => it.id == @id(name))?.details else panic("it isn't listed")
}

pub fn Sample.place(self, name: Str) -> Place {
  listed = @maya.send(Server.places.list(@home_id))
  listed.first_where(it => it.id == @id(name))?.details else panic("it isn't listed")
}

pub fn Sample.routine(self, name: Str) -> Details {
  listed = @maya.send(Server.routines.list(@home_id))
  listed.first_where(it => it.id == @id(name))?.details else panic("it isn't listed")
}

pub fn Sample.set_mark(self, name: Str, mark: Mark) {
  was = @thing(name)
  _ = @maya.send(Server.things.update(@home_id, @id(name), Edit.of(was, Thing { ..was, mark })))
}

pub fn Sample.set_kind(self, name: Str, kind: PlaceKind) {
  was = @place(name)
  _ = @maya.send(Server.places.update(@home_id, @id(name), Edit.of(was, Place { ..was, kind })))
}

pub fn Sample.set_reach(self, name: Str, is_reachable: Bool) {
  was = @place(name)
  change = Edit.of(was, Place { ..was, is_reachable })
  _ = @maya.send(Server.places.update(@home_id, @id(name), change))
}

pub fn Sample.add_to_routine(self, routine: Str, thing: Text) {
  was = @routine(routine)
  change = Edit.of(was, Details { ..was, things: was.things + [thing] })
  _ = @maya.send(Server.routines.update(@home_id, @id(routine), change))
}

pub fn Sample.tick(self, routine: Str) {
  @maya.send(Server.routines.set_coming(@id(routine), @home_id, true))
}

pub fn Sample.untick(self, routine: Str) {
  @maya.send(Server.routines.set_coming(@id(routine), @home_id, false))
}

pub fn Sample.move(self, thing: Str, from: Str, to: Str) -> Move {
  Move { thing_id: @id(thing), from: @id(from), to: @id(to) }
}

// Records a move by hand, which Sam does unless it says otherwise.
pub fn Sample.record(self, thing: Str, from: Str, to: Str, by_maya: Bool = false) {
  who = if by_maya { @maya } else { @sam }
  who.send(Server.things.record_move(@home_id, @move(thing, from, to)))
}

pub fn Sample.whereabouts(self, thing: Str) -> Text {
  listed = @maya.send(Server.things.list(@home_id))
  listed.first_where(it => it.details.name == thing)?.whereabouts else panic("it isn't listed")
}

pub fn Sample.mayas_tab(self, section: Str = "") -> BrowserTab {
  @maya.open_tab("/homes/{@home_id}{section}")
}

pub fn Sample.sams_tab(self, section: Str = "") -> BrowserTab {
  @sam.open_tab("/homes/{@home_id}{section}")
}
