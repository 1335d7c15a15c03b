// Everything in the home, and where it is.
import fields
import icons { Icon }
import extra/data_table { DataTable }
import ../../src/homes
import ../../src/things { ListedThing }
import ./home_layout { HomeLayout }
import ./mark_badges { MarkBadge }
import ./thing_forms { NewThingDialog, ThingEditor }
import ./where_dialog { ReachBadge, WhereDialog, reach_in_words }

// What the table sorts, searches and filters by.
data Row { name: Text, place: Text, reach: Text, size: Text, thing: ListedThing }

Row is fields.Fields

fn row_for(thing: ListedThing) -> Row {
  Row {
    name: thing.details.name,
    place: thing.whereabouts,
    reach: reach_in_words(thing),
    size: thing.details.bulk.label,
    thing,
  }
}

view ThingsScreen(home_id: Text) at "/homes/{home_id}/things" in HomeLayout {
  live home = await Server.homes.one(home_id)
  live all = await Server.things.list(home_id)
  live columns = [
    data_table.column("name", "Thing", cell_class: "name-cell"),
    data_table.column("place", "Place", cell_class: "place-cell"),
    data_table.column("reach", "Reach", filter: true),
    data_table.column("size", "Size", searchable: false),
    data_table.actions_column("Actions", width: 190),
  ]
  live table = data_table.table(
    @all.map(row_for),
    row => row.thing.id,
    @columns,
    default_sort: "name",
    is_paged: false,
  )
  var is_adding = false
  var editing: Text? = none
  var moving: Text? = none

  <title>"Things"</title>
  <header>
    <hgroup><h1>"Things"</h1><p>"Put something in a new place? Record it here."</p></hgroup>
    if @home.is_mine {
      <button class="primary" on.click={@is_adding = true}>
        <Icon name={icons.plus}/>"Add a thing"
      </button>
    }
  </header>
  <DataTable class="things" table={@table} label="Things" empty="No things are listed yet.">
    view cell(row, field) {
      match field {
        "name" => <ThingName thing={row.thing}/>
        "reach" => <ReachBadge thing={row.thing}/>
        "actions" => {
          <div class="row actions">
            <button aria-label="Move {row.name}" on.click={@moving = row.thing.id}>"Move"</button>
            if @home.is_mine {
              <button
                class="ghost edit"
                aria-label="Edit {row.name}"
                on.click={@editing = row.thing.id}
              >
                <Icon name={icons.pencil}/><span>"Edit"</span>
              </button>
            }
          </div>
        }
        else => "{@table.cell_text(row, field)}"
      }
    }
  </DataTable>
  if @is_adding {
    <NewThingDialog home_id={home_id} on.close={@is_adding = false}/>
  }
  if @all.first_where(thing => thing.id == @editing) is some(thing) {
    <ThingEditor home_id={home_id} thing={thing} on.close={@editing = none}/>
  }
  if @moving is some(id) {
    <WhereDialog home_id={home_id} thing_id={id} on.close={@moving = none}/>
  }
}

view ThingName(thing: ListedThing) {
  <div class="thing-name">
    <strong>{thing.details.name}</strong>
    <MarkBadge mark={thing.details.mark}/>
    if thing.details.is_essential {
      <small class="muted always"><Icon name={icons.infinity}/><span>"Always needed"</span></small>
    }
    if not thing.details.note.is_blank() { <small class="muted note">{thing.details.note}</small> }
  </div>
}
