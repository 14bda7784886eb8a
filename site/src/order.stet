// The table of who is where.
import fields
import extra/data_table
import ./clock
import ./rules/hills { Hill }
import ./rules/season { last_tick }
import ./rules/standings { Standing, place_of }
import ./studio
import ./survey
import ./words

data Row { place: Int, pencil_place: Int, hill: Hill, status: Text, is_frozen: Bool }
Row is fields.Fields

live pencil_order = if studio.has_pencil {
  standings.standings(studio.pencil_race, clock.tick)
} else {
  studio.order
}

fn row_for(entry: Standing) -> Row {
  Row {
    place: place_of(entry.hill, studio.order),
    pencil_place: place_of(entry.hill, @pencil_order),
    hill: entry.hill,
    status: words.status(entry, studio.current_race, clock.tick),
    is_frozen: entry.finish is none
      and studio.current_race.thief(entry.hill, clock.tick) is not none,
  }
}

pub view Order() {
  live title = if clock.tick == last_tick { "Finishing order" } else { "Running order" }
  live columns = [
    data_table.column("place", "Place", sortable: false, cell_class: "place"),
    data_table.column("hill", "Hill", sortable: false),
    data_table.column("status", "Doing", sortable: false),
    data_table.column("pencil_place", "Was", sortable: false, hidden: not studio.has_pencil),
  ]
  live table =
    data_table.table(studio.order.map(entry => row_for(entry)), row => row.hill.name, @columns)

  <section class="order">
    <h2>{@title}</h2>
    <data_table.Table table={@table} label={@title} cards={false}>
      view cell(row, field) {
        match field {
          "place" => "{row.place}"
          "hill" => <Name hill={row.hill}/>
          "pencil_place" => <PencilPlace row={row}/>
          else => <span class="doing" class.frozen={row.is_frozen}>{row.status}</span>
        }
      }
    </data_table.Table>
  </section>
}

view PencilPlace(row: Row) {
  gain = row.pencil_place - row.place

  if gain > 0 { <span class="gain">"▲{gain}"</span> }
  if gain < 0 { <span class="loss">"▼{-gain}"</span> }
  <span class="pencil pencil-place">"{row.pencil_place}"</span>
}

view Name(hill: Hill) {
  <button
    class="plain name family-{hill.family.name}"
    aria-pressed={studio.selected == hill}
    on.click={survey.open_from_list(hill)}
  >
    {hill.title}
  </button>
}
