// Every plant, in a table to search, filter and sort.
import fields
import extra/data_table { DataTable }
import ../../share/matching { Status }
import ../../share/weeks { Week }
import ../../src/account
import ../../src/garden { PlantCard }
import ./shell { Shell }
import ./stage_bars { StatusBadge }

data PlantRow {
  id: Text,
  name: Text,
  common_name: Text,
  location: Text,
  gardener: Text,
  bud: Status,
  flower: Status,
  fruit: Status,
  next_drawing: Week?,
}

PlantRow is fields.Fields

fn PlantRow.new(plant: PlantCard) -> PlantRow {
  PlantRow {
    id: plant.id,
    name: plant.details.name,
    common_name: plant.details.common_name,
    location: plant.details.location,
    gardener: plant.gardener,
    bud: plant.stages[0].status,
    flower: plant.stages[1].status,
    fruit: plant.stages[2].status,
    next_drawing: plant.stages.filter_map(card => card.held?.planned_in).min(),
  }
}

view PlantsScreen() at "/plants" in Shell {
  live me = await Server.account.me()
  live plants = await Server.garden.plants()
  live rows = @plants.map(plant => PlantRow(plant))
  live columns = [
    data_table.column("name", "Plant"),
    data_table.column("common_name", "Common name"),
    data_table.column("location", "Where", filter: true),
    data_table.column("gardener", "Gardener", filter: true),
    data_table.column("bud", "Bud"),
    data_table.column("flower", "Flower"),
    data_table.column("fruit", "Fruit"),
    // The search would find a week's number, and not its dates.
    data_table.column("next_drawing", "Next drawing", searchable: false),
  ]
  live table = data_table.table(@rows, row => row.id, @columns)

  <title>"Plants"</title>
  <header>
    <h1>"Plants"</h1>
    if @me.role is not :illustrator { <a class="button primary" href="/offer">"Offer a plant"</a> }
  </header>
  <DataTable table={@table} label="Plants" empty="No plants have been offered yet.">
    view cell(row, field) {
      match field {
        "name" => <a class="row-link latin" href="/plants/{row.id}">{row.name}</a>
        "bud" => <StatusBadge status={row.bud}/>
        "flower" => <StatusBadge status={row.flower}/>
        "fruit" => <StatusBadge status={row.fruit}/>
        "next_drawing" => if row.next_drawing is some(week) { {weeks.dates_of(week)} }
        else => "{@table.cell_text(row, field)}"
      }
    }
  </DataTable>
}
