// Every plant, in a table to search, filter and sort.
import fields
import extra/data_table { DataTable }
import ../../src/account
import ../../src/garden { PlantCard }
import ./shell { Shell }

data PlantRow { id: Text, name: Text, location: Text, gardener: Text }

PlantRow is fields.Fields

fn PlantRow.new(plant: PlantCard) -> PlantRow {
  PlantRow {
    id: plant.id,
    name: plant.details.name,
    location: plant.details.location,
    gardener: plant.gardener,
  }
}

view PlantsScreen() at "/plants" in Shell {
  live me = await Server.account.me()
  live plants = await Server.garden.plants()
  live rows = @plants.map(plant => PlantRow(plant))
  live columns = [
    data_table.column("name", "Plant"),
    data_table.column("location", "Where", filter: true),
    data_table.column("gardener", "Gardener", filter: true),
  ]
  live table = data_table.table(@rows, row => row.id, @columns)

  <title>"Plants"</title>
  <header>
    <h1>"Plants"</h1>
    if @me.role is not :illustrator { <a class="button primary" href="/offer">"Offer a plant"</a> }
  </header>
  <DataTable table={@table} label="Plants" empty="No plants have been offered yet.">
    view cell(row, field) {
      match field {
        "name" => <a class="row-link latin" href="/plants/{row.id}">{row.name}</a>
        else => "{@table.cell_text(row, field)}"
      }
    }
  </DataTable>
}
