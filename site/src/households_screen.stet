// The manager's list of households.
import extra/data_table { DataTable }
import ../../src/households
import ./household_forms { AddHouseholds }
import ./layout { Shell }

view HouseholdsScreen() at "/households" in Shell {
  live listed = await Server.households.list()
  live columns = [
    data_table.column("details.name", "Household"),
    data_table.column("members", "Members", sortable: false, cell_class: "wrap"),
    data_table.column("details.allowance", "Allowance"),
    data_table.column("spent", "Spent"),
    data_table.column("set_aside", "Set aside"),
    data_table.column("points_left", "Left"),
  ]
  live table =
    data_table.table(@listed, household => household.id, @columns, default_sort: "details.name")
  var is_adding = false

  <title>"Households"</title>
  <header>
    <hgroup><h1>"Households"</h1><p>"Each has its own guest points for the season."</p></hgroup>
    <button class="primary" on.click={@is_adding = true}>"Add households"</button>
  </header>
  <DataTable table={@table} label="Households" empty="There are no households yet.">
    view cell(household, field) {
      match field {
        "details.name" => <a class="row-link" href="/households/{household.id}">
          {household.details.name}
        </a>
        else => "{@table.cell_text(household, field)}"
      }
    }
  </DataTable>
  if @is_adding { <AddHouseholds on.close={@is_adding = false}/> }
}
