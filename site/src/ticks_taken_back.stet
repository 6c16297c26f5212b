// The ticks that staff took back on one day. Only the manager sees this.
import locale
import extra/data_table { DataTable }
import ../../src/guests { TickTakenBack }
import ./party_card { VisitBadge }

pub view TicksTakenBack(lines: List<TickTakenBack>, time_zone: Str) {
  live columns = [
    data_table.column("name", "Guest", cell_class: "wrap"),
    data_table.column("household", "Household", cell_class: "wrap"),
    data_table.column("by", "Taken back by", cell_class: "wrap"),
    data_table.column("by_email", "Their email", cell_class: "wrap"),
    data_table.column("at", "When", searchable: false),
    data_table.column("visit", "Visit"),
  ]
  live table = data_table.table(lines, line => line.id, @columns, default_sort: "-at")

  <section>
    <h2>"Ticks taken back"</h2>
    <DataTable table={@table} label="Ticks taken back">
      view cell(line, field) {
        match field {
          "at" => "{locale.moment_time(line.at, zone: time_zone)}"
          "visit" => <VisitBadge visit={line.visit}/>
          else => "{@table.cell_text(line, field)}"
        }
      }
    </DataTable>
  </section>
}
