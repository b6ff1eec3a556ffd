import fields
import extra/data_table { DataTable }
import ../app { Layout }
import ../office
import ../rules/consent
import ../rules/survey { Plot }
import ../rules/wording

data Row { id: Int, grave: Text, surname: Text, status: Text, holders: Text, spaces_left: Int }
Row is fields.Fields

fn row_for(plot: Plot) -> Row {
  Row {
    id: Int(plot.id),
    grave: plot.grave.label(),
    surname: plot.surname,
    status: plot.status().label,
    holders: if plot.finding.answer is :held(holders) {
      wording.names(office.register, holders)
    } else {
      ""
    },
    spaces_left: consent.spaces_left(plot.grave),
  }
}

view Listing() at "/graves" in Layout {
  live columns = [
    data_table.column("grave", "Grave"),
    data_table.column("surname", "Name"),
    data_table.column("status", "Standing", filter: true),
    data_table.column("holders", "Present holders", cell_class: "wrap"),
    data_table.column("spaces_left", "Spaces left"),
  ]
  live table = data_table.table(office.plots.map(row_for), row => "{row.id}", @columns)

  <title>"Graves · Who Holds This Grave"</title>
  <hgroup><h1>"Graves"</h1><p>"Every grave, with its present holders."</p></hgroup>
  <div class="panel">
    <DataTable table={@table} label="Graves" empty="There are no graves yet.">
      view cell(row, field) {
        match field {
          "grave" => <a class="row-link" href="/graves/{row.id}">{row.grave}</a>
          "status" => <span class="badge" data-standing={row.status}>{row.status}</span>
          else => "{@table.cell_text(row, field)}"
        }
      }
    </DataTable>
  </div>
}
