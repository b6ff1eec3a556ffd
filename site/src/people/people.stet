import fields
import icons { Icon }
import extra/data_table { DataTable }
import ../app { Layout }
import ../forms/editing
import ../forms/person_draft { PersonDraft }
import ../office
import ../rules/register { PersonId }
import ../rules/wording

// The years are for sorting, and the cells show the dates as they were recorded.
data Row {
  id: Int,
  name: Text,
  born: Int?,
  died: Int?,
  born_text: Text,
  died_text: Text,
  holds: Text,
}

Row is fields.Fields

fn rows() -> List<Row> {
  var held = Map<PersonId, List<Text>>()
  for plot in office.plots {
    :held(holders) = plot.finding.answer else continue
    for holder in holders { held.get_or_insert(holder, []).push(plot.grave.label()) }
  }

  office.register.people.map((id, person) => Row {
    id: Int(id),
    name: person.name,
    born: person.born.rough_year(),
    died: if person.fate is :died(date) { date.rough_year() } else { none },
    born_text: wording.date_text(person.born),
    died_text: match person.fate {
      :living => "living"
      :died(date) => wording.date_text(date)
      :untraced(_) => "untraced"
    },
    holds: held.get(id)?.join(", ") else "",
  })
}

view People() at "/people" in Layout {
  live columns = [
    data_table.column("name", "Name"),
    data_table.column("born", "Born"),
    data_table.column("died", "Died", also_shows: ["died_text"]),
    data_table.column("holds", "Holds", cell_class: "wrap"),
  ]
  live table = data_table.table(rows(), row => "{row.id}", @columns, default_sort: "name")

  <title>"People · Who Holds This Grave"</title>
  <header class="heading">
    <hgroup>
      <h1>"People"</h1><p>"Everyone in the register, whether they hold a grave or not."</p>
    </hgroup>
    <button on.click={editing.open(:person(PersonDraft {}))}>
      <Icon name={icons.plus}/>"Add a person"
    </button>
  </header>
  <div class="panel">
    <DataTable table={@table} label="People" empty="Nobody has been entered yet.">
      view cell(row, field) {
        match field {
          "name" => <a class="row-link" href="/people/{row.id}">{row.name}</a>
          "born" => "{row.born_text}"
          "died" => "{row.died_text}"
          else => "{row.holds}"
        }
      }
    </DataTable>
  </div>
}
