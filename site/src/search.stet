// The box in the top bar, which goes to any grave or person.
import router
import text_search
import widgets/combobox { Combobox }
import ./office
import ./rules/wording

const most_results = 12

data Hit { is_grave: Bool, id: Int, label: Text, detail: Text }

fn hits(query: Str) -> List<Hit> {
  words = query.words().list()
  if words.is_empty() { return [] }
  graves = office.plots.map(it => Hit {
    is_grave: true,
    id: Int(it.id),
    label: it.grave.label(),
    detail: it.surname,
  })

  people = office.register.people.map((id, it) => Hit {
    is_grave: false,
    id: Int(id),
    label: it.name,
    detail: wording.years(it),
  })

  var found = (graves + people).filter(
    hit => words.all(word => text_search.contains("{hit.label} {hit.detail}", word))
  )
  found.truncate(most_results)
  found
}

pub view Search() {
  var query = ""

  fn go_to(hit: Hit) {
    @query = ""
    if hit.is_grave { router.push("/graves/{hit.id}") } else { router.push("/people/{hit.id}") }
  }

  <Combobox
    class="search"
    aria-label="Find a grave or a person"
    placeholder="Find a grave or a person"
    mode={:auto_highlight}
    text={@query}
    options={hits(@query)}
    on.input={@query = value}
    on.pick={go_to(value)}
  >
    view row(hit) { {hit.label} <small class="muted">" {hit.detail}"</small> }
  </Combobox>
}
