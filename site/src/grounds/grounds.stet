// The first screen: the map, and the graves that need the clerk's attention.
import icons { Icon }
import ../app { Layout }
import ../cabinet
import ../forms/editing
import ../office
import ../rules/missing
import ../rules/register { Grave }
import ../rules/survey { Plot }
import ../rules/wording
import ../sample/sample
import ./map { GroundsMap }

// This is outside the views, so that it's kept between visits.
live wanted_notes = Map.of(office.plots, plot => (plot.id, first_wanted(plot)))

view Grounds() at "/" in Layout {
  <title>"{office.register.name} · Who Holds This Grave"</title>
  <header class="heading">
    <hgroup>
      <h1>{office.register.name}</h1>
      <p>
        "Choose a grave to see who holds it today, and how the right came down to them."
        if office.register.name == sample.cemetery_name {
          " This cemetery is invented. "
          <button class="link" on.click={cabinet.start_empty()}>"Start your own"</button>
        }
      </p>
    </hgroup>
    <button on.click={editing.open(:grave(none, next_grave()))}>
      <Icon name={icons.plus}/>"Add a grave"
    </button>
  </header>
  if office.plots.is_empty() {
    <p class="empty">"There are no graves yet. Add one, and then enter its deed."</p>
  } else {
    <div class="spread">
      <GroundsMap plots={office.plots}/>
      <aside class="desk"><Desk/></aside>
    </div>
  }
}

// A new grave is most likely to lie beside the one that was entered last.
fn next_grave() -> Grave {
  last = office.register.graves.values().last() else Grave { section: "", number: 0, spaces: 2 }
  Grave { section: last.section, number: last.number.checked_add(1) else 1, spaces: 2 }
}

view Desk() {
  <Tray
    title="Families waiting"
    id="requests"
    none_text="No burial has been asked for."
    plots={office.plots.filter(plot => plot.grave.request is not none)}
  >
    view note(plot) {
      if plot.grave.request is some(request) { "To bury {office.register.name_of(request.person)}" }
    }
  </Tray>
  <Tray
    title="Records to find"
    id="wanted"
    none_text="Every grave has an answer."
    plots={office.plots.filter(plot => plot.status() == :undecided)}
  >
    view note(plot) { {@wanted_notes[plot.id]} }
  </Tray>
  <Tray
    title="Flagged transfers"
    id="flagged"
    none_text="No transfer is flagged."
    plots={office.plots.filter(plot => plot.flag_count() > 0)}
  >
    view note(plot) {
      "{plot.flag_count()} of {plot.grave.transfers.size.with_noun("transfer", "transfers")}"
    }
  </Tray>
}

view Tray(title: Str, none_text: Str, plots: List<Plot>, note: view(Plot), ...section) {
  <section ...>
    <h2 class="overline">{title}</h2>
    if plots.is_empty() { <p class="muted">{none_text}</p> }
    <ul>
      for plot in plots {
        <li>
          <a href="/graves/{Int(plot.id)}">
            <b>{plot.surname}</b>" "<span>{plot.grave.label()}</span>" "<small>note(plot)</small>
          </a>
        </li>
      }
    </ul>
  </section>
}

fn first_wanted(plot: Plot) -> Text {
  records = missing.records(office.archive, plot.grave, plot.finding)
  first = wording.missing_record(office.register, records.first() else return "")
  if records.size == 1 { first } else { "{first}, and {records.size - 1} more" }
}
