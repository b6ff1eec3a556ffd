// The panels for who lies in a grave, and for its deed and transfers.
import icons { Icon }
import ../forms/editing { Form }
import ../links { Name }
import ../office
import ../rules/consent
import ../rules/register { Dossier }
import ../rules/survey { Plot }
import ../rules/when { When }
import ../rules/wording

pub view SpacesPanel(plot: Plot) {
  live left = consent.spaces_left(plot.grave)

  <section id="spaces" class="panel">
    <h2>"{@left} of {plot.grave.spaces.with_noun("space", "spaces")} left"</h2>
    <div class="ground" aria-hidden="true">
      for at in 0..plot.grave.spaces { <i class.used={at < plot.grave.burials.size}></i> }
    </div>
    for burial in plot.grave.burials {
      <Record
        form={:burial(plot.id, burial)}
        name="the burial of {office.register.name_of(burial.person)}"
      >
        <Name person={burial.person}/>" "<small>"Buried, {wording.date_text(burial.date)}"</small>
      </Record>
      <KeptPapers dossier={burial.dossier}/>
    }
    <AddButton form={:burial(plot.id, none)} label="Add a past burial"/>
  </section>
}

view KeptPapers(dossier: Dossier?) {
  <div class="dossier">
    if dossier is some(kept) {
      for at, it in kept.papers key at {
        <p>
          "{it.name} "<small>{wording.paper(it.paper)}</small>
          if it.ran_out is some(day) { " "<small>"Ran out on {when.day_text(day)}"</small> }
        </p>
      }
      if kept.was_undecided {
        <span class="badge warning">"Holders undecided at the time"</span>
      }
    } else {
      <small>"No consent on record"</small>
    }
  </div>
}

// The screen calls these papers. In the code, a paper is always a consent or a notice.
pub view ConveyancesPanel(plot: Plot) {
  <section id="papers" class="panel">
    <h2>"Papers on file"</h2>
    if plot.grave.deed is some(deed) {
      <Record form={:deed(plot.id, deed)} name="the deed">
        "Deed to {wording.names(office.register, deed.grantees)} "
        <small>{citation(deed.date, deed.reference)}</small>
      </Record>
    } else {
      <AddButton form={:deed(plot.id, none)} label="Add the deed"/>
    }
    for transfer in plot.grave.transfers {
      parties = "{office.register.name_of(transfer.giver)} to {wording.names(office.register, transfer.recipients)}"
      <Record form={:transfer(plot.id, transfer)} name="the transfer from {parties}">
        "{parties} "
        <small>{citation(transfer.date, transfer.reference)}</small>
        match plot.finding.flag(transfer.id) {
          some(:void) => <span class="badge danger">"No effect"</span>
          some(:perhaps_void) => <span class="badge warning">"May have no effect"</span>
          none => {}
        }
      </Record>
    }
    <AddButton form={:transfer(plot.id, none)} label="Add a transfer"/>
  </section>
}

pub view Record(form: Form, name: Str, children: view()) {
  <div class="entry">
    <p>children()</p>
    <button
      class="icon ghost small"
      aria-label="Edit {name}"
      data-tip="Edit"
      on.click={editing.open(form)}
    >
      <Icon name={icons.pencil}/>
    </button>
  </div>
}

view AddButton(form: Form, label: Str) {
  <button class="small add" on.click={editing.open(form)}><Icon name={icons.plus}/>{label}</button>
}

fn citation(date: When, reference: Str) -> Text {
  if reference == "" { wording.date_text(date) } else { "{wording.date_text(date)} · {reference}" }
}
