import icons { Icon }
import ../app { Layout }
import ../forms/editing
import ../office
import ../rules/consent
import ../rules/survey { Plot }
import ./answer { AnswerPanel }
import ./records { ConveyancesPanel, SpacesPanel }
import ./request { RequestPanel }
import ./trail { TrailPanel }

view GraveScreen(id: Int) at "/graves/{id}" in Layout {
  match office.plots.first_where(plot => Int(plot.id) == id) {
    some(plot) => <GraveSheet plot={plot}/>
    none => {
      <title>"No such grave"</title>
      <p class="empty">"This grave isn’t in the register."</p>
    }
  }
}

view GraveSheet(plot: Plot) {
  var reading = 0
  live reading_count = plot.finding.inquiry.readings.size

  // A new record can do away with the reading that was showing.
  task return_to_first_reading {
    restart on @reading_count

    @reading = 0
  }

  <title>"{plot.grave.label()} · Who Holds This Grave"</title>
  <header class="heading">
    <hgroup>
      <h1>
        if plot.surname == "" { {plot.grave.label()} } else { "The {plot.surname} grave" }
      </h1>
      <p>
        "{plot.grave.label()}, {office.register.name} · {consent.spaces_left(plot.grave).with_noun("space", "spaces")} left"
      </p>
    </hgroup>
    <div class="row">
      <button class="ghost" on.click={Window.print()}><Icon name={icons.printer}/>"Print"</button>
      <button on.click={editing.open(:grave(plot.id, plot.grave))}>
        <Icon name={icons.pencil}/>"Edit grave"
      </button>
    </div>
  </header>
  <div class="spread">
    <div class="pile">
      <AnswerPanel plot={plot} reading={edit @reading}/>
      if @reading_count > 0 {
        <TrailPanel inquiry={plot.finding.inquiry} reading={edit @reading}/>
      }
    </div>
    <div class="pile">
      <RequestPanel plot={plot}/>
      <SpacesPanel plot={plot}/>
      <ConveyancesPanel plot={plot}/>
    </div>
  </div>
}
