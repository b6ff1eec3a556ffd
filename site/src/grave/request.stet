// A family's request for a new burial, from asking to recording it.
import ../forms/editing
import ../links { Name }
import ../office
import ../rules/consent
import ../rules/filing { change_grave }
import ../rules/register { PersonId, Request }
import ../rules/survey { Plot }
import ../rules/wording

pub view RequestPanel(plot: Plot) {
  <section id="request" class="panel">
    <h2>"A new burial"</h2>
    if plot.grave.request is some(request) {
      <OpenRequest plot={plot} request={request}/>
    } else if consent.spaces_left(plot.grave) == 0 {
      <p class="muted">"The grave is full."</p>
    } else {
      <p class="muted">
        "When a family asks to use this grave, keep track of the holders’ consent here."
      </p>
      <div class="row">
        <button class="small" on.click={editing.open(:request(plot.id))}>"Start a request"</button>
      </div>
    }
  </section>
}

view OpenRequest(plot: Plot, request: Request) {
  live clearance = consent.clearance(plot.grave, plot.finding.answer, request.consents)

  fn set_consent(holder: PersonId, is_given: Bool) {
    office.amend(
      it => change_grave(
        edit it,
        plot.id,
        grave => filing.set_consent(edit grave, holder, is_given),
      )
    )
  }

  fn withdraw() {
    office.amend(it => change_grave(edit it, plot.id, grave => grave.request = none))
  }

  <p>"The family asks to bury " <Name person={request.person}/> "."</p>
  if plot.finding.answer is :held(holders) {
    for holder in holders {
      <label>
        <input
          type="checkbox"
          checked={request.consents.has(holder)}
          on.change={set_consent(holder, checked)}
        />
        "{office.register.name_of(holder)} has agreed"
      </label>
    }
  }
  <p
    class="alert"
    class.success={@clearance == :cleared}
    class.warning={@clearance != :cleared}
    role="status"
  >
    match @clearance {
      :cleared => "Every holder has agreed. The burial can go ahead."
      :awaiting(people) => "Waiting for {wording.names(office.register, people)}."
      :full => "The grave is full."
      :holders_undecided => "Consent can’t be taken until the holders are known."
      :no_holder => "Nobody holds this grave. It needs a new deed first."
    }
  </p>
  <div class="row">
    <button
      class="primary small"
      disabled={@clearance != :cleared}
      on.click={editing.open(:new_burial(plot.id, request.person))}
    >
      "Record the burial"
    </button>
    <button class="ghost small" on.click={withdraw()}>"Withdraw"</button>
  </div>
}
