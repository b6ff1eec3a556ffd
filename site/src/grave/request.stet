// A family's request for a new burial, from asking to recording it.
import ../forms/editing
import ../links { Name }
import ../office
import ../rules/consent
import ../rules/filing { change_grave }
import ../rules/register { GraveId, Paper, PersonId, Request }
import ../rules/survey { Plot }
import ../rules/wording
import ./records { Record }

pub view RequestPanel(plot: Plot) {
  <section id="request" class="panel">
    <h2>"A new burial"</h2>
    if plot.grave.request is some(request) {
      <OpenRequest plot={plot} request={request}/>
    } else if consent.spaces_left(plot.grave) == 0 {
      <p class="muted">"The grave is full."</p>
    } else {
      <p class="muted">
        "When a family asks to use this grave, keep track of the holders’ consent here."
      </p>
      <div class="row">
        <button class="small" on.click={editing.open(:request(plot.id))}>"Start a request"</button>
      </div>
    }
  </section>
}

view OpenRequest(plot: Plot, request: Request) {
  live clearance = consent.clearance(plot.grave, plot.finding.answer, request.signers())
  live holders: List<PersonId> = if plot.finding.answer is :held(by) { by } else { [] }
  live former = request.signers().filter(it => not @holders.has(it))

  fn withdraw() {
    office.amend(it => change_grave(edit it, plot.id, grave => grave.request = none))
  }

  <p>"The family asks to bury " <Name person={request.person}/> "."</p>
  for person in @holders + @former {
    <Signer id={plot.id} request={request} person={person} is_holder={@holders.has(person)}/>
  }
  <p
    class="alert"
    class.success={@clearance == :cleared}
    class.warning={@clearance != :cleared}
    role="status"
  >
    match @clearance {
      :cleared => "Every holder has agreed. The burial can go ahead."
      :awaiting(people) => "Waiting for {wording.names(office.register, people)}."
      :full => "The grave is full."
      :holders_undecided => "Consent can’t be taken until the holders are known."
      :no_holder => "Nobody holds this grave. It needs a new deed first."
    }
  </p>
  <div class="row">
    <button
      class="primary small"
      disabled={@clearance != :cleared}
      on.click={editing.open(:new_burial(plot.id, request.person))}
    >
      "Record the burial"
    </button>
    <button class="ghost small" on.click={withdraw()}>"Withdraw"</button>
  </div>
}

// Someone who's asked, or who has a paper on the request.
view Signer(id: GraveId, request: Request, person: PersonId, is_holder: Bool) {
  live name = office.register.name_of(person)
  live papers = request.papers.filter(it => it.person == person)

  fn add_paper() {
    editing.open(:paper(id, request.person, Paper { person, day: office.today }, true))
  }

  <div class="signer" class.holder={is_holder}>
    <Name person={person}/>
    if @papers.is_empty() {
      <button class="small" aria-label="Enter consent for {@name}" on.click={add_paper()}>
        "Enter consent"
      </button>
    }
    for paper in @papers key paper.person {
      <Record form={:paper(id, request.person, paper, false)} name="the consent of {@name}">
        <small>{wording.paper(paper)}</small>
        if not is_holder { " " <span class="badge warning">"Doesn’t count now"</span> }
      </Record>
    }
  </div>
}
