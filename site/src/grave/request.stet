// A family's request for a new burial, from asking to recording it.
import icons { Icon }
import widgets/dialog
import widgets/toasts
import ../forms/editing
import ../links { Name }
import ../office
import ../rules/consent
import ../rules/lists { without_repeats }
import ../rules/register { GraveId, Paper, PersonId, Request }
import ../rules/requests
import ../rules/survey { Plot }
import ../rules/when
import ../rules/wording
import ./answer { Reminder }
import ./records { Record }

pub view RequestPanel(plot: Plot) {
  <section id="request" class="panel">
    <h2>"A new burial"</h2>
    if plot.grave.request is some(request) {
      <OpenRequest plot={plot} request={request}/>
    } else if consent.spaces_left(plot.grave) == 0 {
      <p class="muted">"The grave is full."</p>
    } else {
      <p class="muted">
        "When a family asks to use this grave, keep track of the holders’ consent here."
      </p>
      <div class="row">
        <button class="small" on.click={editing.open(:request(plot.id))}>"Start a request"</button>
      </div>
    }
  </section>
}

view OpenRequest(plot: Plot, request: Request) {
  live clearance =
    consent.clearance(office.register, plot.grave, plot.finding, request.papers, office.today)
  live is_barred = consent.bar(office.register, plot.grave, plot.finding) is not none
  live holders = plot.finding.possible_holders()
  live awaited = consent.awaited(office.register, @holders, request.papers, office.today)
  live asked: List<PersonId> = if @is_barred { [] } else { @awaited }
  live to_sign = @asked.filter(it => consent.kind_for(office.register, it) == :consent)
  live others =
    without_repeats(request.papers.map(it => it.person)).filter(it => not @holders.has(it))

  action withdraw(shown: Request) {
    skip if running

    if not shown.papers.is_empty()
        and not await dialog.confirm(
          "Withdraw the request to bury {office.register.name_of(shown.person)}?",
          detail: wording.papers_lost(shown.papers.size),
          accept: "Withdraw",
          is_destructive: true,
        ) {
      return
    }

    office.amend(it => requests.withdraw_request(edit it, plot.id, shown)) catch refusal {
      toasts.show(refusal.message, kind: :error)
    }
  }

  <p>"The family asks to bury " <Name person={request.person}/> "."</p>

  is_undecided = plot.status() == :undecided and not @holders.is_empty()

  if is_undecided { <h3>"Any of these people may hold the grave"</h3> }
  for person in @holders {
    <Signer
      id={plot.id}
      request={request}
      person={person}
      holders={@holders}
      is_asked={@asked.has(person)}
    />
  }
  if is_undecided {
    <Reminder people={plot.finding.unticked_late_holders(office.register)}/>
  }
  if not @others.is_empty() { <h3>"Other papers on this request"</h3> }
  for person in @others {
    <Signer id={plot.id} request={request} person={person} holders={@holders}/>
  }
  <p
    class="alert"
    class.success={@clearance == :cleared}
    class.warning={@clearance != :cleared}
    role="status"
  >
    {wording.clearance(office.register, @clearance)}
  </p>
  <div class="row">
    <button
      class="primary small"
      disabled={@clearance != :cleared}
      on.click={editing.open(:new_burial(plot.id, request.person))}
    >
      "Record the burial"
    </button>
    <button class="ghost small" on.click={withdraw(request)}>"Withdraw"</button>
    if not @to_sign.is_empty() {
      <button
        class="small"
        on.click={editing.open(:printout(plot.grave.label(), request.person, @to_sign))}
      >
        <Icon name={icons.printer}/>"Print consent forms"
      </button>
    }
  </div>
}

// Someone who's asked, or who has a paper on the request.
view Signer(
  id: GraveId,
  request: Request,
  person: PersonId,
  holders: List<PersonId>,
  is_asked: Bool = false,
) {
  live papers = request.papers.filter(it => it.person == person)

  <div class="signer">
    <Name person={person}/>
    if is_asked
        and consent.kind_for(office.register, person) is some(kind)
        and @papers.all(it => it.kind != kind) {
      <button
        class="small"
        aria-label="Enter {kind.name} for {office.register.name_of(person)}"
        on.click={editing.open(
          :paper(id, request.person, Paper { person, kind, day: office.today }, true)
        )}
      >
        "Enter {kind.name}"
      </button>
    }
    for paper in @papers key paper.kind {
      <Record
        form={:paper(id, request.person, paper, false)}
        name="the {wording.paper_name(office.register, paper)}"
      >
        <PaperState paper={paper} holders={holders}/>
      </Record>
    }
  </div>
}

view PaperState(paper: Paper, holders: List<PersonId>) {
  <small>{wording.paper(paper)}</small>
  if consent.runs_out(office.register, paper) is some(day) {
    " "
    <small>"{if day > office.today { "Runs" } else { "Ran" }} out on {when.day_text(day)}"</small>
  } else if paper.kind == :notice and office.register.bylaws.notice_days is none {
    " " <small>"“Days of notice” is blank in Rules."</small>
  }
  if not consent.applies(office.register, holders, paper) {
    " " <span class="badge warning">"Doesn’t count now"</span>
  }
}
