// The top of a grave's screen, which says who holds it or why that can't be said.
import ../forms/editing
import ../links { Names, PersonCard }
import ../office
import ../rules/finding { Outcome }
import ../rules/missing { Missing }
import ../rules/register { GraveId, PersonId }
import ../rules/survey { Plot }
import ../rules/wording

const most_outcomes = 6

pub view AnswerPanel(plot: Plot, edit reading: Int) {
  <section id="answer" class="panel answer {plot.status().name}">
    <p class="overline">"Whose consent is needed"</p>
    match plot.finding.answer {
      :unsold => {
        <h2>"This grave hasn’t been sold"</h2>
        <p>"No deed, transfer or burial is on file for it."</p>
      }
      :held(holders) if holders.is_empty() => {
        <h2>"The right has gone back to the cemetery"</h2>
        <p>"Its last holder left no heir whom the rules recognize."</p>
      }
      :held(holders) => {
        <h2>
          if holders.size == 1 {
            "One person holds this grave"
          } else {
            "{holders.size} people hold this grave together"
          }
        </h2>
        <div class="cards">
          for holder in holders { <PersonCard person={holder}/> }
        </div>
        if plot.finding.inquiry.readings.size > 1 {
          <p>"Some dates are uncertain, but the holders are the same however they turn out."</p>
        }
      }
      :undecided => {
        <h2>"Undecided, until these records are found"</h2>
        <Wanted plot={plot}/>
        <Outcomes plot={plot} reading={edit @reading}/>
      }
    }
    <Reminder people={plot.finding.reminder_beside_answer(office.register)}/>
  </section>
}

pub view Reminder(people: List<PersonId>) {
  if not people.is_empty() {
    <p class="reminder">
      "This assumes that all the relatives of " <Names people={people}/> " have been entered."
    </p>
  }
}

view Wanted(plot: Plot) {
  live records = missing.records(office.archive, plot.grave, plot.finding)

  <ul class="wanted">
    // The page drops the rest of a double click only if it lands on another row's button.
    for record in @records key record {
      <li>
        <b>{wording.missing_record(office.register, record)}</b>
        <Remedy grave={plot.id} record={record}/>
      </li>
    }
  </ul>
}

view Remedy(grave: GraveId, record: Missing) {
  match record {
    :deed => <button class="primary small" on.click={editing.open(:deed(grave, none))}>
      "Enter it"
    </button>
    :date(wanted) => <button
      class="primary small"
      on.click={editing.open_record_of(wanted.subject)}
    >
      "Enter it"
    </button>
    :correction(fact) => <button
      class="primary small"
      on.click={editing.open_record_of(fact.first.subject)}
    >
      "Correct it"
    </button>
    :next_of_kin(person) => {
      <button
        class="small"
        on.click={editing.save(it => it.people[person].has_no_other_kin = true)}
      >
        "There are none"
      </button>
      <a class="button primary small" href="/people/{Int(person)}">"Enter relatives"</a>
    }
  }
}

view Outcomes(plot: Plot, edit reading: Int) {
  live outcomes = plot.finding.outcomes(office.register)

  if plot.finding.inquiry.is_cut_short() {
    <p>
      "So many dates are open that the records can be read in over {finding.most_readings} ways. Even a year for some of them will help."
    </p>
  } else if @outcomes.size > 1 {
    <div class="outcomes">
      for at, outcome in @outcomes if at < most_outcomes key at {
        <button
          class="plain outcome"
          aria-pressed={outcome.readings.any(it => it == @reading)}
          on.click={@reading = outcome.readings[0]}
        >
          <small>"{wording.condition(office.register, plot.finding, outcome)}: "</small>
          <b>{holders_text(outcome)}</b>
        </button>
      }
    </div>
    if @outcomes.size > most_outcomes {
      <p>"That’s {most_outcomes} of {@outcomes.size} possible answers."</p>
    }
  }
}

fn holders_text(outcome: Outcome) -> Text {
  known = outcome.holders.map(person => office.register.name_of(person))
  unknown = outcome.loose_ends.map(person => "any heirs of {office.register.name_of(person)}")
  if known.is_empty() and unknown.is_empty() {
    "The cemetery"
  } else {
    wording.listed(known + unknown)
  }
}
