// The forms that begin and end a request for a new burial, and the one for its papers.
import ../office
import ../rules/closing
import ../rules/requests
import ../rules/filing { change_grave }
import ../rules/integrity { Problem }
import ../rules/register { GraveId, Paper, PersonId, Register }
import ../rules/when { When }
import ../rules/wording
import ./controls { DayField, FormDialog, PeopleField }
import ./editing
import ./typed { Pick }

pub view RequestForm(id: GraveId) {
  var chosen = List<Pick>()

  fn enter(edit register: Register) {
    person = typed.people(edit register, @chosen, :died(when.unknown)).first()
      else fail Problem { message: "Say who is to be buried." }
    requests.open_request(edit register, id, person)
  }

  <FormDialog title="A request for a burial" on.save={editing.save(it => enter(edit it))}>
    <PeopleField label="Who is to be buried" is_single={true} chosen={edit @chosen}/>
  </FormDialog>
}

pub view PaperForm(id: GraveId, buried: PersonId, initial: Paper, is_new: Bool) {
  var date = initial.day.map(day => when.day_text(day)) else ""
  var reference = initial.reference

  fn enter(edit register: Register) {
    day = if @date.is_blank() and initial.day is none { none } else { some(typed.day(@date)) }
    paper = Paper { ..initial, day, reference: @reference.trim() }
    requests.file_paper(edit register, id, buried, paper, office.today)
  }

  fn take_back(edit register: Register) {
    change_grave(edit register, id, grave => requests.take_back(edit grave, initial))
  }

  <FormDialog
    title="The {wording.paper_name(office.register, initial)}"
    can_remove={not is_new}
    remove_label="Take it back"
    on.save={editing.save(it => enter(edit it))}
    on.remove={editing.save(it => take_back(edit it))}
  >
    <div class="pair">
      <DayField label={initial.kind.day_label} text={edit @date}/>
      <label>"Where it’s filed" <input autocomplete="off" value={edit @reference}/></label>
    </div>
  </FormDialog>
}

pub view NewBurialForm(id: GraveId, person: PersonId) {
  var date = When.on(office.today).text()

  fn enter(edit register: Register) {
    closing.close_request(edit register, id, person, typed.day(@date), office.today)
  }

  <FormDialog
    title="The burial of {office.register.name_of(person)}"
    on.save={editing.save(it => enter(edit it))}
  >
    <DayField label="Date" text={edit @date}/>
  </FormDialog>
}
