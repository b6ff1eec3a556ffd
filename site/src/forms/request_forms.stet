// The forms that begin and end a request for a new burial.
import ../office
import ../rules/filing
import ../rules/integrity { Problem }
import ../rules/register { Burial, GraveId, PersonId, Register }
import ../rules/when { When }
import ./controls { DateField, FormDialog, PeopleField }
import ./editing
import ./typed { Pick }

pub view RequestForm(id: GraveId) {
  var chosen = List<Pick>()

  fn enter(edit register: Register) {
    person = typed.people(edit register, @chosen, :died(when.unknown)).first()
      else fail Problem { message: "Say who is to be buried." }
    filing.open_request(edit register, id, person)
  }

  <FormDialog title="A request for a burial" on.save={editing.save(it => enter(edit it))}>
    <PeopleField label="Who is to be buried" is_single={true} chosen={edit @chosen}/>
  </FormDialog>
}

pub view NewBurialForm(id: GraveId, person: PersonId) {
  var date = When.on(office.today).text()

  fn enter(edit register: Register) {
    filing.close_request(
      edit register,
      id,
      Burial { person, date: typed.date(@date) },
      office.today,
    )
  }

  <FormDialog
    title="The burial of {office.register.name_of(person)}"
    on.save={editing.save(it => enter(edit it))}
  >
    <DateField label="Date" text={edit @date}/>
  </FormDialog>
}
