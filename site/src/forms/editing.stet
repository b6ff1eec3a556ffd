// Which form is open, and what happens when it's sent.
import widgets/toasts
import ../office
import ../rules/integrity { Problem }
import ../rules/register { Burial, Deed, Grave, GraveId, PersonId, Register, Transfer }
import ../rules/timeline { Subject }
import ./person_draft { PersonDraft }

// Each has the record that it starts from, or none for a new one.
pub type Form =
  | person(PersonDraft)
  | grave(GraveId?, Grave)
  | deed(GraveId, Deed?)
  | transfer(GraveId, Transfer?)
  | burial(GraveId, Burial?)
  | request(GraveId)
  | new_burial(GraveId, PersonId)
  | rename
  | restore

pub var current: Form? = none
pub var problem = ""

pub fn open(form: Form) {
  @current = form
  @problem = ""
}

// Opens the form that has the date of this event.
pub fn open_record_of(subject: Subject) {
  graves = office.register.graves
  match subject {
    :birth(id) | :death(id) => open(:person(PersonDraft.of(office.register, id)))
    :deed(id) => open(:deed(id, graves[id].deed))
    :transfer(id, which) =>
      open(:transfer(id, graves[id].transfers.first_where(it => it.id == which)))
    :burial(id, whose) =>
      open(:burial(id, graves[id].burials.first_where(it => it.person == whose)))
    :tomorrow => {}
  }
}

pub fn close() { @current = none }

// If the change is refused, the form stays open and says why.
pub fn save(change: fn(edit Register) fails Problem) -> ignorable Bool {
  before = copy office.answers
  office.amend(change) catch refusal {
    @problem = refusal.message
    return false
  }

  close()
  announce_changes(before)
  true
}

// One record can change the answer for a grave that isn't on the screen.
fn announce_changes(before: Map<GraveId, Text>) {
  match office.changed_since(before) {
    [] => {}
    [plot] => toasts.show("New answer for {plot.grave.label()}: {office.answers[plot.id]}")
    changed => toasts.show("That changed the answer for {changed.size} graves.")
  }
}
