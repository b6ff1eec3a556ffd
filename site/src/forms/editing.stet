// Which form is open, and what happens when it's sent.
import widgets/toasts
import ../office
import ../rules/integrity { Problem }
import ../rules/register { GraveId, Register }
import ./person_draft { PersonDraft }

pub type Form = person(PersonDraft)

pub var current: Form? = none
pub var problem = ""

pub fn open(form: Form) {
  @current = form
  @problem = ""
}

pub fn close() { @current = none }

// If the change is refused, the form stays open and says why.
pub fn save(change: fn(edit Register) fails Problem) -> ignorable Bool {
  before = copy office.answers
  office.amend(change) catch refusal {
    @problem = refusal.message
    return false
  }

  close()
  announce_changes(before)
  true
}

// One record can change the answer for a grave that isn't on the screen.
fn announce_changes(before: Map<GraveId, Text>) {
  match office.changed_since(before) {
    [] => {}
    [plot] => toasts.show("New answer for {plot.grave.label()}: {office.answers[plot.id]}")
    changed => toasts.show("That changed the answer for {changed.size} graves.")
  }
}
