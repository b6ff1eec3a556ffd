// Which form is open, and what happens when it's sent.
import widgets/toasts
import ../office
import ../rules/amendment { Kind }
import ../rules/finding { Answer }
import ../rules/integrity { Problem, insist }
import ../rules/register { Burial, Deed, Grave, GraveId, Paper, PersonId, Register, Transfer }
import ../rules/timeline { Subject }
import ../rules/wording
import ./person_draft { PersonDraft }

// Each has the record that it starts from, or none for a new one.
pub type Form =
  | person(PersonDraft)
  | merge(staying: PersonId, PersonDraft)
  | grave(GraveId?, Grave)
  | deed(GraveId, Deed?)
  | transfer(GraveId, Transfer?)
  | burial(GraveId, Burial?)
  | request(GraveId)
  | paper(GraveId, buried: PersonId, Paper, is_new: Bool)
  | printout(grave: Text, buried: PersonId, signers: List<PersonId>)
  | new_burial(GraveId, PersonId)
  | rename
  | restore

// A form has every field of its record, so saving it over a newer one would undo that without a
// word. The rules have their own answers for a request, and for a grave that's gone.
fn Form.is_current(self, register: Register) -> Bool {
  graves = register.graves
  match self {
    :person(draft) | :merge(_, draft) => draft.is_current(register)
    :grave(some(id), grave) if graves.has(id) => graves[id] == grave
    :deed(id, deed) if graves.has(id) => graves[id].deed == deed
    :transfer(id, some(transfer)) if graves.has(id) => graves[id].transfers.has(transfer)
    :burial(id, some(burial)) if graves.has(id) => graves[id].burials.has(burial)
    :paper(id, buried, paper, is_new) => {
      request = graves.get(id)?.request else return false
      on_file = request.papers.first_where(it => paper.replaces(it))
      request.person == buried and if is_new { on_file is none } else { on_file == paper }
    }
    :grave(_, _) | :deed(_, _) | :transfer(_, _) | :burial(_, _) => true
    :request(_) | :printout(_, _, _) | :new_burial(_, _) | :rename | :restore => true
  }
}

pub var current: Form? = none
pub var problem = ""

pub fn open(form: Form) {
  @current = form
  @problem = ""
}

// Opens the form that has the date of this event.
pub fn open_record_of(subject: Subject) {
  graves = office.register.graves
  match subject {
    :birth(id) | :death(id) | :sighting(id) => open(:person(PersonDraft.of(office.register, id)))
    :deed(id) => open(:deed(id, graves[id].deed))
    :transfer(id, which) =>
      open(:transfer(id, graves[id].transfers.first_where(it => it.id == which)))
    :burial(id, whose) =>
      open(:burial(id, graves[id].burials.first_where(it => it.person == whose)))
    :tomorrow => {}
  }
}

pub fn close() { @current = none }

pub fn show_problem(message: Str) { @problem = message }

// For a form that asks before it saves, so that it doesn't ask about a record as it used to be.
pub fn check_current() -> Bool {
  insist_current(office.register) catch refusal {
    @problem = refusal.message
    return false
  }

  true
}

fn insist_current(register: Register) {
  is_current = @current?.is_current(register) else true
  insist(is_current, "This record was changed in another tab. Cancel, and open it again.")
}

// If the change is refused, the form stays open and says why.
pub fn save(change: fn(edit Register) fails Problem, kind: Kind = :entry) -> ignorable Bool {
  before = copy office.answers
  office.amend(it => {
    insist_current(it)
    change(edit it)
  }, kind: kind) catch refusal {
    @problem = refusal.message
    return false
  }

  close()
  announce_changes(before)
  true
}

// One record can change the answer for a grave that isn't on the screen.
fn announce_changes(before: Map<GraveId, Answer>) {
  match office.changed_since(before) {
    [] => {}
    [plot] => {
      answer = wording.answer(office.register, plot.finding.answer)
      toasts.show("New answer for {plot.grave.label()}: {answer}")
    }
    changed => toasts.show("That changed the answer for {changed.size} graves.")
  }
}
