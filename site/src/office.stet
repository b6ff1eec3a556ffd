// The page's state: the register, and all that follows from it.
import json
import locale
import storage
import time { Date }
import extra/undo
import ./rules/amendment { Kind }
import ./rules/archive { Archive }
import ./rules/finding { Answer }
import ./rules/integrity { Problem }
import ./rules/register { GraveId, Register }
import ./rules/survey { Plot }
import ./sample/sample

var history = undo.History<Register>.new(max_steps: 50)

live saved = storage.slot(
  "register",
  sample.cemetery(),
  from_text: read_saved,
  area: :unsent,
  on.outside_change: @history.clear(),
)

// A slot sets aside any text that it couldn't read, before it saves over it.
live set_aside = storage.slot("register.unread", "", from_text: as_it_is, area: :unsent)

pub var today = local_today()

pub live register = @saved.value
pub live archive = Archive(@register, @today)
pub live plots = survey.plots(@archive)
pub live answers = Map.of(@plots, plot => (plot.id, plot.sorted_answer()))
pub live is_unreadable = @saved.is_unreadable
pub live has_unread = @saved.is_unreadable or @set_aside.found is not none
pub live can_undo = @history.can_undo()
pub live can_redo = @history.can_redo()

// Dates aren't checked here, or a clock that was set back would hide the whole register.
fn read_saved(text: Str) -> Register? {
  claim if result is some(found) { integrity.has_no_overfull_grave(found) }

  found = try json.try_decode<Register>(text)
  integrity.verify(found) catch _ { return none }
  found
}

fn as_it_is(text: Str) -> Text? { text }

// The register that couldn't be read, as it was saved.
pub fn unread_text() -> Text {
  (if @is_unreadable { Storage.get(:unsent, "register") } else { none }) else @set_aside.value
}

// app.stet has the claims about all that's saved.
fn save(register: Register) { @saved.set(register) }

// Makes a change and saves it as one step that can be undone, or else fails and changes nothing.
pub fn amend(change: fn(edit Register) fails Problem, kind: Kind = :entry) fails Problem {
  @saved.read_again()
  var next = copy @register
  change(edit next)
  if next == @register { return }
  amendment.verify(kind, @archive, next, @today)
  @history.record(@register)
  save(next)
}

// The graves whose answers differ from these earlier ones.
pub fn changed_since(earlier: Map<GraveId, Answer>) -> List<Plot> {
  @plots.filter(plot => earlier.has(plot.id) and earlier.get(plot.id) != @answers.get(plot.id))
}

pub fn step_back() {
  var earlier = copy @register
  if @history.undo(edit earlier) { restore(earlier) }
}

pub fn step_forward() {
  var later = copy @register
  if @history.redo(edit later) { restore(later) }
}

fn restore(version: Register) {
  integrity.verify(version) catch _ { panic("the history has a register that was never valid") }
  save(version)
}

fn local_today() -> Date { locale.local_date(Clock.now()) else time.date(Clock.now()) }

// A page that's left open overnight has to accept the new day's date.
task follow_the_calendar {
  loop {
    await sleep(1m)
    if local_today() != @today { @today = local_today() }
  }
}
