// The events that pass a grave on. A burial's papers are from those who held the grave when it was
// recorded, so they say nothing for a day on the other side of one of these.
import time { Date }
import ./archive { Archive, Cause, Entry, Step }
import ./bylaws { Kin }
import ./finding { Finding }
import ./readings { Inquiry }
import ./register { Grave, GraveId, PersonId, Register }
import ./succession { Trail }

// The latest one, in any reading, that lies between these two days. A `from` that's none comes
// after every event.
pub fn between(register: Register, inquiry: Inquiry, from: Date?, to: Date) -> Entry? {
  claim (result is none) == is_quiet_in_each(register, inquiry, from, to)

  latest(inquiry.readings.filter_map(it => in_trail(register, it.trail, from, to)))
}

fn in_trail(register: Register, trail: Trail, from: Date?, to: Date) -> Entry? {
  claim (result is none) == is_quiet(register, trail, from, to)

  steps = trail.steps.filter(step => {
    (step.entry.cause is :death(_) or not step.effect.is_void())
      and is_between(register, step.entry.cause, from, to)
  })

  latest(steps.map(step => step.entry))
}

// The latest one that this person's burial would cross, if it were moved from one day to the other.
pub fn crossed(
  archive: Archive,
  id: GraveId,
  grave: Grave,
  buried: PersonId,
  from: Date?,
  to: Date,
) -> Entry? {
  claim if finding.find(archive, id, grave) returns found and found.inquiry.is_complete() {
    (result is none) == is_quiet_in_each(archive.register, found.inquiry, from, to)
      and if result is none { is_surely_quiet(archive, id, grave, from, to) }
  }

  found = finding.find(archive, id, grave)
  if not found.inquiry.is_complete() {
    entries = conceivable(archive, id, grave, buried)
    return latest(entries.filter(it => is_between(archive.register, it.cause, from, to)))
  }

  proof readings_are_enough(archive, id, grave, found, from, to)
  between(archive.register, found.inquiry, from, to)
}

// Where the right couldn't be followed, any transfer may have passed it on, and so may the death of
// anyone who's related, however distantly, to someone in the grave's records. The buried person's
// own is left out, since moving the burial past that is how a conflict is mended.
fn conceivable(archive: Archive, id: GraveId, grave: Grave, buried: PersonId) -> List<Entry> {
  var related = Set<PersonId>(), waiting = grave.people()
  while waiting.pop() is some(person) {
    if related.has(person) { continue }
    related.add(person)
    for kin in [Kin.spouse, :parents, :children] {
      waiting.extend(archive.family.members(person, kin))
    }
  }

  var entries = archive.opening(id, grave).papers
  for person in related {
    if person != buried {
      entries.push(Entry { event: archive.death(person), cause: :death(person) })
    }
  }

  entries
}

fn latest(entries: [Entry]) -> Entry? { entries.max_by(entry => entry.event.earliest) }

// It goes by the date as it was entered, and someone untraced has none for their death.
fn is_between(register: Register, cause: Cause, from: Date?, to: Date) -> Bool {
  date = match cause {
    :transfer(transfer) => transfer.date
    :death(holder) if register.people.get(holder)?.fate is some(:died(died)) => died
    :death(_) | :deed(_) => return false
  }

  date.begins_after(to) != (from is some(day) and date.begins_after(day))
}

// The rest says what that has to come to. It never runs, and calls none of the code above.

// The first day, as it was entered, of a transfer that takes effect or of a holder's death.
spec fn passes_on(register: Register, step: Step) -> Date? {
  match step.entry.cause {
    :deed(_) => none
    :transfer(it) => if step.effect is :conveyed(_) | :inherited(_) {
      it.date.earliest
    } else {
      none
    }
    :death(holder) => if register.people.get(holder)?.fate is some(:died(date)) {
      date.earliest
    } else {
      none
    }
  }
}

// The grave wasn't passed on between these two days. An event comes before a burial on its own day.
spec fn is_quiet(register: Register, trail: Trail, from: Date?, to: Date) -> Bool {
  every step in trail.steps {
    if passes_on(register, step) is some(day) { (day <= to) == (day <= (from else day)) }
  }
}

pub spec fn is_quiet_in_each(register: Register, inquiry: Inquiry, from: Date?, to: Date) -> Bool {
  every it in inquiry.readings { is_quiet(register, it.trail, from, to) }
}

// However the missing dates turn out, the law passes the grave on at no dated event in between.
pub spec fn is_surely_quiet(
  archive: Archive,
  id: GraveId,
  grave: Grave,
  from: Date?,
  to: Date,
) -> Bool {
  every trail: Trail {
    if finding.is_possible(archive, archive.opening(id, grave), trail) {
      is_quiet(archive.register, trail, from, to)
    }
  }
}

pub proof fn readings_are_enough(
  archive: Archive,
  id: GraveId,
  grave: Grave,
  found: Finding,
  from: Date?,
  to: Date,
) {
  require found.inquiry.is_sound(archive, archive.opening(id, grave))
  require found.inquiry.is_complete()
  claim if is_quiet_in_each(archive.register, found.inquiry, from, to) {
    is_surely_quiet(archive, id, grave, from, to)
  }

  finding.every_trail_is_read(archive, archive.opening(id, grave), found)
}
