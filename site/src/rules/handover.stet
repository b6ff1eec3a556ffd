// The events that pass a grave on. A burial's papers are from those who held the grave when it was
// recorded, so they say nothing for a day on the other side of one of these.
import time { Date }
import ./archive { Archive, Cause, Entry, Step }
import ./bylaws { Kin }
import ./finding { Finding }
import ./readings { Inquiry }
import ./register { Grave, GraveId, PersonId, Register }
import ./succession { Trail }

// A burial is given its first day as it's recorded, and may be moved afterward.
pub type Dating = first(Date) | moved(from: Date, to: Date)

// The latest one that stands in the way of dating this person's burial so. That's one that comes
// after a first day, or between the two days of a move.
pub fn obstacle(
  archive: Archive,
  id: GraveId,
  grave: Grave,
  found: Finding,
  buried: PersonId,
  dating: Dating,
) -> Entry? {
  proved require archive.opening(id, grave) returns _
  proved require found.inquiry.is_sound(archive, archive.opening(id, grave))
  claim if found.inquiry.is_complete() {
    (result is none) == is_quiet_in_each(archive.register, found.inquiry, dating)
      and if result is none { is_surely_quiet(archive, id, grave, dating) }
  }

  if not found.inquiry.is_complete() {
    entries = conceivable(archive, id, grave, buried)
    return latest(entries.filter(it => is_in_the_way(archive.register, it.cause, dating)))
  }

  proof readings_are_enough(archive, id, grave, found, dating)
  latest(found.inquiry.readings.filter_map(it => in_trail(archive.register, it.trail, dating)))
}

fn in_trail(register: Register, trail: Trail, dating: Dating) -> Entry? {
  claim (result is none) == is_quiet(register, trail, dating)

  steps = trail.steps.filter(step => {
    (step.entry.cause is :death(_) or not step.effect.is_void())
      and is_in_the_way(register, step.entry.cause, dating)
  })

  latest(steps.map(step => step.entry))
}

// Where the right couldn't be followed, any transfer may have passed it on, and so may the death of
// anyone who's related, however distantly, to someone in the grave's records. The buried person's
// own is left out, since moving the burial past that is how a conflict is mended.
fn conceivable(archive: Archive, id: GraveId, grave: Grave, buried: PersonId) -> List<Entry> {
  var related = Set<PersonId>(), waiting = grave.people()
  while waiting.pop() is some(person) {
    if related.has(person) { continue }
    related.add(person)
    for kin in [Kin.spouse, :parents, :children] {
      waiting.extend(archive.family.members(person, kin))
    }
  }

  var entries = archive.opening(id, grave).conveyances
  for person in related {
    if person != buried {
      entries.push(Entry { event: archive.death(person), cause: :death(person) })
    }
  }

  entries
}

fn latest(entries: [Entry]) -> Entry? { entries.max_by(entry => entry.event.earliest) }

// It goes by the date as it was entered, and someone untraced has none for their death.
fn is_in_the_way(register: Register, cause: Cause, dating: Dating) -> Bool {
  date = match cause {
    :transfer(transfer) => transfer.date
    :death(holder) if register.people.get(holder)?.fate is some(:died(died)) => died
    :death(_) | :deed(_) => return false
  }

  match dating {
    :first(day) => date.begins_after(day)
    :moved(from, to) => date.begins_after(from) != date.begins_after(to)
  }
}

// The rest says what that has to come to. It never runs, and calls none of the code above.

// The first day, as it was entered, of a transfer that takes effect or of a holder's death.
spec fn passes_on(register: Register, step: Step) -> Date? {
  match step.entry.cause {
    :deed(_) => none
    :transfer(it) => if step.effect is :conveyed(_) | :inherited(_) {
      it.date.earliest
    } else {
      none
    }
    :death(holder) => if register.people.get(holder)?.fate is some(:died(date)) {
      date.earliest
    } else {
      none
    }
  }
}

// The grave wasn't passed on after a first day, or between the two days of a move. An event comes
// before a burial on its own day.
spec fn is_quiet(register: Register, trail: Trail, dating: Dating) -> Bool {
  every step in trail.steps {
    if passes_on(register, step) is some(day) {
      match dating {
        :first(burial) => day <= burial
        :moved(from, to) => (day <= from) == (day <= to)
      }
    }
  }
}

pub spec fn is_quiet_in_each(register: Register, inquiry: Inquiry, dating: Dating) -> Bool {
  every it in inquiry.readings { is_quiet(register, it.trail, dating) }
}

// However the missing dates turn out, the law passes the grave on at no dated event in the way.
pub spec fn is_surely_quiet(archive: Archive, id: GraveId, grave: Grave, dating: Dating) -> Bool {
  every trail: Trail {
    if finding.is_possible(archive, archive.opening(id, grave), trail) {
      is_quiet(archive.register, trail, dating)
    }
  }
}

proof fn readings_are_enough(
  archive: Archive,
  id: GraveId,
  grave: Grave,
  found: Finding,
  dating: Dating,
) {
  require found.inquiry.is_sound(archive, archive.opening(id, grave))
  require found.inquiry.is_complete()
  claim if is_quiet_in_each(archive.register, found.inquiry, dating) {
    is_surely_quiet(archive, id, grave, dating)
  }

  finding.every_trail_is_read(archive, archive.opening(id, grave), found)
}
