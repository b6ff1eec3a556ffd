// The events that pass a grave on. A burial's papers are from those who held the grave when it was
// recorded, so they say nothing for a day on the other side of one of these.
import time { Date }
import ./archive { Archive, Step }
import ./finding
import ./readings { Inquiry }
import ./register { Grave, GraveId, Register }
import ./succession { Trail }

// The first day, as it was entered, of a transfer that takes effect or of a holder's death.
spec fn passes_on(register: Register, step: Step) -> Date? {
  match step.entry.cause {
    :deed(_) => none
    :transfer(it) => if step.effect is :conveyed(_) | :inherited(_) { it.date.earliest } else { none }
    :death(holder) => if register.people.get(holder)?.fate is some(:died(date)) { date.earliest } else { none }
  }
}

// The grave wasn't passed on between these two days. An event comes before a burial on its own day,
// and a `from` that's none comes after every event.
spec fn is_quiet(register: Register, trail: Trail, from: Date?, to: Date) -> Bool {
  every step in trail.steps {
    if passes_on(register, step) is some(day) { (day <= to) == (day <= (from else day)) }
  }
}

pub spec fn is_quiet_in_each(register: Register, inquiry: Inquiry, from: Date?, to: Date) -> Bool {
  every it in inquiry.readings { is_quiet(register, it.trail, from, to) }
}

// However the missing dates turn out, the law passes the grave on at no dated event in between.
pub spec fn is_surely_quiet(archive: Archive, id: GraveId, grave: Grave, from: Date?, to: Date) -> Bool {
  every trail: Trail {
    if finding.is_possible(archive, archive.opening(id, grave), trail) {
      is_quiet(archive.register, trail, from, to)
    }
  }
}
