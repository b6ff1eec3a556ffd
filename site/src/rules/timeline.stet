// Events whose days may be uncertain, and what can be said about their order.
import time
import ./register { GraveId, PersonId, Register, TransferId }
import ./when { When }

pub type Day = time.DayNumber

pub type Subject =
  | birth(PersonId)
  | death(PersonId)
  // The last day on which someone untraced may have been seen.
  | sighting(PersonId)
  | burial(GraveId, PersonId)
  | deed(GraveId)
  | transfer(GraveId, TransferId)
  | tomorrow

// Each id has room for this many kinds of subject, so a larger id's codes wouldn't fit in an Int.
const codes_per_id = 8
pub const largest_id = Int.max_value() / codes_per_id - 1

// A number for a subject, which makes a much quicker key in a browser than the subject itself.
pub fn Subject.code(self) -> Int {
  match self {
    :tomorrow => 0
    :birth(person) => Int(person) * codes_per_id + 1
    :death(person) => Int(person) * codes_per_id + 2
    :burial(_, person) => Int(person) * codes_per_id + 3
    :deed(grave) => Int(grave) * codes_per_id + 4
    :transfer(_, transfer) => Int(transfer) * codes_per_id + 5
    :sighting(person) => Int(person) * codes_per_id + 6
  }
}

// The date as the clerk entered it.
pub fn Subject.recorded_date(self, register: Register) -> When {
  date = match self {
    :birth(id) => register.people.get(id)?.born
    :death(id) => if register.people.get(id)?.fate is some(:died(died)) { some(died) } else { none }
    :sighting(id) => if register.people.get(id)?.fate is some(:untraced(seen)) {
      some(seen)
    } else {
      none
    }
    :burial(grave, id) => register.graves[grave].burials.first_where(it => it.person == id)?.date
    :deed(grave) => register.graves[grave].deed?.date
    :transfer(grave, id) => register.graves[grave].transfers.first_where(it => it.id == id)?.date
    :tomorrow => none
  }

  date else when.unknown
}

// Something that happened on one day, which the records put between these two.
pub data Event { subject: Subject, earliest: Day, latest: Day } where earliest <= latest

pub fn Event.is_exact(self) -> Bool { @earliest == @latest }

// The range has room for a lifetime either way, and for the opposite of every fact.
pub type Gap = Int where -50_000 <= it <= 50_001

// Says that `then` came at least `gap` days after `first`.
pub data Fact { first: Event, then: Event, gap: Gap }

pub fn Event.before(self, other: Event) -> Fact { Fact { first: self, then: other, gap: 1 } }
pub fn Event.no_later_than(self, other: Event) -> Fact { Fact { first: self, then: other, gap: 0 } }
pub fn Fact.mentions(self, event: Event) -> Bool { @first == event or @then == event }
pub fn Fact.opposite(self) -> Fact { Fact { first: @then, then: @first, gap: 1 - @gap } }

pub spec fn Fact.is_exact(self) -> Bool { @first.is_exact() and @then.is_exact() }

// Whether the two recorded dates are enough to show this.
pub fn Fact.is_certain(self) -> Bool { @first.latest + @gap <= @then.earliest }

// One way to fill in the missing dates. The claims here and in other files range over all of them.
pub data Timeline { days: Map<Subject, Day> = Map() }

pub fn Timeline.day(self, event: Event) -> Day {
  claim event.earliest <= result <= event.latest
  claim if @days.get(event.subject) is some(day) and event.earliest <= day <= event.latest {
    result == day
  }

  if event.is_exact() { return event.earliest }
  (@days.get(event.subject) else event.earliest).clamp(event.earliest, event.latest)
}

pub fn Timeline.keeps(self, fact: Fact) -> Bool { @day(fact.first) + fact.gap <= @day(fact.then) }
pub fn Timeline.keeps_all(self, facts: [Fact]) -> Bool { facts.all(fact => @keeps(fact)) }

// The dates don't say whether this fact is true.
pub data Doubt { fact: Fact }

// Says whether a fact is true, given some that are assumed, and fails where it would have to guess.
// The rules of succession compare dates in no other way.
pub fn is_so(fact: Fact, assumed: [Fact]) -> Bool {
  claim if fact.is_exact() { succeeds }
  claim if succeeds {
    every timeline: Timeline {
      if timeline.keeps_all(assumed) { result == timeline.keeps(fact) }
    }
  }

  if fact.is_certain() { return true }
  if fact.opposite().is_certain() { return false }
  if assumed.has(fact) { return true }
  if assumed.has(fact.opposite()) { return false }
  fail Doubt { fact }
}

pub fn are_so(facts: [Fact], assumed: [Fact]) -> Bool {
  claim if every fact in facts { fact.is_exact() } { succeeds }
  claim if succeeds {
    every timeline: Timeline {
      if timeline.keeps_all(assumed) { result == timeline.keeps_all(facts) }
    }
  }

  // One that's certainly false spares us any doubts about the others.
  if facts.any(fact => fact.opposite().is_certain()) { return false }
  for fact in facts {
    if not is_so(fact, assumed) { return false }
  }

  true
}
