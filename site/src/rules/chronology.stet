// Turns the register's dates into events, and collects what else the records imply about their
// order, such as that nobody is buried before they die.
import time { Date }
import ./inference
import ./register { Fate, Grave, GraveId, Person, PersonId, Register }
import ./timeline { Day, Event, Fact, Subject, Timeline }
import ./when { When }

// This stands for the open start of a date, and is the calendar's first day.
pub const dawn: Day = -719_528

pub const longest_life_years = 125
const longest_life_days = longest_life_years * 36_525 / 100
const longest_pregnancy_days = 300

pub data Life { birth: Event, death: Event }

pub type Chronology {
  pub readonly today: Day,
  // Someone who's still alive is given a death on this day, which is after everything else.
  pub readonly tomorrow: Event,
  lives: Map<PersonId, Life> = Map(),
  // Those that the dates themselves make certain are left out.
  pub readonly facts: List<Fact> = [],
  facts_by_subject: Map<Int, List<Size>> = Map(),
}

pub fn Chronology.new(register: Register, today: Date) -> Chronology {
  day = today.day_number()
  var chronology = Chronology {
    today: day,
    tomorrow: Event { subject: :tomorrow, earliest: day + 1, latest: day + 1 },
  }

  for id, person in register.people {
    birth = chronology.event(:birth(id), person.born)
    chronology.lives[id] = Life { birth, death: chronology.death_by(id, person.fate) }
  }

  for id, person in register.people { chronology.note_person(id, person) }
  for id, grave in register.graves { chronology.note_grave(id, grave) }
  for marriage in register.marriages {
    (one, other) = (chronology.life(marriage.one), chronology.life(marriage.other))
    chronology.note(one.birth.no_later_than(other.death))
    chronology.note(other.birth.no_later_than(one.death))
  }

  chronology
}

// The claims ask this about every possible id, so it has an answer for someone who isn't in the
// register, which is that they were never born. integrity.stet keeps records from naming them.
pub fn Chronology.life(self, person: PersonId) -> Life {
  @lives.get(person) else Life { birth: @tomorrow, death: @tomorrow }
}

// A date whose end is open, or hasn't come yet, ends today.
pub fn Chronology.event(self, subject: Subject, date: When) -> Event {
  earliest = date.earliest?.day_number() else dawn
  latest = min(date.latest?.day_number() else @today, @today)
  Event { subject, earliest, latest: max(earliest, latest) }
}

fn Chronology.death_by(self, person: PersonId, fate: Fate) -> Event {
  still_to_come = Event { ..@tomorrow, subject: :death(person) }
  match fate {
    :living => still_to_come
    :died(date) => @event(:death(person), date)
    :untraced(seen) => {
      Event {
        ..still_to_come,
        earliest: min(@event(:death(person), seen).earliest, @tomorrow.latest),
      }
    }
  }
}

fn Chronology.note(edit self, fact: Fact) {
  if fact.is_certain() { return }
  for event in inference.vague_events([fact]) {
    @facts_by_subject.get_or_insert(event.subject.code(), []).push(@facts.size)
  }

  @facts.push(fact)
}

fn Chronology.note_past(edit self, event: Event) { @note(event.before(@tomorrow)) }

fn Chronology.note_person(edit self, id: PersonId, person: Person) {
  Life { birth, death } = @life(id)
  @note_past(birth)
  @note(birth.no_later_than(death))
  if person.fate is :died(date) | :untraced(date) {
    @note_past(@event(:death(id), date))
    @note(Fact { first: death, then: birth, gap: -longest_life_days })
  }

  for parent in person.parents() { @note(@life(parent).birth.before(birth)) }
  if person.mother is some(mother) { @note(birth.no_later_than(@life(mother).death)) }
  if person.father is some(father) {
    @note(Fact { first: birth, then: @life(father).death, gap: -longest_pregnancy_days })
  }
}

// A transfer says nothing about when its giver was alive, since it may be one that has no effect.
fn Chronology.note_grave(edit self, id: GraveId, grave: Grave) {
  if grave.deed is some(deed) {
    grant = @event(:deed(id), deed.date)
    @note_past(grant)
    for grantee in deed.grantees {
      @note(@life(grantee).birth.no_later_than(grant))
      @note(grant.no_later_than(@life(grantee).death))
    }
  }

  for transfer in grave.transfers {
    @note_past(@event(:transfer(id, transfer.id), transfer.date))
  }

  for burial in grave.burials {
    event = @event(:burial(id, burial.person), burial.date)
    @note_past(event)
    @note(@life(burial.person).death.no_later_than(event))
  }
}

// Returns a fact that can't be true along with the rest, if there is one.
pub fn Chronology.conflict(self) -> Fact? {
  claim if result is none {
    any timeline: Timeline { timeline.keeps_all(@facts) }
  }

  example = inference.earliest_timeline(@facts)
  @facts.first_where(fact => not example.keeps(fact))
}

// The facts that bear on these ones, through any chain of uncertain dates. Reasoning from just
// those keeps one grave's cost apart from the size of the cemetery.
pub fn Chronology.facts_around(self, facts: [Fact]) -> List<Fact> {
  claim every fact in result { @facts.has(fact) }

  var waiting = inference.vague_events(facts).map(event => event.subject.code())
  var visited = Set<Int>(), found = Set<Size>(), around = List<Fact>()
  while waiting.pop() is some(code) {
    if visited.has(code) { continue }
    visited.add(code)

    // An event with an exact date has no facts listed, so a chain stops there.
    positions = @facts_by_subject.get(code) else continue
    for at in positions {
      if found.has(at) { continue }
      found.add(at)
      around.push(@facts[at])
      waiting.extend([@facts[at].first.subject.code(), @facts[at].then.subject.code()])
    }
  }

  around
}
