// Turns the register's dates into events, and collects what else the records imply about their
// order, such as that nobody is buried before they die.
import time { Date }
import ./dates
import ./inference
import ./register { Fate, Grave, GraveId, Marriage, Person, PersonId, Register }
import ./schedule { Schedule }
import ./timeline { Day, Event, Fact, Subject, Timeline }
import ./when { When }

// This stands for the open start of a date, and is the calendar's first day.
pub const dawn: Day = -719_528

pub const longest_life_years = 125
const longest_life_days = longest_life_years * 36_525 / 100
const longest_pregnancy_days = 300

pub data Life { birth: Event, death: Event }

pub type Chronology {
  pub readonly today: Day,
  // Someone who's still alive is given a death on this day, which is after everything else.
  pub readonly tomorrow: Event,
  lives: Map<PersonId, Life> = Map(),
  // Those that the dates themselves make certain are left out.
  pub readonly facts: List<Fact> = [],
  facts_by_subject: Map<Int, List<Size>> = Map(),
  // Each event on the first day that the facts allow.
  pub readonly earliest: Timeline = Timeline {},
}

pub spec fn Chronology.has_lives_of(self, register: Register) -> Bool {
  @tomorrow == dates.to_come(@today, :tomorrow)
    and @tomorrow.earliest == @today + 1
    and every id: PersonId {
      @life(id).birth == dates.birth(register, @today, id)
        and @life(id).death == dates.death(register, @today, id)
    }
}

pub fn Chronology.new(register: Register, today: Date) -> Chronology {
  claim result.today == today.day_number() and result.has_lives_of(register)

  // The facts rule out just those ways of filling in the dates that don't fit the records.
  claim every timeline: Timeline {
    timeline.keeps_all(result.facts) == dates.fits(register, result.today, timeline)
  }

  var chronology = Chronology.of_lives(register, today.day_number())
  chronology.note_people(register)
  chronology.note_graves(register)
  chronology.note_marriages(register)
  chronology.earliest = inference.earliest_timeline(chronology.facts)
  chronology
}

fn Chronology.of_lives(register: Register, today: Day) -> Chronology {
  claim result.today == today and result.has_lives_of(register) and result.facts.is_empty()

  var chronology = Chronology {
    today,
    tomorrow: Event { subject: :tomorrow, earliest: today + 1, latest: today + 1 },
  }

  for id, person in register.people {
    birth = chronology.event(:birth(id), person.born)
    chronology.lives[id] = Life { birth, death: chronology.death_by(id, person.fate) }
  }

  chronology
}

// The claims ask this about every possible id, so it has an answer for someone who isn't in the
// register, which is that they were never born. integrity.stet keeps records from naming them.
pub fn Chronology.life(self, person: PersonId) -> Life {
  @lives.get(person) else Life { birth: @tomorrow, death: @tomorrow }
}

// A date whose end is open, or hasn't come yet, ends today.
pub fn Chronology.event(self, subject: Subject, date: When) -> Event {
  claim result == dates.event(@today, subject, date)

  earliest = date.earliest?.day_number() else dawn
  latest = min(date.latest?.day_number() else @today, @today)
  Event { subject, earliest, latest: max(earliest, latest) }
}

fn Chronology.death_by(self, person: PersonId, fate: Fate) -> Event {
  still_to_come = Event { ..@tomorrow, subject: :death(person) }
  match fate {
    :living => still_to_come
    :died(date) => @event(:death(person), date)
    :untraced(seen) => {
      Event {
        ..still_to_come,
        earliest: min(@event(:death(person), seen).earliest, @tomorrow.latest),
      }
    }
  }
}

// All that's new since `before` is facts, which say no more and no less than `rule` does.
spec fn Chronology.adds(self, before: Chronology, rule: fn(Timeline) -> Bool) -> Bool {
  @today == before.today
    and @tomorrow == before.tomorrow
    and identical(@lives, before.lives)
    and every it: Timeline {
      it.keeps_all(@facts) == (it.keeps_all(before.facts) and rule(it))
    }
}

fn Chronology.note(edit self, fact: Fact) {
  claim @adds(old self, it => it.keeps(fact))

  if fact.is_certain() { return }
  for event in inference.vague_events([fact]) {
    @facts_by_subject.get_or_insert(event.subject.code(), []).push(@facts.size)
  }

  @facts.push(fact)
}

fn Chronology.note_past(edit self, event: Event) { @note(event.before(@tomorrow)) }

fn Chronology.note_people(edit self, register: Register) {
  proved require @has_lives_of(register)
  claim @adds(old self, it => every id, person in register.people {
    dates.fits_person(register, @today, it, id, person)
  })

  for id, person in register.people { @note_person(register, id, person) }
}

fn Chronology.note_person(edit self, register: Register, id: PersonId, person: Person) {
  proved require @has_lives_of(register)
  claim @adds(old self, it => dates.fits_person(register, @today, it, id, person))

  @note_life(register, id, person.fate)
  @note_parent(register, id, person.mother, 0)
  @note_parent(register, id, person.father, longest_pregnancy_days)
}

fn Chronology.note_life(edit self, register: Register, id: PersonId, fate: Fate) {
  proved require @has_lives_of(register)
  claim @adds(old self, it => dates.fits_life(register, @today, it, id, fate))

  Life { birth, death } = @life(id)
  @note_past(birth)
  @note(birth.no_later_than(death))
  if fate is :living { @note(@age_limit(id)) }
  if fate is :died(date) | :untraced(date) {
    @note_past(@event(:death(id), date))
    @note(Fact { first: death, then: birth, gap: -longest_life_days })
  }

  if fate is :untraced(seen) {
    sighting = @event(:sighting(id), seen)
    @note(birth.no_later_than(Event { ..sighting, earliest: sighting.latest }))
  }
}

// The limit on the age of someone who's living. It's as of today, a day before the death that
// they're given.
fn Chronology.age_limit(self, id: PersonId) -> Fact {
  Fact { first: @death_by(id, :living), then: @life(id).birth, gap: -longest_life_days - 1 }
}

// The child may have been born up to `grace` days after the parent's death.
fn Chronology.note_parent(
  edit self,
  register: Register,
  child: PersonId,
  parent: PersonId?,
  grace: Int,
) {
  proved require @has_lives_of(register)
  claim @adds(old self, it => dates.fits_parent(register, @today, it, child, parent, grace))

  (birth, elder) = (@life(child).birth, @life(parent else return))
  @note(elder.birth.before(birth))
  @note(Fact { first: birth, then: elder.death, gap: -grace })
}

fn Chronology.note_marriages(edit self, register: Register) {
  proved require @has_lives_of(register)
  claim @adds(old self, it => every marriage in register.marriages {
    dates.fits_marriage(register, @today, it, marriage)
  })

  for marriage in register.marriages {
    (one, other) = (@life(marriage.one), @life(marriage.other))
    @note(one.birth.no_later_than(other.death))
    @note(other.birth.no_later_than(one.death))
  }
}

fn Chronology.note_graves(edit self, register: Register) {
  proved require @has_lives_of(register)
  claim @adds(old self, it => every id, grave in register.graves {
    dates.fits_grave(register, @today, it, id, grave)
  })

  for id, grave in register.graves { @note_grave(register, id, grave) }
}

fn Chronology.note_grave(edit self, register: Register, id: GraveId, grave: Grave) {
  proved require @has_lives_of(register)
  claim @adds(old self, it => dates.fits_grave(register, @today, it, id, grave))

  @note_deed(register, id, grave)
  @note_transfers(id, grave)
  @note_burials(register, id, grave)
}

fn Chronology.note_deed(edit self, register: Register, id: GraveId, grave: Grave) {
  proved require @has_lives_of(register)
  claim @adds(old self, it => dates.fits_deed(register, @today, it, id, grave))

  deed = grave.deed else return
  grant = @event(:deed(id), deed.date)
  @note_past(grant)
  spec before = self
  for at, grantee in deed.grantees {
    invariant @adds(before, it => every person in deed.grantees[..at] {
      it.day(before.life(person).birth) <= it.day(grant) <= it.day(before.life(person).death)
    })

    @note(@life(grantee).birth.no_later_than(grant))
    @note(grant.no_later_than(@life(grantee).death))
  }
}

// A transfer says nothing about when its giver was alive, since it may be one that has no effect.
fn Chronology.note_transfers(edit self, id: GraveId, grave: Grave) {
  proved require @tomorrow.earliest == @tomorrow.latest == @today + 1
  claim @adds(old self, it => dates.fits_transfers(@today, it, id, grave))

  for transfer in grave.transfers {
    @note_past(@event(:transfer(id, transfer.id), transfer.date))
  }
}

fn Chronology.note_burials(edit self, register: Register, id: GraveId, grave: Grave) {
  proved require @has_lives_of(register)
  claim @adds(old self, it => dates.fits_burials(register, @today, it, id, grave))

  for burial in grave.burials {
    event = @event(:burial(id, burial.person), burial.date)
    @note_past(event)
    @note(@life(burial.person).death.no_later_than(event))
  }
}

// Returns a fact that can't be true along with the rest, if there is one.
pub fn Chronology.conflict(self) -> Fact? {
  claim if result is none {
    any timeline: Timeline { timeline.keeps_all(@facts) }
  }

  // Exact dates are said to conflict only if they do.
  claim if result is some(fact) and fact.is_exact() {
    every timeline: Timeline { not timeline.keeps_all(@facts) }
  }

  broken = try @facts.first_where(fact => not @earliest.keeps(fact))
  @age_limit_behind(broken) else broken
}

// Like `conflict`, but passes over the facts that were broken in `before` too.
pub fn Chronology.conflict_since(self, before: Chronology) -> Fact? {
  claim if before.earliest.keeps_all(before.facts) {
    (result is none) == @earliest.keeps_all(@facts)
  }

  broken = try @facts.first_where(
    fact => not @earliest.keeps(fact)
      and (before.earliest.keeps(fact) or not before.facts.has(fact))
  )
  @age_limit_behind(broken) else broken
}

// Someone's being alive today puts off their vague birth, and all that has to follow it. If that's
// what breaks a fact, it's their age that the clerk has to be told about.
fn Chronology.age_limit_behind(self, broken: Fact) -> Fact? {
  if broken.opposite().is_certain() { return none }
  Schedule()
    .facts_behind([broken.first], [], self)
    .first_where(
      it => it.then.subject is :birth(id) and it == @age_limit(id) and not it.then.is_exact()
    )
}

// The facts that mention an event. None are listed for one whose date is exact.
pub fn Chronology.facts_about(self, event: Event) -> List<Fact> {
  claim every fact in result { @facts.has(fact) }

  positions = @facts_by_subject.get(event.subject.code()) else return []
  positions.map(at => @facts[at])
}

// The facts that bear on these ones, through any chain of uncertain dates.
pub fn Chronology.facts_around(self, facts: [Fact]) -> List<Fact> {
  claim every fact in result { @facts.has(fact) }

  var waiting = inference.vague_events(facts).map(event => event.subject.code())
  var visited = Set<Int>(), found = Set<Size>(), around = List<Fact>()
  while waiting.pop() is some(code) {
    if visited.has(code) { continue }
    visited.add(code)

    // An event with an exact date has no facts listed, so a chain stops there.
    positions = @facts_by_subject.get(code) else continue
    for at in positions {
      if found.has(at) { continue }
      found.add(at)
      around.push(@facts[at])
      waiting.extend([@facts[at].first.subject.code(), @facts[at].then.subject.code()])
    }
  }

  around
}
