// Tries a supposition against the records by moving only the dates that it bears on. Blank dates
// can link every family in a cemetery, so going through all that's linked would make each grave
// cost as much as the whole register. This only proposes, and inference.stet decides.
import ./chronology { Chronology }
import ./timeline { Event, Fact }

// Every event on the first day that the records and some assumed facts allow. It holds just those
// that the assumptions put off, by their subjects' codes.
pub type Schedule { delays: Map<Int, Int> = Map() }

pub fn Schedule.new() -> Schedule { Schedule {} }

// Puts events off until this fact is kept as well. If it can't be, returns the facts in its way.
pub fn Schedule.admit(
  edit self,
  fact: Fact,
  assumed: [Fact],
  chronology: Chronology,
) -> List<Fact> {
  claim every it in result { assumed.has(it) or chronology.facts.has(it) }

  var waiting = Deque.of([fact])
  while waiting.pop_front() is some(next) {
    invariant every it in waiting { it == fact or assumed.has(it) or chronology.facts.has(it) }

    day = @day(next.first, chronology) + next.gap
    if day <= @day(next.then, chronology) { continue }

    // If putting off what follows an event puts off that event too, the facts go round in a circle.
    if day > next.then.latest or next.then == fact.first {
      chains = @facts_behind([next.first, fact.first], assumed, chronology)
      return if next == fact { chains } else { chains + [next] }
    }

    @delays[next.then.subject.code()] = day
    for other in facts_about(next.then, assumed, chronology) {
      if other.first == next.then { waiting.push_back(other) }
    }
  }

  []
}

// The chains of facts that keep these events from being any earlier.
pub fn Schedule.facts_behind(
  self,
  events: [Event],
  assumed: [Fact],
  chronology: Chronology,
) -> List<Fact> {
  claim every it in result { assumed.has(it) or chronology.facts.has(it) }

  var found = List<Fact>(), waiting: List<Event> = events
  while waiting.pop() is some(event) {
    invariant every it in found { assumed.has(it) or chronology.facts.has(it) }

    for fact in facts_about(event, assumed, chronology) {
      is_pressing = @day(fact.first, chronology) + fact.gap >= @day(event, chronology)
      if fact.then != event or not is_pressing or found.has(fact) { continue }
      found.push(fact)
      if not fact.first.is_exact() { waiting.push(fact.first) }
    }
  }

  found
}

pub fn Schedule.day(self, event: Event, chronology: Chronology) -> Int {
  @delays.get(event.subject.code()) else chronology.earliest.day(event)
}

pub fn facts_about(event: Event, assumed: [Fact], chronology: Chronology) -> List<Fact> {
  claim every it in result { assumed.has(it) or chronology.facts.has(it) }

  assumed.filter(it => it.first == event or it.then == event) + chronology.facts_about(event)
}
