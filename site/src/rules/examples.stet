// Examples of how the missing dates could have fallen in a reading. Blank dates can link every
// family in a cemetery, so the records are gone through once, and a reading moves just the dates it
// bears on.
import ./chronology { Chronology }
import ./inference
import ./schedule
import ./timeline { Event, Fact }

// The first and last days that some facts leave for the vague events that they bear on, by their
// subjects' codes.
pub type Leeway { firsts: Map<Int, Int> = Map(), lasts: Map<Int, Int> = Map() }

// What the records leave by themselves.
pub fn Leeway.new(chronology: Chronology) -> Leeway {
  var leeway = Leeway {}
  for subject, day in chronology.earliest.days { leeway.firsts[subject.code()] = day }
  for subject, day in inference.latest_timeline(chronology.facts).days {
    leeway.lasts[subject.code()] = day
  }

  leeway
}

// `narrowed` has just the days that the reading changes from those in `recorded`.
pub type Examples { recorded: read Leeway, narrowed: Leeway }

pub fn Examples.new(recorded: Leeway, chronology: Chronology, assumed: [Fact]) -> Examples {
  var examples = Examples { recorded, narrowed: Leeway {} }

  // An event that only the reading mentions starts from the end of its recorded date.
  for event in inference.vague_events(assumed) {
    code = event.subject.code()
    if not recorded.lasts.has(code) { examples.narrowed.lasts[code] = event.latest }
  }

  var waiting = Deque.of(assumed)
  while waiting.pop_front() is some(fact) {
    first = min(examples.day(:early, fact.first) + fact.gap, fact.then.latest)
    if first > examples.day(:early, fact.then) {
      examples.narrowed.firsts[fact.then.subject.code()] = first
      for other in schedule.facts_about(fact.then, assumed, chronology) {
        if other.first == fact.then { waiting.push_back(other) }
      }
    }

    last = max(examples.day(:late, fact.then) - fact.gap, fact.first.earliest)
    if last < examples.day(:late, fact.first) {
      examples.narrowed.lasts[fact.first.subject.code()] = last
      for other in schedule.facts_about(fact.first, assumed, chronology) {
        if other.then == fact.first { waiting.push_back(other) }
      }
    }
  }

  examples
}

// One example has every event as early as it can be, one as late, and one midway between.
pub type Lean = middle | early | late

// An event that no fact mentions is on its first day in all three.
fn Examples.day(self, lean: Lean, event: Event) -> Int {
  if event.is_exact() { return event.earliest }
  code = event.subject.code()
  match lean {
    :early => @narrowed.firsts.get(code) else @recorded.firsts.get(code) else event.earliest
    :late => @narrowed.lasts.get(code) else @recorded.lasts.get(code) else event.earliest
    :middle => (@day(:early, event) + @day(:late, event)).floor_div(2)
  }
}

pub fn Examples.keeps(self, lean: Lean, fact: Fact) -> Bool {
  @day(lean, fact.first) + fact.gap <= @day(lean, fact.then)
}

// Whether there's a day for `event` that keeps those of these facts that mention it, while
// everything else stays put.
pub fn Examples.can_move(self, lean: Lean, event: Event, facts: [Fact]) -> Bool {
  var earliest: Int = event.earliest, latest: Int = event.latest
  for fact in facts {
    if fact.first == event {
      latest = min(latest, @day(lean, fact.then) - fact.gap)
    } else if fact.then == event {
      earliest = max(earliest, @day(lean, fact.first) + fact.gap)
    }
  }

  earliest <= latest
}
