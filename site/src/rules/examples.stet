// Examples of how the missing dates could have fallen in a reading. Blank dates can link every
// family in a cemetery, so the records are gone through once, and a reading moves just the dates it
// bears on.
import ./chronology { Chronology }
import ./inference
import ./readings { Premises }
import ./schedule { Schedule }
import ./timeline { Event, Fact }

// The last days that some facts leave for the vague events that they bear on, by their subjects'
// codes.
pub type Deadlines { days: Map<Int, Int> = Map() }

// What the records leave by themselves.
pub fn Deadlines.new(chronology: Chronology) -> Deadlines {
  var deadlines = Deadlines {}
  for subject, day in inference.latest_timeline(chronology.facts).days {
    deadlines.days[subject.code()] = day
  }

  deadlines
}

// The first days are in the reading's own schedule, which was worked out as it was followed. The
// last days are the `recorded` ones, apart from those that the reading has `narrowed`.
pub type Examples {
  chronology: read Chronology,
  schedule: read Schedule,
  recorded: read Deadlines,
  narrowed: Deadlines = Deadlines {},
}

pub fn Examples.new(recorded: Deadlines, chronology: Chronology, premises: Premises) -> Examples {
  var examples = Examples { chronology, schedule: premises.schedule, recorded }
  examples.narrow_by(premises.assumed)
  examples
}

// Brings last days forward until they keep these facts too.
fn Examples.narrow_by(edit self, assumed: [Fact]) {
  // An event that only the reading mentions starts from the end of its recorded date.
  for event in inference.vague_events(assumed) {
    code = event.subject.code()
    if not @recorded.days.has(code) { @narrowed.days[code] = event.latest }
  }

  var waiting = Deque.of(assumed)
  while waiting.pop_front() is some(fact) {
    last = max(@day(:late, fact.then) - fact.gap, fact.first.earliest)
    if last >= @day(:late, fact.first) { continue }
    @narrowed.days[fact.first.subject.code()] = last
    for other in schedule.facts_about(fact.first, assumed, @chronology) {
      if other.then == fact.first { waiting.push_back(other) }
    }
  }
}

// One example has every event as early as it can be, one as late, and one midway between.
pub type Lean = middle | early | late

// An event that no fact mentions is on its first day in all three.
fn Examples.day(self, lean: Lean, event: Event) -> Int {
  if event.is_exact() { return event.earliest }
  match lean {
    :early => @schedule.day(event, @chronology)
    :late => {
      code = event.subject.code()
      @narrowed.days.get(code) else @recorded.days.get(code) else event.earliest
    }
    :middle => (@day(:early, event) + @day(:late, event)).floor_div(2)
  }
}

pub fn Examples.keeps(self, lean: Lean, fact: Fact) -> Bool {
  @day(lean, fact.first) + fact.gap <= @day(lean, fact.then)
}

// Whether there's a day for `event` that keeps those of these facts that mention it, while
// everything else stays put.
pub fn Examples.can_move(self, lean: Lean, event: Event, facts: [Fact]) -> Bool {
  var earliest: Int = event.earliest, latest: Int = event.latest
  for fact in facts {
    if fact.first == event {
      latest = min(latest, @day(lean, fact.then) - fact.gap)
    } else if fact.then == event {
      earliest = max(earliest, @day(lean, fact.first) + fact.gap)
    }
  }

  earliest <= latest
}
