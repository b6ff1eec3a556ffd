// What follows from several facts about dates. Each fact bounds the difference between two days, so
// this is a search for longest paths, by the Bellman-Ford method.
import ./timeline { Event, Fact, Timeline }

// Lower bounds on how many days after `origin` other events came, by their subjects' codes.
type Distances { origin: Event, latest_origin: Int, gaps: Map<Int, (Event, Int)> }

spec fn Distances.hold_in(self, timeline: Timeline) -> Bool {
  start = timeline.day(@origin)
  start <= @latest_origin and every _, bound in @gaps { start + bound.1 <= timeline.day(bound.0) }
}

spec fn Distances.follow_from(self, facts: [Fact]) -> Bool {
  every timeline: Timeline {
    if timeline.keeps_all(facts) { @hold_in(timeline) }
  }
}

fn Distances.to(self, event: Event) -> Int {
  claim every timeline: Timeline {
    if @hold_in(timeline) { timeline.day(@origin) + result <= timeline.day(event) }
  }

  by_calendar = event.earliest - @latest_origin
  (found, gap) = @gaps.get(event.subject.code()) else return by_calendar
  if gap > by_calendar and found == event { gap } else { by_calendar }
}

// Makes one pass over the facts, and returns true if they told it something new.
fn Distances.learn(edit self, facts: [Fact]) -> Bool {
  proved require @follow_from(facts)
  claim @origin == old @origin and @follow_from(facts)

  var has_learned = false
  for fact in facts {
    gap = @to(fact.first) + fact.gap
    if gap <= @to(fact.then) { continue }
    @gaps[fact.then.subject.code()] = (fact.then, gap)
    @latest_origin = min(@latest_origin, fact.then.latest - gap)
    has_learned = true
  }

  has_learned
}

// Whether `goal` has to be true if all of `facts` are.
pub fn follows(goal: Fact, facts: [Fact]) -> Bool {
  claim if result {
    every timeline: Timeline {
      if timeline.keeps_all(facts) { timeline.keeps(goal) }
    }
  }

  var distances = Distances { origin: goal.first, latest_origin: goal.first.latest, gaps: Map() }
  distances.gaps[goal.first.subject.code()] = (goal.first, 0)
  for _ in 0..=facts.size {
    if distances.to(goal.then) >= goal.gap or not distances.learn(facts) { break }
  }

  distances.to(goal.then) >= goal.gap
}

// Puts each event as early as the facts allow. It keeps them all, unless no timeline can.
pub fn earliest_timeline(facts: [Fact]) -> Timeline {
  var timeline = Timeline {}
  for _ in 0..=facts.size {
    var has_moved = false
    for fact in facts {
      day = min(timeline.day(fact.first) + fact.gap, fact.then.latest)
      if day <= timeline.day(fact.then) { continue }
      timeline.days[fact.then.subject] = day
      has_moved = true
    }

    if not has_moved { break }
  }

  timeline
}

pub fn latest_timeline(facts: [Fact]) -> Timeline {
  var timeline = Timeline {
    days: Map.of(vague_events(facts), event => (event.subject, event.latest)),
  }

  for _ in 0..=facts.size {
    var has_moved = false
    for fact in facts {
      day = max(timeline.day(fact.then) - fact.gap, fact.first.earliest)
      if day >= timeline.day(fact.first) { continue }
      timeline.days[fact.first.subject] = day
      has_moved = true
    }

    if not has_moved { break }
  }

  timeline
}

// An example of how things could have gone, with each event midway between its extremes.
pub fn middle_timeline(facts: [Fact]) -> Timeline {
  (early, late) = (earliest_timeline(facts), latest_timeline(facts))
  Timeline {
    days: Map.of(
      vague_events(facts),
      it => (it.subject, (early.day(it) + late.day(it)).floor_div(2)),
    ),
  }
}

// The events that these facts mention and that have no exact date, with repeats.
pub fn vague_events(facts: [Fact]) -> List<Event> {
  facts.flat_map(fact => [fact.first, fact.then]).filter(event => not event.is_exact())
}
