import ./register { PersonId }
import ./timeline { Doubt, are_so, is_so }

type Small = Int where 0 <= it <= 3
type Which = Int where 0 <= it <= 2

fn death(id: Int, earliest: Int, latest: Int) -> Event {
  Event { subject: :death(PersonId(id)), earliest, latest }
}

fn all_timelines(events: [Event]) -> List<Timeline> {
  event = events.first() else return [Timeline {}]
  var found = List<Timeline>()
  for rest in all_timelines(events[1..]) {
    for day in event.earliest..=event.latest {
      var timeline = rest
      timeline.days[event.subject] = day
      found.push(timeline)
    }
  }

  found
}

test "overlapping dates raise a doubt, until their order is assumed" {
  (a, b, c) = (death(1, 0, 10), death(2, 10, 20), death(3, 11, 11))
  expect is_so(a.before(c), [])
  expect is_so(a.before(b), []) fails Doubt { .. }
  expect not is_so(a.before(b), [b.no_later_than(a)])
  expect not are_so([a.before(b), c.before(a)], [])
}

test "a long chain of facts is followed, in whatever order it's given" {
  events = List.filled_by(9, id => death(id, 0, 10_000))
  chain = List.filled_by(8, at => events[at].before(events[at + 1])).reversed()
  expect follows(Fact { first: events[0], then: events[8], gap: 8 }, chain)
  expect not follows(Fact { first: events[0], then: events[8], gap: 9 }, chain)
  expect middle_timeline(chain).keeps_all(chain)
}

test "inference agrees with trying every day" (
  spans: [(Small, Small); 3],
  links: List<(Which, Which, Small)>,
) {
  events = List.filled_by(3, id => death(id, spans[id].0, spans[id].0 + spans[id].1))
  var possible = all_timelines(events), facts = List<Fact>()
  for (first, then, gap) in links {
    fact = Fact { first: events[first], then: events[then], gap: gap - 1 }
    expect follows(fact, facts) == possible.all(timeline => timeline.keeps(fact))
    is_possible = possible.any(timeline => timeline.keeps(fact))
    expect earliest_timeline(facts + [fact]).keeps_all(facts + [fact]) == is_possible
    if not is_possible { continue }
    facts.push(fact)
    possible.retain(timeline => timeline.keeps(fact))
    expect middle_timeline(facts).keeps_all(facts)
  }
}
