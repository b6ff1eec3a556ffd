import ./drafting { Book, died, last_seen }
import ./helpers { bought_by_ada, today, village }
import ./register { GraveId }
import ./timeline { Subject, Timeline }

fn wanted(book: Book, id: GraveId) -> List<Missing> {
  archive = Archive(book.register, today)
  grave = book.register.graves[id]
  records(archive, grave, finding.find(archive, id, grave))
}

fn dates(book: Book, id: GraveId) -> List<Subject> {
  wanted(book, id).filter_map(it => if it is :date(event) { some(event.subject) } else { none })
}

test "a date is asked for if it decides the holder, and not if it only changes the route" {
  var (book, grave, ada) = bought_by_ada("1 Jun 1960")
  cy = book.person("Cy", "1925", died("after 1960"), mother: ada)
  wife = book.spouse(cy, "Wife", "1925", died("1 Jan 1980"))
  di = book.person("Di", "1927", died("after 1960"), mother: ada)
  book.person("Eve", "1950", :living, mother: wife, father: cy)
  book.person("Fay", "1950", :living, mother: di)
  expect wanted(book, grave) == []

  book.person("Stepson", "1945", :living, mother: wife)
  expect dates(book, grave) == [:death(cy)]
}

test "an undated birth matters after a father's death, but not after a mother's" {
  var (book, grave, ada) = bought_by_ada("1 Jun 1960")
  book.person("Cy", "1930", :living, mother: ada)
  di = book.person("Di", "", :living, mother: ada)
  expect dates(book, grave) == []
  book.register.people[di].mother = none
  book.register.people[di].father = ada
  expect dates(book, grave) == [:birth(di)]
}

test "someone who was seen alive before a death had been born by then" {
  var (book, grave, ada) = bought_by_ada("1960")
  book.person("Di", "1930", :living, father: ada)
  cy = book.person("Cy", "", last_seen("1950"), father: ada)
  expect dates(book, grave) == [:death(cy)]
}

test "a holder's family, a correction or a deed can be what's missing" {
  var (book, grave, ada) = bought_by_ada("1960")
  expect wanted(book, grave) == [:next_of_kin(ada)]
  book.bury(grave, ada, "1950")
  expect wanted(book, grave) is [:correction(_)]
  book.register.graves[grave].deed = none
  expect wanted(book, grave) == [:deed]
}

test "a family with too many readings to follow still gets a list" {
  var (book, grave, ada) = bought_by_ada("1 Jun 1960")
  for n in 0..9 { book.person("Child {n}", "1930", died(""), mother: ada) }
  expect dates(book, grave).size == 9
}

// A slow, plain version of tipping_dates, which works out each example from all the facts that bear
// on the grave.
fn plain_tipping_dates(archive: Archive, readings: [Reading], outcomes: [Outcome]) -> Set<Event> {
  background = archive.chronology.facts_around(readings.flat_map(it => it.premises.assumed))
  var tipping = Set<Event>()
  for outcome in outcomes {
    rivals = outcomes.filter(other => other != outcome).flat_map(other => other.readings)
    for at in outcome.readings {
      facts = copy background + readings[at].premises.assumed
      for example in [
        inference.earliest_timeline(facts),
        inference.middle_timeline(facts),
        inference.latest_timeline(facts),
      ] {
        for rival in rivals {
          wanted = readings[rival].premises.supposed
          broken = wanted.first_where(fact => not example.keeps(fact)) else continue
          for event in [broken.first, broken.then] {
            if tipping.has(event) or not can_move(example, event, wanted) { continue }
            if can_move(example, event, copy wanted + copy background) { tipping.add(event) }
          }
        }
      }
    }
  }

  tipping
}

fn can_move(example: Timeline, event: Event, facts: [Fact]) -> Bool {
  var earliest: Int = event.earliest, latest: Int = event.latest
  for fact in facts {
    if fact.first == event {
      latest = min(latest, example.day(fact.then) - fact.gap)
    } else if fact.then == event {
      earliest = max(earliest, example.day(fact.first) + fact.gap)
    } else if not example.keeps(fact) {
      return false
    }
  }

  earliest <= latest
}

test "the dates that tip a village's graves are those that the plain version finds" {
  set_time_limit(120s)
  var compared = 0
  for seed in 0..42 {
    var book = village(6, [100, 30, 0][seed % 3], [10, 25][seed % 2], u32(seed))

    // A transfer's vague date is one that no other record bears on.
    people = book.register.people.keys()
    for at, id in book.register.graves.keys()[..3] {
      buyer = book.register.graves[id].people()[0]
      book.transfer(id, ["1925 to 1990", ""][at % 2], buyer, [people[12 + at]])
    }

    archive = Archive(book.register, today)
    for id, grave in book.register.graves {
      found = finding.find(archive, id, grave)
      (readings, outcomes) = (found.inquiry.readings, found.outcomes(book.register))
      if not found.inquiry.is_complete() or outcomes.size == 1 { continue }
      doubted = inference.vague_events(readings.flat_map(it => it.premises.supposed))
      expect (seed, tipping_dates(archive, readings, outcomes, doubted))
        == (seed, plain_tipping_dates(archive, readings, outcomes))
      compared += 1
    }
  }

  expect compared > 50
}
