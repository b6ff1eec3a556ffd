// Works out which records stand between the clerk and an answer.
import ./archive { Archive }
import ./chronology { Chronology }
import ./examples { Examples, Lean }
import ./finding { Finding, Outcome }
import ./inference
import ./lists { without_repeats }
import ./readings { Reading }
import ./register { Grave, PersonId }
import ./timeline { Event, Fact }

pub type Missing = deed | date(Event) | next_of_kin(PersonId) | correction(Fact)

pub fn records(archive: Archive, grave: Grave, finding: Finding) -> List<Missing> {
  if finding.answer != :undecided { return [] }
  if grave.deed is none { return [:deed] }
  if archive.conflict is some(fact) { return [:correction(fact)] }

  outcomes = finding.outcomes(archive.register)
  var missing = deciding_dates(archive, finding, outcomes).map(event => Missing.date(event))
  for person in Set.of(outcomes.flat_map(it => it.loose_ends)) {
    missing.push(:next_of_kin(person))
  }

  missing
}

// Many uncertain dates change only the route that the right took. These are the ones that were
// seen to change where it ends up, with the vaguest first.
fn deciding_dates(archive: Archive, finding: Finding, outcomes: [Outcome]) -> List<Event> {
  readings = finding.inquiry.readings
  var doubted =
    without_repeats(inference.vague_events(readings.flat_map(it => it.premises.supposed)))
  doubted.sort_by(event => event.earliest - event.latest)
  if not finding.inquiry.is_complete() { return doubted }
  if outcomes.size == 1 { return [] }

  // Sometimes the answer changes only when two dates move together, and then all are asked for.
  tipping = tipping_dates(archive, readings, outcomes, doubted)
  if tipping.is_empty() { doubted } else { doubted.filter(event => tipping.has(event)) }
}

// Takes a few examples of each reading, and tries to reach another outcome by moving just one date.
fn tipping_dates(
  archive: Archive,
  readings: [Reading],
  outcomes: [Outcome],
  doubted: [Event],
) -> Set<Event> {
  var search = Search(archive.chronology, readings)
  for outcome in outcomes {
    rivals = outcomes.filter(other => other != outcome).flat_map(other => other.readings)
    for at in outcome.readings {
      if doubted.all(event => search.tipping.has(event)) { return search.tipping }
      examples = Examples(archive.deadlines, archive.chronology, readings[at].premises)
      for lean in Lean.all { search.try_example(examples, lean, rivals) }
    }
  }

  search.tipping
}

// The readings share most of their suppositions, so `facts` has each once, and an example is tried
// against it just once. `positions` says, for each reading, where its own are in that list.
type Search {
  chronology: read Chronology,
  readings: [Reading],
  facts: List<Fact>,
  positions: List<List<Int>>,
  tipping: Set<Event> = Set(),
}

fn Search.new(chronology: Chronology, readings: [Reading]) -> Search {
  var position_of = Map<Fact, Int>(), positions = List<List<Int>>()
  for reading in readings {
    positions.push(
      reading.premises.supposed.map(fact => position_of.get_or_insert(fact, position_of.size))
    )
  }

  Search { chronology, readings, facts: position_of.keys(), positions }
}

// Notes each date that could take this example to one of the rival readings by moving alone.
fn Search.try_example(edit self, examples: Examples, lean: Lean, rivals: [Size]) {
  is_broken = @facts.map(fact => not examples.keeps(lean, fact))
  for rival in rivals {
    // The date has to mend every supposition that's broken, so it's one of the first one's two.
    broken = @positions[rival].filter(at => is_broken[at])
    Fact { first, then, .. } = @facts[broken.first() else continue]
    for event in [first, then] {
      if not broken.all(at => @facts[at].mentions(event)) or @tipping.has(event) { continue }
      wanted = @readings[rival].premises.supposed + @chronology.facts_about(event)
      if examples.can_move(lean, event, wanted) { @tipping.add(event) }
    }
  }
}
