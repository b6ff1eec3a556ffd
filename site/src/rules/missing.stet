// Works out which records stand between the clerk and an answer.
import ./archive { Archive }
import ./examples { Examples, Lean }
import ./finding { Finding, Outcome }
import ./inference
import ./lists { without_repeats }
import ./readings { Reading }
import ./register { Grave, PersonId }
import ./timeline { Event, Fact }

pub type Missing = deed | date(Event) | next_of_kin(PersonId) | correction(Fact)

pub fn records(archive: Archive, grave: Grave, finding: Finding) -> List<Missing> {
  if finding.answer != :undecided { return [] }
  if grave.deed is none { return [:deed] }
  if archive.conflict is some(fact) { return [:correction(fact)] }

  outcomes = finding.outcomes(archive.register)
  var missing = deciding_dates(archive, finding, outcomes).map(event => Missing.date(event))
  for person in Set.of(outcomes.flat_map(it => it.loose_ends)) {
    missing.push(:next_of_kin(person))
  }

  missing
}

// Many uncertain dates change only the route that the right took. These are the ones that were
// seen to change where it ends up, with the vaguest first.
fn deciding_dates(archive: Archive, finding: Finding, outcomes: [Outcome]) -> List<Event> {
  readings = finding.inquiry.readings
  var doubted =
    without_repeats(inference.vague_events(readings.flat_map(it => it.premises.supposed)))
  doubted.sort_by(event => event.earliest - event.latest)
  if not finding.inquiry.is_complete() { return doubted }
  if outcomes.size == 1 { return [] }

  // Sometimes the answer changes only when two dates move together, and then all are asked for.
  tipping = tipping_dates(archive, readings, outcomes, doubted)
  if tipping.is_empty() { doubted } else { doubted.filter(event => tipping.has(event)) }
}

// Takes a few examples of each reading, and tries to reach another outcome by moving just one date.
fn tipping_dates(
  archive: Archive,
  readings: [Reading],
  outcomes: [Outcome],
  doubted: [Event],
) -> Set<Event> {
  // The readings share most of their suppositions, so an example is tried against each just once.
  var numbers = Map<Fact, Int>(), supposed = List<List<Int>>()
  for reading in readings {
    supposed.push(reading.premises.supposed.map(it => numbers.get_or_insert(it, numbers.size)))
  }

  facts = numbers.keys()
  var tipping = Set<Event>()
  for outcome in outcomes {
    rivals = outcomes.filter(other => other != outcome).flat_map(other => other.readings)
    for at in outcome.readings {
      if doubted.all(event => tipping.has(event)) { return tipping }
      examples = Examples(archive.deadlines, archive.chronology, readings[at].premises)
      for lean in Lean.all {
        is_broken = facts.map(fact => not examples.keeps(lean, fact))
        for rival in rivals {
          broken = supposed[rival].filter(number => is_broken[number])
          fact = facts[broken.first() else continue]
          for event in [fact.first, fact.then] {
            if not broken.all(it => facts[it].mentions(event)) or tipping.has(event) { continue }
            wanted = readings[rival].premises.supposed + archive.chronology.facts_about(event)
            if examples.can_move(lean, event, wanted) { tipping.add(event) }
          }
        }
      }
    }
  }

  tipping
}
