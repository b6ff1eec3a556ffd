// Works out which records stand between the clerk and an answer.
import ./archive { Archive }
import ./finding { Finding, Outcome }
import ./inference
import ./readings { Reading }
import ./register { Grave, PersonId }
import ./timeline { Event, Fact, Timeline }

pub type Missing = deed | date(Event) | next_of_kin(PersonId) | correction(Fact)

pub fn records(archive: Archive, grave: Grave, finding: Finding) -> List<Missing> {
  if finding.answer != :undecided { return [] }
  if grave.deed is none { return [:deed] }
  if archive.conflict is some(fact) { return [:correction(fact)] }

  outcomes = finding.outcomes(archive.register)
  var missing = deciding_dates(archive, finding, outcomes).map(event => Missing.date(event))
  for person in Set.of(outcomes.flat_map(it => it.loose_ends)) {
    missing.push(:next_of_kin(person))
  }

  missing
}

// Many uncertain dates change only the route that the right took. These are the ones that were
// seen to change where it ends up, with the vaguest first.
fn deciding_dates(archive: Archive, finding: Finding, outcomes: [Outcome]) -> List<Event> {
  readings = finding.inquiry.readings
  var doubted = List<Event>()
  for event in inference.vague_events(readings.flat_map(it => it.premises.supposed)) {
    if not doubted.has(event) { doubted.push(event) }
  }

  doubted.sort_by(event => event.earliest - event.latest)
  if not finding.inquiry.is_complete() { return doubted }
  if outcomes.size == 1 { return [] }

  // Sometimes the answer changes only when two dates move together, and then all are asked for.
  tipping = tipping_dates(archive, readings, outcomes, doubted)
  if tipping.is_empty() { doubted } else { doubted.filter(event => tipping.has(event)) }
}

// Takes a few examples of each reading, and tries to reach another outcome by moving just one date.
fn tipping_dates(
  archive: Archive,
  readings: [Reading],
  outcomes: [Outcome],
  doubted: [Event],
) -> Set<Event> {
  background = archive.chronology.facts_around(readings.flat_map(it => it.premises.assumed))
  var tipping = Set<Event>()
  for outcome in outcomes {
    rivals = outcomes.filter(other => other != outcome).flat_map(other => other.readings)
    for at in outcome.readings {
      if doubted.all(event => tipping.has(event)) { return tipping }
      for example in inference.example_timelines(copy background + readings[at].premises.assumed) {
        for rival in rivals {
          add_tipping(edit tipping, example, readings[rival].premises.supposed, background)
        }
      }
    }
  }

  tipping
}

// Adds any event that, moved by itself, makes the example keep the wanted facts.
fn add_tipping(edit tipping: Set<Event>, example: Timeline, wanted: [Fact], background: [Fact]) {
  broken = wanted.first_where(fact => not example.keeps(fact)) else return
  for event in [broken.first, broken.then] {
    if tipping.has(event) or not can_move(example, event, wanted) { continue }
    if can_move(example, event, copy wanted + copy background) { tipping.add(event) }
  }
}

// Whether there's a day for `event` that keeps all these facts, while everything else stays put.
fn can_move(timeline: Timeline, event: Event, facts: [Fact]) -> Bool {
  var earliest: Int = event.earliest, latest: Int = event.latest
  for fact in facts {
    if fact.first == event {
      latest = min(latest, timeline.day(fact.then) - fact.gap)
    } else if fact.then == event {
      earliest = max(earliest, timeline.day(fact.first) + fact.gap)
    } else if not timeline.keeps(fact) {
      return false
    }
  }

  earliest <= latest
}
