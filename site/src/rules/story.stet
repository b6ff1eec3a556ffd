// One reading of a grave's records, with what a person needs in order to see why it went that way.
import ./archive { Archive, Entry, Step }
import ./family { Relative }
import ./finding
import ./inference
import ./readings { Inquiry }
import ./register { PersonId }
import ./timeline { Day, Timeline }

pub data Chapter {
  step: Step,
  // A day on which it could have happened, for drawing.
  day: Day,
  // Whether every reading has this step, with the same result.
  is_certain: Bool,
  // Relatives who would have inherited if they had been alive.
  died_first: List<Relative>,
  born_later: List<Relative>,
  // For a void transfer, what had already taken the right from its giver.
  lost_by: Entry?,
  // Whether it's a void transfer whose giver could be an heir who's still being looked for.
  awaits_kin: Bool,
}

pub fn tell(archive: Archive, inquiry: Inquiry, which: Int) -> List<Chapter> {
  reading = inquiry.readings.get(which) else return []
  steps = reading.trail.steps

  // These facts say nothing, but they get each step's event a day in the example.
  facts = reading.premises.assumed + steps.map(it => it.entry.event.no_later_than(it.entry.event))
  example = inference.middle_timeline(facts + archive.chronology.facts_around(facts))
  awaiting_kin = finding.transfers_awaiting_kin(archive.register, reading.trail)

  List.filled_by(steps.size, at => {
    step = steps[at]
    (died_first, born_later) = passed_over(archive, step, example)
    Chapter {
      step,
      day: example.day(step.entry.event),
      is_certain: is_in_every_reading(inquiry, step),
      died_first,
      born_later,
      lost_by: earlier_loss(steps[..at], step),
      awaits_kin: step.entry.cause is :transfer(transfer) and awaiting_kin.has(transfer.id),
    }
  })
}

fn is_in_every_reading(inquiry: Inquiry, step: Step) -> Bool {
  holders = Set.of(step.after.holders)
  inquiry.is_complete() and inquiry.readings.all(reading => {
    same = reading.trail.steps.first_where(other => other.entry == step.entry) else return false
    same.effect == step.effect and Set.of(same.after.holders) == holders
  })
}

fn passed_over(
  archive: Archive,
  step: Step,
  example: Timeline,
) -> (List<Relative>, List<Relative>) {
  :death(holder) = step.entry.cause else return ([], [])
  :inherited(heirs) = step.effect else return ([], [])
  var considered = Map<PersonId, Relative>()
  for tier in archive.line_of_heirs(holder, step.before.holders) {
    for relative in tier {
      if relative.in_place_of.is_empty() { considered[relative.person] = relative }
    }

    if tier.any(relative => heirs.has(relative)) { break }
  }

  day = example.day(step.entry.event)
  (
    considered.values().filter(it => example.day(archive.death(it.person)) <= day),
    considered.values().filter(it => example.day(archive.birth(it.person)) > day),
  )
}

fn earlier_loss(earlier: [Step], step: Step) -> Entry? {
  if step.effect != :giver_held_nothing { return none }
  earlier.last_where(it => source(it) == source(step) and not it.effect.is_void())?.entry
}

// Whose part a step passes on, or tries to. For a deed that's nobody's.
pub fn source(step: Step) -> PersonId? {
  match step.entry.cause {
    :deed(_) => none
    :transfer(transfer) => transfer.giver
    :death(holder) => holder
  }
}

// Who a step passes the right to, or tries to.
pub fn targets(step: Step) -> List<PersonId> {
  if step.entry.cause is :transfer(transfer) and step.effect.is_void() {
    transfer.recipients
  } else {
    step.effect.receivers()
  }
}

pub fn Chapter.involves(self, person: PersonId) -> Bool {
  source(@step) == person or targets(@step).has(person)
}
