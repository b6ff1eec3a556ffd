// The answer to "who holds this grave?", which is given only if every reading of the records
// agrees.
import time { Date }
import ./archive { Archive, Standing, Step }
import ./dates
import ./law
import ./lists { without_repeats }
import ./proofs/one_trail
import ./readings { Inquiry, Reading }
import ./register { Grave, GraveId, PersonId, Register, TransferId }
import ./succession { Trail }
import ./timeline { Fact, Timeline }

part proofs/finding

pub const most_readings = 200

// Nobody holds a grave whose every line of heirs has died out, so it's back with the cemetery.
pub type Answer = held(by: List<PersonId>) | unsold | undecided

// `awaiting_kin` has the transfers that the search for an heir could still make good.
pub data Finding { answer: Answer, inquiry: Inquiry, awaiting_kin: List<TransferId> }

pub spec fn ends_with(trail: Trail, holders: [PersonId]) -> Bool {
  every person: PersonId { holders.has(person) == trail.end.holders.has(person) }
}

// This is how the right passed under the law, for some way of filling in the missing dates.
pub spec fn is_possible(archive: Archive, opening: Standing, trail: Trail) -> Bool {
  any timeline: Timeline {
    timeline.keeps_all(archive.chronology.facts)
      and law.is_lawful_trail(archive, timeline, opening, trail.steps, trail.end)
  }
}

// A holder who died either left an heir, or is known to have had no other relatives.
spec fn is_searched(register: Register, step: Step) -> Bool {
  :death(holder) = step.entry.cause else return true
  (register.people.get(holder) is some(person) and person.has_no_other_kin)
    or any heir: PersonId { law.receives(step.effect, heir) }
}

pub spec fn is_search_over(register: Register, trail: Trail) -> Bool {
  every step in trail.steps { is_searched(register, step) }
}

// This transfer's giver isn't a holder on record, but a holder's heir is still being looked for,
// and the trail doesn't show that the giver had died.
spec fn may_be_by_heir(register: Register, trail: Trail, id: TransferId) -> Bool {
  any at, step in trail.steps {
    step.entry.cause is :transfer(it)
      and it.id == id
      and step.effect is :giver_held_nothing
      and any earlier in 0..at { not is_searched(register, trail.steps[earlier]) }
      and every earlier in 0..at { trail.steps[earlier].entry.cause != :death(it.giver) }
  }
}

pub spec fn are_agreed(register: Register, inquiry: Inquiry) -> Bool {
  inquiry.is_complete() and inquiry.readings.size > 0 and every reading in inquiry.readings {
    is_search_over(register, reading.trail)
      and ends_with(reading.trail, inquiry.readings[0].trail.end.holders)
  }
}

pub fn find(archive: Archive, id: GraveId, grave: Grave, limit: Int = most_readings) -> Finding {
  spec opening = archive.opening(id, grave)

  // However the missing dates turn out, the law leads to just the holders who are named.
  claim every timeline: Timeline {
    if result.answer is :held(holders) and timeline.keeps_all(archive.chronology.facts) {
      any reading in result.inquiry.readings {
        law.is_lawful_trail(archive, timeline, opening, reading.trail.steps, reading.trail.end)
          and ends_with(reading.trail, holders)
      }
    }
  }

  // Nor is there any other way to apply the law that leads to someone else.
  claim every trail: Trail {
    if result.answer is :held(holders) and is_possible(archive, opening, trail) {
      ends_with(trail, holders)
    }
  }

  // The claims here aren't empty, since there's at least one way for the dates to turn out.
  claim if result.answer is :held(_) {
    any trail: Trail { is_possible(archive, opening, trail) }
  }

  // The clerk is never sent for the consent of someone who has died, or who may have.
  claim every timeline: Timeline {
    if result.answer is :held(holders) and timeline.keeps_all(archive.chronology.facts) {
      law.are_alive_today(archive, timeline, holders)
    }
  }

  claim if result.answer is :held(_) { grave.deed is not none and archive.conflict is none }
  claim if result.inquiry.is_complete() { grave.deed is not none and archive.conflict is none }

  // A grave is unsold just when nothing at all is on file for it.
  claim (result.answer is :unsold)
    == (grave.deed is none and grave.transfers.size + grave.burials.size == 0)

  // There's no answer while a holder who may have died with no heir is still being looked into.
  claim every trail: Trail {
    if result.answer is :held(_) and is_possible(archive, opening, trail) {
      is_search_over(archive.register, trail)
    }
  }

  // Each reading follows the law, and a sold grave's are all followed unless there are too many.
  claim result.inquiry.is_sound(archive, opening)
  claim if grave.deed is not none and archive.conflict is none {
    result.inquiry.is_complete() or result.inquiry.readings.size >= limit
  }

  // Vague dates don't hold up an answer that every reading agrees on.
  claim (result.answer is :held(_)) == are_agreed(archive.register, result.inquiry)

  // If every date is exact, an unfinished search is all that keeps a sold grave from having an
  // answer.
  claim if grave.deed is not none
      and archive.conflict is none
      and archive.is_exact(opening)
      and limit > 0 {
    result.inquiry.readings is [only]
      and (result.answer is :held(_)) == is_search_over(archive.register, only.trail)
  }

  // A transfer is flagged if the law voids it for any way of filling in the dates, and is called
  // void only if the law does so for every way.
  claim every trail: Trail {
    if is_possible(archive, opening, trail) { result.flags_fairly(trail) }
  }

  // Nobody is told that their transfer is void while its giver may turn out to be a missing heir.
  claim every trail: Trail {
    every transfer: TransferId {
      if is_possible(archive, opening, trail)
          and may_be_by_heir(archive.register, trail, transfer) {
        result.flag(transfer) is not some(:void)
      }
    }
  }

  // No other transfer waits for a search.
  claim every transfer in result.awaiting_kin {
    any it in result.inquiry.readings { may_be_by_heir(archive.register, it.trail, transfer) }
  }

  start = archive.opening(id, grave)
  can_begin = grave.deed is not none and archive.conflict is none
  inquiry = if can_begin {
    readings.inquire(archive, start, limit)
  } else {
    Inquiry.not_begun(start)
  }

  is_unused = grave.deed is none and grave.burials.is_empty() and grave.transfers.is_empty()
  answer: Answer = if is_unused { :unsold } else { agreed_answer(archive.register, inquiry) }
  awaiting_kin = inquiry.readings.flat_map(it => transfers_awaiting_kin(archive.register, it.trail))
  finding = Finding { answer, inquiry, awaiting_kin }
  proof every_trail_is_read(archive, opening, finding)
  proof every_heir_is_allowed_for(archive, opening, finding)
  finding
}

fn agreed_answer(register: Register, inquiry: Inquiry) -> Answer {
  claim if result is :held(holders) {
    inquiry.is_complete()
      and every reading in inquiry.readings { ends_with(reading.trail, holders) }
  }

  claim result is not :unsold
  claim (result is :held(_)) == are_agreed(register, inquiry)

  first = inquiry.readings.first() else return :undecided
  holders = first.trail.end.holders
  is_agreed = inquiry.readings.all(reading => {
    are_same(reading.trail.end.holders, holders) and loose_ends(register, reading.trail).is_empty()
  })

  if inquiry.is_complete() and is_agreed { :held(holders) } else { :undecided }
}

fn are_same(these: [PersonId], those: [PersonId]) -> Bool {
  these.all(person => those.has(person)) and those.all(person => these.has(person))
}

// Holders who died with no heir on record, and whose family the clerk hasn't finished looking for.
fn loose_ends(register: Register, trail: Trail) -> List<PersonId> {
  claim result.is_empty() == is_search_over(register, trail)

  trail.steps.filter_map(step => loose_end(register, step))
}

fn loose_end(register: Register, step: Step) -> PersonId? {
  claim (result is none) == is_searched(register, step)

  :death(holder) = step.entry.cause else return none
  is_settled = register.people.get(holder)?.has_no_other_kin else false
  if step.effect.receivers().is_empty() and not is_settled { holder } else { none }
}

// The transfers whose givers held nothing as the register stands, but could be the heirs of a loose
// end.
pub fn transfers_awaiting_kin(register: Register, trail: Trail) -> List<TransferId> {
  claim every id: TransferId { result.has(id) == may_be_by_heir(register, trail, id) }

  var found = List<TransferId>(), late_holders = List<PersonId>(), is_searching = false
  for at, step in trail.steps {
    invariant is_searching
      == any earlier in 0..at { not is_searched(register, trail.steps[earlier]) }
    invariant every it: PersonId {
      late_holders.has(it)
        == any earlier in 0..at { trail.steps[earlier].entry.cause == :death(it) }
    }

    match step.entry.cause {
      :death(holder) => late_holders.push(holder)
      :transfer(transfer) if is_searching and step.effect is :giver_held_nothing => {
        if not late_holders.has(transfer.giver) { found.push(transfer.id) }
      }
      :transfer(_) | :deed(_) => {}
    }

    if loose_end(register, step) is not none { is_searching = true }
  }

  found
}

// This person died holding the right, and nobody has said that they had no other relatives.
spec fn rests_on_family(register: Register, trail: Trail, id: PersonId) -> Bool {
  not (register.people.get(id) is some(person) and person.has_no_other_kin)
    and any step in trail.steps { step.entry.cause == :death(id) }
}

// The people whose families the answer takes to be complete. An undecided grave has none.
pub fn Finding.reminder_beside_answer(self, register: Register) -> List<PersonId> {
  claim every id: PersonId {
    result.has(id)
      == (@answer is :held(_)
        and any reading in @inquiry.readings { rests_on_family(register, reading.trail, id) })
  }

  if @answer is :held(_) { @unticked_late_holders(register) } else { [] }
}

// Everyone who dies holding the right in any reading, and whose search for relatives isn't ticked
// as over, once each.
pub fn Finding.unticked_late_holders(self, register: Register) -> List<PersonId> {
  claim every id: PersonId {
    result.has(id)
      == any reading in @inquiry.readings { rests_on_family(register, reading.trail, id) }
  }

  without_repeats(@inquiry.readings.flat_map(it => unticked_deaths(register, it.trail)))
}

fn unticked_deaths(register: Register, trail: Trail) -> List<PersonId> {
  claim every id: PersonId { result.has(id) == rests_on_family(register, trail, id) }

  trail.steps
    .filter_map(step => if step.entry.cause is :death(id) { some(id) } else { none })
    .filter(id => register.people.get(id)?.has_no_other_kin != true)
}

pub spec fn Finding.may_hold(self, person: PersonId) -> Bool {
  any reading in @inquiry.readings { reading.trail.end.holders.has(person) }
}

// Everyone who holds the grave today in any reading, once each.
pub fn Finding.possible_holders(self) -> List<PersonId> {
  claim every id: PersonId { result.has(id) == @may_hold(id) }

  people = without_repeats(@inquiry.readings.flat_map(it => it.trail.end.holders))
  if @answer == :undecided { people.sorted_by(id => Int(id)) } else { people }
}

pub fn Finding.wants_kin(self, register: Register) -> Bool {
  claim result == any reading in @inquiry.readings { not is_search_over(register, reading.trail) }

  @inquiry.readings.any(it => not loose_ends(register, it.trail).is_empty())
}

// One way that things might stand today, with the positions of the readings that lead there.
pub data Outcome { holders: List<PersonId>, loose_ends: List<PersonId>, readings: List<Size> = [] }

pub fn Finding.outcomes(self, register: Register) -> List<Outcome> {
  var outcomes = Map<(List<PersonId>, List<PersonId>), Outcome>()
  for at, reading in @inquiry.readings {
    holders = reading.trail.end.holders.sorted_by(id => Int(id))
    ends = loose_ends(register, reading.trail).sorted_by(id => Int(id))
    outcomes.get_or_insert((holders, ends), Outcome { holders, loose_ends: ends }).readings.push(at)
  }

  outcomes.values()
}

// Returns the suppositions of an outcome's first reading, less any that aren't needed to rule out
// every other outcome.
pub fn Finding.enough_for(self, outcome: Outcome) -> List<Fact> {
  supposed = @inquiry.readings[outcome.readings[0]].premises.supposed
  if not @inquiry.is_complete() { return supposed }

  var needed = supposed
  for fact in supposed {
    rest = needed.filter(other => other != fact)
    if @leads_only_to(outcome, rest) { needed = rest }
  }

  needed
}

fn Finding.leads_only_to(self, outcome: Outcome, facts: [Fact]) -> Bool {
  for at, reading in @inquiry.readings {
    is_ruled_out = facts.any(fact => reading.premises.assumed.has(fact.opposite()))
    if not is_ruled_out and not outcome.readings.has(at) { return false }
  }

  true
}

pub type Flag = void | perhaps_void

pub spec fn Finding.flags_fairly(self, trail: Trail) -> Bool {
  every id: TransferId {
    if law.voids(trail.steps, id) { @flag(id) is not none } else { @flag(id) is not some(:void) }
  }
}

// Returns none for a transfer that takes effect in every reading, even those that are unfinished.
pub fn Finding.flag(self, transfer: TransferId) -> Flag? {
  claim (result is none)
    == (every reading in @inquiry.readings { not voids(reading, transfer) }
      and every reading in @inquiry.unfinished { not may_void(reading, transfer) })

  claim if result is some(flag) {
    (flag == :void)
      == (@inquiry.is_complete()
        and not @awaiting_kin.has(transfer)
        and every reading in @inquiry.readings { voids(reading, transfer) })
  }

  is_doubted = @inquiry.readings.any(reading => voids(reading, transfer))
    or @inquiry.unfinished.any(reading => may_void(reading, transfer))
  if not is_doubted { return none }
  is_sure = @inquiry.is_complete() and @inquiry.readings.all(reading => voids(reading, transfer))
  if is_sure and not @awaiting_kin.has(transfer) { :void } else { :perhaps_void }
}

fn may_void(reading: Reading, id: TransferId) -> Bool {
  voids(reading, id)
    or reading.trail.end.conveyances.any(entry => entry.cause is :transfer(it) and it.id == id)
}

fn voids(reading: Reading, id: TransferId) -> Bool {
  reading.trail.steps.any(
    step => step.entry.cause is :transfer(it) and it.id == id and step.effect.is_void()
  )
}
