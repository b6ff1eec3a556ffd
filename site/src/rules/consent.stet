// Whether a new burial may go ahead.
import ./finding { Finding }
import ./register { Grave, Paper, PersonId, Register }

// Why no consent can be taken.
pub type Bar =
  | no_holder
  | deed_missing
  | dates_conflict
  | too_many_readings
  | kin_wanted
  | may_have_reverted

pub type Clearance = cleared | awaiting(List<PersonId>) | full | barred(Bar)

pub fn spaces_left(grave: Grave) -> Int { grave.spaces - grave.burials.size }

// All the readings were followed, and each ends with holders and with nobody still to look for.
pub spec fn can_be_taken(register: Register, found: Finding) -> Bool {
  found.inquiry.is_complete()
    and found.inquiry.readings.size > 0
    and every it in found.inquiry.readings {
      finding.is_search_over(register, it.trail) and it.trail.end.holders.size > 0
    }
}

pub fn bar(register: Register, grave: Grave, found: Finding) -> Bar? {
  claim (result is none) == can_be_taken(register, found)

  readings = found.inquiry.readings
  if readings.is_empty() {
    if found.answer == :unsold { return :no_holder }
    return if grave.deed is none { :deed_missing } else { :dates_conflict }
  }

  if not found.inquiry.is_complete() { return :too_many_readings }
  if found.wants_kin(register) { return :kin_wanted }
  if readings.all(it => not it.trail.end.holders.is_empty()) { return none }
  if found.answer == :undecided { :may_have_reverted } else { :no_holder }
}

// The possible holders who have no paper that counts.
pub fn awaited(holders: [PersonId], papers: [Paper]) -> List<PersonId> {
  claim every person: PersonId {
    result.has(person) == (holders.has(person) and not is_covered(papers, person))
  }

  holders.filter(holder => not papers.any(it => it.person == holder))
}

pub spec fn is_covered(papers: [Paper], person: PersonId) -> Bool {
  any it in papers { it.person == person }
}

pub spec fn is_clear(register: Register, grave: Grave, found: Finding, papers: [Paper]) -> Bool {
  grave.burials.size < grave.spaces
    and can_be_taken(register, found)
    and every reading in found.inquiry.readings {
      every holder in reading.trail.end.holders { is_covered(papers, holder) }
    }
}

pub fn clearance(register: Register, grave: Grave, found: Finding, papers: [Paper]) -> Clearance {
  claim (result is :cleared) == is_clear(register, grave, found, papers)
  claim if result is :awaiting(people) {
    every person: PersonId {
      people.has(person)
        == (found.possible_holders().has(person) and not is_covered(papers, person))
    }
  }

  if spaces_left(grave) <= 0 { return :full }
  if bar(register, grave, found) is some(reason) { return :barred(reason) }
  people = awaited(found.possible_holders(), papers)
  if people.is_empty() { :cleared } else { :awaiting(people) }
}
