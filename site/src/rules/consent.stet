// Whether a new burial may go ahead.
import time { Date }
import ./finding { Finding }
import ./register { Dossier, Grave, KeptPaper, Paper, PaperKind, PersonId, Register }

// Why no consent can be taken.
pub type Bar =
  | no_holder
  | deed_missing
  | dates_conflict
  | too_many_readings
  | kin_wanted
  | may_have_reverted

pub type Clearance = cleared | awaiting(List<PersonId>) | full | barred(Bar)

pub fn spaces_left(grave: Grave) -> Int { grave.spaces - grave.burials.size }

// All the readings were followed, and each ends with holders and with nobody still to look for.
pub spec fn can_be_taken(register: Register, found: Finding) -> Bool {
  found.inquiry.is_complete()
    and found.inquiry.readings.size > 0
    and every it in found.inquiry.readings {
      finding.is_search_over(register, it.trail) and it.trail.end.holders.size > 0
    }
}

pub fn bar(register: Register, grave: Grave, found: Finding) -> Bar? {
  claim (result is none) == can_be_taken(register, found)

  readings = found.inquiry.readings
  if readings.is_empty() {
    if found.answer == :unsold { return :no_holder }
    return if grave.deed is none { :deed_missing } else { :dates_conflict }
  }

  if not found.inquiry.is_complete() { return :too_many_readings }
  if found.wants_kin(register) { return :kin_wanted }
  if readings.all(it => not it.trail.end.holders.is_empty()) { return none }
  if found.answer == :undecided { :may_have_reverted } else { :no_holder }
}

// Someone untraced can't sign, and only they can be given notice.
pub fn kind_for(register: Register, person: PersonId) -> PaperKind? {
  match try register.people.get(person)?.fate {
    :living => :consent
    :untraced(_) => :notice
    :died(_) => none
  }
}

// The day that a notice runs out, by the present setting.
pub fn runs_out(register: Register, paper: Paper) -> Date? {
  if paper.kind != :notice { return none }
  (try paper.day).plus_days(try register.bylaws.notice_days)
}

pub fn is_before_birth(register: Register, paper: Paper) -> Bool {
  day = paper.day else return false
  register.people.get(paper.person) is some(person) and person.born.begins_after(day)
}

// Whether a paper counts, or would once it has run out.
pub fn applies(register: Register, holders: [PersonId], paper: Paper) -> Bool {
  if not holders.has(paper.person) or is_before_birth(register, paper) { return false }
  paper.kind == :consent
    or (kind_for(register, paper.person) == :notice and register.bylaws.notice_days is not none)
}

// Its person may have been born by its day, going by their "Date of birth".
pub spec fn follows_birth(register: Register, paper: Paper) -> Bool {
  day = paper.day else return true
  (register.people.get(paper.person)?.born.earliest else day) <= day
}

// It follows its person's birth, and it's a consent, or else they're untraced and the days of
// notice have passed.
pub spec fn is_in_force(register: Register, paper: Paper, today: Date) -> Bool {
  if not follows_birth(register, paper) { return false }
  if paper.kind == :consent { return true }
  register.people.get(paper.person) is some(person)
    and person.fate is :untraced(_)
    and register.bylaws.notice_days is some(days)
    and paper.day is some(published)
    and published.day_number() + days <= today.day_number()
}

pub fn counts(register: Register, holders: [PersonId], paper: Paper, today: Date) -> Bool {
  claim result == (holders.has(paper.person) and is_in_force(register, paper, today))

  applies(register, holders, paper)
    and (paper.kind == :consent or (runs_out(register, paper) is some(day) and day <= today))
}

pub spec fn is_covered(register: Register, papers: [Paper], person: PersonId, today: Date) -> Bool {
  any it in papers { it.person == person and is_in_force(register, it, today) }
}

// The possible holders who have no paper that counts.
pub fn awaited(
  register: Register,
  holders: [PersonId],
  papers: [Paper],
  today: Date,
) -> List<PersonId> {
  claim every person: PersonId {
    result.has(person) == (holders.has(person) and not is_covered(register, papers, person, today))
  }

  holders.filter(
    holder => not papers.any(it => it.person == holder and counts(register, holders, it, today))
  )
}

pub spec fn is_clear(
  register: Register,
  grave: Grave,
  found: Finding,
  papers: [Paper],
  today: Date,
) -> Bool {
  grave.burials.size < grave.spaces
    and can_be_taken(register, found)
    and every reading in found.inquiry.readings {
      every holder in reading.trail.end.holders { is_covered(register, papers, holder, today) }
    }
}

pub fn clearance(
  register: Register,
  grave: Grave,
  found: Finding,
  papers: [Paper],
  today: Date,
) -> Clearance {
  claim (result is :cleared) == is_clear(register, grave, found, papers, today)
  claim if result is :awaiting(people) {
    every person: PersonId {
      people.has(person)
        == (found.may_hold(person) and not is_covered(register, papers, person, today))
    }
  }

  if spaces_left(grave) <= 0 { return :full }
  if bar(register, grave, found) is some(reason) { return :barred(reason) }
  people = awaited(register, found.possible_holders(), papers, today)
  if people.is_empty() { :cleared } else { :awaiting(people) }
}

// The dossier has just the papers that count today, each as it stands.
pub spec fn is_dossier_of(
  register: Register,
  found: Finding,
  papers: [Paper],
  today: Date,
  dossier: Dossier,
) -> Bool {
  dossier.was_undecided == (found.answer == :undecided)
    and every paper: Paper {
      (any it in dossier.papers { it.paper == paper })
        == (papers.has(paper)
          and found.may_hold(paper.person)
          and is_in_force(register, paper, today))
    }
    and every it in dossier.papers { is_true_copy(register, it) }
}

spec fn is_true_copy(register: Register, kept: KeptPaper) -> Bool {
  if kept.name != register.name_of(kept.paper.person) { return false }
  if kept.paper.kind == :consent { return kept.ran_out is none }
  kept.paper.day is some(published)
    and register.bylaws.notice_days is some(days)
    and kept.ran_out is some(ran_out)
    and ran_out.day_number() == published.day_number() + days
}

pub fn dossier(register: Register, found: Finding, papers: [Paper], today: Date) -> Dossier {
  claim is_dossier_of(register, found, papers, today, result)

  holders = found.possible_holders()
  kept = papers.filter(paper => counts(register, holders, paper, today)).map(paper => KeptPaper {
    paper,
    name: register.name_of(paper.person),
    ran_out: runs_out(register, paper),
  })

  Dossier { papers: kept, was_undecided: found.answer == :undecided }
}

// The papers that a burial keeps would have cleared it by themselves.
pub proof fn dossier_is_enough(
  register: Register,
  grave: Grave,
  found: Finding,
  papers: [Paper],
  today: Date,
  kept: Dossier,
) {
  require is_clear(register, grave, found, papers, today)
  require is_dossier_of(register, found, papers, today, kept)
  claim is_clear(register, grave, found, kept.papers.map(it => it.paper), today)
}

// No consent was signed after this day, and no notice ran out after it.
pub spec fn is_in_by(dossier: Dossier, day: Date) -> Bool {
  every it in dossier.papers {
    if it.ran_out is some(ran_out) {
      ran_out <= day
    } else {
      it.paper.day is none or (it.paper.day is some(signed) and signed <= day)
    }
  }
}

// The last of the papers that didn't count yet on this day.
pub fn still_to_come(dossier: Dossier, day: Date) -> KeptPaper? {
  claim (result is none) == is_in_by(dossier, day)

  dossier.papers
    .filter(it => it.counted_from() is some(first) and first > day)
    .max_by(it => it.counted_from()?.day_number() else 0)
}
