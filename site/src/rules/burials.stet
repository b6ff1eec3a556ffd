// Entering a past burial, and correcting any burial.
import time { Date }
import ./archive { Archive, Entry }
import ./closing
import ./consent
import ./filing { change_grave, needs_exact_day }
import ./finding
import ./handover { Dating }
import ./integrity { Problem, insist }
import ./register { Burial, Dossier, Grave, GraveId, PersonId, Register }
import ./requests { insist_not_requested, is_requested }
import ./when { When }
import ./wording

// Enters a past burial, or corrects the one that names `replacing`.
pub fn file_burial(
  edit register: Register,
  id: GraveId,
  person: PersonId,
  date: When,
  replacing: PersonId?,
  today: Date,
) {
  spec was = old register
  spec burial = Burial { person, date, dossier: burial_of(was, id, replacing)?.dossier }

  // A requested burial can't be passed off as a past one.
  claim if is_requested(was, burial.person) { fails }

  // No grave gains a burial that can't have been before today, since nobody has consented to it.
  claim every other: GraveId {
    if register.graves.get(other) is some(after) {
      was.graves.get(other) is some(before)
        and every it in after.burials { may_be_past(it, today) or before.burials.has(it) }
    }
  }

  // Any other date is taken on trust, unless the burial has papers to go by.
  claim if succeeds { suits_its_papers(burial, replacing) }
  claim if may_be_past(burial, today) and suits_its_papers(burial, replacing) {
    succeeds
      == (was.graves.has(id)
        and not is_requested(was, burial.person)
        and not is_moved_across(was, id, burial, today))
  }

  // Nor is one with papers moved across a transfer or a death that passed the grave on.
  claim if succeeds and burial.dossier is not none and is_followed(was, id, today) {
    date.earliest is some(day)
      and handover.is_surely_quiet(
        Archive(was, today),
        id,
        was.graves[id],
        dating_of(was, id, replacing, day),
      )
  }

  // No burial gains or loses a paper, and none passes its papers to someone else.
  claim if was.graves.get(id) is some(before) {
    register.graves.get(id) is some(after) and keep_their_papers(before.burials, after.burials)
  }

  // It takes the place of the burial that it corrects, and touches no other record.
  claim if fails { identical(register, was) } else { filing.changes_only(id, was, register) }
  claim if succeeds {
    was.graves.get(id) is some(before)
      and register.graves.get(id) is some(after)
      and after == Grave { ..before, burials: after.burials }
      and is_filed(before.burials, after.burials, burial, replacing)
  }

  earlier = burial_of(register, id, replacing)
  filed = Burial { person, date, dossier: earlier?.dossier }
  if earlier is some(recorded) and recorded.dossier is some(dossier) {
    verify_with_papers(register, id, recorded, dossier, filed, today)
  } else {
    verify_without_papers(register, earlier, filed, today)
  }

  change_grave(edit register, id, grave => {
    match grave.burials.find_where(other => other.person == replacing) {
      some(at) => grave.burials[at] = filed
      none => grave.burials.push(filed)
    }
  })
}

// A past burial has no papers, so any date that may be earlier than today is taken on trust.
fn verify_without_papers(register: Register, earlier: Burial?, filed: Burial, today: Date) {
  insist_not_requested(register, filed.person)
  if filed != earlier and filed.date.earliest is some(first) {
    insist(first < today, "A burial today needs a request, and the holders' consent.")
  }
}

// A burial that was recorded on a request can only be moved to another day that its papers speak
// for.
fn verify_with_papers(
  register: Register,
  id: GraveId,
  earlier: Burial,
  dossier: Dossier,
  filed: Burial,
  today: Date,
) {
  insist(filed.person == earlier.person, "This burial has papers, so its person can’t be changed.")
  day = filed.date.exact_day() else fail needs_exact_day
  closing.insist_in_by(dossier, day)
  if obstacle_to_move(register, id, earlier, day, today) is some(entry) {
    event = wording.dated_noun(register, entry.event)
    fail Problem { message: "The burial can’t be moved across {event}." }
  }

  insist_not_requested(register, filed.person)
  insist(
    filed == earlier or day < today,
    "A burial that has been recorded can’t be moved to today or later.",
  )
}

fn obstacle_to_move(
  register: Register,
  id: GraveId,
  burial: Burial,
  to: Date,
  today: Date,
) -> Entry? {
  // Only a backup can have a burial with papers and no exact day to move it from.
  dating: Dating = if burial.date.exact_day() is some(from) { :moved(from, to) } else { :first(to) }
  archive = Archive(register, today)
  grave = try register.graves.get(id)
  handover.obstacle(archive, id, grave, finding.find(archive, id, grave), burial.person, dating)
}

fn burial_of(register: Register, id: GraveId, person: PersonId?) -> Burial? {
  (try register.graves.get(id)).burials.first_where(it => it.person == person)
}

// The rest is for the claims above, and never runs.

spec fn suits_its_papers(burial: Burial, replacing: PersonId?) -> Bool {
  dossier = burial.dossier else return true
  burial.person == replacing
    and burial.date.earliest is some(day)
    and burial.date.latest == day
    and consent.is_in_by(dossier, day)
}

spec fn dating_of(register: Register, id: GraveId, person: PersonId?, day: Date) -> Dating {
  from = burial_of(register, id, person)?.date.exact_day() else return :first(day)
  :moved(from, day)
}

spec fn is_moved_across(register: Register, id: GraveId, burial: Burial, today: Date) -> Bool {
  burial.dossier is not none
    and burial.date.earliest is some(day)
    and burial_of(register, id, burial.person) is some(earlier)
    and obstacle_to_move(register, id, earlier, day, today) is not none
}

spec fn is_followed(register: Register, id: GraveId, today: Date) -> Bool {
  grave = register.graves.get(id) else return false
  finding.find(Archive(register, today), id, grave).inquiry.is_complete()
}

spec fn keep_their_papers(before: [Burial], after: [Burial]) -> Bool {
  after.size >= before.size and every at, it in after {
    if at >= before.size {
      it.dossier is none
    } else {
      it.dossier == before[at].dossier and (it.dossier is none or it.person == before[at].person)
    }
  }
}

spec fn is_filed(before: [Burial], after: [Burial], burial: Burial, replacing: PersonId?) -> Bool {
  if every it in before { it.person != replacing } { return after == before + [burial] }
  after.size == before.size and after.has(burial) and every at, it in before {
    after[at] == it or (it.person == replacing and after[at] == burial)
  }
}

spec fn may_be_past(burial: Burial, today: Date) -> Bool {
  if burial.date.earliest is some(first) { first < today }
}
