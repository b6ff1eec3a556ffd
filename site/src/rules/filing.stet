// The changes that a clerk makes to a grave's records. amendment.stet checks what they leave.
import time { Date }
import unicode
import ./archive { Archive, Entry }
import ./consent
import ./finding { Finding }
import ./handover
import ./integrity { Problem, insist }
import ./register { Burial, Dossier, Grave, GraveId, Paper, PersonId, Register, Request, Transfer }
import ./succession { Trail }
import ./when { When }
import ./wording

pub const needs_exact_day = Problem { message: "Give the exact day, such as 3 Mar 2027." }
const request_is_gone = Problem { message: "This request is no longer open." }

// Another tab may have removed the grave while its form was open.
pub fn change_grave(edit register: Register, id: GraveId, change: fn(edit Grave)) {
  if not register.graves.has(id) {
    fail Problem { message: "This grave has been removed from the register." }
  }

  change(edit register.graves[id])
}

// Spells a section as the other graves do, so that "yew walk" doesn't get a lawn of its own.
pub fn section_name(register: Register, typed: Str, for_grave: GraveId?) -> Text {
  for id, grave in register.graves {
    if id != for_grave and unicode.name_key(grave.section) == unicode.name_key(typed) {
      return grave.section
    }
  }

  unicode.trim(typed)
}

// A corrected transfer keeps its place, since that orders the transfers of one day.
pub fn file_transfer(edit grave: Grave, transfer: Transfer) {
  spec was = old grave.transfers
  claim grave == Grave { ..old grave, transfers: grave.transfers }
  claim if every it in was { it.id != transfer.id } {
    grave.transfers == was + [transfer]
  } else {
    grave.transfers.size == was.size and grave.transfers.has(transfer) and every at, it in was {
      grave.transfers[at] == it or (it.id == transfer.id and grave.transfers[at] == transfer)
    }
  }

  match grave.transfers.find_where(other => other.id == transfer.id) {
    some(at) => grave.transfers[at] = transfer
    none => grave.transfers.push(transfer)
  }
}

// Enters a past burial, or corrects the one that names `replacing`.
pub fn file_burial(
  edit register: Register,
  id: GraveId,
  person: PersonId,
  date: When,
  replacing: PersonId?,
  today: Date,
) {
  spec was = old register
  spec burial = Burial { person, date, dossier: burial_of(was, id, replacing)?.dossier }

  // A requested burial can't be passed off as a past one.
  claim if is_requested(was, burial.person) { fails }
  claim if fails { identical(register, was) }

  // No grave gains a burial that can't have been before today, since nobody has consented to it.
  claim every other: GraveId {
    if register.graves.get(other) is some(after) {
      was.graves.get(other) is some(before)
        and every it in after.burials { may_be_past(it, today) or before.burials.has(it) }
    }
  }

  // Any other date is taken on trust, unless the burial has papers to go by.
  claim if succeeds { suits_its_papers(burial, replacing) }
  claim if may_be_past(burial, today) and suits_its_papers(burial, replacing) {
    succeeds
      == (was.graves.has(id)
        and not is_requested(was, burial.person)
        and not is_moved_across(was, id, burial, today))
  }

  // Nor is one with papers moved across a transfer or a death that passed the grave on.
  claim if succeeds and burial.dossier is not none and is_followed(was, id, today) {
    date.earliest is some(day)
      and handover.is_surely_quiet(
        Archive(was, today),
        id,
        was.graves[id],
        burial_of(was, id, replacing)?.date.exact_day(),
        day,
      )
  }

  // No burial gains or loses a paper, and none passes its papers to someone else.
  claim if was.graves.get(id) is some(before) {
    register.graves.get(id) is some(after) and keep_their_papers(before.burials, after.burials)
  }

  // It takes the place of the burial that it corrects, and touches no other record.
  claim identical(register, Register { ..was, graves: register.graves })
  claim every other: GraveId {
    other == id or register.graves.get(other) == was.graves.get(other)
  }

  claim if succeeds {
    was.graves.get(id) is some(before)
      and register.graves.get(id) is some(after)
      and after == Grave { ..before, burials: after.burials }
      and is_filed(before.burials, after.burials, burial, replacing)
  }

  earlier = burial_of(register, id, replacing)
  filed = Burial { person, date, dossier: earlier?.dossier }
  if filed.dossier is some(dossier) {
    insist(person == replacing, "This burial has papers, so its person can’t be changed.")
    day = date.exact_day() else fail needs_exact_day
    insist_in_by(dossier, day)
    if crossed_by_moving(register, id, person, day, today) is some(entry) {
      fail Problem { message: wording.moved_across(register, entry.event) }
    }
  }

  insist_not_requested(register, person)
  if date.earliest is some(first) and first >= today and earlier != filed {
    insist(
      filed.dossier is none,
      "A burial that has been recorded can’t be moved to today or later.",
    )
    fail Problem { message: "A burial today needs a request, and the holders' consent." }
  }

  change_grave(edit register, id, grave => {
    match grave.burials.find_where(other => other.person == replacing) {
      some(at) => grave.burials[at] = filed
      none => grave.burials.push(filed)
    }
  })
}

fn burial_of(register: Register, id: GraveId, person: PersonId?) -> Burial? {
  (try register.graves.get(id)).burials.first_where(it => it.person == person)
}

// What this person's burial would cross, if it were moved to this day.
fn crossed_by_moving(
  register: Register,
  id: GraveId,
  person: PersonId,
  day: Date,
  today: Date,
) -> Entry? {
  from = burial_of(register, id, person)?.date.exact_day()
  handover.crossed(Archive(register, today), id, try register.graves.get(id), person, from, day)
}

fn insist_in_by(dossier: Dossier, day: Date) {
  claim succeeds == consent.is_in_by(dossier, day)

  if consent.still_to_come(dossier, day) is some(late) {
    fail Problem { message: wording.too_early(late) }
  }
}

spec fn suits_its_papers(burial: Burial, replacing: PersonId?) -> Bool {
  dossier = burial.dossier else return true
  burial.person == replacing
    and burial.date.earliest is some(day)
    and burial.date.latest == day
    and consent.is_in_by(dossier, day)
}

spec fn is_moved_across(register: Register, id: GraveId, burial: Burial, today: Date) -> Bool {
  burial.dossier is not none
    and burial.date.earliest is some(day)
    and crossed_by_moving(register, id, burial.person, day, today) is not none
}

spec fn is_followed(register: Register, id: GraveId, today: Date) -> Bool {
  grave = register.graves.get(id) else return false
  finding.find(Archive(register, today), id, grave).inquiry.is_complete()
}

spec fn keep_their_papers(before: [Burial], after: [Burial]) -> Bool {
  after.size >= before.size and every at, it in after {
    if at >= before.size {
      it.dossier is none
    } else {
      it.dossier == before[at].dossier and (it.dossier is none or it.person == before[at].person)
    }
  }
}

spec fn is_filed(before: [Burial], after: [Burial], burial: Burial, replacing: PersonId?) -> Bool {
  if every it in before { it.person != replacing } { return after == before + [burial] }
  after.size == before.size and after.has(burial) and every at, it in before {
    after[at] == it or (it.person == replacing and after[at] == burial)
  }
}

spec fn may_be_past(burial: Burial, today: Date) -> Bool {
  if burial.date.earliest is some(first) { first < today }
}

spec fn is_requested(register: Register, person: PersonId) -> Bool {
  any _, grave in register.graves { grave.request is some(request) and request.person == person }
}

fn insist_not_requested(register: Register, person: PersonId) {
  claim fails == is_requested(register, person)

  for _, grave in register.graves {
    insist(
      grave.request?.person != person,
      "There’s an open request to bury {register.name_of(person)} in {grave.label()}.",
    )
  }
}

pub fn open_request(edit register: Register, id: GraveId, person: PersonId) {
  // Nobody's consent to an earlier request carries over.
  claim if succeeds {
    register.graves.get(id) is some(grave) and grave.request == some(Request { person, papers: [] })
  }

  // No family's request is lost, and nor is any consent to it.
  claim every other: GraveId {
    if (old register).graves.get(other) is some(grave) and grave.request is not none {
      register.graves.get(other) == grave
    }
  }

  name = register.name_of(person)
  insist(
    register.people.get(person)?.fate is some(:died(_)),
    "Enter {name}’s death first, since it may change who holds the grave.",
  )
  for _, grave in register.graves {
    insist(grave.burials.all(it => it.person != person), "{name} is buried in {grave.label()}.")
  }

  insist_not_requested(register, person)

  // Another tab may have started a request here while the form was open.
  if register.graves.get(id)?.request is some(other) {
    insist_not_requested(register, other.person)
  }

  change_grave(edit register, id, grave => grave.request = Request { person })
}

// The clerk's yes to the request that she was shown doesn't cover a paper that has come since.
pub fn withdraw_request(edit register: Register, id: GraveId, shown: Request) {
  claim succeeds == ((old register).graves.get(id)?.request == shown)
  claim if fails { identical(register, old register) }
  claim identical(register, Register { ..old register, graves: register.graves })
  claim if succeeds {
    every other: GraveId {
      if other == id and (old register).graves.get(id) is some(was) {
        register.graves.get(id) == Grave { ..was, request: none }
      } else {
        register.graves.get(other) == (old register).graves.get(other)
      }
    }
  }

  insist(
    register.graves.get(id)?.request == shown,
    "This request was changed in another tab, and wasn’t withdrawn.",
  )
  register.graves[id].request = none
}

// Enters or corrects a paper on the request to bury `buried`.
pub fn file_paper(
  edit register: Register,
  id: GraveId,
  buried: PersonId,
  paper: Paper,
  today: Date,
) {
  spec was = old register
  claim if fails { identical(register, was) }
  claim if succeeds {
    was.graves.get(id) is some(grave)
      and grave.request is some(before)
      and before.person == buried
      and may_have_day(before, paper, today)
      and consent.follows_birth(was, paper)
      and register.graves.get(id)?.request is some(after)
      and after.papers.has(paper)
      and every it: Paper {
        if it != paper {
          after.papers.has(it) == (before.papers.has(it) and not paper.replaces(it))
        }
      }
  }

  // Nobody untraced gains a consent, and nobody else a notice.
  claim if succeeds and was.graves.get(id)?.request is some(before) {
    any it in before.papers { paper.replaces(it) }
      or (was.people.get(paper.person) is some(person)
        and if paper.kind == :consent {
          person.fate is :living
        } else {
          person.fate is :untraced(_)
        })
  }

  claim has_only_new_papers(was, register, id)

  grave = register.graves.get(id) else fail request_is_gone
  request = grave.request else fail request_is_gone
  if request.person != buried { fail request_is_gone }
  earlier = request.papers.first_where(it => paper.replaces(it))
  if paper.day is some(day) {
    insist(day <= today, "A paper can’t be dated in the future.")
  } else if earlier is none or earlier?.day is not none {
    fail needs_exact_day
  }

  if consent.is_before_birth(register, paper) {
    fail Problem { message: wording.before_birth(register.people[paper.person]) }
  }

  if earlier is none {
    found = finding.find(Archive(register, today), id, grave)
    insist(
      consent.bar(register, grave, found) is none
        and found.possible_holders().has(paper.person)
        and consent.kind_for(register, paper.person) == paper.kind,
      "That paper can no longer be taken for {register.name_of(paper.person)}.",
    )
  }

  var papers = request.papers.map(it => if paper.replaces(it) { paper } else { it })
  if earlier is none { papers.push(paper) }
  register.graves[id].request = Request { person: buried, papers }
}

// A paper's day has come, and it has none only if it had none before.
spec fn may_have_day(request: Request, paper: Paper, today: Date) -> Bool {
  if paper.day is some(day) { return day <= today }
  any it in request.papers { paper.replaces(it) and it.day is none }
}

// Nothing differs but the papers on this grave's request.
spec fn has_only_new_papers(before: Register, after: Register, id: GraveId) -> Bool {
  identical(after, Register { ..before, graves: after.graves }) and every other: GraveId {
    if other == id and before.graves.get(id) is some(was) {
      after.graves.get(id) is some(now)
        and now == Grave { ..was, request: now.request }
        and now.request?.person == was.request?.person
    } else {
      after.graves.get(other) == before.graves.get(other)
    }
  }
}

pub fn take_back(edit grave: Grave, paper: Paper) {
  // It takes back this one paper, and changes nothing else.
  claim grave == Grave { ..old grave, request: grave.request }
  claim grave.request?.person == (old grave).request?.person
  claim if old grave.request is some(was) and grave.request is some(now) {
    every it: Paper { now.papers.has(it) == (was.papers.has(it) and it != paper) }
  }

  if edit grave.request is some(request) { request.papers.retain(other => other != paper) }
}

// The law gives this grave to someone, and however the missing dates turn out, each of its holders
// has consented, or is untraced and their notice has run out.
spec fn has_consent(
  archive: Archive,
  id: GraveId,
  grave: Grave,
  papers: [Paper],
  today: Date,
) -> Bool {
  opening = archive.opening(id, grave)
  any trail: Trail { finding.is_possible(archive, opening, trail) } and every trail: Trail {
    if finding.is_possible(archive, opening, trail) {
      finding.is_search_over(archive.register, trail)
        and any holder: PersonId { trail.end.holders.has(holder) }
        and every holder in trail.end.holders {
          consent.is_covered(archive.register, papers, holder, today)
        }
    }
  }
}

proof fn clearance_is_enough(
  archive: Archive,
  id: GraveId,
  grave: Grave,
  found: Finding,
  papers: [Paper],
  today: Date,
) {
  require found.inquiry.is_sound(archive, archive.opening(id, grave)) and archive.conflict is none
  require consent.is_clear(archive.register, grave, found, papers, today)
  claim has_consent(archive, id, grave, papers, today)

  finding.misses_no_holder(archive, id, grave, found)
  prove every it in found.inquiry.readings { it.trail.end.holders.has(it.trail.end.holders[0]) }
}

// There's a request for this person and a space, every possible holder has a paper that counts, and
// by that day all those papers were in and the grave had last been passed on.
spec fn is_ready(
  register: Register,
  id: GraveId,
  person: PersonId,
  day: Date,
  today: Date,
) -> Bool {
  grave = register.graves.get(id) else return false
  request = grave.request else return false
  found = finding.find(Archive(register, today), id, grave)
  request.person == person
    and consent.is_clear(register, grave, found, request.papers, today)
    and consent.is_in_by(consent.dossier(register, found, request.papers, today), day)
    and handover.is_quiet_in_each(register, found.inquiry, none, day)
}

// The holders are found afresh, since the records may have changed while the form was open.
pub fn close_request(
  edit register: Register,
  id: GraveId,
  person: PersonId,
  day: Date,
  today: Date,
) {
  spec was = old register
  claim succeeds == is_ready(was, id, person, day, today)

  // Nobody is buried without the consent of someone who might hold the grave, and the burial's own
  // papers are enough to show that.
  claim if succeeds {
    was.graves.get(id) is some(grave)
      and grave.request is some(request)
      and has_consent(Archive(was, today), id, grave, request.papers, today)
      and register.graves.get(id)?.burials.last()?.dossier is some(dossier)
      and has_consent(Archive(was, today), id, grave, dossier.papers.map(it => it.paper), today)
  }

  // Nor is the burial dated before a transfer or a death that passed the grave on.
  claim if succeeds {
    was.graves.get(id) is some(grave)
      and handover.is_surely_quiet(Archive(was, today), id, grave, none, day)
  }

  // The burial uses up the request and keeps the papers that counted, and nothing else changes.
  claim if fails { identical(register, was) }
  claim identical(register, Register { ..was, graves: register.graves })
  claim every other: GraveId {
    other == id or register.graves.get(other) == was.graves.get(other)
  }

  claim if succeeds {
    was.graves.get(id) is some(before)
      and before.request is some(request)
      and register.graves.get(id) is some(after)
      and after.burials.last()?.dossier is some(dossier)
      and after.burials == before.burials + [Burial { person, date: When.on(day), dossier }]
      and after == Grave { ..before, burials: after.burials, request: none }
      and consent.is_dossier_of(
        was,
        finding.find(Archive(was, today), id, before),
        request.papers,
        today,
        dossier,
      )
  }

  grave = register.graves.get(id) else fail request_is_gone
  request = grave.request else fail request_is_gone
  if request.person != person { fail request_is_gone }
  archive = Archive(register, today)
  found = finding.find(archive, id, grave)
  clearance = consent.clearance(register, grave, found, request.papers, today)
  insist(
    clearance == :cleared,
    "This burial is no longer cleared to go ahead. {wording.clearance(register, clearance)}",
  )
  dossier = consent.dossier(register, found, request.papers, today)
  insist_in_by(dossier, day)
  if handover.between(register, found.inquiry, none, day) is some(entry) {
    fail Problem { message: wording.dated_before(register, entry.event) }
  }

  proof handover.readings_are_enough(archive, id, grave, found, none, day)
  proof clearance_is_enough(archive, id, grave, found, request.papers, today)
  proof consent.dossier_is_enough(register, grave, found, request.papers, today, dossier)
  proof clearance_is_enough(archive, id, grave, found, dossier.papers.map(it => it.paper), today)
  register.graves[id].request = none
  register.graves[id].burials.push(Burial { person, date: When.on(day), dossier })
}
