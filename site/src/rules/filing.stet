// The changes that a clerk makes to a grave's records. amendment.stet checks what they leave.
import time { Date }
import unicode
import ./archive { Archive }
import ./consent
import ./finding
import ./integrity { Problem, insist }
import ./register { Burial, Grave, GraveId, Paper, PersonId, Register, Request, Transfer }
import ./succession { Trail }
import ./wording

const request_is_gone = Problem { message: "This request is no longer open." }

// Another tab may have removed the grave while its form was open.
pub fn change_grave(edit register: Register, id: GraveId, change: fn(edit Grave)) {
  if not register.graves.has(id) {
    fail Problem { message: "This grave has been removed from the register." }
  }

  change(edit register.graves[id])
}

// Spells a section as the other graves do, so that "yew walk" doesn't get a lawn of its own.
pub fn section_name(register: Register, typed: Str, for_grave: GraveId?) -> Text {
  for id, grave in register.graves {
    if id != for_grave and unicode.name_key(grave.section) == unicode.name_key(typed) {
      return grave.section
    }
  }

  unicode.trim(typed)
}

// A corrected transfer keeps its place, since that orders the transfers of one day.
pub fn file_transfer(edit grave: Grave, transfer: Transfer) {
  spec was = old grave.transfers
  claim grave == Grave { ..old grave, transfers: grave.transfers }
  claim if every it in was { it.id != transfer.id } {
    grave.transfers == was + [transfer]
  } else {
    grave.transfers.size == was.size and grave.transfers.has(transfer) and every at, it in was {
      grave.transfers[at] == it or (it.id == transfer.id and grave.transfers[at] == transfer)
    }
  }

  match grave.transfers.find_where(other => other.id == transfer.id) {
    some(at) => grave.transfers[at] = transfer
    none => grave.transfers.push(transfer)
  }
}

// Enters a past burial, or corrects the one that names `replacing`.
pub fn file_burial(
  edit register: Register,
  id: GraveId,
  burial: Burial,
  replacing: PersonId?,
  today: Date,
) {
  spec was = old register

  // A requested burial can't be passed off as a past one.
  claim if is_requested(was, burial.person) { fails }
  claim if fails { identical(register, was) }

  // No grave gains a burial that can't have been before today, since nobody has consented to it.
  claim every other: GraveId {
    if register.graves.get(other) is some(after) {
      was.graves.get(other) is some(before)
        and every it in after.burials { may_be_past(it, today) or before.burials.has(it) }
    }
  }

  // Any other date is taken on trust.
  claim if may_be_past(burial, today) {
    succeeds == (was.graves.has(id) and not is_requested(was, burial.person))
  }

  // It takes the place of the burial that it corrects, and touches no other record.
  claim identical(register, Register { ..was, graves: register.graves })
  claim every other: GraveId {
    other == id or register.graves.get(other) == was.graves.get(other)
  }

  claim if succeeds {
    was.graves.get(id) is some(before)
      and register.graves.get(id) is some(after)
      and after == Grave { ..before, burials: after.burials }
      and is_filed(before.burials, after.burials, burial, replacing)
  }

  insist_not_requested(register, burial.person)
  if burial.date.earliest is some(first) and first >= today {
    is_unchanged =
      replacing == burial.person and register.graves.get(id)?.burials.has(burial) == true
    insist(is_unchanged, "A burial today needs a request, and the holders' consent.")
  }

  change_grave(edit register, id, grave => {
    match grave.burials.find_where(other => other.person == replacing) {
      some(at) => grave.burials[at] = burial
      none => grave.burials.push(burial)
    }
  })
}

spec fn is_filed(before: [Burial], after: [Burial], burial: Burial, replacing: PersonId?) -> Bool {
  if every it in before { it.person != replacing } { return after == before + [burial] }
  after.size == before.size and after.has(burial) and every at, it in before {
    after[at] == it or (it.person == replacing and after[at] == burial)
  }
}

spec fn may_be_past(burial: Burial, today: Date) -> Bool {
  if burial.date.earliest is some(first) { first < today }
}

spec fn is_requested(register: Register, person: PersonId) -> Bool {
  any _, grave in register.graves { grave.request is some(request) and request.person == person }
}

fn insist_not_requested(register: Register, person: PersonId) {
  claim fails == is_requested(register, person)

  for _, grave in register.graves {
    insist(
      grave.request?.person != person,
      "There’s an open request to bury {register.name_of(person)} in {grave.label()}.",
    )
  }
}

pub fn open_request(edit register: Register, id: GraveId, person: PersonId) {
  // Nobody's consent to an earlier request carries over.
  claim if succeeds {
    register.graves.get(id) is some(grave) and grave.request == some(Request { person, papers: [] })
  }

  // No family's request is lost, and nor is any consent to it.
  claim every other: GraveId {
    if (old register).graves.get(other) is some(grave) and grave.request is not none {
      register.graves.get(other) == grave
    }
  }

  name = register.name_of(person)
  insist(
    register.people.get(person)?.fate is some(:died(_)),
    "Enter {name}’s death first, since it may change who holds the grave.",
  )
  for _, grave in register.graves {
    insist(grave.burials.all(it => it.person != person), "{name} is buried in {grave.label()}.")
  }

  insist_not_requested(register, person)

  // Another tab may have started a request here while the form was open.
  if register.graves.get(id)?.request is some(other) {
    insist_not_requested(register, other.person)
  }

  change_grave(edit register, id, grave => grave.request = Request { person })
}

// Enters or corrects a paper on the request to bury `buried`.
pub fn file_paper(
  edit register: Register,
  id: GraveId,
  buried: PersonId,
  paper: Paper,
  today: Date,
) {
  spec was = old register
  claim if fails { identical(register, was) }
  claim if succeeds {
    was.graves.get(id) is some(grave)
      and grave.request is some(before)
      and before.person == buried
      and may_have_day(before, paper, today)
      and register.graves.get(id)?.request is some(after)
      and after.papers.has(paper)
      and every it: Paper {
        if it != paper {
          after.papers.has(it) == (before.papers.has(it) and not paper.replaces(it))
        }
      }
  }

  // Nobody untraced gains a consent, and nobody else a notice.
  claim if succeeds and was.graves.get(id)?.request is some(before) {
    any it in before.papers { paper.replaces(it) }
      or (was.people.get(paper.person) is some(person)
        and if paper.kind == :consent {
          person.fate is :living
        } else {
          person.fate is :untraced(_)
        })
  }

  claim has_only_new_papers(was, register, id)

  grave = register.graves.get(id) else fail request_is_gone
  request = grave.request else fail request_is_gone
  if request.person != buried { fail request_is_gone }
  earlier = request.papers.first_where(it => paper.replaces(it))
  if paper.day is some(day) {
    insist(day <= today, "A paper can’t be dated in the future.")
  } else {
    insist(earlier is some(it) and it.day is none, "Give the paper’s exact day.")
  }

  if earlier is none {
    found = finding.find(Archive(register, today), id, grave)
    insist(
      consent.bar(register, grave, found) is none
        and found.possible_holders().has(paper.person)
        and consent.kind_for(register, paper.person) == paper.kind,
      "That paper can no longer be taken for {register.name_of(paper.person)}.",
    )
  }

  var papers = request.papers.map(it => if paper.replaces(it) { paper } else { it })
  if earlier is none { papers.push(paper) }
  register.graves[id].request = Request { person: buried, papers }
}

// A paper's day has come, and it has none only if it had none before.
spec fn may_have_day(request: Request, paper: Paper, today: Date) -> Bool {
  if paper.day is some(day) { return day <= today }
  any it in request.papers { paper.replaces(it) and it.day is none }
}

// Nothing differs but the papers on this grave's request.
spec fn has_only_new_papers(before: Register, after: Register, id: GraveId) -> Bool {
  identical(after, Register { ..before, graves: after.graves }) and every other: GraveId {
    if other == id and before.graves.get(id) is some(was) {
      after.graves.get(id) is some(now)
        and now == Grave { ..was, request: now.request }
        and now.request?.person == was.request?.person
    } else {
      after.graves.get(other) == before.graves.get(other)
    }
  }
}

pub fn take_back(edit grave: Grave, paper: Paper) {
  // It takes back this one paper, and changes nothing else.
  claim grave == Grave { ..old grave, request: grave.request }
  claim grave.request?.person == (old grave).request?.person
  claim if old grave.request is some(was) and grave.request is some(now) {
    every it: Paper { now.papers.has(it) == (was.papers.has(it) and it != paper) }
  }

  if edit grave.request is some(request) { request.papers.retain(other => other != paper) }
}

// The law gives this grave to someone, and however the missing dates turn out, each of its holders
// has consented, or is untraced and their notice has run out.
spec fn has_consent(
  archive: Archive,
  id: GraveId,
  grave: Grave,
  papers: [Paper],
  today: Date,
) -> Bool {
  opening = archive.opening(id, grave)
  any trail: Trail { finding.is_possible(archive, opening, trail) } and every trail: Trail {
    if finding.is_possible(archive, opening, trail) {
      finding.is_search_over(archive.register, trail)
        and any holder: PersonId { trail.end.holders.has(holder) }
        and every holder in trail.end.holders {
          consent.is_covered(archive.register, papers, holder, today)
        }
    }
  }
}

// There's a request for this person and a space, and every possible holder has a paper that counts.
spec fn is_ready(register: Register, id: GraveId, person: PersonId, today: Date) -> Bool {
  grave = register.graves.get(id) else return false
  request = grave.request else return false
  found = finding.find(Archive(register, today), id, grave)
  request.person == person and consent.is_clear(register, grave, found, request.papers, today)
}

// The holders are found afresh, since the records may have changed while the form was open.
pub fn close_request(edit register: Register, id: GraveId, burial: Burial, today: Date) {
  spec was = old register
  claim succeeds == is_ready(was, id, burial.person, today)

  // Nobody is buried without the consent of someone who might hold the grave.
  claim if succeeds {
    was.graves.get(id) is some(grave)
      and grave.request is some(request)
      and has_consent(Archive(was, today), id, grave, request.papers, today)
  }

  // The burial uses up the request, and nothing else changes.
  claim if fails { identical(register, was) }
  claim identical(register, Register { ..was, graves: register.graves })
  claim every other: GraveId {
    other == id or register.graves.get(other) == was.graves.get(other)
  }

  claim if succeeds {
    was.graves.get(id) is some(before)
      and register.graves.get(id) is some(after)
      and after.burials == before.burials + [burial]
      and after == Grave { ..before, burials: after.burials, request: none }
  }

  grave = register.graves.get(id) else fail request_is_gone
  request = grave.request else fail request_is_gone
  if request.person != burial.person { fail request_is_gone }
  found = finding.find(Archive(register, today), id, grave)
  clearance = consent.clearance(register, grave, found, request.papers, today)
  insist(
    clearance == :cleared,
    "This burial is no longer cleared to go ahead. {wording.clearance(register, clearance)}",
  )
  register.graves[id].request = none
  register.graves[id].burials.push(burial)
}
