// Closing a request, by recording its burial.
import time { Date }
import ./archive { Archive }
import ./consent
import ./filing
import ./finding { Finding }
import ./handover
import ./integrity { Problem, insist }
import ./register { Burial, Dossier, Grave, GraveId, KeptPaper, Paper, PersonId, Register }
import ./requests
import ./succession { Trail }
import ./when { When }
import ./wording

part proofs/closing

// The holders are found afresh, since the records may have changed while the form was open.
pub fn close_request(
  edit register: Register,
  id: GraveId,
  person: PersonId,
  day: Date,
  today: Date,
) {
  spec was = old register
  claim succeeds == is_ready(was, id, person, day, today)

  // Nobody is buried without the consent of someone who might hold the grave, and the burial's own
  // papers are enough to show that.
  claim if succeeds {
    was.graves.get(id) is some(grave)
      and grave.request is some(request)
      and has_consent(Archive(was, today), id, grave, request.papers, today)
      and register.graves.get(id)?.burials.last()?.dossier is some(dossier)
      and has_consent(Archive(was, today), id, grave, dossier.papers.map(it => it.paper), today)
  }

  // Nor is the burial dated before a transfer or a death that passed the grave on.
  claim if succeeds {
    was.graves.get(id) is some(grave)
      and handover.is_surely_quiet(Archive(was, today), id, grave, :first(day))
  }

  // The burial uses up the request and keeps the papers that counted, and nothing else changes.
  claim if fails { identical(register, was) } else { filing.changes_only(id, was, register) }
  claim if succeeds {
    was.graves.get(id) is some(before)
      and before.request is some(request)
      and register.graves.get(id) is some(after)
      and after.burials.last()?.dossier is some(dossier)
      and after.burials == before.burials + [Burial { person, date: When.on(day), dossier }]
      and after == Grave { ..before, burials: after.burials, request: none }
      and consent.is_dossier_of(
        was,
        finding.find(Archive(was, today), id, before),
        request.papers,
        today,
        dossier,
      )
  }

  grave = register.graves.get(id) else fail requests.is_gone
  request = grave.request else fail requests.is_gone
  if request.person != person { fail requests.is_gone }
  archive = Archive(register, today)
  found = finding.find(archive, id, grave)
  clearance = consent.clearance(register, grave, found, request.papers, today)
  insist(
    clearance == :cleared,
    "This burial is no longer cleared to go ahead. {wording.clearance(register, clearance)}",
  )
  dossier = consent.dossier(register, found, request.papers, today)
  insist_in_by(dossier, day)
  if handover.obstacle(archive, id, grave, found, person, :first(day)) is some(entry) {
    event = wording.dated_noun(register, entry.event)
    fail Problem { message: "The burial can’t be dated before {event}." }
  }

  proof clearance_is_enough(archive, id, grave, found, request.papers, today)
  proof consent.dossier_is_enough(register, grave, found, request.papers, today, dossier)
  proof clearance_is_enough(archive, id, grave, found, dossier.papers.map(it => it.paper), today)
  register.graves[id].request = none
  register.graves[id].burials.push(Burial { person, date: When.on(day), dossier })
}

pub fn insist_in_by(dossier: Dossier, day: Date) {
  claim succeeds == consent.is_in_by(dossier, day)

  if consent.still_to_come(dossier, day) is some(late) { fail Problem { message: too_early(late) } }
}

fn too_early(kept: KeptPaper) -> Text {
  event = if kept.paper.kind == :consent {
    "{kept.name}’s consent was signed"
  } else {
    "the notice for {kept.name} ran out"
  }

  day = kept.counted_from() else panic("no day is too early for an undated consent")
  "The burial can’t be dated before {event}, on {when.day_text(day)}."
}

// The rest is for the claims above, and never runs.

// There's a request for this person and a space, every possible holder has a paper that counts, and
// by that day all those papers were in and the grave had last been passed on.
spec fn is_ready(
  register: Register,
  id: GraveId,
  person: PersonId,
  day: Date,
  today: Date,
) -> Bool {
  grave = register.graves.get(id) else return false
  request = grave.request else return false
  found = finding.find(Archive(register, today), id, grave)
  request.person == person
    and consent.is_clear(register, grave, found, request.papers, today)
    and consent.is_in_by(consent.dossier(register, found, request.papers, today), day)
    and handover.is_quiet_in_each(register, found.inquiry, :first(day))
}

// The law gives this grave to someone, and however the missing dates turn out, each of its holders
// has consented, or is untraced and their notice has run out.
spec fn has_consent(
  archive: Archive,
  id: GraveId,
  grave: Grave,
  papers: [Paper],
  today: Date,
) -> Bool {
  opening = archive.opening(id, grave)
  any trail: Trail { finding.is_possible(archive, opening, trail) } and every trail: Trail {
    if finding.is_possible(archive, opening, trail) {
      finding.is_search_over(archive.register, trail)
        and any holder: PersonId { trail.end.holders.has(holder) }
        and every holder in trail.end.holders {
          consent.is_covered(archive.register, papers, holder, today)
        }
    }
  }
}
