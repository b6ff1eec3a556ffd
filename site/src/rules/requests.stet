// A family's request for a burial, and its papers. closing.stet records the burial.
import time { Date }
import ./archive { Archive }
import ./consent
import ./filing { change_grave, needs_exact_day }
import ./finding
import ./integrity { Problem, insist }
import ./register { Grave, GraveId, Paper, Person, PersonId, Register, Request }

pub const is_gone = Problem { message: "This request is no longer open." }

pub fn open_request(edit register: Register, id: GraveId, person: PersonId) {
  // Nobody's consent to an earlier request carries over.
  claim if succeeds {
    register.graves.get(id) is some(grave) and grave.request == some(Request { person, papers: [] })
  }

  // No family's request is lost, and nor is any consent to it.
  claim every other: GraveId {
    if (old register).graves.get(other) is some(grave) and grave.request is not none {
      register.graves.get(other) == grave
    }
  }

  name = register.name_of(person)
  insist(
    register.people.get(person)?.fate is some(:died(_)),
    "Enter {name}’s death first, since it may change who holds the grave.",
  )
  for _, grave in register.graves {
    insist(grave.burials.all(it => it.person != person), "{name} is buried in {grave.label()}.")
  }

  insist_not_requested(register, person)

  // Another tab may have started a request here while the form was open.
  if register.graves.get(id)?.request is some(other) {
    insist_not_requested(register, other.person)
  }

  change_grave(edit register, id, grave => grave.request = Request { person })
}

// The clerk's yes to the request that she was shown doesn't cover a paper that has come since.
pub fn withdraw_request(edit register: Register, id: GraveId, shown: Request) {
  spec was = old register
  claim succeeds == (was.graves.get(id)?.request == shown)
  claim if fails { identical(register, was) } else { filing.changes_only(id, was, register) }
  claim if succeeds {
    was.graves.get(id) is some(before)
      and register.graves.get(id) == Grave { ..before, request: none }
  }

  insist(
    register.graves.get(id)?.request == shown,
    "This request was changed in another tab, and wasn’t withdrawn.",
  )
  register.graves[id].request = none
}

// Enters or corrects a paper on the request to bury `buried`.
pub fn file_paper(
  edit register: Register,
  id: GraveId,
  buried: PersonId,
  paper: Paper,
  today: Date,
) {
  spec was = old register
  claim if fails { identical(register, was) } else { filing.changes_only(id, was, register) }
  claim if succeeds {
    was.graves.get(id) is some(grave)
      and grave.request is some(before)
      and before.person == buried
      and may_have_day(before, paper, today)
      and consent.follows_birth(was, paper)
      and register.graves.get(id)?.request is some(after)
      and after.papers.has(paper)
      and every it: Paper {
        if it != paper {
          after.papers.has(it) == (before.papers.has(it) and not paper.replaces(it))
        }
      }
  }

  // Nobody untraced gains a consent, and nobody else a notice.
  claim if succeeds and was.graves.get(id)?.request is some(before) {
    any it in before.papers { paper.replaces(it) }
      or (was.people.get(paper.person) is some(person)
        and if paper.kind == :consent {
          person.fate is :living
        } else {
          person.fate is :untraced(_)
        })
  }

  // In that grave, nothing differs but the request's papers.
  claim if was.graves.get(id) is some(before) {
    register.graves.get(id) is some(after)
      and after == Grave { ..before, request: after.request }
      and after.request?.person == before.request?.person
  }

  grave = register.graves.get(id) else fail is_gone
  request = grave.request else fail is_gone
  if request.person != buried { fail is_gone }
  earlier = request.papers.first_where(it => paper.replaces(it))
  if paper.day is some(day) {
    insist(day <= today, "A paper can’t be dated in the future.")
  } else if earlier is none or earlier?.day is not none {
    fail needs_exact_day
  }

  if consent.is_before_birth(register, paper) {
    Person { name, born, .. } = register.people[paper.person]
    fail Problem { message: "A paper can’t be dated before {name}’s birth ({born.text()})." }
  }

  if earlier is none {
    found = finding.find(Archive(register, today), id, grave)
    insist(
      consent.bar(register, grave, found) is none
        and found.possible_holders().has(paper.person)
        and consent.kind_for(register, paper.person) == paper.kind,
      "That paper can no longer be taken for {register.name_of(paper.person)}.",
    )
  }

  var papers = request.papers.map(it => if paper.replaces(it) { paper } else { it })
  if earlier is none { papers.push(paper) }
  register.graves[id].request = Request { person: buried, papers }
}

pub fn take_back(edit grave: Grave, paper: Paper) {
  // It takes back this one paper, and changes nothing else.
  claim grave == Grave { ..old grave, request: grave.request }
  claim grave.request?.person == (old grave).request?.person
  claim if old grave.request is some(was) and grave.request is some(now) {
    every it: Paper { now.papers.has(it) == (was.papers.has(it) and it != paper) }
  }

  if edit grave.request is some(request) { request.papers.retain(other => other != paper) }
}

pub fn insist_not_requested(register: Register, person: PersonId) {
  claim fails == is_requested(register, person)

  for _, grave in register.graves {
    insist(
      grave.request?.person != person,
      "There’s an open request to bury {register.name_of(person)} in {grave.label()}.",
    )
  }
}

// The rest is for the claims, and never runs.

pub spec fn is_requested(register: Register, person: PersonId) -> Bool {
  any _, grave in register.graves { grave.request is some(request) and request.person == person }
}

// A paper's day has come, and it has none only if it had none before.
spec fn may_have_day(request: Request, paper: Paper, today: Date) -> Bool {
  if paper.day is some(day) { return day <= today }
  any it in request.papers { paper.replaces(it) and it.day is none }
}
