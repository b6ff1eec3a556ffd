// Makes one record of two that turn out to be the same person's.
import time { Date }
import ./chronology { Chronology }
import ./family { united }
import ./integrity { Problem, insist }
import ./register {
  Burial, Deed, Dossier, Fate, Grave, KeptPaper, Marriage, Paper, PaperKind, Person, PersonId,
  Register, Request, Transfer,
}
import ./when { When }
import ./wording

pub data Merge { staying: PersonId, going: PersonId }

// The register as it would be after this merge. It fails with the reason if that's refused.
pub fn Merge.applied_to(self, register: Register, today: Date) -> Register {
  insist(@staying != @going, "Nobody can be merged with themselves.")
  insist(
    register.people.has(@staying) and register.people.has(@going),
    "Only people who are in the register can be merged.",
  )
  var after = copy register
  after.people[@staying] = combined(register, register.people[@staying], register.people[@going])
  after.people.retain((id, _) => id != @going)
  for _, edit person in after.people { person = @in_person(person) }
  for _, edit grave in after.graves { grave = @in_grave(grave) }
  after.marriages = @in_marriages(register.marriages)
  insist_one_burial(after, @staying)
  insist_no_clash(after, @staying)
  integrity.verify(after)

  // A conflict that was there already stops no entry, but it mustn't hide one that the merge makes.
  if Chronology(after, today).conflict_since(Chronology(register, today)) is some(fact) {
    fail Problem { message: wording.conflict(after, fact) }
  }

  after
}

// integrity.stet doesn't look at who a request is for, since filing.stet does as it's entered.
fn insist_one_burial(register: Register, id: PersonId) {
  var records = List<Text>()
  for _, grave in register.graves {
    for burial in grave.burials {
      if burial.person == id { records.push("a burial in {grave.label()}") }
    }

    if grave.request?.person == id { records.push("an open request for {grave.label()}") }
  }

  insist(records.size <= 1, "{register.name_of(id)} would have {wording.listed(records)}.")
}

// integrity.stet would refuse these too, but without saying which record to put right.
fn insist_no_clash(register: Register, id: PersonId) {
  name = register.name_of(id)
  for former in register.partners(id, is_divorced: true) {
    insist(
      not register.partners(id).has(former),
      "{name} would be both married to and divorced from {register.name_of(former)}.",
    )
  }

  for _, grave in register.graves {
    insist(
      grave.transfers.all(it => it.giver != id or it.recipients != [id]),
      "A transfer of {grave.label()} would be from {name} to {name} alone.",
    )
    request = grave.request else continue
    for kind in PaperKind.all {
      insist(
        request.papers.count(it => it.person == id and it.kind == kind) <= 1,
        "{name} would have two {kind.name}s on the request for {grave.label()}. Take one back first.",
      )
    }
  }
}

// Who a record names afterwards, if it named this person before.
fn Merge.renamed(self, id: PersonId) -> PersonId {
  if id == @going { @staying } else { id }
}

fn Merge.in_list(self, people: [PersonId]) -> List<PersonId> {
  united([], people.map(id => @renamed(id)))
}

fn Merge.in_person(self, person: Person) -> Person {
  Person {
    ..person,
    mother: person.mother.map(id => @renamed(id)),
    father: person.father.map(id => @renamed(id)),
  }
}

fn Merge.in_marriages(self, marriages: [Marriage]) -> List<Marriage> {
  var kept = List<Marriage>()
  for it in marriages {
    marriage = Marriage { ..it, one: @renamed(it.one), other: @renamed(it.other) }
    is_repeat = marriage.partner_of(@staying) is some(partner)
      and kept.any(
        other => other.partner_of(@staying) == partner and other.is_divorced == marriage.is_divorced
      )
    if not is_repeat { kept.push(marriage) }
  }

  kept
}

fn Merge.in_grave(self, grave: Grave) -> Grave {
  Grave {
    ..grave,
    deed: grave.deed.map(it => Deed { ..it, grantees: @in_list(it.grantees) }),
    transfers: grave.transfers.map(it => Transfer {
      ..it,
      giver: @renamed(it.giver),
      recipients: @in_list(it.recipients),
    }),
    burials: grave.burials.map(burial => @in_burial(burial)),
    request: grave.request.map(it => Request {
      person: @renamed(it.person),
      papers: it.papers.map(paper => @in_paper(paper)),
    }),
  }
}

// A kept paper has its own copy of the name, so it reads as it did. Only its link moves.
fn Merge.in_burial(self, burial: Burial) -> Burial {
  dossier = burial.dossier.map(it => Dossier {
    ..it,
    papers: it.papers.map(kept => KeptPaper { ..kept, paper: @in_paper(kept.paper) }),
  })

  Burial { ..burial, person: @renamed(burial.person), dossier }
}

fn Merge.in_paper(self, paper: Paper) -> Paper { Paper { ..paper, person: @renamed(paper.person) } }

// What the two records say together, under the name and the tick of the one that stays.
fn combined(register: Register, staying: Person, going: Person) -> Person {
  Person {
    ..staying,
    born: shared_date("birth", staying.born, going.born),
    fate: shared_fate(staying.fate, going.fate),
    mother: shared_parent(register, "mothers", staying.mother, going.mother),
    father: shared_parent(register, "fathers", staying.father, going.father),
  }
}

fn shared_date(event: Str, one: When, other: When) -> When {
  one.shared_with(other) else fail Problem {
    message: "The dates of {event}, {one.text()} and {other.text()}, have no day in common.",
  }
}

fn shared_fate(staying: Fate, going: Fate) -> Fate {
  match (staying, going) {
    (:living, :died(_)) | (:died(_), :living) => fail Problem {
      message: "One record is of someone living, and the other of someone who has died.",
    }
    (:living, _) | (_, :living) => :living
    (:died(one), :died(other)) => :died(shared_date("death", one, other))
    (:died(date), :untraced(seen)) | (:untraced(seen), :died(date)) =>
      :died(death_since(seen, date))
    (:untraced(one), :untraced(other)) => if one.begins_before(other) { going } else { staying }
  }
}

// Only the start of a sighting bears on the death, since it may have been on that first day.
fn death_since(seen: When, death: When) -> When {
  death.shared_with(When { earliest: seen.earliest }) else fail Problem {
    message: "The death ({death.text()}) would come before they were last known alive ({seen.text()}).",
  }
}

fn shared_parent(register: Register, parents: Str, one: PersonId?, other: PersonId?) -> PersonId? {
  (first, second) = (one else return other, other else return one)
  if first == second { return one }
  fail Problem {
    message: "They have different {parents}, {register.name_of(first)} and {register.name_of(second)}.",
  }
}
