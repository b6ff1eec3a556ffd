// Makes one record of two that turn out to be the same person's.
import time { Date }
import ./integrity { Problem, insist }
import ./kinship
import ./lists { without_repeats }
import ./register {
  Burial, Deed, Dossier, Fate, Grave, GraveId, KeptPaper, Marriage, Paper, Person, PersonId,
  Register, Request, Transfer,
}
import ./when { When }

pub data Merge { staying: PersonId, going: PersonId }

// The register as it would be after this merge, which amendment.stet then has to pass. It fails
// with the reason if the two records disagree, so that no one record can be made of them.
pub fn Merge.applied_to(self, take register: Register) -> Register {
  spec was = old register

  // The person who stays has what the two records say together, and no date is any more exact.
  claim if succeeds {
    was.people.get(@staying) is some(one)
      and was.people.get(@going) is some(other)
      and could_be_one(one, other)
      and result.people.get(@staying) is some(both)
      and has_details_of(both, one, other)
      and @is_carried(both.mother, one.mother else other.mother)
      and @is_carried(both.father, one.father else other.father)
  }

  // The duplicate goes. No other record is lost or added, and each differs only in who it names.
  claim if succeeds {
    @keeps_others(result.people, was.people)
      and @keeps_marriages(result.marriages, was.marriages)
      and @keeps_graves(result.graves, was.graves)
      and result.name == was.name
      and result.bylaws == was.bylaws
      and result.last_id == was.last_id
  }

  insist(@staying != @going, "Nobody can be merged with themselves.")
  insist(
    register.people.has(@staying) and register.people.has(@going),
    "Only people who are in the register can be merged.",
  )
  both = combined(register, register.people[@staying], register.people[@going])
  Register {
    ..register,
    people: @in_people(register.people, both),
    marriages: @in_marriages(register.marriages),
    graves: @in_graves(register.graves),
  }
}

// Who a record names afterwards, if it named this person before.
fn Merge.renamed(self, id: PersonId) -> PersonId {
  if id == @going { @staying } else { id }
}

fn Merge.in_list(self, people: [PersonId]) -> List<PersonId> {
  without_repeats(people.map(id => @renamed(id)))
}

fn Merge.in_people(
  self,
  take people: Map<PersonId, Person>,
  both: Person,
) -> Map<PersonId, Person> {
  proved require @staying != @going
  claim @keeps_others(result, old people) and @keeps_person(result.get(@staying), both)

  people[@staying] = both
  people.retain((id, _) => id != @going)
  for _, edit person in people { person = @in_person(person) }
  people
}

fn Merge.in_person(self, person: Person) -> Person {
  Person {
    ..person,
    mother: person.mother.map(id => @renamed(id)),
    father: person.father.map(id => @renamed(id)),
  }
}

pub fn Merge.in_marriages(self, marriages: [Marriage]) -> List<Marriage> {
  claim @keeps_marriages(result, marriages)

  var kept = List<Marriage>()
  for it in marriages {
    marriage = Marriage { ..it, one: @renamed(it.one), other: @renamed(it.other) }
    is_repeat = marriage.partner_of(@staying) is some(partner)
      and kept.any(
        other => other.partner_of(@staying) == partner and other.is_divorced == marriage.is_divorced
      )
    if not is_repeat { kept.push(marriage) }
  }

  kept
}

fn Merge.in_graves(self, take graves: Map<GraveId, Grave>) -> Map<GraveId, Grave> {
  claim @keeps_graves(result, old graves)

  for _, edit grave in graves { grave = @in_grave(grave) }
  graves
}

fn Merge.in_grave(self, grave: Grave) -> Grave {
  claim @keeps_grave(result, grave)

  Grave {
    ..grave,
    deed: grave.deed.map(it => Deed { ..it, grantees: @in_list(it.grantees) }),
    transfers: grave.transfers.map(it => Transfer {
      ..it,
      giver: @renamed(it.giver),
      recipients: @in_list(it.recipients),
    }),
    burials: grave.burials.map(burial => @in_burial(burial)),
    request: grave.request.map(it => Request {
      person: @renamed(it.person),
      papers: it.papers.map(paper => @in_paper(paper)),
    }),
  }
}

// A kept paper has its own copy of the name, so it reads as it did. Only its link moves.
fn Merge.in_burial(self, burial: Burial) -> Burial {
  dossier = burial.dossier.map(it => Dossier {
    ..it,
    papers: it.papers.map(kept => KeptPaper { ..kept, paper: @in_paper(kept.paper) }),
  })

  Burial { ..burial, person: @renamed(burial.person), dossier }
}

fn Merge.in_paper(self, paper: Paper) -> Paper { Paper { ..paper, person: @renamed(paper.person) } }

// What the two records say together, under the name and the tick of the one that stays.
fn combined(register: Register, staying: Person, going: Person) -> Person {
  claim succeeds == could_be_one(staying, going)
  claim if succeeds { has_details_of(result, staying, going) }

  born = shared_date("birth", staying.born, going.born)
  insist_born_by_sighting(born, staying)
  insist_born_by_sighting(born, going)
  Person {
    ..staying,
    born,
    fate: shared_fate(staying.fate, going.fate),
    mother: shared_parent(register, "mothers", staying.mother, going.mother),
    father: shared_parent(register, "fathers", staying.father, going.father),
  }
}

fn shared_date(event: Str, one: When, other: When) -> When {
  one.shared_with(other) else fail Problem {
    message: "The dates of {event}, {one.text()} and {other.text()}, have no day in common.",
  }
}

// A sighting may be dropped, and chronology.stet would then never see it.
fn insist_born_by_sighting(born: When, record: Person) {
  if record.fate is :untraced(seen) and seen.latest is some(last) {
    insist(
      not born.begins_after(last),
      "The birth ({born.text()}) would come after {record.name} was last known alive ({seen.text()}).",
    )
  }
}

fn shared_fate(staying: Fate, going: Fate) -> Fate {
  match (staying, going) {
    (:living, :died(_)) | (:died(_), :living) => fail Problem {
      message: "One record is of someone living, and the other of someone who has died.",
    }
    (:living, _) | (_, :living) => :living
    (:died(one), :died(other)) => :died(shared_date("death", one, other))
    (:died(date), :untraced(seen)) | (:untraced(seen), :died(date)) =>
      :died(death_since(seen, date))
    (:untraced(one), :untraced(other)) => if one.begins_before(other) { going } else { staying }
  }
}

// Only the start of a sighting bears on the death, since it may have been on that first day.
fn death_since(seen: When, death: When) -> When {
  death.shared_with(When { earliest: seen.earliest }) else fail Problem {
    message: "The death ({death.text()}) would come before they were last known alive ({seen.text()}).",
  }
}

fn shared_parent(register: Register, parents: Str, one: PersonId?, other: PersonId?) -> PersonId? {
  (first, second) = (one else return other, other else return one)
  if first == second { return one }
  fail Problem {
    message: "They have different {parents}, {register.name_of(first)} and {register.name_of(second)}.",
  }
}

// The rest says what a merge has to come to. It never runs, and calls none of the code above.

// Someone who was seen alive had been born by then.
spec fn may_be_born_on(person: Person, day: Date) -> Bool {
  person.born.allows(day) and if person.fate is :untraced(seen) { day <= (seen.latest else day) }
}

spec fn may_die_on(fate: Fate, day: Date) -> Bool {
  match fate {
    :living => false
    :died(date) => date.allows(day)
    :untraced(seen) => (seen.earliest else day) <= day
  }
}

// A birth or a death can be on just the days that both records allow, and a sighting is one of
// theirs.
spec fn has_details_of(both: Person, staying: Person, going: Person) -> Bool {
  both.name == staying.name
    and both.has_no_other_kin == staying.has_no_other_kin
    and every day: Date {
      both.born.allows(day) == (staying.born.allows(day) and going.born.allows(day))
        and may_die_on(both.fate, day)
          == (may_die_on(staying.fate, day) and may_die_on(going.fate, day))
    }
    and (both.fate is :living) == (staying.fate is :living or going.fate is :living)
    and (both.fate is :died(_)) == (staying.fate is :died(_) or going.fate is :died(_))
    and if both.fate is :untraced(seen) and staying.fate is :untraced(own) {
      both.fate == if seen.earliest == own.earliest { staying.fate } else { going.fate }
    }
}

spec fn could_be_one(one: Person, other: Person) -> Bool {
  any day: Date { may_be_born_on(one, day) and may_be_born_on(other, day) }
    and if one.fate is :died(_) or other.fate is :died(_) {
      any day: Date { may_die_on(one.fate, day) and may_die_on(other.fate, day) }
    }
    and (one.mother is none or other.mother is none or one.mother == other.mother)
    and (one.father is none or other.father is none or one.father == other.father)
}

// Whoever was named is still named, unless it's the duplicate, whose place the other has taken.
spec fn Merge.is_carried(self, now: PersonId?, was: PersonId?) -> Bool {
  if was == @going { now == @staying } else { now == was }
}

spec fn Merge.are_carried(self, now: [PersonId], was: [PersonId]) -> Bool {
  every id: PersonId {
    now.has(id) == any earlier in was { @is_carried(id, earlier) }
  }
}

spec fn Merge.keeps_others(
  self,
  after: Map<PersonId, Person>,
  before: Map<PersonId, Person>,
) -> Bool {
  not after.has(@going) and every id: PersonId {
    id == @staying or id == @going or @keeps_person(after.get(id), before.get(id))
  }
}

spec fn Merge.keeps_person(self, after: Person?, before: Person?) -> Bool {
  was = before else return after is none
  after is some(now)
    and now == Person { ..was, mother: now.mother, father: now.father }
    and @is_carried(now.mother, was.mother)
    and @is_carried(now.father, was.father)
}

spec fn Merge.is_same_couple(self, now: Marriage, was: Marriage) -> Bool {
  now.is_divorced == was.is_divorced
    and ((@is_carried(now.one, was.one) and @is_carried(now.other, was.other))
      or (@is_carried(now.one, was.other) and @is_carried(now.other, was.one)))
}

spec fn Merge.keeps_marriages(self, after: [Marriage], before: [Marriage]) -> Bool {
  every was in before {
    any now in after { @is_same_couple(now, was) }
  }
    and every now in after {
      any was in before { @is_same_couple(now, was) }
    }
}

pub spec fn Merge.weds_no_parent(self, after: Register, before: Register) -> Bool {
  every now in after.marriages {
    if kinship.are_parent_and_spouse(after, now.one, now.other) {
      any was in before.marriages {
        kinship.are_parent_and_spouse(before, was.one, was.other)
          and @is_same_couple(Marriage { ..now, is_divorced: was.is_divorced }, was)
      }
    }
  }
}

spec fn Merge.keeps_graves(self, after: Map<GraveId, Grave>, before: Map<GraveId, Grave>) -> Bool {
  every id: GraveId {
    match before.get(id) {
      some(was) => after.get(id) is some(now) and @keeps_grave(now, was)
      none => not after.has(id)
    }
  }
}

spec fn Merge.keeps_grave(self, now: Grave, was: Grave) -> Bool {
  now.section == was.section
    and now.number == was.number
    and now.spaces == was.spaces
    and @keeps_deed(now.deed, was.deed)
    and now.transfers.size == was.transfers.size
    and every at, it in was.transfers { @keeps_transfer(now.transfers[at], it) }
    and now.burials.size == was.burials.size
    and every at, it in was.burials { @keeps_burial(now.burials[at], it) }
    and @keeps_request(now.request, was.request)
}

spec fn Merge.keeps_deed(self, after: Deed?, before: Deed?) -> Bool {
  was = before else return after is none
  after is some(now)
    and now == Deed { ..was, grantees: now.grantees }
    and @are_carried(now.grantees, was.grantees)
}

spec fn Merge.keeps_transfer(self, now: Transfer, was: Transfer) -> Bool {
  now == Transfer { ..was, giver: now.giver, recipients: now.recipients }
    and @is_carried(now.giver, was.giver)
    and @are_carried(now.recipients, was.recipients)
}

// A burial's papers keep their names, their days and their order.
spec fn Merge.keeps_burial(self, now: Burial, was: Burial) -> Bool {
  if now.date != was.date or not @is_carried(now.person, was.person) { return false }
  before = was.dossier else return now.dossier is none
  now.dossier is some(after)
    and after.was_undecided == before.was_undecided
    and after.papers.size == before.papers.size
    and every at, it in after.papers {
      it == KeptPaper { ..before.papers[at], paper: it.paper }
        and @keeps_paper(it.paper, before.papers[at].paper)
    }
}

spec fn Merge.keeps_request(self, after: Request?, before: Request?) -> Bool {
  was = before else return after is none
  after is some(now)
    and @is_carried(now.person, was.person)
    and now.papers.size == was.papers.size
    and every at, it in was.papers { @keeps_paper(now.papers[at], it) }
}

spec fn Merge.keeps_paper(self, now: Paper, was: Paper) -> Bool {
  now == Paper { ..was, person: now.person } and @is_carried(now.person, was.person)
}
