// What a register has to satisfy, apart from its dates, before the page keeps it.
import unicode
import ./bylaws { Kin }
import ./register { Grave, Person, PersonId, Register }
import ./timeline

// Says what's wrong, in words for the clerk.
pub data Problem { message: Text }

pub fn insist(is_so: Bool, message: Str) {
  if not is_so { fail Problem { message } }
}

pub spec fn has_no_overfull_grave(register: Register) -> Bool {
  every _, grave in register.graves { grave.burials.size <= grave.spaces }
}

// Fails with the first problem that it finds.
pub fn verify(register: Register) {
  claim if succeeds { has_no_overfull_grave(register) }

  insist(not register.name.is_blank(), "The cemetery needs a name.")
  insist(
    Kin.all.all(kin => register.bylaws.order.count(rank => rank.kin == kin) == 1),
    "The order of heirs has to list each kind of relative once.",
  )
  verify_ids(register)
  for id, person in register.people { verify_person(register, id, person) }
  verify_marriages(register)
  for _, grave in register.graves { verify_grave(register, grave) }
  verify_grounds(register)
}

fn verify_ids(register: Register) {
  var ids = register.people.keys().map(id => Int(id))
  for id, grave in register.graves {
    ids.push(Int(id))
    for transfer in grave.transfers { ids.push(Int(transfer.id)) }
  }

  insist(
    0 <= register.last_id <= timeline.largest_id
      and are_distinct(ids)
      and ids.all(id => 0 <= id <= register.last_id),
    "The records are misnumbered.",
  )
}

fn verify_person(register: Register, id: PersonId, person: Person) {
  insist(not person.name.is_blank(), "A person needs a name.")
  verify_known(register, person.parents())
  insist(are_distinct(person.parents()), "{person.name} can’t have one person as both parents.")
  insist(not ancestors(register, person).has(id), "{person.name} would be their own ancestor.")
}

fn ancestors(register: Register, person: Person) -> Set<PersonId> {
  var found = Set<PersonId>(), waiting = person.parents()
  while waiting.pop() is some(id) {
    if found.has(id) { continue }
    found.add(id)
    if register.people.get(id) is some(ancestor) { waiting.extend(ancestor.parents()) }
  }

  found
}

fn verify_marriages(register: Register) {
  var couples = Set<(PersonId, PersonId)>()
  for marriage in register.marriages {
    (one, other) = (marriage.one, marriage.other)
    verify_known(register, [one, other])
    insist(one != other, "{register.name_of(one)} can’t be their own spouse.")
    insist(
      not couples.has((one, other)) and not couples.has((other, one)),
      "The marriage of {register.name_of(one)} and {register.name_of(other)} is listed twice.",
    )
    couples.add((one, other))
  }
}

fn verify_grave(register: Register, grave: Grave) {
  claim if succeeds { grave.burials.size <= grave.spaces }

  insist(
    not grave.section.is_blank() and grave.number > 0,
    "A grave needs a section, and a number from 1 up.",
  )
  verify_known(register, grave.people())
  insist(
    grave.burials.size <= grave.spaces,
    "{grave.label()} can’t take {grave.burials.size} burials in {grave.spaces.with_noun("space", "spaces")}.",
  )
  if grave.deed is some(deed) {
    insist(not deed.grantees.is_empty(), "A deed has to name who it was granted to.")
    insist(are_distinct(deed.grantees), "A deed names someone twice.")
  }

  for transfer in grave.transfers {
    insist(
      transfer.recipients.any(recipient => recipient != transfer.giver),
      "A transfer has to go to someone besides the giver.",
    )
    insist(are_distinct(transfer.recipients), "A transfer names someone twice.")
  }

  if grave.request is some(request) {
    insist(
      are_distinct(request.papers.map(it => (it.person, it.kind))),
      "A request has a paper twice.",
    )
  }
}

fn verify_grounds(register: Register) {
  var labels = Set<Text>(), buried = Set<PersonId>()
  for _, grave in register.graves {
    label = unicode.name_key(grave.label())
    insist(not labels.has(label), "There’s already a grave at {grave.label()}.")
    labels.add(label)
    for burial in grave.burials {
      insist(
        not buried.has(burial.person),
        "{register.name_of(burial.person)} already has a burial on record.",
      )
      buried.add(burial.person)
    }
  }
}

fn verify_known(register: Register, people: [PersonId]) {
  insist(
    people.all(id => register.people.has(id)),
    "A record names someone who isn’t in the register.",
  )
}

fn are_distinct<T: Key + Copy>(items: [T]) -> Bool { Set.of(items).size == items.size }
