// Who is related to whom. Nothing here looks at a date.
import ./bylaws { Kin }
import ./register { PersonId, Register }

// Someone who might inherit. If they'd stand in for others, `in_place_of` has those, eldest first.
pub data Relative { person: PersonId, kin: Kin, in_place_of: List<PersonId> = [] }

type Ties = Map<PersonId, List<PersonId>>

pub type Family { parents: Ties = Map(), children: Ties = Map(), spouses: Ties = Map() }

pub fn Family.new(register: Register) -> Family {
  var family = Family {}
  for id, person in register.people {
    family.parents[id] = person.parents()
    for parent in person.parents() { family.children.get_or_insert(parent, []).push(id) }
  }

  for marriage in register.marriages {
    if marriage.is_divorced { continue }
    family.spouses.get_or_insert(marriage.one, []).push(marriage.other)
    family.spouses.get_or_insert(marriage.other, []).push(marriage.one)
  }

  family
}

// Everyone who's one tie away from any of these people, once each.
fn follow(ties: Ties, people: [PersonId]) -> List<PersonId> {
  united([], people.flat_map(person => ties.get(person) else []))
}

// Adds to `people` those of `more` who aren't among them yet.
pub fn united(people: [PersonId], more: [PersonId]) -> List<PersonId> {
  claim every person: PersonId {
    result.has(person) == (people.has(person) or more.has(person))
  }

  var all: List<PersonId> = people
  for person in more {
    if not all.has(person) { all.push(person) }
  }

  all
}

// One shared parent makes a brother or a sister. The other holders aren't family, so it has none.
pub fn Family.members(self, person: PersonId, kin: Kin) -> List<PersonId> {
  match kin {
    :spouse => follow(@spouses, [person])
    :children => follow(@children, [person])
    :grandchildren => follow(@children, follow(@children, [person]))
    :parents => follow(@parents, [person])
    :siblings => @siblings(person)
    :nieces_and_nephews => follow(@children, @siblings(person))
    :other_holders => []
  }
}

fn Family.siblings(self, person: PersonId) -> List<PersonId> {
  follow(@children, follow(@parents, [person])).filter(other => other != person)
}

// A class of kin, with each one followed by any descendants who could stand in for them.
pub fn Family.relatives(
  self,
  person: PersonId,
  kin: Kin,
  children_stand_in: Bool,
) -> List<Relative> {
  has_lines =
    children_stand_in and kin is :children | :grandchildren | :siblings | :nieces_and_nephews
  var found = List<Relative>()
  var waiting = @members(person, kin).reversed().map(member => Relative { person: member, kin })
  while waiting.pop() is some(relative) {
    found.push(relative)
    if not has_lines { continue }
    in_place_of = relative.in_place_of + [relative.person]
    for child in reverse @members(relative.person, :children) {
      waiting.push(Relative { person: child, kin, in_place_of })
    }
  }

  found
}
