// Who is related to whom. Nothing here looks at a date.
import ./bylaws { Kin }
import ./kinship
import ./lists { without_repeats }
import ./register { PersonId, Register }

// Someone who might inherit. If they'd stand in for others, `in_place_of` has those, eldest first.
pub data Relative { person: PersonId, kin: Kin, in_place_of: List<PersonId> = [] }

type Ties = Map<PersonId, List<PersonId>>

spec fn is_tied(ties: Ties, from: PersonId, to: PersonId) -> Bool {
  ties.get(from) is some(people) and people.has(to)
}

pub type Family {
  pub readonly register: ProofOnly<Register>,
  parents: Ties,
  children: Ties,
  spouses: Ties,
}
  claim every from: PersonId {
    every to: PersonId {
      is_tied(@parents, from, to) == kinship.is_parent(@register, to, from)
        and is_tied(@children, from, to) == kinship.is_parent(@register, from, to)
        and is_tied(@spouses, from, to) == kinship.are_married(@register.marriages, from, to)
    }
  }

pub fn Family.new(register: Register) -> Family {
  claim identical(result.register, register)

  var parents = Ties(), children = Ties(), spouses = Ties()
  for id, person in register.people {
    invariant every parent: PersonId {
      every child: PersonId {
        is_noted = kinship.is_parent(register, parent, child) and not _rest.has(child)
        is_tied(parents, child, parent) == is_noted and is_tied(children, parent, child) == is_noted
      }
    }

    tie(edit parents, id, person.mother)
    tie(edit parents, id, person.father)
    tie(edit children, person.mother, id)
    tie(edit children, person.father, id)
  }

  for at, marriage in register.marriages {
    invariant every from: PersonId {
      every to: PersonId {
        is_tied(spouses, from, to) == kinship.are_married(register.marriages[..at], from, to)
      }
    }

    if marriage.is_divorced { continue }
    tie(edit spouses, marriage.one, marriage.other)
    tie(edit spouses, marriage.other, marriage.one)
  }

  Family { register: proof_only(register), parents, children, spouses }
}

// Does nothing unless both people are known.
fn tie(edit ties: Ties, one: PersonId?, other: PersonId?) {
  claim every from: PersonId {
    every to: PersonId {
      is_tied(ties, from, to) == (is_tied(old ties, from, to) or (from == one and to == other))
    }
  }

  if one is some(from) and other is some(to) { ties.get_or_insert(from, []).push(to) }
}

// Everyone who's one tie away from any of these people, once each.
fn follow(ties: Ties, people: [PersonId]) -> List<PersonId> {
  claim every to: PersonId {
    result.has(to) == any from in people { is_tied(ties, from, to) }
  }

  without_repeats(people.flat_map(person => ties.get(person) else []))
}

// One shared parent makes a brother or a sister. The other holders aren't family, so it has none.
pub fn Family.members(self, person: PersonId, kin: Kin) -> List<PersonId> {
  claim every other: PersonId {
    result.has(other) == kinship.is_kin(@register, person, kin, other)
  }

  match kin {
    :spouse => follow(@spouses, [person])
    :children => follow(@children, [person])
    :grandchildren => follow(@children, follow(@children, [person]))
    :parents => follow(@parents, [person])
    :siblings => @siblings(person)
    :nieces_and_nephews => follow(@children, @siblings(person))
    :other_holders => []
  }
}

fn Family.siblings(self, person: PersonId) -> List<PersonId> {
  claim every other: PersonId {
    result.has(other) == kinship.are_siblings(@register, person, other)
  }

  follow(@children, follow(@parents, [person])).filter(other => other != person)
}

// A class of kin, with each one followed by any descendants who could stand in for them.
pub fn Family.relatives(
  self,
  person: PersonId,
  kin: Kin,
  children_stand_in: Bool,
) -> List<Relative> {
  claim every it: Relative {
    result.has(it)
      == (it.kin == kin and kinship.is_family(@register, person, children_stand_in, it))
  }

  has_lines =
    children_stand_in and kin is :children | :grandchildren | :siblings | :nieces_and_nephews
  heads = @members(person, kin).map(member => Relative { person: member, kin })
  if not has_lines { return heads }
  found = @with_descendants(heads)
  prove every it: Relative {
    found.has(it) == (it.kin == kin and kinship.is_line(@register, person, it))
  } by {
    has_just_the_lines(@register, person, kin, found, it)
  }

  found
}

// `next` is a child of `relative`, and would stand in for them.
spec fn is_next_in_line(register: Register, relative: Relative, next: Relative) -> Bool {
  not next.in_place_of.is_empty()
    and relative == kinship.forebear(next)
    and kinship.is_parent(register, relative.person, next.person)
}

fn Family.with_descendants(self, heads: [Relative]) -> List<Relative> {
  claim every it: Relative {
    result.has(it)
      == (heads.has(it) or any parent in result { is_next_in_line(@register, parent, it) })
  }

  var found = List<Relative>(), waiting = heads.reversed()
  while waiting.pop() is some(relative) {
    invariant every it: Relative {
      (found.has(it) or waiting.has(it))
        == (heads.has(it) or any parent in found { is_next_in_line(@register, parent, it) })
    }

    waiting.append(@next_in_line(relative).reversed())
    found.push(relative)
  }

  found
}

fn Family.next_in_line(self, relative: Relative) -> List<Relative> {
  claim every it: Relative { result.has(it) == is_next_in_line(@register, relative, it) }

  in_place_of = relative.in_place_of + [relative.person]
  @members(relative.person, :children)
    .map(person => Relative { person, kin: relative.kin, in_place_of })
}

// A list that has a class of kin, and whoever is next in line after anyone in it, has their whole
// lines.
proof fn has_just_the_lines(
  register: Register,
  holder: PersonId,
  kin: Kin,
  found: [Relative],
  relative: Relative,
) {
  require every it: Relative {
    is_head = it.in_place_of.is_empty()
      and it.kin == kin
      and kinship.is_kin(register, holder, kin, it.person)
    found.has(it) == (is_head or any parent in found { is_next_in_line(register, parent, it) })
  }

  decreases relative.in_place_of.size
  claim found.has(relative) == (relative.kin == kin and kinship.is_line(register, holder, relative))

  if not relative.in_place_of.is_empty() {
    parent = kinship.forebear(relative)
    has_just_the_lines(register, holder, kin, found, parent)
  }
}
