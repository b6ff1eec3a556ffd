// Who counts as which relative, read straight from the register. Like law.stet, this file never
// runs. It's what family.stet is proved to follow, so keep the two apart.
import ./bylaws { Kin }
import ./family { Relative }
import ./register { Marriage, PersonId, Register }

pub spec fn is_parent(register: Register, parent: PersonId, child: PersonId) -> Bool {
  register.people.get(child) is some(it) and (it.mother == parent or it.father == parent)
}

pub spec fn are_married(marriages: [Marriage], one: PersonId, other: PersonId) -> Bool {
  any it in marriages {
    not it.is_divorced
      and ((it.one == one and it.other == other) or (it.one == other and it.other == one))
  }
}

// One of these two is the other's parent, and they're married or divorced.
pub spec fn are_parent_and_spouse(register: Register, one: PersonId, other: PersonId) -> Bool {
  (is_parent(register, one, other) or is_parent(register, other, one))
    and any it in register.marriages {
      (it.one == one and it.other == other) or (it.one == other and it.other == one)
    }
}

pub spec fn are_siblings(register: Register, one: PersonId, other: PersonId) -> Bool {
  one != other and any it: PersonId {
    is_parent(register, it, one) and is_parent(register, it, other)
  }
}

// Whether `person` is one of this class of the holder's family.
pub spec fn is_kin(register: Register, holder: PersonId, kin: Kin, person: PersonId) -> Bool {
  match kin {
    :spouse => are_married(register.marriages, holder, person)
    :children => is_parent(register, holder, person)
    :grandchildren => any it: PersonId {
      is_parent(register, holder, it) and is_parent(register, it, person)
    }
    :parents => is_parent(register, person, holder)
    :siblings => are_siblings(register, holder, person)
    :nieces_and_nephews => any it: PersonId {
      are_siblings(register, holder, it) and is_parent(register, it, person)
    }
    :other_holders => false
  }
}

// The nearest of those whom a relative stands in for.
pub spec fn forebear(relative: Relative) -> Relative {
  require not relative.in_place_of.is_empty()

  (line, last) = (relative.in_place_of, relative.in_place_of.size - 1)
  Relative { person: line[last], kin: relative.kin, in_place_of: line[..last] }
}

// A relative is one of their class, or else descends from one through those they stand in for.
pub spec fn is_line(register: Register, holder: PersonId, relative: Relative) -> Bool {
  decreases relative.in_place_of.size

  if relative.in_place_of.is_empty() {
    return is_kin(register, holder, relative.kin, relative.person)
  }

  parent = forebear(relative)
  is_parent(register, parent.person, relative.person) and is_line(register, holder, parent)
}

// Nobody stands in for a spouse or a parent.
pub spec fn is_family(
  register: Register,
  holder: PersonId,
  children_stand_in: Bool,
  relative: Relative,
) -> Bool {
  may_stand_in = children_stand_in and relative.kin != :spouse and relative.kin != :parents
  relative.kin != :other_holders
    and is_line(register, holder, relative)
    and (relative.in_place_of.is_empty() or may_stand_in)
}
