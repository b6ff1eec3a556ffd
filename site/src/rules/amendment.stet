// What every entry has to pass, besides the checks in integrity.stet.
import time { Date }
import ./chronology { Chronology }
import ./integrity { Problem, insist }
import ./kinship
import ./register { Marriage, PersonId, Register }
import ./wording

pub fn verify(before: Register, after: Register, today: Date, allows_conflict: Bool = false) {
  // Nobody becomes the spouse or former spouse of their own parent or child.
  claim if succeeds {
    every one: PersonId {
      every other: PersonId {
        if kinship.are_parent_and_spouse(after, one, other) {
          kinship.are_parent_and_spouse(before, one, other)
        }
      }
    }
  }

  insist_no_parent_wed(after, marriages_to_parents(before))
  if not allows_conflict and Chronology(after, today).conflict() is some(fact) {
    fail Problem { message: wording.conflict(after, fact) }
  }
}

// A saved register may have some of these and still has to open, so integrity.stet allows them.
pub fn marriages_to_parents(register: Register) -> List<Marriage> {
  claim every it: Marriage {
    result.has(it)
      == (register.marriages.has(it) and kinship.are_parent_and_spouse(register, it.one, it.other))
  }

  register.marriages.filter(
    it => is_child(register, it.one, it.other) or is_child(register, it.other, it.one)
  )
}

pub fn insist_no_parent_wed(register: Register, excused: [Marriage]) {
  claim succeeds == every it in register.marriages {
    if kinship.are_parent_and_spouse(register, it.one, it.other) {
      any known in excused { known.partner_of(it.one) == it.other }
    }
  }

  for Marriage { one, other, .. } in marriages_to_parents(register) {
    (child, parent) = if is_child(register, one, other) { (one, other) } else { (other, one) }
    insist(
      excused.any(known => known.partner_of(one) == other),
      "{register.name_of(child)} can’t be the spouse or former spouse of their own parent, {register.name_of(parent)}.",
    )
  }
}

fn is_child(register: Register, child: PersonId, parent: PersonId) -> Bool {
  register.people.get(child) is some(it) and (it.mother == parent or it.father == parent)
}
