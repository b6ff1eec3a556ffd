// The test that every entry has to pass.
import time { Date }
import ./chronology { Chronology }
import ./integrity { Problem }
import ./kinship
import ./register { PersonId, Register }
import ./wording

pub fn verify(before: Register, after: Register, today: Date, allows_conflict: Bool = false) {
  // Nobody becomes the spouse or former spouse of their own parent or child.
  claim if succeeds {
    every one: PersonId {
      every other: PersonId {
        if kinship.are_parent_and_spouse(after, one, other) {
          kinship.are_parent_and_spouse(before, one, other)
        }
      }
    }
  }

  integrity.verify(after)
  if not allows_conflict and Chronology(after, today).conflict() is some(fact) {
    fail Problem { message: wording.conflict(after, fact) }
  }
}
