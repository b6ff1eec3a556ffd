// The test that every change to the register has to pass.
import time { Date }
import ./chronology { Chronology }
import ./integrity { Problem }
import ./register { Register }
import ./wording

// If the dates were in conflict already, they aren't checked, so that they can be mended one by
// one.
pub fn verify(register: Register, today: Date, had_conflict: Bool = false) {
  integrity.verify(register)
  if not had_conflict and Chronology(register, today).conflict() is some(fact) {
    fail Problem { message: wording.conflict(register, fact) }
  }
}
