// The test that every change to the register has to pass.
import time { Date }
import ./chronology { Chronology }
import ./integrity { Problem }
import ./register { Register }
import ./wording

pub fn verify(register: Register, today: Date, allows_conflict: Bool = false) {
  integrity.verify(register)
  if not allows_conflict and Chronology(register, today).conflict() is some(fact) {
    fail Problem { message: wording.conflict(register, fact) }
  }
}
