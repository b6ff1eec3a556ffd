// The changes that a clerk makes to a grave's records. amendment.stet checks what they leave.
import time { Date }
import unicode
import ./archive { Archive }
import ./consent
import ./finding
import ./integrity { Problem, insist }
import ./register { Burial, Grave, GraveId, PersonId, Register, Request, Transfer }

// Another tab may have removed the grave while its form was open.
pub fn change_grave(edit register: Register, id: GraveId, change: fn(edit Grave)) {
  if not register.graves.has(id) {
    fail Problem { message: "This grave has been removed from the register." }
  }

  change(edit register.graves[id])
}

// Spells a section as the other graves do, so that "yew walk" doesn't get a lawn of its own.
pub fn section_name(register: Register, typed: Str, for_grave: GraveId?) -> Text {
  for id, grave in register.graves {
    if id != for_grave and unicode.name_key(grave.section) == unicode.name_key(typed) {
      return grave.section
    }
  }

  unicode.trim(typed)
}

// A corrected transfer keeps its place, since that orders the transfers of one day.
pub fn file_transfer(edit grave: Grave, transfer: Transfer) {
  match grave.transfers.find_where(other => other.id == transfer.id) {
    some(at) => grave.transfers[at] = transfer
    none => grave.transfers.push(transfer)
  }
}

pub fn file_burial(edit register: Register, id: GraveId, burial: Burial, replacing: PersonId?) {
  insist_not_requested(register, burial.person)
  change_grave(edit register, id, grave => {
    match grave.burials.find_where(other => other.person == replacing) {
      some(at) => grave.burials[at] = burial
      none => grave.burials.push(burial)
    }
  })
}

fn insist_not_requested(register: Register, person: PersonId) {
  for _, grave in register.graves {
    insist(
      grave.request?.person != person,
      "There’s an open request to bury {register.name_of(person)} in {grave.label()}.",
    )
  }
}

pub fn open_request(edit register: Register, id: GraveId, person: PersonId) {
  name = register.name_of(person)
  insist(
    register.people.get(person)?.fate is some(:died(_)),
    "Enter {name}’s death first, since it may change who holds the grave.",
  )
  for _, grave in register.graves {
    insist(grave.burials.all(it => it.person != person), "{name} is buried in {grave.label()}.")
  }

  insist_not_requested(register, person)
  change_grave(edit register, id, grave => grave.request = Request { person })
}

pub fn set_consent(edit grave: Grave, holder: PersonId, is_given: Bool) {
  if edit grave.request is some(request) {
    request.consents.retain(other => other != holder)
    if is_given { request.consents.push(holder) }
  }
}

// The holders are found afresh, since the records may have changed while the form was open.
pub fn close_request(edit register: Register, id: GraveId, burial: Burial, today: Date) {
  insist(
    is_cleared(register, id, burial.person, today),
    "This burial is no longer cleared to go ahead.",
  )
  change_grave(edit register, id, grave => {
    grave.request = none
    grave.burials.push(burial)
  })
}

fn is_cleared(register: Register, id: GraveId, person: PersonId, today: Date) -> Bool {
  grave = register.graves.get(id) else return false
  request = grave.request else return false
  answer = finding.find(Archive(register, today), id, grave).answer
  request.person == person and consent.clearance(grave, answer, request.consents) == :cleared
}
