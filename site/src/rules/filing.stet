// The changes that a clerk makes to a grave's records. amendment.stet checks what they leave.
import unicode
import ./integrity { Problem }
import ./register { Burial, Grave, GraveId, PersonId, Register, Transfer }

// Another tab may have removed the grave while its form was open.
pub fn change_grave(edit register: Register, id: GraveId, change: fn(edit Grave)) {
  if not register.graves.has(id) {
    fail Problem { message: "This grave has been removed from the register." }
  }

  change(edit register.graves[id])
}

// Spells a section as the other graves do, so that "yew walk" doesn't get a lawn of its own.
pub fn section_name(register: Register, typed: Str, for_grave: GraveId?) -> Text {
  for id, grave in register.graves {
    if id != for_grave and unicode.name_key(grave.section) == unicode.name_key(typed) {
      return grave.section
    }
  }

  unicode.trim(typed)
}

// A corrected transfer keeps its place, since that orders the transfers of one day.
pub fn file_transfer(edit grave: Grave, transfer: Transfer) {
  match grave.transfers.find_where(other => other.id == transfer.id) {
    some(at) => grave.transfers[at] = transfer
    none => grave.transfers.push(transfer)
  }
}

pub fn file_burial(edit register: Register, id: GraveId, burial: Burial, replacing: PersonId?) {
  change_grave(edit register, id, grave => {
    match grave.burials.find_where(other => other.person == replacing) {
      some(at) => grave.burials[at] = burial
      none => grave.burials.push(burial)
    }
  })
}
