// What the changes to a grave's records have in common, and the filing of a transfer. The others
// are in burials.stet, requests.stet and closing.stet, and amendment.stet checks what they all
// leave.
import ./integrity { Problem }
import ./register { Grave, GraveId, Register, Transfer }

pub const needs_exact_day = Problem { message: "Give the exact day, such as 3 Mar 2027." }

// Another tab may have removed the grave while its form was open.
pub fn change_grave(edit register: Register, id: GraveId, change: fn(edit Grave)) {
  if not register.graves.has(id) {
    fail Problem { message: "This grave has been removed from the register." }
  }

  change(edit register.graves[id])
}

// Nothing differs but this one grave.
pub spec fn changes_only(id: GraveId, before: Register, after: Register) -> Bool {
  identical(after, Register { ..before, graves: after.graves }) and every other: GraveId {
    other == id or after.graves.get(other) == before.graves.get(other)
  }
}

// A corrected transfer keeps its place, since that orders the transfers of one day.
pub fn file_transfer(edit grave: Grave, transfer: Transfer) {
  spec was = old grave.transfers
  claim grave == Grave { ..old grave, transfers: grave.transfers }
  claim if every it in was { it.id != transfer.id } {
    grave.transfers == was + [transfer]
  } else {
    grave.transfers.size == was.size and grave.transfers.has(transfer) and every at, it in was {
      grave.transfers[at] == it or (it.id == transfer.id and grave.transfers[at] == transfer)
    }
  }

  match grave.transfers.find_where(other => other.id == transfer.id) {
    some(at) => grave.transfers[at] = transfer
    none => grave.transfers.push(transfer)
  }
}
