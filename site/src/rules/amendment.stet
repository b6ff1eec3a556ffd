// What a change has to pass before the page saves it. A register that's read from the browser, or
// that Undo or Redo brings back, is no new change, and is checked by integrity.stet alone.
import time { Date }
import ./archive { Archive }
import ./chronology { Chronology }
import ./integrity { Problem, insist }
import ./kinship
import ./merging { Merge }
import ./register { Marriage, PaperKind, PersonId, Register }
import ./timeline { Fact }
import ./wording

// Any change that isn't a merge or a backup is an entry.
pub type Kind = entry | merge(Merge) | backup

// Fails with the first problem that it finds.
pub fn verify(kind: Kind, before: Archive, after: Register, today: Date) {
  claim if succeeds { integrity.has_no_overfull_grave(after) }

  // No entry or merge makes anyone the spouse or former spouse of their own parent or child.
  claim if succeeds and kind is :entry {
    every one: PersonId {
      every other: PersonId {
        if kinship.are_parent_and_spouse(after, one, other) {
          kinship.are_parent_and_spouse(before.register, one, other)
        }
      }
    }
  }

  claim if succeeds and kind is :merge(merge) { merge.weds_no_parent(after, before.register) }

  match kind {
    :entry => {
      integrity.verify(after)
      insist_no_parent_wed(after, marriages_to_parents(before.register))

      // If dates conflict already, they aren't checked, so that they can be mended one by one.
      if before.conflict is none { refuse_conflict(after, Chronology(after, today).conflict()) }
    }
    :merge(merge) => {
      insist_one_burial(after, merge.staying)
      insist_no_clash(after, merge.staying)
      integrity.verify(after)

      // A marriage isn't new just because it passes to the person who stays.
      insist_no_parent_wed(after, merge.in_marriages(marriages_to_parents(before.register)))

      // A conflict that was there already mustn't hide one that the merge makes.
      refuse_conflict(after, Chronology(after, today).conflict_since(before.chronology))
    }
    // Its dates and marriages are taken on trust, since they can only be corrected once it's open.
    :backup => integrity.verify(after)
  }
}

fn refuse_conflict(register: Register, conflict: Fact?) {
  if conflict is some(fact) { fail Problem { message: wording.conflict(register, fact) } }
}

// A saved register may have some of these and still has to open, so integrity.stet allows them.
fn marriages_to_parents(register: Register) -> List<Marriage> {
  claim every it: Marriage {
    result.has(it)
      == (register.marriages.has(it) and kinship.are_parent_and_spouse(register, it.one, it.other))
  }

  register.marriages.filter(
    it => is_child(register, it.one, it.other) or is_child(register, it.other, it.one)
  )
}

fn insist_no_parent_wed(register: Register, excused: [Marriage]) {
  claim succeeds == every it in register.marriages {
    if kinship.are_parent_and_spouse(register, it.one, it.other) {
      any known in excused { known.partner_of(it.one) == it.other }
    }
  }

  for Marriage { one, other, .. } in marriages_to_parents(register) {
    (child, parent) = if is_child(register, one, other) { (one, other) } else { (other, one) }
    insist(
      excused.any(known => known.partner_of(one) == other),
      "{register.name_of(child)} can’t be the spouse or former spouse of their own parent, {register.name_of(parent)}.",
    )
  }
}

fn is_child(register: Register, child: PersonId, parent: PersonId) -> Bool {
  register.people.get(child) is some(it) and (it.mother == parent or it.father == parent)
}

// integrity.stet doesn't look at who a request is for, since requests.stet does as it's entered.
fn insist_one_burial(register: Register, id: PersonId) {
  var records = List<Text>()
  for _, grave in register.graves {
    for burial in grave.burials {
      if burial.person == id { records.push("a burial in {grave.label()}") }
    }

    if grave.request?.person == id { records.push("an open request for {grave.label()}") }
  }

  insist(records.size <= 1, "{register.name_of(id)} would have {wording.listed(records)}.")
}

// integrity.stet would refuse these too, but without saying which record to put right.
fn insist_no_clash(register: Register, id: PersonId) {
  name = register.name_of(id)
  for former in register.partners(id, is_divorced: true) {
    insist(
      not register.partners(id).has(former),
      "{name} would be both married to and divorced from {register.name_of(former)}.",
    )
  }

  for _, grave in register.graves {
    insist(
      grave.transfers.all(it => it.giver != id or it.recipients != [id]),
      "A transfer of {grave.label()} would be from {name} to {name} alone.",
    )
    request = grave.request else continue
    for kind in PaperKind.all {
      insist(
        request.papers.count(it => it.person == id and it.kind == kind) <= 1,
        "{name} would have two {kind.name}s on the request for {grave.label()}. Take one back first.",
      )
    }
  }
}
