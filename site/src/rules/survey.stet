// Every grave with its finding, in the order that someone would walk past them.
import ./archive { Archive }
import ./finding { Finding }
import ./register { Grave, GraveId, Register }

pub table Status | label: Str {
  held           | "Held"
  undecided      | "Undecided"
  reverted       | "Reverted"
  unsold         | "Unsold"
}

pub data Plot { key id: GraveId, grave: Grave, surname: Text, finding: Finding }

pub fn plots(archive: Archive) -> List<Plot> {
  var sections = Map<Text, Int>(), found = List<Plot>()
  for id, grave in archive.register.graves {
    if not sections.has(grave.section) { sections[grave.section] = sections.size }
    surname = surname_on(archive.register, grave)
    found.push(Plot { id, grave, surname, finding: finding.find(archive, id, grave) })
  }

  found.sort_by(plot => (sections[plot.grave.section], plot.grave.number))
  found
}

// A grave goes by the name of the first person buried in it, or else of its buyer.
fn surname_on(register: Register, grave: Grave) -> Text {
  person = grave.people().first() else return ""
  register.name_of(person).words().list().last() else ""
}

pub fn Plot.status(self) -> Status {
  match @finding.answer {
    :held(holders) => if holders.is_empty() { :reverted } else { :held }
    :undecided => :undecided
    :unsold => :unsold
  }
}

pub fn Plot.flag_count(self) -> Int {
  @grave.transfers.count(transfer => @finding.flag(transfer.id) is not none)
}
