// Every grave with its finding, in the order that someone would walk past them.
import ./archive { Archive }
import ./finding { Answer, Finding }
import ./register { Grave, GraveId, PersonId, Register }

const suffixes: List<Text> = ["Jr", "Sr", "II", "III", "IV"]

pub table Status | label: Str {
  held           | "Held"
  undecided      | "Undecided"
  reverted       | "Reverted"
  unsold         | "Unsold"
}

pub data Plot { key id: GraveId, grave: Grave, surname: Text, finding: Finding }

pub fn plots(archive: Archive) -> List<Plot> {
  var sections = Map<Text, Int>(), found = List<Plot>()
  for id, grave in archive.register.graves {
    if not sections.has(grave.section) { sections[grave.section] = sections.size }
    surname = surname_on(archive.register, grave)
    found.push(Plot { id, grave, surname, finding: finding.find(archive, id, grave) })
  }

  found.sort_by(plot => (sections[plot.grave.section], plot.grave.number))
  found
}

// A grave goes by the name of the first person buried in it, or else of its buyer.
fn surname_on(register: Register, grave: Grave) -> Text {
  person = grave.people().first() else return ""
  name = register.name_of(person)
  surname = name.cut(',').0.words().list().last_where(word => not is_suffix(word))
  surname else name.words().list().last() else ""
}

// A suffix may be all in capitals or all in small letters, but "Ii" is a surname.
fn is_suffix(word: Str) -> Bool {
  bare = word.strip_suffix(".") else word
  suffixes.any(it => bare == it or bare == it.upper_ascii() or bare == it.lower_ascii())
}

// The answer in a form that can be compared with an earlier one. Names won't do, since a father and
// a son may share one.
pub fn Plot.sorted_answer(self) -> Answer {
  claim match @finding.answer {
    :held(holders) => result is :held(sorted) and is_permutation(sorted, holders)
    else => result == @finding.answer
  }

  :held(holders) = @finding.answer else return @finding.answer
  :held(holders.sorted_by(id => Int(id)))
}

pub fn Plot.status(self) -> Status {
  match @finding.answer {
    :held(holders) => if holders.is_empty() { :reverted } else { :held }
    :undecided => :undecided
    :unsold => :unsold
  }
}

pub fn Plot.flag_count(self) -> Int {
  @grave.transfers.count(transfer => @finding.flag(transfer.id) is not none)
}

pub table Tie   | label: Str {
  holds         | "Holds it now"
  may_hold      | "May hold it now"
  once_held     | "Once held it"
  may_have_held | "May once have held it"
  buried        | "Buried here"
  named         | "Named in its papers"
}

pub fn Plot.ties_to(self, person: PersonId) -> List<Tie> {
  var ties = List<Tie>()
  if @right_of(person) is some(tie) { ties.push(tie) }
  if @grave.burials.any(burial => burial.person == person) { ties.push(:buried) }
  if ties.is_empty() and @grave.people().has(person) { ties.push(:named) }
  ties
}

fn Plot.right_of(self, person: PersonId) -> Tie? {
  if @finding.answer is :held(holders) and holders.has(person) { return :holds }
  readings = @finding.inquiry.readings
  if readings.any(reading => reading.trail.end.holders.has(person)) { return :may_hold }
  times = readings.count(reading => reading.trail.steps.any(step => step.after.holders.has(person)))
  if times == 0 { return none }
  if times == readings.size and @finding.inquiry.is_complete() {
    :once_held
  } else {
    :may_have_held
  }
}
