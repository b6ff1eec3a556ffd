// Puts events, conditions and conflicts into words. A refusal is written out where it's made.
import ./chronology
import ./consent { Clearance }
import ./finding { Answer, Finding, Outcome }
import ./missing { Missing }
import ./register { Grave, Paper, Person, PersonId, Register }
import ./timeline { Event, Fact, Subject }
import ./when { When }

// What goes before the item at this position, in a list such as "Ann, Bob and Cy".
pub fn separator(at: Int, count: Int) -> Str {
  if at == 0 { "" } else if at == count - 1 { " and " } else { ", " }
}

pub fn listed(items: [Text]) -> Text {
  List.filled_by(items.size, at => "{separator(at, items.size)}{items[at]}").join("")
}

pub fn names(register: Register, people: [PersonId]) -> Text {
  listed(people.map(person => register.name_of(person)))
}

pub fn answer(register: Register, found: Answer) -> Text {
  match found {
    :held(holders) if holders.is_empty() => "The cemetery"
    :held(holders) => names(register, holders.sorted_by(id => Int(id)))
    :undecided => "Undecided"
    :unsold => "Unsold"
  }
}

pub fn clearance(register: Register, it: Clearance) -> Text {
  match it {
    :cleared => "Every paper that’s needed is in. The burial can go ahead."
    :awaiting(people) => "Waiting for {names(register, people)}."
    :full => "The grave is full."
    :barred(:no_holder) => "Nobody holds this grave. It needs a new deed first."
    :barred(:deed_missing) => "Consent can’t be taken while the deed is missing."
    :barred(:dates_conflict) => "Consent can’t be taken while dates in the register conflict."
    :barred(:too_many_readings) => {
      "Consent can’t be taken while there are over {finding.most_readings} readings, since others may hold the grave."
    }
    :barred(:kin_wanted) => "Consent can’t be taken while next of kin are wanted."
    :barred(:may_have_reverted) => {
      "Consent can’t be taken while the grave may have gone back to the cemetery."
    }
  }
}

// Says which records would go with a grave that's removed, if any would.
pub fn lost_with(register: Register, grave: Grave) -> Text? {
  claim (result is none)
    == (grave.deed is none
      and grave.request is none
      and grave.transfers.size + grave.burials.size == 0)

  (transfers, burials) = (grave.transfers.size, grave.burials.size)
  var records = List<Text>()
  if grave.deed is not none { records.push("deed") }
  if transfers > 0 { records.push(transfers.with_noun("transfer", "transfers")) }
  if burials > 0 { records.push(burials.with_noun("burial", "burials")) }
  if grave.request is some(request) {
    records.push("request to bury {register.name_of(request.person)}")
  }

  if records.is_empty() { none } else { "Its {listed(records)} would go with it." }
}

pub fn papers_lost(count: Int) -> Text {
  "Its {count.with_noun("paper", "papers")} would go with it."
}

// The years are there because two records of one person often have the same name.
pub fn who_stays(staying: Person, going: Person) -> Text {
  "{staying.name} ({years(staying)}) stays. {going.name} ({years(going)}) goes, and their records pass to {staying.name}."
}

// A drawing can't wrap its text.
pub fn shortened(text: Str, most_letters: Int) -> Text {
  if text.char_count() <= most_letters { return text }
  var start = ""
  for letter in text.chars {
    if start.char_count() < most_letters - 1 { start.push_char(letter) }
  }

  "{start}…"
}

pub fn life(person: Person) -> Text {
  birth = if person.born == when.unknown {
    "Date of birth unknown."
  } else {
    "Born {person.born.text()}."
  }

  match person.fate {
    :living => "{birth} Living."
    :died(date) if date == when.unknown => "{birth} Has died, date unknown."
    :died(date) => "{birth} Died {date.text()}."
    :untraced(seen) if seen == when.unknown => "{birth} Not known to be alive or dead."
    :untraced(seen) => "{birth} Last known alive {seen.text()}."
  }
}

pub fn years(person: Person) -> Text {
  born = year(person.born)
  match person.fate {
    :living => if born == "?" { "living" } else { "born {born}" }
    :died(date) => "{born}–{year(date)}"
    :untraced(_) => if born == "?" { "untraced" } else { "born {born}, untraced" }
  }
}

fn year(date: When) -> Text {
  if date.earliest is some(first) and date.latest?.year == first.year {
    "{first.year}"
  } else {
    "?"
  }
}

pub fn date_text(date: When) -> Text {
  if date == when.unknown { "undated" } else { date.text() }
}

pub fn paper(it: Paper) -> Text {
  dated = if it.day is some(day) {
    "{it.kind.label} {it.kind.verb} {when.day_text(day)}"
  } else {
    "{it.kind.label}, undated"
  }

  if it.reference == "" { dated } else { "{dated} · {it.reference}" }
}

pub fn paper_name(register: Register, it: Paper) -> Text {
  "{if it.kind == :consent { "consent of" } else { "notice for" }} {register.name_of(it.person)}"
}

pub fn date_of(register: Register, event: Event) -> Text {
  date_text(event.subject.recorded_date(register))
}

// An event as a noun, and as a clause.
fn phrases(register: Register, subject: Subject) -> (Text, Text) {
  match subject {
    :birth(id) => ("{register.name_of(id)}’s birth", "{register.name_of(id)} was born")
    :death(id) => ("{register.name_of(id)}’s death", "{register.name_of(id)} died")
    :sighting(id) =>
      ("the last sighting of {register.name_of(id)}", "{register.name_of(id)} was seen")
    :burial(_, id) => ("{register.name_of(id)}’s burial", "{register.name_of(id)} was buried")
    :deed(grave) => ("the deed to {register.graves[grave].label()}", "the deed was granted")
    :transfer(grave, id) => {
      transfer = register.graves[grave].transfers.first_where(it => it.id == id)
        else panic("an event comes from the register")
      noun =
        "{register.name_of(transfer.giver)}’s transfer to {names(register, transfer.recipients)}"
      (noun, "{noun} was signed")
    }
    :tomorrow => ("tomorrow", "tomorrow comes")
  }
}

pub fn dated_noun(register: Register, event: Event) -> Text {
  noun = phrases(register, event.subject).0
  date = event.subject.recorded_date(register)
  if date == when.unknown { noun } else { "{noun} ({date.text()})" }
}

fn supposition(register: Register, fact: Fact) -> Text {
  Fact { first, then, gap } = fact
  match (first.subject, then.subject) {
    (:death(id), :tomorrow) => return "{register.name_of(id)} has died"
    (:tomorrow, :death(id)) => return "{register.name_of(id)} is still alive"
    else => {}
  }

  // The sentence is about whichever event has the vaguer date.
  (vague, relation, other) = if first.latest - first.earliest >= then.latest - then.earliest {
    (first, if gap > 0 { "before" } else { "no later than" }, then)
  } else {
    (then, if gap > 0 { "after" } else { "no earlier than" }, first)
  }

  "{phrases(register, vague.subject).1} {relation} {dated_noun(register, other)}"
}

// Says what would be enough to bring an outcome about, or nothing if it's the only one.
pub fn condition(register: Register, finding: Finding, outcome: Outcome) -> Text {
  facts = finding.enough_for(outcome)
  if facts.is_empty() { return "" }
  readings = finding.inquiry.readings
  is_only_way = outcome.readings.all(at => facts.all(it => readings[at].premises.assumed.has(it)))
  "{if is_only_way { "If" } else { "For example, if" }} {suppositions(register, facts)}"
}

pub fn suppositions(register: Register, facts: [Fact]) -> Text {
  listed(facts.map(fact => supposition(register, fact)))
}

pub fn conflict(register: Register, fact: Fact) -> Text {
  (first, then) = (dated_noun(register, fact.first), dated_noun(register, fact.then))
  match (fact.first.subject, fact.then.subject) {
    (_, :tomorrow) => "The records would put {first} in the future."
    (:death(id), :birth(_)) => {
      "{register.name_of(id)} would have lived for over {chronology.longest_life_years} years."
    }
    (:death(id), :burial(_, _)) if register.people[id].fate == :living => {
      "{register.name_of(id)} can’t be both living and buried."
    }
    else => "The records would put {then} too early for {first}."
  }
}

pub fn missing_record(register: Register, record: Missing) -> Text {
  match record {
    :deed => "The original deed"
    :next_of_kin(id) => "The next of kin of {register.name_of(id)}"
    :correction(fact) => "A correction. {conflict(register, fact)}"
    :date(event) => {
      if event.subject is :death(id) and register.people[id].fate is :untraced(_) {
        return "What became of {register.name_of(id)}"
      }

      is_blank = event.subject.recorded_date(register) == when.unknown
      "{if is_blank { "The date of" } else { "A closer date for" }} {dated_noun(register, event)}"
    }
  }
}
