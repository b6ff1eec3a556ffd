// Reads what has been typed into a form's fields.
import time { Date }
import unicode
import ../rules/filing
import ../rules/integrity { Problem, insist }
import ../rules/lists { without_repeats }
import ../rules/register { Fate, GraveId, Person, PersonId, Register }
import ../rules/when { When }

// Someone who was chosen from the list, or whose name was only typed.
pub type Pick = known(PersonId) | named(Text)

pub fn picks(people: [PersonId]) -> List<Pick> { people.map(id => Pick.known(id)) }
pub fn pick(person: PersonId?) -> List<Pick> { [:known(person else return [])] }

// `except` is the person whose own form it is, who can't be their own relative.
pub fn namesakes(register: Register, name: Str, except: PersonId?) -> List<PersonId> {
  wanted = unicode.name_key(name)
  register.people.keys()
    .filter(id => id != except and unicode.name_key(register.people[id].name) == wanted)
}

// A name that isn't in the register is added to it, as someone with this fate.
pub fn people(
  edit register: Register,
  chosen: [Pick],
  fate: Fate = :untraced(when.unknown),
  except: PersonId? = none,
) -> List<PersonId> {
  var found = List<PersonId>()
  for choice in chosen {
    match choice {
      :known(id) => found.push(id)
      :named(name) => {
        matches = namesakes(register, name, except)
        insist(matches.size <= 1, "Several people are called {name}. Choose one from the list.")
        found.push(matches.first()
          else register.add_person(Person { name: unicode.trim(name), fate }))
      }
    }
  }

  without_repeats(found)
}

// Spells a section as the other graves do, so that "yew walk" doesn't get a lawn of its own.
pub fn section(register: Register, name: Str, for_grave: GraveId?) -> Text {
  for id, grave in register.graves {
    if id != for_grave and unicode.name_key(grave.section) == unicode.name_key(name) {
      return grave.section
    }
  }

  unicode.trim(name)
}

pub fn date(text: Str) -> When {
  When.parse(text) else fail Problem {
    message: "“{text}” can’t be read as a date. Write it as 3 Mar 1961, 1961, before 1961 or 1958 to 1961.",
  }
}

pub fn day(text: Str) -> Date {
  When.parse(text)?.exact_day() else fail filing.needs_exact_day
}

pub fn date_field(recorded: When) -> Text {
  if recorded == when.unknown { "" } else { recorded.text() }
}
