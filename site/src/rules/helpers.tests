import random
import time { Date }
import ./amendment
import ./archive { Archive }
import ./drafting { Book, dated, died }
import ./merging { Merge }
import ./register { Fate, GraveId, Marriage, Paper, PersonId, Register }
import ./requests

pub const today = Date { year: 2027, month: 1, day: 8 }

// Most tests start from a grave that Ada bought in 1935.
pub fn bought_by_ada(ada_died: Str) -> (Book, GraveId, PersonId) {
  var book = Book {}
  grave = book.grave("Yew", 1)
  ada = book.person("Ada", "1900", died(ada_died))
  book.deed(grave, "1 May 1935", [ada])
  (book, grave, ada)
}

// John Smith, whose grave is at /graves/1, is at /people/3. No entry could marry him to his mother.
pub fn smiths(is_wed_to_mother: Bool = false) -> Book {
  var book = Book {}
  grave = book.grave("Yew", 1)
  mary = book.person("Mary Smith", "", died("1960"))
  john = book.person("John Smith", "1920", died("1990"), mother: mary)
  book.person("Tom", "1950", :living, father: john)
  book.deed(grave, "1955", [john])
  if is_wed_to_mother {
    book.register.marriages.push(Marriage { one: john, other: mary })
  }

  book
}

// Makes a merge and checks it, as the page does.
pub fn merged(book: Book, staying: PersonId, going: PersonId) -> Register {
  merge = Merge { staying, going }
  after = merge.applied_to(book.register)
  amendment.verify(:merge(merge), Archive(book.register, today), after, today)
  after
}

pub fn names(book: Book, people: [PersonId]) -> Text {
  people.map(person => book.register.name_of(person)).sorted().join(" ")
}

// Four generations who marry among themselves, with a grave for each couple of the first. Dates are
// years, and these percentages of them are blank.
pub fn village(couples: Int, blank_births: Int, blank_deaths: Int, seed: u32 = 1) -> Book {
  var book = Book {}, rng = random.new(seed), pairs = List<(PersonId, PersonId)>()
  for generation in 0..4 {
    var people = List<PersonId>()
    for n in 0..2 * couples {
      born = 1880 + 28 * generation + rng.below(5)
      end = born + 45 + rng.below(40)
      birth = if rng.below(100) < blank_births { "" } else { "{born}" }
      death = if rng.below(100) < blank_deaths { "" } else { "{end}" }
      fate: Fate = if end >= today.year { :living } else { died(death) }
      parents = pairs.get(n / 2)
      people.push(book.person("Villager {generation}.{n}", birth, fate, parents?.0, parents?.1))
    }

    rng.shuffle(edit people)
    pairs = List.filled_by(couples, at => (people[2 * at], people[2 * at + 1]))
    for at, (one, other) in pairs {
      book.register.marriages.push(Marriage { one, other })
      if generation > 0 { continue }
      grave = book.grave("Yew", at + 1)
      book.deed(grave, "1920", [other])
    }
  }

  book
}

pub const funeral = Date { year: 2020, month: 1, day: 5 }

pub fn signed(person: PersonId) -> Paper { Paper { person, day: dated("3 Jan 2020").exact_day() } }

// Ada has just died, and her two children have agreed to her burial.
pub fn agreed() -> (Book, GraveId, PersonId, PersonId) {
  var (book, id, ada) = bought_by_ada("1 Jan 2020")
  children = ["Cy", "Di"].map(name => book.person(name, "1940", :living, mother: ada))
  requests.open_request(edit book.register, id, ada)
  for child in children {
    requests.file_paper(edit book.register, id, ada, signed(child), today)
  }

  (book, id, ada, children[1])
}
