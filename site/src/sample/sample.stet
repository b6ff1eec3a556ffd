// The invented cemetery that the page opens with.
import ../rules/drafting { Book, died }
import ../rules/register { GraveId, Register }
import ./stories

pub const cemetery_name = "Alder Hill Cemetery"
const sections: List<Text> = ["Yew Walk", "Chapel Green", "Old Ground", "Orchard"]
const graves_per_section = 8

pub fn cemetery() -> Register {
  var book = Book { register: Register(cemetery_name) }
  var graves = List<GraveId>()
  for section in sections {
    for number in 1..=graves_per_section { graves.push(book.grave(section, number)) }
  }

  stories.whitlocks(edit book, graves[2])
  stories.marchettis(edit book, graves[9])
  stories.hales(edit book, graves[14])
  stories.lindqvists(edit book, graves[16])
  stories.penhales(edit book, graves[19])
  stories.dunmores(edit book, graves[21])
  stories.sobols(edit book, graves[25])
  stories.vosses(edit book, graves[4])
  for at, household in households {
    add_household(edit book, graves[household.0], household.1, at)
  }

  book.register
}

// Each has a grave's position, then a surname, a husband, a wife and their children.
const households: List<(Int, Text)> = [
  (0, "Ashby Cecil Winifred Joan"),
  (1, "Brennan Patrick Iris Colm Sheila"),
  (3, "Nakamura Kenji Fumiko Grace"),
  (5, "Oakes Harold Mabel Keith Lynn Carol"),
  (7, "Ferreira Tomás Alda Inês"),
  (8, "Goodwin Albert Hazel Martin"),
  (10, "Haddad Elias Salma Nadia Samir"),
  (11, "Thorne Edwin Clara Philip"),
  (12, "Baptiste Louis Odette Renée"),
  (17, "Crane Wilfred Olive Judith Alan"),
  (18, "Novak Josef Vera Milan"),
  (20, "Garrick Hugh Elsie Moira"),
  (22, "Pruitt Amos Lottie Calvin June"),
  (23, "Yates Sidney Pearl Brenda"),
  (24, "Mensah Kofi Abena Ama"),
  (28, "Quill Martin Dora Frances"),
]

// An untroubled family, whose dates and spaces vary with `at`.
fn add_household(edit book: Book, grave: GraveId, household: Str, at: Int) {
  words = household.words().list()
  names = words[1..].map(given => "{given} {words[0]}")
  (born, day) = (1905 + at * 7 % 16, 1 + at * 5 % 23)
  (widowed, last) = (born + 58 + at % 9, born + 79 + at % 11)
  husband = book.person(names[0], "{born}", died("{day} Mar {widowed}"))
  wife = book.spouse(husband, names[1], "{born + 3}", died("{day} Oct {last}"))
  for order, name in names[2..] {
    book.person(name, "{born + 33 + 3 * order}", :living, wife, husband)
  }

  book.register.graves[grave].spaces = 2 + at % 3
  book.deed(grave, "{day} Jun {born + 41}", [husband], "Deed book 6, page {11 + 9 * at}")
  book.bury(grave, husband, "{day + 4} Mar {widowed}")
  book.bury(grave, wife, "{day + 5} Oct {last}")
}
