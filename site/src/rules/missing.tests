import ./drafting { Book, died, last_seen }
import ./helpers { bought_by_ada, today }
import ./register { GraveId }
import ./timeline { Subject }

fn wanted(book: Book, id: GraveId) -> List<Missing> {
  archive = Archive(book.register, today)
  grave = book.register.graves[id]
  records(archive, grave, finding.find(archive, id, grave))
}

fn dates(book: Book, id: GraveId) -> List<Subject> {
  wanted(book, id).filter_map(it => if it is :date(event) { some(event.subject) } else { none })
}

test "a date is asked for if it decides the holder, and not if it only changes the route" {
  var (book, grave, ada) = bought_by_ada("1 Jun 1960")
  cy = book.person("Cy", "1925", died("after 1960"), mother: ada)
  wife = book.spouse(cy, "Wife", "1925", died("1 Jan 1980"))
  di = book.person("Di", "1927", died("after 1960"), mother: ada)
  book.person("Eve", "1950", :living, mother: wife, father: cy)
  book.person("Fay", "1950", :living, mother: di)
  expect wanted(book, grave) == []

  book.person("Stepson", "1945", :living, mother: wife)
  expect dates(book, grave) == [:death(cy)]
}

test "an undated birth matters after a father's death, but not after a mother's" {
  var (book, grave, ada) = bought_by_ada("1 Jun 1960")
  book.person("Cy", "1930", :living, mother: ada)
  di = book.person("Di", "", :living, mother: ada)
  expect dates(book, grave) == []
  book.register.people[di].mother = none
  book.register.people[di].father = ada
  expect dates(book, grave) == [:birth(di)]
}

test "someone who was seen alive before a death had been born by then" {
  var (book, grave, ada) = bought_by_ada("1960")
  book.person("Di", "1930", :living, father: ada)
  cy = book.person("Cy", "", last_seen("1950"), father: ada)
  expect dates(book, grave) == [:death(cy)]
}

test "a holder's family, a correction or a deed can be what's missing" {
  var (book, grave, ada) = bought_by_ada("1960")
  expect wanted(book, grave) == [:next_of_kin(ada)]
  book.bury(grave, ada, "1950")
  expect wanted(book, grave) is [:correction(_)]
  book.register.graves[grave].deed = none
  expect wanted(book, grave) == [:deed]
}

test "a family with too many readings to follow still gets a list" {
  var (book, grave, ada) = bought_by_ada("1 Jun 1960")
  for n in 0..9 { book.person("Child {n}", "1930", died(""), mother: ada) }
  expect dates(book, grave).size == 9
}
