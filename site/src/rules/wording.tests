import ./archive { Archive }
import ./drafting { Book, died, last_seen }
import ./helpers { bought_by_ada, today }
import ./register { GraveId }

fn sentences(book: Book, id: GraveId) -> List<Text> {
  (archive, register) = (Archive(book.register, today), book.register)
  found = finding.find(archive, id, register.graves[id])
  missing.records(archive, register.graves[id], found).map(it => missing_record(register, it))
    + found.outcomes(register)
      .map(it => "{condition(register, found, it)}: {names(register, it.holders)}")
}

expect listed(["A"]) == "A" and listed(["A", "B", "C"]) == "A, B and C"

test "an outcome's condition leaves out a doubt that only changes the route" {
  var (book, grave, ada) = bought_by_ada("1 Jun 1960")
  ben = book.spouse(ada, "Ben", "1900", died("before 1980"))
  cy = book.person("Cy", "1930", last_seen("1990"), mother: ada, father: ben)
  book.person("Di", "1955", :living, father: cy)
  expect sentences(book, grave)
    == ["What became of Cy", "If Cy has died: Di", "If Cy is still alive: Cy"]
}

test "a condition is about the vaguer of its two dates" {
  var (book, grave, ada) = bought_by_ada("1 Jun 1960")
  ben = book.spouse(ada, "Ben", "1900", died("1960"))
  book.person("Cy", "1930", :living, mother: ada)
  book.person("Stepson", "1925", :living, father: ben)
  expect sentences(book, grave) == [
    "A closer date for Ben’s death (1960)",
    "If Ben died after Ada’s death (1 Jun 1960): Stepson",
    "If Ben died no later than Ada’s death (1 Jun 1960): Cy",
  ]
}

test "nobody is seen before they're born" {
  var (book, grave, _) = bought_by_ada("1960")
  book.person("Cy", "1951", last_seen("1950"))
  expect sentences(book, grave) == [
    "A correction. The records would put the last sighting of Cy (1950) too early for Cy’s birth (1951).",
  ]
}

test "a living person's age is blamed for a conflict only where it's the cause" {
  too_early = "The records would put the deed to Yew 1 (1890) too early for Cy’s birth"
  (born, mother_born, expected) = each(
    ("", "", "Cy would have lived for over 125 years."),
    ("1902", "", "{too_early} (1902)."),
    ("", "1950", "{too_early}."),
  )
  var book = Book {}
  (grave, mother) = (book.grave("Yew", 1), book.person("Di", mother_born, died("")))
  cy = book.person("Cy", born, :living, mother)
  book.deed(grave, "1890", [cy])
  expect sentences(book, grave) == ["A correction. {expected}"]
}

test "a living person's age is blamed through relatives who have no dates" {
  var book = Book {}
  (grave, mother) = (book.grave("Yew", 1), book.person("Di", "", died("")))
  book.person("Cy", "", :living, mother)
  book.deed(grave, "", [mother])
  book.bury(grave, mother, "1890")
  expect sentences(book, grave) == ["A correction. Cy would have lived for over 125 years."]
}

test "a conflict names both of its records" {
  var (book, grave, ada) = bought_by_ada("1960")
  book.bury(grave, ada, "1950")
  expect sentences(book, grave)
    == ["A correction. The records would put Ada’s burial (1950) too early for Ada’s death (1960)."]
}
