import ./drafting { Book, died, last_seen }
import ./helpers { bought_by_ada, names, today }

fn look_up(book: Book, grave: GraveId, limit: Int = most_readings) -> Finding {
  find(Archive(book.register, today), grave, book.register.graves[grave], limit)
}

fn outcomes(book: Book, grave: GraveId) -> List<Text> {
  look_up(book, grave).outcomes(book.register).map(it => names(book, it.holders)).sorted()
}

test "a missing date leaves the answer undecided only if it could change the holders" {
  var (book, grave, ada) = bought_by_ada("1 Jun 1960")
  ben = book.spouse(ada, "Ben", "1900", died(""))
  cy = book.person("Cy", "1930", :living, mother: ada, father: ben)
  expect look_up(book, grave).answer == :held([cy])
  expect look_up(book, grave).inquiry.readings.size == 2

  book.person("Stepson", "1925", :living, father: ben)
  expect look_up(book, grave).answer == :undecided
  expect outcomes(book, grave) == ["Cy", "Cy Stepson"]

  book.bury(grave, ben, "1959")
  expect look_up(book, grave).answer == :held([cy])
}

test "an heir who's untraced might have died" {
  var (book, grave, ada) = bought_by_ada("1960")
  cy = book.person("Cy", "1930", last_seen("1990"), mother: ada)
  book.person("Di", "1955", :living, father: cy)
  expect look_up(book, grave).answer == :undecided and outcomes(book, grave) == ["Cy", "Di"]
}

test "a right goes back to the cemetery only once the search for kin is over" {
  var (book, grave, ada) = bought_by_ada("1960")
  expect look_up(book, grave).answer == :undecided
  book.register.people[ada].has_no_other_kin = true
  expect look_up(book, grave).answer == :held([])
}

test "a grave with no deed is unsold, unless it has been used" {
  var book = Book {}
  grave = book.grave("Yew", 1)
  expect look_up(book, grave).answer == :unsold
  ada = book.person("Ada", "", died(""))
  book.bury(grave, ada, "")
  expect look_up(book, grave).answer == :undecided
}

test "there's no answer if the dates conflict, or some readings weren't followed" {
  var (book, grave, ada) = bought_by_ada("1 Jun 1960")
  ben = book.spouse(ada, "Ben", "1900", died(""))
  cy = book.person("Cy", "1930", :living, mother: ada, father: ben)
  expect look_up(book, grave, limit: 2).answer == :held([cy])
  expect look_up(book, grave, limit: 1).answer == :undecided
  book.bury(grave, cy, "2000")
  expect look_up(book, grave).answer == :undecided
}

test "a transfer is flagged if it's void, and also if it might be" {
  var (book, grave, ada) = bought_by_ada("1 Jun 1960")
  ben = book.person("Ben", "1930", :living)
  (date, expected) =
    each(("1959", none), ("1960", some(Flag.perhaps_void)), ("1961", some(Flag.void)))
  book.transfer(grave, date, ada, [ben])
  expect look_up(book, grave).flag(book.register.graves[grave].transfers[0].id) == expected
}

test "past the limit on readings, a transfer is flagged unless it's sure to have taken effect" {
  var (book, grave, ada) = bought_by_ada("1 Jun 1960")
  (ben, cy) = (book.person("Ben", "1930", :living), book.person("Cy", "1930", died("1950")))
  book.transfer(grave, "1940", ada, [ben])
  book.transfer(grave, "1950", ben, [cy])
  found = look_up(book, grave, limit: 1)
  expect found.inquiry.readings is [only] and only.trail.steps.all(it => not it.effect.is_void())
  expect book.register.graves[grave].transfers.map(it => found.flag(it.id))
    == [none, some(:perhaps_void)]
}

test "a void transfer stays flagged when the deed goes missing, or other dates conflict" {
  var (book, grave, ada) = bought_by_ada("1 Jun 1960")
  ben = book.person("Ben", "1930", :living)
  book.transfer(grave, "1961", ada, [ben])
  if each(true, false) {
    book.register.graves[grave].deed = none
  } else {
    book.person("Unborn", "2099", :living)
  }

  expect look_up(book, grave).flag(book.register.graves[grave].transfers[0].id)
    == some(:perhaps_void)
}
