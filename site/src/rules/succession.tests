import ./bylaws { Kin, Rank }
import ./drafting { Book, died }
import ./helpers { bought_by_ada, names, today }
import ./register { GraveId }
import ./timeline { Doubt }

// The holders after each step, with a mark on any step that had no effect.
fn story(book: Book, grave: GraveId) -> List<Text> {
  archive = Archive(book.register, today)
  opening = archive.opening(grave, book.register.graves[grave])
  var trail = Trail { steps: [], end: opening }
  trail.follow(archive, opening, [])
  trail.steps.map(
    step => names(book, step.after.holders) + if step.effect.is_void() { "!" } else { "" }
  )
}

fn put_first(edit book: Book, kin: Kin) {
  book.register.bylaws.order.retain(rank => rank.kin != kin)
  book.register.bylaws.order.insert(0, Rank { kin })
}

test "a husband who outlives the holder by a day takes the right into his own family" {
  (ben_died, expected) =
    each(("2 Jun 1960", "Ada, Ben, Stepson"), ("1 Jun 1960", "Ada, Cy"), ("31 May 1960", "Ada, Cy"))
  var (book, grave, ada) = bought_by_ada("1 Jun 1960")
  ben = book.spouse(ada, "Ben", "1900", died(ben_died))
  book.person("Cy", "1930", :living, mother: ada)
  book.person("Stepson", "1925", :living, father: ben)
  expect story(book, grave).join(", ") == expected
}

test "a dead child's children stand in, if they were born by the day of the death" {
  var (book, grave, ada) = bought_by_ada("1 Jun 1960")
  cy = book.person("Cy", "1930", died("1 May 1960"), mother: ada)
  di = book.person("Di", "1932", :living, mother: ada)
  book.person("Eve", "1 Jun 1960", :living, father: cy)
  book.person("Late", "2 Jun 1960", :living, father: cy)
  book.person("Waiting", "1955", :living, mother: di)
  expect story(book, grave) == ["Ada", "Di Eve"]
  book.register.bylaws.children_stand_in = false
  expect story(book, grave) == ["Ada", "Di"]
}

test "the bylaws decide which living relatives come first" {
  var (book, grave, ada) = bought_by_ada("1960")
  book.spouse(ada, "Ben", "1920", :living)
  book.person("Cy", "1940", :living, mother: ada)
  expect story(book, grave) == ["Ada", "Ben"]
  book.register.bylaws.order[1].turn = :shared
  expect story(book, grave) == ["Ada", "Ben Cy"]
  put_first(edit book, :children)
  expect story(book, grave) == ["Ada", "Cy"]
}

test "the other holders can come before a joint holder's family" {
  var (book, grave, ada) = bought_by_ada("1960")
  friend = book.person("Friend", "1910", :living)
  book.person("Cy", "1940", :living, mother: ada)
  book.transfer(grave, "1950", ada, [ada, friend])
  expect story(book, grave) == ["Ada", "Ada Friend", "Cy Friend"]
  put_first(edit book, :other_holders)
  expect story(book, grave) == ["Ada", "Ada Friend", "Friend"]
}

test "if joint holders die on one day, it doesn't matter whom the deed names first" {
  (ben_died, expected) = each(("1 Jun 1960", "Cy Di"), ("2 Jun 1960", "Di"))
  var (book, grave, ada) = bought_by_ada("1 Jun 1960")
  ben = book.person("Ben", "1900", died(ben_died))
  book.person("Cy", "1930", :living, mother: ada)
  book.person("Di", "1930", :living, father: ben)
  book.deed(grave, "1 May 1935", each([ada, ben], [ben, ada]))
  put_first(edit book, :other_holders)
  expect story(book, grave).last() == expected
}

test "an heir is one of the other holders from the day after inheriting" {
  (ben_died, expected) = each(("1 Jun 1960", "Cy Di"), ("2 Jun 1960", "Cy"))
  var (book, grave, ada) = bought_by_ada("1 Jun 1960")
  ben = book.person("Ben", "1900", died(ben_died))
  book.person("Cy", "1930", :living, mother: ada)
  book.spouse(ben, "Di", "1930", :living)
  book.deed(grave, "1 May 1935", [ada, ben])
  put_first(edit book, :other_holders)
  put_first(edit book, :children)
  expect story(book, grave).last() == expected
}

test "a second sale has no effect, and nor has its buyer's, in whatever order they were entered" {
  var (book, grave, ada) = bought_by_ada("1990")
  ben = book.person("Ben", "1930", :living)
  cy = book.person("Cy", "1930", :living)
  book.transfer(grave, "1970", cy, [ada])
  book.transfer(grave, "1960", ada, [cy])
  book.transfer(grave, "1950", ada, [ben])
  expect story(book, grave) == ["Ada", "Ben", "Ben!", "Ben!"]
}

test "a transfer counts from the day of the deed to the day of the giver's death" {
  (date, expected) = each(
    ("30 Apr 1935", "!, Ada, Cy"),
    ("1 May 1935", "Ada, Ben"),
    ("1 Jun 1960", "Ada, Ben"),
    ("2 Jun 1960", "Ada, Cy, Cy!"),
  )
  var (book, grave, ada) = bought_by_ada("1 Jun 1960")
  book.person("Cy", "1930", :living, mother: ada)
  ben = book.person("Ben", "1930", :living)
  book.transfer(grave, date, ada, [ben])
  expect story(book, grave).join(", ") == expected
}

test "a transfer to someone who has died leaves the right where it was" {
  var (book, grave, ada) = bought_by_ada("1960")
  ben = book.person("Ben", "1900", died("1940"))
  book.transfer(grave, "1950", ada, [ben])
  expect story(book, grave) == ["Ada", "Ada!", ""]
}

test "two deaths in one year raise a doubt" {
  var (book, grave, ada) = bought_by_ada("1960")
  book.spouse(ada, "Ben", "1900", died("1960"))
  expect story(book, grave) fails Doubt { .. }
}
