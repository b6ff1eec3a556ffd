import ./drafting { Book }

test "a divorce ends a marriage, and a half-sister is a sister" {
  var book = Book {}
  dad = book.person("Dad", "", :living)
  first = book.spouse(dad, "First", "", :living, is_divorced: true)
  second = book.spouse(dad, "Second", "", :living)
  ann = book.person("Ann", "", :living, mother: first, father: dad)
  bob = book.person("Bob", "", :living, mother: first, father: dad)
  cat = book.person("Cat", "", :living, mother: second, father: dad)
  dan = book.person("Dan", "", :living, mother: cat)
  family = Family(book.register)
  expect family.members(dad, :spouse) == [second] and family.members(second, :spouse) == [dad]
  expect family.members(ann, :parents) == [first, dad]
  expect family.members(ann, :siblings) == [bob, cat]
  expect family.members(ann, :nieces_and_nephews) == [dan]
  expect family.members(dad, :grandchildren) == [dan]
}

test "a child's whole line can stand in, but nobody stands in for a spouse or a parent" {
  var book = Book {}
  ann = book.person("Ann", "", :living)
  bob = book.spouse(ann, "Bob", "", :living)
  cat = book.person("Cat", "", :living, mother: ann)
  dee = book.person("Dee", "", :living, mother: cat)
  eve = book.person("Eve", "", :living, mother: dee)
  family = Family(book.register)
  line = family.relatives(ann, :children, true)
  expect line.map(it => it.person) == [cat, dee, eve] and line[2].in_place_of == [cat, dee]
  expect family.relatives(ann, :children, false).map(it => it.person) == [cat]
  expect family.relatives(bob, :spouse, true).map(it => it.person) == [ann]
  expect family.relatives(cat, :parents, true).map(it => it.person) == [ann]
}
