import ../rules/drafting { Book }
import ../rules/integrity { Problem }
import ../sample/sample

test "saving an untouched form changes nothing, for anyone in the sample" {
  var register = sample.cemetery()
  for id in register.people.keys() { PersonDraft.of(register, id).enter(edit register) }
  expect register == sample.cemetery()
}

test "a divorce shows on both sides, and leaves other marriages alone" {
  var book = Book {}
  ann = book.person("Ann", "", :living)
  bob = book.spouse(ann, "Bob", "", :living)
  cat = book.spouse(bob, "Cat", "", :living)
  draft = PersonDraft {
    ..PersonDraft.of(book.register, ann),
    spouses: [],
    divorced: [:named("bob")],
  }

  draft.enter(edit book.register)
  expect book.register.partners(bob) == [cat]
    and book.register.partners(bob, is_divorced: true) == [ann]
}

test "a typed name that two people have isn't guessed at" {
  var book = Book {}
  for born in ["1900", "1930"] { book.person("John Smith", born, :living) }
  draft = PersonDraft { name: "Ann", father: [:named("John Smith")] }
  expect draft.enter(edit book.register) fails Problem { .. }
}

test "a relative's typed name never means the person whose form it is" {
  var book = Book {}
  namesake = if each(true, false) { some(book.person("Lee", "", :living)) } else { none }
  id = if each(true, false) { some(book.person("Lee", "", :living)) } else { none }
  (draft, typed_name) = (PersonDraft { id, name: "Lee" }, [Pick.named("lee")])
  each(
    PersonDraft { ..draft, mother: typed_name },
    PersonDraft { ..draft, father: typed_name },
    PersonDraft { ..draft, spouses: typed_name },
    PersonDraft { ..draft, divorced: typed_name },
  ).enter(edit book.register)
  integrity.verify(book.register)
  expect book.register.people.size == 2
  if namesake is some(it) { expect book.register.people[it].fate == :living }
}
