import ./drafting { Book, died }
import ./register { Marriage, Paper, Request }

fn problem(book: Book) -> Text? {
  verify(book.register) catch e { return e.message }
  none
}

test "nobody can be their own ancestor, or have one person as both parents" {
  var book = Book {}
  ann = book.person("Ann", "", :living)
  bea = book.person("Bea", "", :living, mother: ann)
  cat = book.person("Cat", "", :living, mother: bea)
  expect problem(book) is none
  book.register.people[cat].father = bea
  expect problem(book) == "Cat can’t have one person as both parents."
  book.register.people[ann].mother = cat
  expect problem(book) == "Ann would be their own ancestor."
}

test "a couple is either married or divorced" {
  var book = Book {}
  ann = book.person("Ann", "", :living)
  bob = book.spouse(ann, "Bob", "", :living)
  book.register.marriages.push(Marriage { one: bob, other: ann, is_divorced: true })
  expect problem(book) == "The marriage of Bob and Ann is listed twice."
}

test "a grave takes no more burials than it has spaces, and nobody is buried twice" {
  var book = Book {}
  (small, large) = (book.grave("Yew", 1, spaces: 1), book.grave("Yew", 2))
  ann = book.person("Ann", "", died(""))
  book.bury(small, ann, "")
  expect problem(book) is none
  book.bury(large, ann, "")
  expect problem(book) == "Ann already has a burial on record."
  bob = book.person("Bob", "", died(""))
  book.bury(small, bob, "")
  expect problem(book) == "Yew 1 can’t take 2 burials in 1 space."
}

test "two graves can't share a place, however it's spelled" {
  var book = Book {}
  book.grave("Yew", 1)
  book.grave("YEW", 1)
  expect problem(book) == "There’s already a grave at YEW 1."
}

test "a deed and a transfer have to name people who are in the register" {
  var book = Book {}
  grave = book.grave("Yew", 1)
  ann = book.person("Ann", "", :living)
  book.transfer(grave, "", ann, [ann])
  expect problem(book) == "A transfer has to go to someone besides the giver."
  book.deed(grave, "", [])
  expect problem(book) == "A deed has to name who it was granted to."
  book.deed(grave, "", [PersonId(99)])
  expect problem(book) == "A record names someone who isn’t in the register."
}

test "a register that would give out an id twice is refused" {
  var book = Book {}
  book.grave("Yew", 1)
  book.register.last_id = 0
  expect problem(book) == "The records are misnumbered."
}

test "a request has one paper of each kind for a person, who has to be in the register" {
  var book = Book {}
  (grave, ann) = (book.grave("Yew", 1), book.person("Ann", "", died("")))
  (consent, notice) = (Paper { person: ann }, Paper { person: ann, kind: :notice })
  (other, expected) = each<(Paper, Text?)>(
    (notice, none),
    (Paper { ..consent, reference: "Box 1" }, some("A request has a paper twice.")),
    (Paper { person: PersonId(99) }, some("A record names someone who isn’t in the register.")),
  )
  book.register.graves[grave].request = Request { person: ann, papers: [consent, other] }
  expect problem(book) == expected
}
