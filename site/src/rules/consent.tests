import ./archive { Archive }
import ./drafting { Book }
import ./helpers { bought_by_ada, today }
import ./register { GraveId }

fn clearance_of(book: Book, id: GraveId, papers: [Paper]) -> Clearance {
  grave = book.register.graves[id]
  clearance(
    book.register,
    grave,
    finding.find(Archive(book.register, today), id, grave),
    papers,
    today,
  )
}

test "a former holder's consent doesn't stand in for a present one's" {
  var (book, id, ada) = bought_by_ada("1960")
  book.register.people[ada].has_no_other_kin = true
  expect clearance_of(book, id, []) == :barred(:no_holder)
  (ann, bob) = (
    book.person("Ann", "1930", :living, mother: ada),
    book.person("Bob", "1932", :living, mother: ada),
  )
  expect clearance_of(book, id, [ann, ada].map(person => Paper { person })) == :awaiting([bob])
  expect clearance_of(book, id, [bob, ann].map(person => Paper { person })) == :cleared
}

test "no consent is enough for a grave that's unsold, or while dates conflict" {
  var (book, id, ada) = bought_by_ada("1960")
  ann = book.person("Ann", "1930", :living, mother: ada)
  unsold = book.grave("Yew", 2)
  expect clearance_of(book, unsold, [Paper { person: ann }]) == :barred(:no_holder)
  expect clearance_of(book, id, [Paper { person: ann }]) == :cleared
  book.person("Unborn", "2099", :living)
  expect clearance_of(book, id, [Paper { person: ann }]) == :barred(:dates_conflict)
}

test "no consent is enough if some readings weren't followed" {
  var (book, id, ada) = bought_by_ada("1960")
  for n in 0..8 {
    book.person("Child {n}", "1930", drafting.last_seen("1970"), mother: ada)
  }

  everyone = book.register.people.keys().map(person => Paper { person })
  expect clearance_of(book, id, everyone) == :barred(:too_many_readings)
}
