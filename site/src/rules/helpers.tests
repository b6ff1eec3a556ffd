import time { Date }
import ./drafting { Book, died }
import ./register { GraveId, PersonId }

pub const today = Date { year: 2027, month: 1, day: 8 }

// Most tests start from a grave that Ada bought in 1935.
pub fn bought_by_ada(ada_died: Str) -> (Book, GraveId, PersonId) {
  var book = Book {}
  grave = book.grave("Yew", 1)
  ada = book.person("Ada", "1900", died(ada_died))
  book.deed(grave, "1 May 1935", [ada])
  (book, grave, ada)
}

pub fn names(book: Book, people: [PersonId]) -> Text {
  people.map(person => book.register.name_of(person)).sorted().join(" ")
}
