import ./drafting { Book }
import ./helpers { today }
import ./when { When }
import ./integrity
import ./missing
import ./wording

test "a register that passes its checks can be surveyed, whatever its ids and dates" (
  first_id: Int,
  dates: [When; 6],
) {
  var book = Book {}
  book.register.last_id = min(each(first_id, Int.min_value(), Int.max_value()), Int.max_value() - 9)
  (id, ada) = (book.grave("Yew", 1), book.person("Ada", "", :died(dates[0])))
  ben = book.spouse(ada, "Ben", "", :untraced(dates[1]))
  book.deed(id, "", [ada])
  book.transfer(id, "", ada, [ben])
  book.register.people[ada].born = dates[2]
  book.register.people[ben].born = dates[3]
  book.register.graves[id].transfers[0].date = dates[4]
  if edit book.register.graves[id].deed is some(deed) { deed.date = dates[5] }
  integrity.verify(book.register) catch problem {
    expect problem.message == "The records are misnumbered."
    expect not 0 <= Int(id) <= 1_000_000_000
    return
  }

  archive = Archive(book.register, today)
  [plot] = plots(archive) else panic("there's one grave")
  wanted = missing.records(archive, plot.grave, plot.finding)
  expect wanted.is_empty() == (plot.status() != :undecided)
  expect wanted.all(it => wording.missing_record(book.register, it) != "")
}

fn grave_name(person: Str) -> Text {
  var book = Book {}
  (id, buyer) = (book.grave("Yew", 1), book.person(person, "", :living))
  book.deed(id, "", [buyer])
  surname_on(book.register, book.register.graves[id])
}

test "a grave goes by the surname, whatever is written round it" {
  // The last three only resemble a suffix.
  surname = each("Smith", "O’Neil-Ruiz", "Ives", "Sri", "Ii")
  given = each("", "John ", "J. R.  ", "Jr ")
  suffix = each("", "Jr", "Sr", "II", "III", "IV", "JR", "iii")
  stop = if suffix == "" { "" } else { each("", ".") }
  for ending in ["", ", John", ",John Paul, MD"] {
    for gap in [" ", ", ", ","] {
      expect grave_name("{given}{surname}{gap}{suffix}{stop}{ending}") == surname
    }
  }
}

test "a name with no surname to be found gives its last word" {
  (name, word) = each(("Sr", "Sr"), (", John Smith", "Smith"), ("Jr., John", "John"), (",", ","))
  expect grave_name(name) == word
}
