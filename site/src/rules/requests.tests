import ./drafting { dated }
import ./helpers { agreed, signed, today }

test "a paper is refused only for a day before the first that its person's birth allows" {
  (born, is_filed) = each(
    ("", true),
    ("before 2021", true),
    ("3 Jan 2020 to 2021", true),
    ("4 Jan 2020", false),
    ("after 3 Jan 2020", false),
  )
  var (book, id, ada, di) = agreed()
  book.register.people[di].born = dated(born)
  corrected = Paper { ..signed(di), reference: "Box 1" }
  file_paper(edit book.register, id, ada, corrected, today) catch _ {}
  expect book.register.graves[id].request?.papers.has(corrected) == is_filed
}
