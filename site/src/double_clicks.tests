// A double click does what one click does, even where the next row moves under the pointer.
import test_tabs { css, in_row, wait }
import ./rules/drafting { Book, died }
import ./visits { holders, open_with, wanted }

with test_tabs

test "a double click ends the search for one person's heirs, and two clicks for two" {
  set_time_limit(120s)
  var book = Book {}
  grave = book.grave("Yew", 1)
  ann = book.person("Ann Lee", "", died("1960"))
  bob = book.person("Bob Ray", "", died("1970"))
  cy = book.person("Cy Orr", "", :living)
  book.deed(grave, "1940", [ann, bob, cy])
  both: List<Text> = ["The next of kin of Ann Lee", "The next of kin of Bob Ray"]
  tab = open_with(book, "/graves/1")

  tab.double_click(in_row(both[0], "There are none"))
  expect holders(tab) == [] and wanted(tab) == both[1..]
  tab.click("Undo")
  expect wanted(tab) == both and tab.is_disabled("Undo")

  for record in both {
    wait(1s)
    tab.click(in_row(record, "There are none"))
  }

  expect holders(tab) == ["Cy Orr"]
}
