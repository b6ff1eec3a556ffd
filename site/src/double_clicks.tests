// A double click does what one click does, even where the next row moves under the pointer.
import test_tabs { css, in_row, wait }
import ./rules/drafting { Book, died }
import ./visits { holders, open_with, wanted }

with test_tabs

test "a double click ends the search for one person's heirs, and two clicks for two" {
  set_time_limit(120s)
  var book = Book {}
  grave = book.grave("Yew", 1)
  ann = book.person("Ann Lee", "", died("1960"))
  bob = book.person("Bob Ray", "", died("1970"))
  cy = book.person("Cy Orr", "", :living)
  book.deed(grave, "1940", [ann, bob, cy])
  both: List<Text> = ["The next of kin of Ann Lee", "The next of kin of Bob Ray"]
  tab = open_with(book, "/graves/1")

  tab.double_click(in_row(both[0], "There are none"))
  expect holders(tab) == [] and wanted(tab) == both[1..]
  tab.click("Undo")
  expect wanted(tab) == both and tab.is_disabled("Undo")

  for record in both {
    wait(1s)
    tab.click(in_row(record, "There are none"))
  }

  expect holders(tab) == ["Cy Orr"]
}

// Each list here has three rows of one size, so that the next row's button takes this one's place.
test "in every list whose rows can be cleared, a double click clears just the row that it began on" {
  set_time_limit(120s)
  var book = Book {}
  (grave, ada) = (book.grave("Yew", 1), book.person("Ada", "", :living))
  buyers = ["Lee 1", "Lee 2", "Lee 3"].map(name => book.person(name, "", died("1960")))
  book.deed(grave, "1940", buyers)
  book.transfer(grave, "1930", ada, buyers)
  for n in 1..=6 { book.spouse(ada, "Ray {n}", "", :living, is_divorced: n > 3) }

  (address, form, rows) = each(
    ("/graves/1", "", ".wanted li"),
    ("/graves/1", "Edit the deed", ".chip"),
    (
      "/graves/1",
      "Edit the transfer from Ada to Lee 1, Lee 2 and Lee 3",
      ".people-field + * .chip",
    ),
    ("/people/2", "Edit", ".people-field:nth-of-type(3) .chip"),
    ("/people/2", "Edit", ".people-field:nth-of-type(4) .chip"),
  )
  tab = open_with(book, address)
  if form != "" { tab.click(form) }
  var left = tab.texts(css(rows))
  expect left.size == 3
  for at in [1, 0] {
    tab.double_click(css("{rows}:nth-of-type({at + 1}) button"))
    _ = left.remove(at)
    expect tab.texts(css(rows)) == left
    wait(1s)
  }
}
