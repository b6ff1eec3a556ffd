// Correcting one record changes nothing that the clerk didn't change.
import test_tabs { BrowserTab, css }
import ../rules/drafting { Book, dated, died }
import ../rules/helpers { today }
import ../rules/register { Paper, Request }
import ../visits { holders, open_grave, open_with, refusal, saved_register }

with test_tabs

fn correct(tab: BrowserTab, record: Str, field: Str, text: Str) {
  tab.click("Edit {record}")
  tab.type(field, text)
  expect refusal(tab) == ""
}

test "correcting a deed or a transfer keeps everyone who's named on it" {
  set_time_limit(120s)
  var book = Book {}
  grave = book.grave("Yew", 1)
  lees = ["Ann", "Bob", "Cy", "Di"].map(name => book.person("{name} Lee", "1950", :living))
  book.deed(grave, "1 Jun 1990", lees[..2])
  book.transfer(grave, "1 Jun 2000", lees[1], lees[2..])
  tab = open_with(book, "/graves/1")

  correct(tab, "the deed", "Where it’s filed", "Box 1")
  book.deed(grave, "1 Jun 1990", lees[..2], "Box 1")
  expect holders(tab) == ["Ann Lee", "Cy Lee", "Di Lee"] and saved_register(tab) == book.register

  correct(tab, "the transfer from Bob Lee to Cy Lee and Di Lee", "Where it’s filed", "Box 2")
  book.register.graves[grave].transfers[0].reference = "Box 2"
  expect holders(tab) == ["Ann Lee", "Cy Lee", "Di Lee"] and saved_register(tab) == book.register
}

test "saving any of a grave's forms untouched changes nothing" {
  set_time_limit(120s)
  var book = Book {}
  grave = book.grave("Yew", 1)
  living = ["Ann", "Bob", "Cy"].map(name => book.person(name, "1950", :living))
  dead = ["Di", "Ed", "Flo"].map(name => book.person(name, "", died("")))
  book.deed(grave, "before 1990", living.reversed(), "Box 1")
  book.transfer(grave, "1995 to Jun 1997", living[1], living, "Box 2")
  book.transfer(grave, "", living[0], [living[2]])
  book.bury(grave, dead[1], "after 2000")
  book.bury(grave, dead[0], "Mar 1999")
  papers = [
    Paper { person: living[2] },
    Paper { person: living[1], day: today, reference: "Box 3" },
  ]
  book.register.graves[grave].request = Request { person: dead[2], papers }
  tab = open_with(book, "/graves/1")
  for record in [
    "grave",
    "the deed",
    "the transfer from Bob to Ann, Bob and Cy",
    "the transfer from Ann to Cy",
    "the burial of Ed",
    "the burial of Di",
    "the consent of Cy",
    "the consent of Bob",
  ] {
    tab.click("Edit {record}")
    expect (record, refusal(tab), saved_register(tab)) == (record, "", some(book.register))
  }
}

test "a corrected transfer keeps its place among that day's" {
  set_time_limit(120s)
  var book = Book {}
  grave = book.grave("Yew", 1)
  lees = ["Ann", "Bob", "Cy"].map(name => book.person("{name} Lee", "1950", :living))
  book.deed(grave, "1 Jun 1990", [lees[0]])
  for recipient in lees[1..] { book.transfer(grave, "3 Mar 2020", lees[0], [recipient]) }
  tab = open_with(book, "/graves/1")

  correct(tab, "the transfer from Ann Lee to Bob Lee", "Where it’s filed", "Box 1")
  expect holders(tab) == ["Bob Lee"]
  expect tab.texts(css("#papers .entry p:has(.badge)")).map(it => it.cut_text(" 3 Mar").0)
    == ["Ann Lee to Cy Lee"]
  expect tab.texts(css("#papers .badge")) == ["No effect"]
  book.register.graves[grave].transfers[0].reference = "Box 1"
  expect saved_register(tab) == book.register
}

test "correcting or removing a burial touches no other" {
  set_time_limit(120s)
  tab = open_grave("Yew Walk 2")
  iris = tab.texts(css("#spaces .entry p"))[1]
  correct(tab, "the burial of Patrick Brennan", "Who was buried", "Una Brennan")
  expect tab.texts(css("#spaces a")) == ["Una Brennan", "Iris Brennan"]
  expect tab.texts(css("#spaces h2")) == ["1 of 3 spaces left"]

  tab.click("Edit the burial of Una Brennan")
  tab.click("Remove")
  expect tab.texts(css("#spaces .entry p")) == [iris]
  expect tab.texts(css("#spaces h2")) == ["2 of 3 spaces left"]
}

test "whichever burial is corrected or removed, the rest of the register stays as it was" {
  set_time_limit(120s)
  var book = Book {}
  (grave, other) = (book.grave("Yew", 1), book.grave("Yew", 2))
  dead = ["Di", "Ed", "Flo", "Gus", "Hal"].map(name => book.person(name, "", died("")))
  for person in dead[..3] { book.bury(grave, person, "1990") }
  book.bury(other, dead[3], "1990")
  (tab, at) = (open_with(book, "/graves/1"), each(0..3))
  record = "the burial of {book.register.name_of(dead[at])}"

  correct(tab, record, "Date", "1991")
  book.register.graves[grave].burials[at].date = dated("1991")
  expect saved_register(tab) == book.register

  correct(tab, record, "Who was buried", "Hal")
  book.register.graves[grave].burials[at].person = dead[4]
  expect saved_register(tab) == book.register

  tab.click("Edit the burial of Hal")
  tab.click("Remove")
  _ = book.register.graves[grave].burials.remove(at)
  expect saved_register(tab) == book.register
}
