import test_tabs { css, wait }
import ./rules/drafting { Book, died }
import ./rules/helpers { village }
import ./rules/register { PersonId }
import ./visits { holders, open_with, wanted }

with test_tabs

// Adds a spouse and three children, and so on down, with no dates at all.
fn add_line(edit book: Book, father: PersonId, generations: Int) {
  if generations == 0 { return }
  mother = book.spouse(father, "Wife {Int(father)}", "", died(""))
  for n in 0..3 {
    child = book.person(
      "Child {n} of {Int(father)}",
      "",
      if generations == 1 { :living } else { died("") },
      mother,
      father,
    )
    add_line(edit book, child, generations - 1)
  }
}

test "a large family with no dates is undecided, and the page says why" {
  set_time_limit(120s)
  var book = Book {}
  grave = book.grave("Yew", 1)
  founder = book.person("Founder", "", died(""))
  book.deed(grave, "1920", [founder])
  add_line(edit book, founder, 3)
  tab = open_with(book, "/graves/1")
  expect holders(tab) == [] and wanted(tab).has("The date of Founder’s death")
  expect tab.has_text(css("#answer"), "can be read in over 200 ways")
}

test "a cemetery of a thousand graves opens" {
  set_time_limit(120s)
  var book = Book {}
  for number in 1..=1000 {
    grave = book.grave("Section {number % 8}", number)
    buyer = book.person("Buyer {number}", "1900", died("1970"))
    widow = book.spouse(buyer, "Widow {number}", "1905", died(""))
    book.person("Heir {number}", "1940", :living, widow, buyer)
    book.deed(grave, "1935", [buyer])
  }

  expect holders(open_with(book, "/graves/3997")) == ["Heir 1000"]
}

test "a village whose families are all related opens, whichever of its dates are missing" {
  set_time_limit(120s)
  (blank_births, blank_deaths) = each((100, 0), (100, 30))
  tab = open_with(village(50, blank_births, blank_deaths), "/")
  expect tab.count(css(".plot")) == 50
  expect tab.count(css("#wanted li")) == tab.count(css(".plot.undecided")) > 10
}

test "saved dates that conflict withhold every answer until they're corrected" {
  set_time_limit(120s)
  var book = Book {}
  grave = book.grave("Yew", 1)
  buyer = book.person("Buyer", "1950", :living)
  book.deed(grave, "1990", [buyer])
  book.person("Unborn", "2099", :living)
  tab = open_with(book, "/graves/1")
  expect wanted(tab) == ["A correction. The records would put Unborn’s birth (2099) in the future."]
  tab.click("Correct it")
  tab.type("Date of birth", "1999")
  tab.click("Save")
  expect holders(tab) == ["Buyer"]
}

test "a saved register with a living holder of over 125 opens, and asks for the correction" {
  set_time_limit(120s)
  var book = Book {}
  grave = book.grave("Yew", 1)
  ada = book.person("Ada Old", each("1860", ""), :living)
  book.deed(grave, "1 Jun 1900", [ada])
  tab = open_with(book, "/graves/1")
  expect holders(tab) == []
  expect wanted(tab) == ["A correction. Ada Old would have lived for over 125 years."]
  tab.click("Correct it")
  tab.type("Alive today?", "Has died")
  tab.type("Date of death", "1931")
  tab.click("Save")
  expect wanted(tab) == ["The next of kin of Ada Old"]
}

test "a holder who passes 125 while the page is open is no longer named" {
  set_time_limit(120s)
  var book = Book {}
  grave = book.grave("Yew", 1)
  ada = book.person("Ada Old", "1 Mar 1902", :living)
  book.deed(grave, "1950", [ada])
  tab = open_with(book, "/graves/1")
  expect holders(tab) == ["Ada Old"]
  wait(24h)
  expect holders(tab) == []
}

test "a transfer of a grave with no deed is marked, and the dates aren't blamed" {
  var book = Book {}
  grave = book.grave("Yew", 1)
  (ann, bob) = (book.person("Ann", "1950", :living), book.person("Bob", "1950", :living))
  book.transfer(grave, "1990", ann, [bob])
  tab = open_with(book, "/graves/1")
  expect tab.texts(css("#papers .badge")) == ["May have no effect"]
  expect not tab.has_text(css("#answer"), "can be read in")
}

test "a saved register with an overfull grave isn't opened" {
  var book = Book {}
  grave = book.grave("Yew", 1, spaces: 1)
  count = each(1, 2)
  for n in 0..count {
    person = book.person("Person {n}", "", died(""))
    book.bury(grave, person, "")
  }

  tab = open_with(book, "/rules")
  expect tab.has_text(css("main"), "couldn’t be read") == (count == 2)
}
