import test_tabs { css, open_tab, wait }
import ./rules/drafting { Book, died }
import ./rules/helpers { smiths, village }
import ./rules/register { PersonId }
import ./visits {
  add_person, begin_person, expect_merge_refused, go_to, has_died, holders, open_with, refusal,
  saved_register, wanted,
}

with test_tabs

// Adds a spouse and three children, and so on down, with no dates at all.
fn add_line(edit book: Book, father: PersonId, generations: Int) {
  if generations == 0 { return }
  mother = book.spouse(father, "Wife {Int(father)}", "", died(""))
  for n in 0..3 {
    child = book.person(
      "Child {n} of {Int(father)}",
      "",
      if generations == 1 { :living } else { died("") },
      mother,
      father,
    )
    add_line(edit book, child, generations - 1)
  }
}

test "a large family with no dates is undecided, and the page says why" {
  set_time_limit(120s)
  var book = Book {}
  grave = book.grave("Yew", 1)
  founder = book.person("Founder", "", died(""))
  book.deed(grave, "1920", [founder])
  add_line(edit book, founder, 3)
  tab = open_with(book, "/graves/1")
  expect holders(tab) == [] and wanted(tab).has("The date of Founder’s death")
  expect tab.has_text(css("#answer"), "can be read in over 200 ways")
}

test "a cemetery of a thousand graves opens" {
  set_time_limit(120s)
  var book = Book {}
  for number in 1..=1000 {
    grave = book.grave("Section {number % 8}", number)
    buyer = book.person("Buyer {number}", "1900", died("1970"))
    widow = book.spouse(buyer, "Widow {number}", "1905", died(""))
    book.person("Heir {number}", "1940", :living, widow, buyer)
    book.deed(grave, "1935", [buyer])
  }

  expect holders(open_with(book, "/graves/3997")) == ["Heir 1000"]
}

test "a village whose families are all related opens, whichever of its dates are missing" {
  set_time_limit(120s)
  (blank_births, blank_deaths) = each((100, 0), (100, 30))
  tab = open_with(village(50, blank_births, blank_deaths), "/")
  expect tab.count(css(".plot")) == 50
  expect tab.count(css("#wanted li")) == tab.count(css(".plot.undecided")) > 10
}

test "saved dates that conflict withhold every answer until they're corrected" {
  set_time_limit(120s)
  var book = Book {}
  grave = book.grave("Yew", 1)
  buyer = book.person("Buyer", "1950", :living)
  book.deed(grave, "1990", [buyer])
  book.person("Unborn", "2099", :living)
  tab = open_with(book, "/graves/1")
  expect wanted(tab) == ["A correction. The records would put Unborn’s birth (2099) in the future."]
  tab.click("Correct it")
  tab.type("Date of birth", "1999")
  tab.click("Save")
  expect holders(tab) == ["Buyer"]
}

test "a saved register with a living holder of over 125 opens, and asks for the correction" {
  set_time_limit(120s)
  var book = Book {}
  grave = book.grave("Yew", 1)
  ada = book.person("Ada Old", each("1860", ""), :living)
  book.deed(grave, "1 Jun 1900", [ada])
  tab = open_with(book, "/graves/1")
  expect holders(tab) == []
  expect wanted(tab) == ["A correction. Ada Old would have lived for over 125 years."]
  tab.click("Correct it")
  tab.type("Alive today?", "Has died")
  tab.type("Date of death", "1931")
  tab.click("Save")
  expect wanted(tab) == ["The next of kin of Ada Old"]
}

test "a holder who passes 125 while the page is open is no longer named" {
  set_time_limit(120s)
  var book = Book {}
  grave = book.grave("Yew", 1)
  ada = book.person("Ada Old", "1 Mar 1902", :living)
  book.deed(grave, "1950", [ada])
  tab = open_with(book, "/graves/1")
  expect holders(tab) == ["Ada Old"]
  wait(24h)
  expect holders(tab) == []
}

test "a transfer of a grave with no deed is marked, and the dates aren't blamed" {
  var book = Book {}
  grave = book.grave("Yew", 1)
  (ann, bob) = (book.person("Ann", "1950", :living), book.person("Bob", "1950", :living))
  book.transfer(grave, "1990", ann, [bob])
  tab = open_with(book, "/graves/1")
  expect tab.texts(css("#papers .badge")) == ["May have no effect"]
  expect not tab.has_text(css("#answer"), "can be read in")
}

test "a saved register with an overfull grave isn't opened" {
  var book = Book {}
  grave = book.grave("Yew", 1, spaces: 1)
  count = each(1, 2)
  for n in 0..count {
    person = book.person("Person {n}", "", died(""))
    book.bury(grave, person, "")
  }

  tab = open_with(book, "/rules")
  expect tab.has_text(css("main"), "couldn’t be read") == (count == 2)
}

const al_roe: List<(Str, Str)> = [has_died, ("Date of birth", "1950"), ("Date of death", "1940")]

const wed_to_mother: List<(Str, Str)> = [
  ("Mother", "Gail Tanner"),
  ("Married to, or widowed by", "Gail Tanner"),
]

const bo_roe_refused =
  "Bo Roe can’t be the spouse or former spouse of their own parent, Gail Tanner."

test "while dates conflict, an entry may add a conflict but no marriage to a parent, and a merge neither" {
  set_time_limit(120s)
  var book = Book { register: sample.cemetery() }
  book.person("Old One", "1901", :living)
  tab = open_with(book, "/people")
  add_person(tab, "Al Roe", al_roe)
  begin_person(tab, "Bo Roe", wed_to_mother)
  expect refusal(tab) == bo_roe_refused
  tab.click("Cancel")

  add_person(tab, "Cy Roe", [("Date of birth", "1970"), ("Father or other parent", "E. Voss")])
  go_to(tab, "Emil Voss")
  why = "The records would put Emil Voss’s death (5 Dec 1962) too early for Cy Roe’s birth (1970)."
  expect_merge_refused(tab, "E. Voss", why)
}

test "otherwise an entry may add no conflict, and a marriage to a parent is named first" {
  set_time_limit(120s)
  tab = open_tab("/people")
  begin_person(tab, "Al Roe", al_roe)
  expect refusal(tab)
    == "The records would put Al Roe’s death (1940) too early for Al Roe’s birth (1950)."
  tab.click("Cancel")
  begin_person(tab, "Bo Roe", wed_to_mother + [("Date of birth", "1900")])
  expect refusal(tab) == bo_roe_refused
}

test "an entry is judged against what's saved, even before another tab's change is heard of" {
  set_time_limit(120s)
  tab = open_with(Book {}, "/people")
  begin_person(tab, "Al Roe", al_roe)
  var book = smiths(is_wed_to_mother: true)
  book.person("Old One", "1901", :living)
  tab.store(:unsent, "register", json.encode(book.register), is_heard: false)
  expect refusal(tab) == "" and saved_register(tab)?.people.size == 5
}
