// Choosing a duplicate, and being asked about it. The other merge_*.tests have what comes of that.
import json
import test_tabs { BrowserTab, css, open_tab }
import ../rules/drafting { Book, died }
import ../rules/register { Request }
import ../visits {
  answer, asked, begin_merge, family, life, merge, open_person, open_with, refusal, saved_register,
  saved_text,
}

with test_tabs

test "the duplicate has to be someone else who's in the register" {
  set_time_limit(120s)
  tab = open_person("Josiah Whitlock")
  tab.click("Merge a duplicate")
  expect refusal(tab, "Continue") == "Choose the duplicate."
  tab.type("The duplicate", "Whitlock")
  expect tab.texts(css("[role=option]"))
    == ["Edith Whitlock 1892–1968", "Thomas Whitlock 1915–1944", "Arthur Whitlock 1921–1988"]
  for name in ["Josiah Whitlock", "Joe Whitlock"] {
    tab.type("The duplicate", name)
    expect refusal(tab, "Continue") == "Nobody else in the register is called {name}."
    expect tab.texts(css(".chip small")) == ["not found"]
  }

  tab.click("Cancel")
  expect tab.is_disabled("Undo")
}

test "records with the same name are told apart by their years" {
  set_time_limit(120s)
  var book = Book {}
  staying = book.person("John Smith", "1900", died(""))
  book.person("John Smith", "1930", :living)
  book.person("John Smith", "", died("1970"))
  tab = open_with(book, "/people/{Int(staying)}")
  expect begin_merge(tab, "John Smith")
    == "Several people are called John Smith. Choose one from the list."
  tab.type("The duplicate", "John")
  for key in ["down", "down", "enter"] { tab.press(key) }
  expect refusal(tab, "Continue") == ""
  expect asked(tab)[1].starts_with("John Smith (1900–?) stays. John Smith (?–1970) goes")
  answer(tab, "Merge")
  expect life(tab) == "John Smith: Born 1900. Died 1970."
}

test "neither Enter nor Escape merges anyone" {
  set_time_limit(120s)
  var book = Book {}
  ann = book.person("Ann", "", :living)
  book.person("Anne", "", :living)
  tab = open_with(book, "/people/{Int(ann)}")
  tab.click("Merge a duplicate")
  tab.type("The duplicate", "Anne")
  for _ in 0..2 { tab.press("enter") }
  expect asked(tab).first() == "Merge Anne into Ann?"
  tab.press(each("enter", "escape"))
  expect asked(tab).is_empty() and tab.is_disabled("Undo")
}

// One tab is asking whether to merge Anne into Ann, and the other is on Anne's screen.
fn two_tabs() -> (BrowserTab, BrowserTab) {
  var book = Book {}
  (ann, anne) = (book.person("Ann", "", :living), book.person("Anne", "", :living))
  book.person("Bob", "", :living)
  tab = open_with(book, "/people/{Int(ann)}")
  expect begin_merge(tab, "Anne") == ""
  (tab, open_tab("/people/{Int(anne)}"))
}

test "a yes doesn't cover a record that another tab has changed since" {
  set_time_limit(120s)
  (tab, other) = two_tabs()
  is_duplicate = each(true, false)
  if not is_duplicate { other.visit(tab.address()) }
  other.click("Edit")
  other.type("Date of birth", "1950")
  other.click(each("Save", "Remove"))
  before = saved_text(other)
  answer(tab, "Merge")
  expect saved_text(tab) == before
  expect tab.texts(css("dialog .alert"))
    == if is_duplicate {
      ["The duplicate was changed in another tab, and wasn’t merged."]
    } else {
      ["This record was changed in another tab. Cancel, and open it again."]
    }
}

test "two tabs that merge a pair in opposite ways leave one of them" {
  set_time_limit(120s)
  (tab, other) = two_tabs()
  merge(other, "Ann")
  answer(tab, "Merge")
  other.click("People")
  expect other.texts(css("tbody a")) == ["Anne", "Bob"]
}

test "a merge takes in a record that another tab has just given the duplicate" {
  set_time_limit(120s)
  (tab, other) = two_tabs()
  other.click("Add a relative")
  other.click("A child, as its mother")
  other.type("Name", "Cy")
  expect refusal(other) == ""
  answer(tab, "Merge")
  expect family(tab) == ["Ann living", "Cy untraced, child"]
}

// An entry would pass here, since only a merge's checks look at who a request is for.
test "a merge is checked again at the yes, whether or not another tab's change has been heard of" {
  set_time_limit(120s)
  var book = Book {}
  (ann, anne) = (book.person("Ann", "", died("")), book.person("Anne", "", died("")))
  (one, other) = (book.grave("Yew", 1), book.grave("Yew", 2))
  book.bury(one, ann, "")
  tab = open_with(book, "/people/{Int(ann)}")
  expect begin_merge(tab, "Anne") == ""
  book.register.graves[other].request = Request { person: anne }
  tab.store(:unsent, "register", json.encode(book.register), is_heard: each(true, false))
  answer(tab, "Merge")
  expect tab.texts(css("dialog .alert"))
    == ["Ann would have a burial in Yew 1 and an open request for Yew 2."]
  expect saved_register(tab) == book.register
}
