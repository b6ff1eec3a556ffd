// Nobody comes to be married to their own parent or child, as a shared name can make them.
import json
import test_tabs { css }
import ../rules/drafting { Book, died, last_seen }
import ../rules/register { Marriage }
import ../visits {
  begin_merge, begin_person, fill, has_died, holders, living, merge, open_backup, open_with,
  refusal, saved_text,
}

with test_tabs

const married = "Married to, or widowed by"
const why = "John Smith can’t be the spouse or former spouse of their own parent, Mary Smith."

// John, whose grave is at /graves/1, is at /people/3.
fn smiths() -> Book {
  var book = Book {}
  grave = book.grave("Yew", 1)
  mary = book.person("Mary Smith", "", died("1960"))
  john = book.person("John Smith", "1920", died("1990"), mother: mary)
  book.person("Tom", "1950", :living, father: john)
  book.deed(grave, "1955", [john])
  book
}

test "a new person's mother and wife can't be typed under one name" {
  set_time_limit(120s)
  tab = open_with(Book {}, "/people")
  before = saved_text(tab)
  begin_person(tab, "John Smith", [
    has_died,
    ("Date of birth", "1920"),
    ("Date of death", "1990"),
    ("Mother", "Mary Smith"),
    (married, "Mary Smith"),
  ])
  expect refusal(tab) == why and saved_text(tab) == before
  expect tab.has_text(css("dialog .hint"), "For a namesake, use “Add a relative”")

  tab.click(css(".people-field:nth-of-type(3) .chip button"))
  expect refusal(tab) == "" and tab.texts(css("tbody a")) == ["John Smith", "Mary Smith"]
}

test "a widow who has her mother-in-law's name is added as a relative, and inherits" {
  set_time_limit(120s)
  tab = open_with(smiths(), "/people/3")
  for field in [married, "Divorced from"] {
    tab.click("Edit")
    tab.type(field, "Mary Smith")
    expect refusal(tab) == why
    tab.click("Cancel")
  }

  for button in ["Add a relative", "A spouse"] { tab.click(button) }
  fill(tab, [("Name", "Mary Smith"), living, ("Date of birth", "1930")])
  expect refusal(tab) == ""
  tab.visit("/graves/1")
  expect holders(tab) == ["Mary Smith"] and tab.is_visible("born 1930")
}

test "a backup with a man married to his mother opens, and can be corrected" {
  set_time_limit(120s)
  var book = smiths()
  [mary, john, _] = book.register.people.keys() else panic("there are three Smiths")
  book.register.marriages.push(Marriage { one: john, other: mary })
  tab = open_with(Book {}, "/rules")
  expect open_backup(tab, json.encode(book.register)) == ""
  tab.visit("/graves/1")
  expect holders(tab) == ["Tom"]

  tab.visit("/people/3")
  tab.click("Edit")
  tab.type("Date of birth", "1921")
  expect refusal(tab) == "" and tab.is_visible("Born 1921. Died 1990.")
  tab.click("Edit")
  tab.click(css(".people-field:nth-of-type(3) .chip button"))
  expect refusal(tab) == "" and not tab.has_text(css("#family"), "spouse")
  tab.click("Undo")
  expect tab.has_text(css("#family"), "spouse")
}

test "a man who's married to his mother already can be merged into another record" {
  set_time_limit(120s)
  var book = smiths()
  [mary, john, _] = book.register.people.keys() else panic("there are three Smiths")
  book.register.marriages.push(Marriage { one: john, other: mary })
  jack = book.person("Jack Smith", "", died(""))
  tab = open_with(book, "/people/{Int(jack)}")
  merge(tab, "John Smith")
  expect tab.is_visible("Born 1920. Died 1990.")
}

test "a man's mother and his wife can't be merged" {
  set_time_limit(120s)
  var book = Book {}
  mother = book.person("Mary Smith", "", last_seen(""))
  john = book.person("John Smith", "1920", died("1990"), mother)
  book.spouse(john, "May Smith", "", last_seen(""))
  tab = open_with(book, "/people/1")
  expect begin_merge(tab, "May Smith") == why
}
