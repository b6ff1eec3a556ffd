import test_tabs { BrowserTab, css }
import ../rules/drafting { Book, died }
import ../visits {
  answer, grave_address, holders, open_grave, open_person, open_with, person_address, question,
  refusal,
}

with test_tabs

fn saved(tab: BrowserTab) -> Text? { tab.stored(:unsent, "register") }
fn asked(tab: BrowserTab) -> List<Text> { tab.texts(css("{question} :is(h2, p)")) }
fn life(tab: BrowserTab) -> Text { tab.texts(css(".heading hgroup > *")).join(": ") }

// Goes as far as the question, and returns why it was refused if it doesn't get there.
fn begin_merge(tab: BrowserTab, duplicate: Str) -> Text {
  tab.click("Merge a duplicate")
  tab.type("The duplicate", duplicate)
  refusal(tab, "Continue")
}

fn merge(tab: BrowserTab, duplicate: Str) {
  expect begin_merge(tab, duplicate) == ""
  answer(tab, "Merge")
  expect tab.count(css("dialog")) == 0
}

// This goes by the search box, since a visit would reload the page and lose what can be undone.
fn go_to(tab: BrowserTab, name: Str) {
  tab.type("Find a grave or a person", name)
  tab.press("enter")
}

fn adlers(tab: BrowserTab) -> (List<Text>, List<Text>) {
  tab.type("Find a grave or a person", "Dan Adler")
  found = tab.texts(css("[role=option]"))
  tab.type("Find a grave or a person", "")
  tab.click("People")
  tab.type(css("main input[type=search]"), "Adler")
  (found, tab.texts(css("tbody a")))
}

test "merging a transfer's giver gives it effect, until one Undo" {
  set_time_limit(120s)
  tab = open_grave("Chapel Green 7")
  tab.click("Add a transfer")
  for (field, text) in [("From", "Dan Adler"), ("To", "Gail Tanner"), ("Date", "1 Jun 2015")] {
    tab.type(field, text)
  }

  expect refusal(tab) == "" and holders(tab) == ["Daniel Adler"]
  flagged = "Dan Adler to Gail Tanner 1 Jun 2015 No effect"
  expect tab.texts(css("#papers .entry p")).last() == flagged
  before = saved(tab)

  go_to(tab, "Daniel Adler")
  expect begin_merge(tab, "Dan Adler") == ""
  expect asked(tab) == [
    "Merge Dan Adler into Daniel Adler?",
    "Daniel Adler (born 1952) stays. Dan Adler (untraced) goes, and their records pass to Daniel Adler.",
  ]
  answer(tab, "Cancel")
  tab.click("Cancel")
  expect saved(tab) == before

  merge(tab, "Dan Adler")
  expect tab.is_visible("New answer for Chapel Green 7: Gail Tanner")
  expect life(tab) == "Daniel Adler: Born 1952. Living."
  is_reloaded = each(false, true)
  if is_reloaded { tab.reload() }
  expect adlers(tab) == (["Daniel Adler born 1952"], ["Daniel Adler", "Miriam Adler"])
  go_to(tab, "Chapel Green 7")
  expect holders(tab) == ["Gail Tanner"]
  expect tab.texts(css("#papers .entry p"))[2..] == [
    "Victor Hale to Roy Tanner 11 Nov 1966 · Bill of sale No effect",
    "Roy Tanner to Gail Tanner 1995 · Letter on file No effect",
    "Daniel Adler to Gail Tanner 1 Jun 2015",
  ]
  if is_reloaded { return }

  tab.click("Undo")
  expect saved(tab) == before and tab.texts(css("#papers .entry p")).last() == flagged
  expect adlers(tab).1 == ["Dan Adler", "Daniel Adler", "Miriam Adler"]
}

test "the duplicate has to be someone else who's in the register" {
  set_time_limit(120s)
  tab = open_person("Josiah Whitlock")
  tab.click("Merge a duplicate")
  expect refusal(tab, "Continue") == "Choose the duplicate."
  tab.type("The duplicate", "Whitlock")
  expect tab.texts(css("[role=option]"))
    == ["Edith Whitlock 1892–1968", "Thomas Whitlock 1915–1944", "Arthur Whitlock 1921–1988"]
  for name in ["Josiah Whitlock", "Joe Whitlock"] {
    tab.type("The duplicate", name)
    expect refusal(tab, "Continue") == "Nobody else in the register is called {name}."
    expect tab.texts(css(".chip small")) == ["not found"]
  }

  tab.click("Cancel")
  expect tab.is_disabled("Undo")
}

test "records with the same name are told apart by their years" {
  set_time_limit(120s)
  var book = Book {}
  staying = book.person("John Smith", "1900", died(""))
  book.person("John Smith", "1930", :living)
  book.person("John Smith", "", died("1970"))
  tab = open_with(book, "/people/{Int(staying)}")
  expect begin_merge(tab, "John Smith")
    == "Several people are called John Smith. Choose one from the list."
  tab.type("The duplicate", "John")
  for key in ["down", "down", "enter"] { tab.press(key) }
  expect refusal(tab, "Continue") == ""
  expect asked(tab)[1].starts_with("John Smith (1900–?) stays. John Smith (?–1970) goes")
  answer(tab, "Merge")
  expect life(tab) == "John Smith: Born 1900. Died 1970."
}

test "neither Enter nor Escape merges anyone" {
  set_time_limit(120s)
  var book = Book {}
  ann = book.person("Ann", "", :living)
  book.person("Anne", "", :living)
  tab = open_with(book, "/people/{Int(ann)}")
  tab.click("Merge a duplicate")
  tab.type("The duplicate", "Anne")
  for _ in 0..2 { tab.press("enter") }
  expect asked(tab).first() == "Merge Anne into Ann?"
  tab.press(each("enter", "escape"))
  expect asked(tab).is_empty() and tab.is_disabled("Undo")
}
