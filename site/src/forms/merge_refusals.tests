// Merges that can't be right.
import test_tabs { css, open_tab }
import ../rules/drafting { Book, died, last_seen }
import ../visits {
  add_person, begin_merge, expect_merge_refused, go_to, has_died, life, merge, open_grave,
  open_with, refusal,
}

with test_tabs

test "a merge that can't be right is refused with its reason, and changes nothing" {
  set_time_limit(120s)
  (staying, fields, why) = each<(Str, List<(Str, Str)>, Str)>(
    (
      "Josiah Whitlock",
      [("Date of birth", "1890")],
      "The dates of birth, 9 Feb 1889 and 1890, have no day in common.",
    ),
    (
      "Marek Sobol",
      [has_died, ("Date of death", "1980")],
      "The death (1980) would come before they were last known alive (1992).",
    ),
    (
      "Margaret Ames",
      [has_died],
      "One record is of someone living, and the other of someone who has died.",
    ),
    (
      "Susan Okafor",
      [("Mother", "Edith Whitlock")],
      "They have different mothers, Ruth Calloway and Edith Whitlock.",
    ),
    (
      "Josiah Whitlock",
      [("Father or other parent", "Josiah Whitlock")],
      "Josiah Whitlock would be their own ancestor.",
    ),
    (
      "Ruth Calloway",
      [("Divorced from", "Henry Calloway")],
      "Ruth Calloway would be both married to and divorced from Henry Calloway.",
    ),
  )
  tab = open_tab("/people")
  add_person(tab, "Pat Doe", fields)
  go_to(tab, staying)
  expect_merge_refused(tab, "Pat Doe", why)
}

test "two records that each have a burial aren't merged" {
  set_time_limit(120s)
  tab = open_grave("Yew Walk 5")
  tab.click("Add a past burial")
  tab.type("Who was buried", "Pat Doe")
  expect refusal(tab) == ""
  go_to(tab, "Silas Dunmore")
  why = "Silas Dunmore would have a burial in Yew Walk 5 and a burial in Old Ground 6."
  expect_merge_refused(tab, "Pat Doe", why)
}

test "nobody is merged with someone who was last known alive before they were born" {
  set_time_limit(120s)
  (staying, going) = each(("Daniel Adler", "Dan Adler"), ("Dan Adler", "Daniel Adler"))
  tab = open_tab("/rules")
  add_person(tab, "Dan Adler", [("Last known alive", "1940")])
  go_to(tab, staying)
  expect begin_merge(tab, going)
    == "The birth (1952) would come after Dan Adler was last known alive (1940)."
  tab.click("Cancel")
  expect tab.count(css("dialog")) == 0

  go_to(tab, "Dan Adler")
  tab.click("Edit")
  tab.type("Last known alive", "1952")
  expect refusal(tab) == ""
  go_to(tab, staying)
  merge(tab, going)
  expect life(tab) == "{staying}: Born 1952. Living."
}

test "a man's mother and his wife can't be merged" {
  set_time_limit(120s)
  var book = Book {}
  mother = book.person("Mary Smith", "", last_seen(""))
  john = book.person("John Smith", "1920", died("1990"), mother)
  book.spouse(john, "May Smith", "", last_seen(""))
  tab = open_with(book, "/people/1")
  expect begin_merge(tab, "May Smith")
    == "John Smith can’t be the spouse or former spouse of their own parent, Mary Smith."
}
