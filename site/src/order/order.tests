import test_tabs { css, open_tab }
import ../rules/helpers { bought_by_ada }
import ../visits { grave_address, holders, open_with }

with test_tabs

const stand_in = "Children take the place of a parent who died first"

test "a change of rules changes the holders, and lasts through a reload" {
  tab = open_tab("/rules")
  tab.click(stand_in)
  tab.type("Turn of Spouse", "not recognized")
  expect tab.texts(css(".place")) == ["–", "1", "2", "3", "4", "5", "–"]
  expect tab.texts(css(".change a")) == ["Whitlock, Yew Walk 3", "Lindqvist, Old Ground 1"]
  expect tab.texts(css("ins")) == ["Susan Okafor", "Ingrid Holm"]
  tab.reload()
  tab.visit(grave_address("Yew Walk 3"))
  expect holders(tab) == ["Susan Okafor"]
}

test "the groups can be put in another order" {
  set_time_limit(120s)
  tab = open_tab("/rules")
  tab.focus(css(".ranks li:first-of-type button"))
  for key in ["space", "down", "space"] { tab.press(key) }
  expect tab.texts(css(".rank b"))[..2] == ["Children", "Spouse"]
  expect tab.texts(css("ins")) == ["Margaret Ames and Susan Okafor"]
}

test "Undo takes a change back, but never another tab's" {
  tab = open_tab("/rules")
  tab.click(stand_in)
  tab.click("Undo")
  expect tab.is_checked(stand_in) and tab.is_disabled("Undo")
  tab.click("Redo")
  expect not tab.is_checked(stand_in)

  open_tab("/rules").type("Turn of Children", "with the group above")
  expect tab.texts(css(".place"))[..3] == ["1", "1", "2"] and tab.is_disabled("Undo")
}

test "a saved register that's damaged is reported" {
  tab = open_tab("/rules")
  tab.store(:unsent, "register", `{"name": ""}`)
  tab.reload()
  expect tab.has_text(css(".alert"), "couldn’t be read")
}

test "a change from a father to a son of the same name is a change" {
  var (book, _, ada) = bought_by_ada("1960")
  father = book.spouse(ada, "John Smith", "1920", :living)
  book.person("John Smith", "1940", :living, ada, father)
  tab = open_with(book, "/rules")
  tab.type("Turn of Spouse", "not recognized")
  expect tab.texts(css(".change a")) == ["Ada, Yew 1"]
}

test "the days of notice are blank at first, and go from 1 to 365" {
  set_time_limit(120s)
  tab = open_tab("/rules")
  expect tab.value("Days of notice") == ""
  for (typed, kept) in [
    ("0", ""), ("1", "1"), ("366", "1"), ("365", "365"), ("2.5", "365"), ("soon", "365"), ("", ""),
  ] {
    tab.type("Days of notice", typed)
    tab.press("tab")
    expect tab.is_visible("Give from 1 to 365 days, or leave it blank.") == (typed != kept)
    expect tab.value("Days of notice") == kept
    tab.reload()
    expect (typed, tab.value("Days of notice")) == (typed, kept)
  }
}
