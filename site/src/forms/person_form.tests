import test_tabs { css, open_tab }
import ../rules/drafting { Book }
import ../rules/helpers { smiths }
import ../visits {
  begin_person, fill, grave_address, has_died, holders, living, open_grave, open_person, open_with,
  refusal, saved_text, wanted,
}

with test_tabs

test "entering the missing date decides the grave, either way" {
  tab = open_grave("Yew Walk 3")
  tab.click("Enter it")
  tab.type("Date of death", "before 1999")
  tab.click("Save")
  expect holders(tab) == ["Margaret Ames", "Susan Okafor"]
  expect tab.is_visible("New answer for Yew Walk 3: Margaret Ames and Susan Okafor")

  tab.click("Undo")
  tab.click("Enter it")
  tab.type("Date of death", "Feb 1999")
  tab.click("Save")
  expect wanted(tab) == ["A closer date for Henry Calloway’s death (Feb 1999)"]
  tab.click("Enter it")
  tab.type("Date of death", "5 Feb 1999")
  tab.click("Save")
  expect holders(tab) == ["Margaret Ames", "Dennis Calloway", "Susan Okafor"]
}

test "a date that can't be right is refused, and Cancel keeps nothing" {
  tab = open_grave("Yew Walk 3")
  tab.click("Enter it")
  tab.type("Date of death", "3/4/1990")
  expect refusal(tab).starts_with("“3/4/1990” can’t be read as a date.")
  tab.type("Date of death", "1899")
  expect refusal(tab)
    == "The records would put Henry Calloway’s death (1899) too early for Henry Calloway’s birth (1914)."
  tab.type("Date of death", "2099")
  expect refusal(tab) == "The records would put Henry Calloway’s death (2099) in the future."
  tab.click("Cancel")
  expect tab.is_disabled("Undo")
  tab.click("Enter it")
  expect tab.value("Date of death") == "" and tab.count(css("dialog .alert")) == 0
  tab.click("Save")
  expect tab.is_disabled("Undo")
}

test "a missing family can be declared not to exist, or be entered" {
  set_time_limit(120s)
  tab = open_grave("Yew Walk 5")
  tab.click("There are none")
  expect tab.is_visible("The right has gone back to the cemetery")
  tab.click("Undo")
  tab.click("Enter relatives")
  tab.click("Add a relative")
  tab.click("A child, as its father")
  tab.type("Name", "Lotte Voss")
  tab.type("Alive today?", "Living")
  tab.type("Date of birth", "1940")
  tab.type("Mother", "Anna Voss")
  tab.click("Save")
  tab.click(css(".person-card b", text: "Lotte Voss"))
  expect tab.texts(css("#family .person-card"))[..2]
    == ["Anna Voss untraced, parent", "Emil Voss 1899–1962, parent"]
  tab.visit(grave_address("Yew Walk 5"))
  expect holders(tab) == ["Lotte Voss"]
}

test "someone can be removed, unless a grave's records name them" {
  set_time_limit(120s)
  tab = open_person("Ruth Calloway")
  tab.click("Edit")
  expect refusal(tab, "Remove")
    == "Ruth Calloway is named in the records of Yew Walk 3. Change those first."
  tab.click("Cancel")
  tab.click(css(".person-card b", text: "Henry Calloway"))
  tab.click("Edit")
  tab.click("Remove")
  expect tab.address() == "/people"
  tab.visit(grave_address("Yew Walk 3"))
  expect holders(tab) == ["Margaret Ames", "Susan Okafor"]
}

test "a form that was left open can't undo a death that another tab entered" {
  set_time_limit(120s)
  (tab, other) = (open_person("Joan Ashby"), open_person("Joan Ashby"))
  tab.click("Edit")
  other.click("Edit")
  other.type("Alive today?", "Has died")
  other.click("Save")
  expect refusal(tab) == "This record was changed in another tab. Cancel, and open it again."
}

test "a father can be added who has his son's name" {
  set_time_limit(120s)
  tab = open_person("Emil Voss")
  tab.click("Edit")
  tab.type("Father or other parent", "Emil Voss")
  expect refusal(tab) == ""
  expect tab.texts(css("#family .person-card"))
    == ["Emil Voss untraced, parent", "Emil Voss 1899–1962"]
}

test "someone who would be over 125 today can't be entered as living" {
  set_time_limit(120s)
  tab = open_tab("/people")
  begin_person(tab, "Ada Old", [living])
  for born in ["28 Feb 1902", "1860"] {
    tab.type("Date of birth", born)
    expect refusal(tab) == "Ada Old would have lived for over 125 years."
  }

  tab.type("Date of birth", each("1 Mar 1902", "1902"))
  expect refusal(tab) == "" and tab.is_enabled("Undo")
}

const married = "Married to, or widowed by"

const weds_mother =
  "John Smith can’t be the spouse or former spouse of their own parent, Mary Smith."

test "a new person's mother and wife can't be typed under one name" {
  set_time_limit(120s)
  tab = open_with(Book {}, "/people")
  before = saved_text(tab)
  begin_person(tab, "John Smith", [
    has_died,
    ("Date of birth", "1920"),
    ("Date of death", "1990"),
    ("Mother", "Mary Smith"),
    (married, "Mary Smith"),
  ])
  expect refusal(tab) == weds_mother and saved_text(tab) == before
  expect tab.has_text(css("dialog .hint"), "For a namesake, use “Add a relative”")

  tab.click(css(".people-field:nth-of-type(3) .chip button"))
  expect refusal(tab) == "" and tab.texts(css("tbody a")) == ["John Smith", "Mary Smith"]
}

test "a widow who has her mother-in-law's name is added as a relative, and inherits" {
  set_time_limit(120s)
  tab = open_with(smiths(), "/people/3")
  for field in [married, "Divorced from"] {
    tab.click("Edit")
    tab.type(field, "Mary Smith")
    expect refusal(tab) == weds_mother
    tab.click("Cancel")
  }

  for button in ["Add a relative", "A spouse"] { tab.click(button) }
  fill(tab, [("Name", "Mary Smith"), living, ("Date of birth", "1930")])
  expect refusal(tab) == ""
  tab.visit("/graves/1")
  expect holders(tab) == ["Mary Smith"] and tab.is_visible("born 1930")
}
