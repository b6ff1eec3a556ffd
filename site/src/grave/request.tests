import test_tabs { css }
import ../rules/helpers { bought_by_ada }
import ../visits {
  enter_consent, open_grave, open_person, open_with, refusal, start_request, status, take_back,
}

with test_tabs

const needs_request = "A burial today needs a request, and the holders' consent."

test "a burial can be recorded once every holder has agreed, and takes a space" {
  set_time_limit(120s)
  tab = open_grave("Chapel Green 2")
  expect status(tab) == "Waiting for Elena Brandt and Marcus Brandt."
  for name in ["Elena Brandt", "Marcus Brandt"] { enter_consent(tab, name) }
  take_back(tab, "consent of Gina Marchetti")
  expect status(tab) == "Waiting for Gina Marchetti." and tab.is_disabled("Record the burial")
  enter_consent(tab, "Gina Marchetti")
  tab.click("Record the burial")
  tab.click("Save")
  expect tab.is_visible("1 of 4 spaces left") and tab.is_visible("Start a request")
  expect tab.texts(css("#spaces a")) == ["Aldo Marchetti", "Rosa Marchetti", "Paul Brandt"]
}

test "a burial is refused if the holders come into doubt while its form is open" {
  set_time_limit(120s)
  (tab, other) = (open_grave("Chapel Green 2"), open_person("Gina Marchetti"))
  for name in ["Elena Brandt", "Marcus Brandt"] { enter_consent(tab, name) }
  tab.click("Record the burial")
  other.click("Edit")
  other.type("Alive today?", "Not known")
  other.click("Save")
  expect refusal(tab)
    == "This burial is no longer cleared to go ahead. Consent can’t be taken while next of kin are wanted."
}

test "a request is for someone who has died, and can't be passed off as a past burial" {
  set_time_limit(120s)
  tab = open_grave("Yew Walk 2")
  tab.click("Start a request")
  tab.type("Who is to be buried", "Colm Brennan")
  expect refusal(tab)
    == "Enter Colm Brennan’s death first, since it may change who holds the grave."
  tab.type("Who is to be buried", "Iris Brennan")
  expect refusal(tab) == "Iris Brennan is buried in Yew Walk 2."
  tab.type("Who is to be buried", "Una Brennan")
  tab.click("Save")
  expect status(tab) == "Waiting for Colm Brennan and Sheila Brennan."
  tab.click("Add a past burial")
  tab.type("Who was buried", "Una Brennan")
  expect refusal(tab) == "There’s an open request to bury Una Brennan in Yew Walk 2."
  tab.click("Cancel")
  tab.click("Withdraw")
  expect tab.is_visible("Start a request")
}

test "a request can't be started over one that another tab has started" {
  set_time_limit(120s)
  (tab, other) = (open_grave("Yew Walk 2"), open_grave("Yew Walk 2"))
  tab.click("Start a request")
  other.click("Start a request")
  other.type("Who is to be buried", "Una Brennan")
  other.click("Save")
  enter_consent(other, "Colm Brennan")
  tab.type("Who is to be buried", "Vic Brennan")
  expect refusal(tab) == "There’s an open request to bury Una Brennan in Yew Walk 2."
  expect status(other) == "Waiting for Sheila Brennan."
}

test "withdrawing a request doesn't let its burial in as a past one dated today" {
  set_time_limit(120s)
  tab = open_grave("Yew Walk 3")
  tab.click("Withdraw")
  tab.click("Add a past burial")
  tab.type("Who was buried", "Walter Ames")
  for date in ["1 Mar 2027", "Mar 2027", "after 28 Feb 2027"] {
    tab.type("Date", date)
    expect refusal(tab) == needs_request
    expect tab.texts(css("#spaces h2")) == ["2 of 4 spaces left"]
  }

  tab.type("Date", each("28 Feb 2027", "2027", ""))
  expect refusal(tab) == "" and tab.is_visible("1 of 4 spaces left")
}

test "today's burial can be saved as it is, but not given to someone else" {
  set_time_limit(120s)
  tab = open_grave("Chapel Green 2")
  for name in ["Elena Brandt", "Marcus Brandt"] { enter_consent(tab, name) }
  tab.click("Record the burial")
  expect refusal(tab) == "" and tab.is_visible("Buried, 1 Mar 2027")
  tab.click("Edit the burial of Paul Brandt")
  expect refusal(tab) == ""
  tab.click("Edit the burial of Paul Brandt")
  tab.type("Who was buried", "Una Brandt")
  expect refusal(tab) == "This burial has papers, so its person can’t be changed."
  tab.click("Cancel")
  expect tab.texts(css("#spaces a")) == ["Aldo Marchetti", "Rosa Marchetti", "Paul Brandt"]
}

test "an old burial can't be moved to today" {
  tab = open_grave("Chapel Green 7")
  tab.click("Edit the burial of Miriam Adler")
  tab.type("Date", "1 Mar 2027")
  expect refusal(tab) == needs_request
}

test "a burial of today that has no papers can't be given to someone else either" {
  var (book, grave, ada) = bought_by_ada("1960")
  book.bury(grave, ada, "1 Mar 2027")
  tab = open_with(book, "/graves/1")
  tab.click("Edit the burial of Ada")
  expect refusal(tab) == ""
  tab.click("Edit the burial of Ada")
  tab.type("Who was buried", "Una")
  expect refusal(tab) == needs_request
}

test "a reverted grave needs a new deed, and a full one takes no request" {
  set_time_limit(120s)
  tab = open_grave("Old Ground 4")
  start_request(tab, "Una Doe")
  expect status(tab) == "Nobody holds this grave. It needs a new deed first."
  expect open_grave("Yew Walk 1").texts(css("#request > *"))
    == ["A new burial", "The grave is full."]
}
