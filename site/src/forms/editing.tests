import test_tabs { BrowserTab }
import ../visits {
  choose_from_menu, enter_consent, open_grave, open_person, refusal, signers, start_request,
}

with test_tabs

fn open_form(button: Str) -> BrowserTab {
  tab = if button == "Edit" { open_person("Halina Reyes") } else { open_grave("Chapel Green 7") }
  tab.click(button)
  tab
}

test "no form saves over or removes a record that has changed since it was opened" {
  set_time_limit(120s)
  (button, field, text) = each(
    ("Edit grave", "Spaces in all", "2"),
    ("Edit the deed", "Date", "1940"),
    ("Edit the transfer from Victor Hale to Miriam Adler", "Date", "1970"),
    ("Edit the burial of Miriam Adler", "Date", "Aug 2008"),
    ("Edit", "Date of birth", "1938"),
  )
  (tab, other) = (open_form(button), open_form(button))
  other.type(field, text)
  other.click("Save")
  for answer in ["Save", "Remove"] {
    expect refusal(tab, answer)
      == "This record was changed in another tab. Cancel, and open it again."
  }

  other.click(button)
  expect other.value(field) == text
}

test "a form is saved if it's some other record that has changed" {
  set_time_limit(120s)
  (tab, other) = (open_form("Edit the deed"), open_form("Edit the burial of Miriam Adler"))
  for (it, date) in [(other, "Aug 2008"), (tab, "1940")] {
    it.type("Date", date)
    expect refusal(it) == ""
  }

  expect tab.is_visible("Buried, Aug 2008") and tab.is_visible("1940 · Deed book 5, page 19")
}

test "a paper isn't saved over another tab's, or onto another family's request" {
  set_time_limit(120s)
  (tab, other) = (open_grave("Yew Walk 2"), open_grave("Yew Walk 2"))
  start_request(tab, "Una Brennan")
  tab.click("Enter consent for Colm Brennan")
  if each(true, false) {
    enter_consent(other, "Colm Brennan", filed: "Box 1")
  } else {
    other.click("Withdraw")
    start_request(other, "Vic Brennan")
  }

  before = signers(other)
  expect refusal(tab) == "This record was changed in another tab. Cancel, and open it again."
  expect signers(other) == before
}

test "two tabs can enter different people's consents at once" {
  set_time_limit(120s)
  (tab, other) = (open_grave("Chapel Green 2"), open_grave("Chapel Green 2"))
  tab.click("Enter consent for Elena Brandt")
  enter_consent(other, "Marcus Brandt")
  expect refusal(tab) == "" and other.is_enabled("Record the burial")
}

test "a blank form says what it needs, and leaves nothing to undo" {
  set_time_limit(120s)
  tab = open_grave("Yew Walk 7")
  for (button, why) in [
    ("Add the deed", "A deed has to name who it was granted to."),
    ("Add a transfer", "Say who signed the transfer."),
    ("Add a past burial", "Say who was buried."),
    ("Start a request", "Say who is to be buried."),
  ] {
    tab.click(button)
    expect refusal(tab) == why
    tab.click("Cancel")
  }

  choose_from_menu(tab, "Rename the cemetery")
  tab.type("Name", " ")
  expect refusal(tab) == "The cemetery needs a name."
  tab.click("Cancel")
  expect tab.is_disabled("Undo")
}
