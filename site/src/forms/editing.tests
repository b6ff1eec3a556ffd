import test_tabs { BrowserTab }
import ../visits { open_grave, open_person, refusal }

with test_tabs

fn open_form(button: Str) -> BrowserTab {
  tab = if button == "Edit" { open_person("Halina Reyes") } else { open_grave("Chapel Green 7") }
  tab.click(button)
  tab
}

test "no form saves over or removes a record that has changed since it was opened" {
  set_time_limit(120s)
  (button, field, text) = each(
    ("Edit grave", "Spaces in all", "2"),
    ("Edit the deed", "Date", "1940"),
    ("Edit the transfer from Victor Hale to Miriam Adler", "Date", "1970"),
    ("Edit the burial of Miriam Adler", "Date", "Aug 2008"),
    ("Edit", "Date of birth", "1938"),
  )
  (tab, other) = (open_form(button), open_form(button))
  other.type(field, text)
  other.click("Save")
  for answer in ["Save", "Remove"] {
    expect refusal(tab, answer)
      == "This record was changed in another tab. Cancel, and open it again."
  }

  other.click(button)
  expect other.value(field) == text
}

test "a form is saved if it's some other record that has changed" {
  set_time_limit(120s)
  (tab, other) = (open_form("Edit the deed"), open_form("Edit the burial of Miriam Adler"))
  for (it, date) in [(other, "Aug 2008"), (tab, "1940")] {
    it.type("Date", date)
    expect refusal(it) == ""
  }

  expect tab.is_visible("Buried, Aug 2008") and tab.is_visible("1940 · Deed book 5, page 19")
}
