import test_tabs { BrowserTab, css }
import ../visits { open_grave }

with test_tabs

fn conveyances(tab: BrowserTab) -> List<Text> { tab.texts(css("#papers .entry p")) }

test "whatever is typed or pasted in a field for people is kept as one name" {
  set_time_limit(120s)
  tab = open_grave("Yew Walk 2")
  (is_pasted, presses_enter) = each((false, false), (false, true), (true, false))
  for at, mark in [",", ";", ` "Bud",`, " & #1"] {
    (giver, recipient) = ("Ann{mark} Lee", "Bob{mark} Lee")
    tab.click("Add a transfer")
    for (field, name) in [("From", giver), ("To", recipient)] {
      if is_pasted { tab.paste(field, name) } else { tab.type(field, name) }
      if presses_enter { tab.press("enter") }
    }

    tab.click("Save")
    expect conveyances(tab)[at + 1].cut_text(" undated").0 == "{giver} to {recipient}"
  }
}

test "a field takes several people, whether they're typed or picked, and no half-typed name" {
  set_time_limit(120s)
  tab = open_grave("Yew Walk 2")
  tab.click("Add a transfer")
  tab.type("From", "Colm Brennan")
  tab.type("To", "Ashb")
  tab.click(css("[role=option]", showing: "Joan Ashby"))
  tab.type("To", "Ann Lee")
  tab.press("enter")
  tab.type("To", "Sheil")
  for key in ["down", "enter"] { tab.press(key) }
  tab.type("To", "Bob Lee")
  tab.click("Save")
  expect conveyances(tab)[1].cut_text(" undated").0
    == "Colm Brennan to Joan Ashby, Ann Lee, Sheila Brennan and Bob Lee"
}

test "a form opens at its first field, and a name can be taken out by the keyboard" {
  set_time_limit(120s)
  tab = open_grave("Yew Walk 2")
  tab.click("Edit the deed")
  expect tab.is_focused("Granted to")
  for key in ["shift+tab", "enter"] { tab.press(key) }
  tab.type("Granted to", "iris brennan")
  for _ in 0..2 { tab.press("enter") }
  expect conveyances(tab)[0].starts_with("Deed to Iris Brennan 6 Jun 1953")
}

test "Escape closes a field's list, and not the form round it" {
  set_time_limit(120s)
  tab = open_grave("Yew Walk 2")
  tab.click("Add a transfer")
  for name in ["Colm", "Nobody"] {
    tab.type("From", name)
    tab.press("escape")
    expect tab.is_visible("A transfer")
  }
}
