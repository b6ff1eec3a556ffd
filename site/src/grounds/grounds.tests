import test_tabs { css, open_tab }
import ../visits { add_deed, fill, go_to, has_died, open_grave, refusal }

with test_tabs

test "the map shows each grave's standing and its spaces" {
  set_time_limit(120s)
  tab = open_tab("/")
  counts = [".plot", ".plot.held", ".plot.undecided", ".plot.reverted", ".plot.unsold"].map(
    it => tab.count(css(it))
  )
  expect counts == [32, 18, 5, 1, 8]
  expect tab.texts(css(".undecided .surname"))
    == ["Whitlock", "Voss", "Lindqvist", "Dunmore", "Sobol"]
  lindqvist = `[aria-label="Old Ground 1: Undecided, 1 space left"]`
  expect tab.count(css("{lindqvist} .space")) == 4 and tab.count(css("{lindqvist} .free")) == 1
  expect tab.count(css(".mark.flag")) == 2
  tab.click(css(lindqvist))
  expect tab.texts(css("h1")) == ["The Lindqvist grave"]
}

test "the desk lists what needs attention" {
  set_time_limit(120s)
  tab = open_tab("/")
  expect tab.texts(css("#requests small")) == ["To bury Walter Ames", "To bury Paul Brandt"]
  expect tab.texts(css("#wanted small")) == [
    "The date of Henry Calloway’s death",
    "The next of kin of Emil Voss",
    "A closer date for Nils Lindqvist’s death (Oct 1918), and 1 more",
    "The original deed",
    "What became of Marek Sobol",
  ]
  expect tab.texts(css("#flagged small")) == ["1 of 2 transfers", "2 of 3 transfers"]
}

test "a grave's note follows a correction and an Undo, with no reload" {
  set_time_limit(120s)
  tab = open_tab("/")
  note = css("#wanted li:nth-of-type(3) small")
  at_first = "A closer date for Nils Lindqvist’s death (Oct 1918), and 1 more"
  expect tab.texts(note) == [at_first]
  go_to(tab, "Nils Lindqvist")
  tab.click("Edit")
  tab.type("Date of death", "15 Oct 1918")
  expect refusal(tab) == ""
  tab.click("Grounds")
  expect tab.texts(note) == ["A closer date for Nora Lindqvist’s death (Oct 1918)"]
  tab.click("Undo")
  expect tab.texts(note) == [at_first]
}

test "one death can leave two graves wanting the same next of kin" {
  set_time_limit(120s)
  tab = open_grave("Yew Walk 7")
  add_deed(tab, "Daniel Adler", "2010")
  go_to(tab, "Daniel Adler")
  tab.click("Edit")
  fill(tab, [has_died, ("Date of death", "2020")])
  expect refusal(tab) == "" and tab.is_visible("That changed the answer for 2 graves.")
  tab.click("Grounds")
  expect tab.texts(css("#wanted li", showing: "The next of kin of Daniel Adler")) == [
    "Adler Yew Walk 7 The next of kin of Daniel Adler",
    "Adler Chapel Green 7 The next of kin of Daniel Adler",
  ]
}

test "the list of graves has each one's holders and spaces" {
  set_time_limit(120s)
  tab = open_tab("/graves")
  expect tab.texts(css("tbody td"))[5..15] == [
    "Yew Walk 2", "Brennan", "Held", "Colm Brennan and Sheila Brennan", "1",
    "Yew Walk 3", "Whitlock", "Undecided", "", "2",
  ]
}
