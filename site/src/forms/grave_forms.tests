import json
import test_tabs { BrowserTab, css, open_tab }
import ../rules/drafting { Book, died }
import ../rules/register { Request }
import ../visits {
  add_transfer, answer, asked, holders, open_grave, open_with, question, refusal, saved_text,
  wanted,
}

with test_tabs

test "a lost deed is entered by choosing its buyer from the list" {
  set_time_limit(120s)
  tab = open_grave("Old Ground 6")
  tab.click("Enter it")
  expect refusal(tab) == "A deed has to name who it was granted to."
  tab.type("Granted to", "dunm")
  tab.click(css("[role=option]"))
  tab.type("Date", "1940")
  expect refusal(tab)
    == "The records would put Silas Dunmore’s death (1933) too early for the deed to Old Ground 6 (1940)."
  tab.type("Date", "1920")
  tab.click("Save")
  expect wanted(tab) == ["The next of kin of Silas Dunmore"]
}

test "a deed can't be too old for someone who's living, though their birth is blank" {
  set_time_limit(120s)
  var book = Book {}
  book.grave("Yew", 1)
  book.person("Ada Old", "", :living)
  tab = open_with(book, "/graves/1")
  tab.click("Add the deed")
  tab.type("Granted to", "Ada Old")
  tab.type("Date", "1890")
  expect refusal(tab) == "Ada Old would have lived for over 125 years."
  tab.type("Date", "1990")
  expect refusal(tab) == "" and holders(tab) == ["Ada Old"]
}

test "a transfer moves the right, and the same one entered again is flagged" {
  set_time_limit(120s)
  tab = open_grave("Yew Walk 2")
  for _ in 0..2 {
    add_transfer(tab, "colm brennan", "Joan Ashby", "3 Mar 2020")
  }

  expect holders(tab) == ["Sheila Brennan", "Joan Ashby"]
  expect tab.texts(css("#papers .badge")) == ["No effect"]
}

test "a name with a comma in it is one person" {
  set_time_limit(120s)
  tab = open_grave("Yew Walk 2")
  add_transfer(tab, "Colm Brennan", "John Smith, Jr.", "3 Mar 2020")
  add_transfer(tab, "John Smith, Jr.", "Joan Ashby", "4 Mar 2020")
  expect tab.texts(css("#papers .entry p"))[1..].map(it => it.cut_text(" 2020").0)
    == ["Colm Brennan to John Smith, Jr. 3 Mar", "John Smith, Jr. to Joan Ashby 4 Mar"]
}

test "a vaguely dated transfer leaves the grave undecided until it's corrected" {
  set_time_limit(120s)
  tab = open_grave("Chapel Green 7")
  add_transfer(tab, "Miriam Adler", "Gail Tanner", "2008")
  expect wanted(tab) == ["A closer date for Miriam Adler’s transfer to Gail Tanner (2008)"]
  expect tab.texts(css("#papers .badge")) == ["No effect", "No effect", "May have no effect"]
  tab.click("Enter it")
  tab.type("Date", "Aug 2008")
  tab.click("Save")
  expect holders(tab) == ["Daniel Adler"]
  expect tab.is_visible("No effect: Miriam Adler had already died (15 Jul 2008).")
}

test "removing the first sale lets the second stand" {
  tab = open_grave("Chapel Green 7")
  tab.click("Edit the transfer from Victor Hale to Miriam Adler")
  tab.click("Remove")
  expect holders(tab) == ["Gail Tanner"] and tab.count(css("#papers .badge")) == 0
}

test "burials use up the spaces, and no more than there are" {
  set_time_limit(120s)
  tab = open_grave("Old Ground 1")
  expect tab.is_visible("1 of 4 spaces left")
  tab.click("Add a past burial")
  tab.type("Who was buried", "Ingrid Holm")
  expect refusal(tab) == "Ingrid Holm can’t be both living and buried."
  tab.type("Who was buried", "Sven Lindqvist")
  tab.click("Save")
  expect tab.is_visible("0 of 4 spaces left")
  tab.click("Add a past burial")
  tab.type("Who was buried", "Frank Doyle")
  expect refusal(tab) == "Old Ground 1 can’t take 5 burials in 4 spaces."
}

test "a new grave joins its section's lawn, and can't take another's place" {
  set_time_limit(120s)
  tab = open_tab("/")
  tab.click("Add a grave")
  tab.type("Section", " yew walk")
  tab.type("Number", "3")
  expect refusal(tab) == "There’s already a grave at Yew Walk 3."
  tab.type("Number", "9")
  tab.click("Save")
  expect tab.count(css(".lawn")) == 4 and tab.is_visible("Yew Walk 9: Unsold, 2 spaces left")
}

fn ask_to_remove(tab: BrowserTab) {
  tab.click("Edit grave")
  tab.click("Remove")
}

test "a grave with papers is removed only after a question, and one Undo brings it all back" {
  set_time_limit(120s)
  tab = open_grave("Chapel Green 7")
  (address, records) = (tab.address(), tab.texts(css(".entry p")))
  ask_to_remove(tab)
  expect asked(tab)
    == ["Remove Chapel Green 7?", "Its deed, 3 transfers and 1 burial would go with it."]
  if each(true, false) { answer(tab, "Cancel") } else { tab.press("escape") }
  tab.click("Cancel")
  expect holders(tab) == ["Daniel Adler"] and tab.is_disabled("Undo")

  ask_to_remove(tab)
  answer(tab, "Remove")
  expect tab.address() == "/" and tab.count(css(".plot")) == 31
  tab.click("Undo")
  expect tab.count(css(".plot")) == 32 and tab.is_disabled("Undo")
  tab.visit(address)
  expect holders(tab) == ["Daniel Adler"] and tab.texts(css(".entry p")) == records
}

test "no record goes with a grave until the clerk has been told of it, and has agreed" {
  set_time_limit(120s)
  tab = open_tab("/rules")

  // Each bit says whether the grave has one kind of record.
  for kinds in 1..16 {
    var book = Book {}
    grave = book.grave("Yew", 1)
    (ann, cy) = (book.person("Ann", "", died("")), book.person("Cy", "", died("")))
    if kinds & 1 != 0 { book.deed(grave, "1930", [ann]) }
    if kinds & 2 != 0 { book.transfer(grave, "1940", ann, [cy]) }
    if kinds & 4 != 0 { book.bury(grave, ann, "1961") }
    if kinds & 8 != 0 { book.register.graves[grave].request = Request { person: cy } }
    tab.store(:unsent, "register", json.encode(book.register))
    tab.visit("/graves/1")
    ask_to_remove(tab)
    expect saved_text(tab) == json.encode(book.register)
    for bit, words in ["deed", "1 transfer", "1 burial", "request to bury Cy"] {
      expect tab.has_text(css(question), words) == (kinds & (1 << bit) != 0)
    }
  }
}

test "an unsold grave is removed without a question" {
  set_time_limit(120s)
  tab = open_grave("Yew Walk 7")
  ask_to_remove(tab)
  expect tab.count(css("dialog")) == 0 and tab.count(css(".plot")) == 31
}

test "a yes doesn't cover a paper that another tab filed while the question was open" {
  set_time_limit(120s)
  (tab, other) = (open_grave("Yew Walk 2"), open_grave("Yew Walk 2"))
  ask_to_remove(tab)
  add_transfer(other, "Colm Brennan", "Joan Ashby", "3 Mar 2020")
  answer(tab, "Remove")
  expect tab.is_visible("This record was changed in another tab. Cancel, and open it again.")
  expect holders(other) == ["Sheila Brennan", "Joan Ashby"]
}

test "going back while the question is open removes nothing" {
  set_time_limit(120s)
  tab = open_tab("/graves")
  tab.click("Yew Walk 2")
  ask_to_remove(tab)
  expect tab.is_visible(css(question))
  tab.back()
  expect tab.count(css(question)) == 0 and tab.is_disabled("Undo")
}

test "a form for a grave that another tab has removed says so" {
  set_time_limit(120s)
  (tab, other) = (open_grave("Yew Walk 1"), open_grave("Yew Walk 1"))
  tab.click("Edit the deed")
  ask_to_remove(other)
  answer(other, "Remove")
  expect refusal(tab) == "This grave has been removed from the register."
}

test "a form that was left open can't bring back a transfer that another tab removed" {
  set_time_limit(120s)
  (tab, other) = (open_grave("Chapel Green 7"), open_grave("Chapel Green 7"))
  for it in [tab, other] {
    it.click("Edit the transfer from Victor Hale to Miriam Adler")
  }

  other.click("Remove")
  tab.click("Save")
  expect holders(other) == ["Gail Tanner"]
}
