import test_tabs { BrowserTab, css, open_tab }
import ../rules/drafting { Book, died, last_seen }
import ../rules/helpers { bought_by_ada }
import ../visits { add_transfer, holders, open_grave, open_with, signers, start_request, wanted }

with test_tabs

test "an undecided grave names nobody, and says what it turns on" {
  tab = open_grave("Yew Walk 3")
  expect holders(tab) == [] and wanted(tab) == ["The date of Henry Calloway’s death"]
  expect tab.texts(css(".outcome b"))
    == ["Margaret Ames, Dennis Calloway and Susan Okafor", "Margaret Ames and Susan Okafor"]
  expect tab.texts(css(".outcome small")) == [
    "If Henry Calloway died after Ruth Calloway’s death (4 Feb 1999):",
    "If Henry Calloway died no later than Ruth Calloway’s death (4 Feb 1999):",
  ]
}

fn reminder(tab: BrowserTab) -> List<Text> { tab.texts(css("#answer .reminder")) }

fn assuming(names: Str) -> List<Text> {
  ["This assumes that all the relatives of {names} have been entered."]
}

test "a brother is named with a reminder, until the search for other relatives is over" {
  set_time_limit(120s)
  var book = Book {}
  grave = book.grave("Yew", 1)
  mother = book.person("May Lee", "1900", died("1970"))
  ann = book.person("Ann Lee", "1925", died("3 Mar 2000"), mother)
  book.person("Bob Lee", "1940", :living, mother)
  book.deed(grave, "1 Jun 1960", [ann])
  tab = open_with(book, "/graves/1")
  expect holders(tab) == ["Bob Lee"] and reminder(tab) == assuming("Ann Lee")

  tab.click(css(".reminder a"))
  expect tab.texts(css("h1")) == ["Ann Lee"]
  for button in ["Edit", "A search found no other relatives", "Save"] { tab.click(button) }
  tab.back()
  expect holders(tab) == ["Bob Lee"] and reminder(tab) == []
}

test "the reminder names those who died holding the right, and only beside an answer" {
  set_time_limit(120s)
  (label, expected) = each(
    ("Yew Walk 2", assuming("Patrick Brennan and Iris Brennan")),
    ("Chapel Green 7", assuming("Miriam Adler")),
    // Rosa held it in only one of the two readings.
    (
      "Chapel Green 2",
      assuming("Aldo Marchetti, Rosa Marchetti, Carlo Marchetti, Lucia Brandt and Paul Brandt"),
    ),
    ("Yew Walk 3", []),
    ("Old Ground 4", []),
  )
  expect reminder(open_grave(label)) == expected
}

test "a reverted grave has the reminder too, and it's printed" {
  set_time_limit(120s)
  var (book, _, ada) = bought_by_ada("1960")
  ben = book.spouse(ada, "Ben", "1900", died("1970"))
  book.register.people[ben].has_no_other_kin = true
  tab = open_with(book, "/graves/1")
  tab.set_printing(true)
  expect tab.is_visible("The right has gone back to the cemetery") and not tab.is_visible("Print")
  expect reminder(tab) == assuming("Ada") and tab.is_visible(css(".reminder a"))
}

test "the trail shows each date, what happened and who held the grave afterward" {
  tab = open_grave("Yew Walk 3")
  tab.click(css(".outcome:nth-of-type(2)"))
  expect tab.texts(css("#trail .date"))
    == ["14 May 1937", "17 Nov 1951", "3 Mar 1968", "2 Oct 1974", "19 Jun 1983", "4 Feb 1999"]
  expect tab.texts(css("#trail .holders")) == [
    "Held by Josiah Whitlock",
    "Held by Edith Whitlock",
    "Held by Margaret Ames, Ruth Calloway and Arthur Whitlock",
    "Held by Margaret Ames and Ruth Calloway",
    "Held by Margaret Ames and Ruth Calloway",
    "Held by Margaret Ames and Susan Okafor, in this reading",
  ]
  expect tab.texts(css("#trail li:nth-of-type(3) .account p")) == [
    "Edith Whitlock died, and was succeeded by Margaret Ames (in place of Thomas Whitlock), Ruth Calloway (child) and Arthur Whitlock (child).",
    "Did not outlive them: Josiah Whitlock (spouse) and Thomas Whitlock (child).",
  ]
  tab.click("Next reading")
  expect tab.texts(css("#trail .date")).last() == "undated"
}

test "a transfer with no effect is flagged, with the reason" {
  tab = open_grave("Chapel Green 7")
  expect holders(tab) == ["Daniel Adler"]
  expect tab.texts(css(".verdict")) == [
    "No effect: Victor Hale had already given up the right (6 Mar 1958).",
    "No effect: Roy Tanner did not hold the right.",
  ]
}

test "a transfer isn't called void while its giver could be the heir who's being looked for" {
  set_time_limit(120s)
  var (book, grave, _) = bought_by_ada("1960")
  (son, buyer) = (book.person("Son", "1930", :living), book.person("Buyer", "1930", :living))
  book.transfer(grave, "1970", son, [buyer])
  tab = open_with(book, "/graves/1")
  expect tab.texts(css("#papers .badge")) == ["May have no effect"]
  expect tab.texts(css(".verdict"))
    == ["May have no effect: Son isn’t on record as a holder, but could be a missing heir."]
  expect not tab.has_text(css("main"), "No effect")

  tab.click("There are none")
  expect tab.texts(css("#papers .badge")) == ["No effect"]
  expect tab.texts(css(".verdict")) == ["No effect: Son did not hold the right."]
}

test "a grave can be reverted, unsold or not there at all" {
  expect open_grave("Old Ground 4").is_visible("The right has gone back to the cemetery")
  expect open_grave("Orchard 8").is_visible("This grave hasn’t been sold")
  expect open_tab("/graves/9999").is_visible("This grave isn’t in the register.")
}

test "a grave isn't named after a suffix or a first name" {
  set_time_limit(120s)
  (name, heading) = each(
    ("John Smith, Jr.", "The Smith grave"),
    ("John Smith Jr", "The Smith grave"),
    ("John Smith III", "The Smith grave"),
    ("Smith, John", "The Smith grave"),
    ("Jr.", "The Jr. grave"),
  )
  var book = Book {}
  (grave, buyer) = (book.grave("Yew", 1), book.person(name, "1950", :living))
  book.deed(grave, "1990", [buyer])
  expect open_with(book, "/graves/1").texts(css("h1")) == [heading]
}

test "the chart follows the reading that's chosen" {
  tab = open_grave("Old Ground 1")
  expect tab.texts(css(".lifeline"))
    == ["Nils Lindqvist", "Nora Lindqvist", "Frank Doyle", "Maeve Doyle"]
  tab.click("Previous reading")
  expect tab.texts(css(".lifeline")) == ["Nils Lindqvist", "Sven Lindqvist", "Ingrid Holm"]
  expect tab.count(css(".tenure")) == 3 and tab.count(css(".tenure.supposed")) == 2
}

test "the trail says who was passed over, and the answer allows for heirs not yet found" {
  set_time_limit(120s)
  var (book, grave, ada) = bought_by_ada("1990")
  ben = book.person("Ben", "1920", died("1 Jan 1960"))
  gone = book.person("Gone", "1900", died("1940"))
  book.person("Cy", "1950", last_seen("2000"), father: ben)
  book.person("Late", "Mar 1960", :living, father: ben)
  book.transfer(grave, "1 Jan 1950", ada, [ben, gone])
  book.bury(grave, ben, "1960")
  book.register.bylaws.order[4].turn = :excluded
  tab = open_with(book, "/graves/1")

  expect tab.texts(css(".aside")) == [
    "Not alive to receive it: Gone.",
    "Not yet born: Late (child).",
    "Did not outlive them: Ben (parent).",
  ]
  expect tab.texts(css(".outcome b")) == ["any heirs of Cy", "Cy"]
  expect tab.count(css(".ground i")) == 4 and tab.count(css(".ground .used")) == 1

  // The chart has ten years and today, and then Ada's row and Ben's. His bar is from 1950 to 1960.
  expect tab.texts(css(".grid-line"))[..4] == ["1930", "1940", "1950", "1960"]
  bar = css("#trail figure g:nth-of-type(13) .tenure")
  expect tab.attribute(bar, "x1") == tab.attribute(css(".grid-line:nth-of-type(3) line"), "x1")
  expect tab.attribute(bar, "x2") == tab.attribute(css(".grid-line:nth-of-type(4) line"), "x1")
}

test "six of eight outcomes are shown, and the reminder is on the request alone" {
  set_time_limit(120s)
  var book = Book {}
  (grave, ada) = (book.grave("Yew", 1), book.person("Ada", "1890", died("1960")))
  book.deed(grave, "1935", [ada])
  children: List<Text> = ["Ben", "Cy", "Dan"]
  for name in children {
    child = book.person(name, "1930", last_seen("1992"), mother: ada)
    book.person("{name}’s child", "1965", :living, father: child)
  }

  tab = open_with(book, "/graves/1")
  expect wanted(tab) == children.map(name => "What became of {name}")
  expect tab.count(css(".outcome")) == 6 and tab.is_visible("That’s 6 of 8 possible answers.")
  start_request(tab, "Una")
  expect signers(tab)
    == children.flat_map(name => ["{name} Enter notice", "{name}’s child Enter consent"])
  expect tab.texts(css("#request .reminder a")).sorted() == ["Ada", "Ben", "Cy", "Dan"]
  expect reminder(tab) == []
}

test "a transfer to someone who had died has no effect" {
  set_time_limit(120s)
  tab = open_grave("Chapel Green 7")
  add_transfer(tab, "Daniel Adler", "Roy Tanner", "2015")
  expect holders(tab) == ["Daniel Adler"]
  expect tab.texts(css(".verdict")).last() == "No effect: no recipient was alive on that day."
}
