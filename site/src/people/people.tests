import test_tabs { css, open_tab }
import ../rules/helpers { bought_by_ada }
import ../visits {
  choose_from_menu, fill, go_to, life, living, open_grave, open_person, open_with, refusal,
  start_request,
}

with test_tabs

test "the clerk can go from a grave to its holder, to a relative, and back to the grave" {
  set_time_limit(120s)
  tab = open_grave("Chapel Green 2")
  tab.click(css(".person-card b", text: "Elena Brandt"))
  expect tab.texts(css(".tie")) == ["Holds it now"]
  tab.click(css(".person-card b", text: "Paul Brandt"))
  tab.click(css(".person-card b", text: "Lucia Brandt"))
  expect tab.is_visible("Born 1916. Died 27 Sep 2003.")
    and tab.texts(css(".tie")) == ["Once held it"]
  expect tab.texts(css("#family .person-card")) == [
    "Rosa Marchetti 1886–?, parent",
    "Aldo Marchetti 1880–1947, parent",
    "Lucia Brandt 1916–2003",
    "Paul Brandt 1944–2018, child",
    "Elena Brandt born 1972, grandchild",
    "Marcus Brandt born 1975, grandchild",
    "Carlo Marchetti 1911–1979",
  ]
  expect tab.texts(css(".date")) == ["1945 to 1950", "27 Sep 2003"]
  expect tab.texts(css(".reading"))
    == ["Suppose that Rosa Marchetti died after Aldo Marchetti’s death (8 Jan 1947)."]
  tab.click("Marchetti, Chapel Green 2")
  expect tab.is_visible("3 people hold this grave together")
}

test "a person's screen claims no more than the grave's does" {
  set_time_limit(120s)
  expect open_person("Dennis Calloway").texts(css(".tie")) == ["May hold it now"]
  expect open_person("Leonard Pike").texts(css(".tie")) == ["Named in its papers"]
  expect open_person("Rosa Marchetti").texts(css(".tie"))
    == ["May once have held it", "Buried here"]
}

test "the list of people can be searched" {
  set_time_limit(120s)
  tab = open_tab("/people")
  tab.type(css("main input[type=search]"), "adler")
  expect tab.texts(css("tbody td")) == [
    "Daniel Adler", "1952", "living", "Chapel Green 7", "Miriam Adler", "1920", "15 Jul 2008", "",
  ]
  tab.click(css("tbody a", text: "Miriam Adler"))
  expect life(tab) == "Miriam Adler: Born 1920. Died 15 Jul 2008."
}

test "an heir isn't said to hold nothing while the right can't be followed" {
  set_time_limit(120s)
  var (book, _, ada) = bought_by_ada("1960")
  cy = book.person("Cy", "1930", :living, mother: ada)
  book.person("Unborn", "2099", :living)
  expect open_with(book, "/people/{Int(cy)}").texts(css(".pile .muted"))
    == ["No grave is known to have come to them, and no paper names them."]
}

test "a brother who's added is asked for consent, and one Undo takes back going back to the sample" {
  set_time_limit(120s)
  tab = open_person("Halina Reyes")
  for button in ["Add a relative", "A brother or sister"] { tab.click(button) }
  fill(tab, [("Name", "Jan Sobol"), living, ("Date of birth", "1941")])
  expect refusal(tab) == ""
  go_to(tab, "Orchard 2")
  start_request(tab, "Una Sobol")
  expect tab.texts(css(".signer a")) == ["Halina Reyes", "Marek Sobol", "Tessa Sobol", "Jan Sobol"]

  choose_from_menu(tab, "Go back to the sample")
  tab.click("Replace")
  expect tab.count(css("#requests li")) == 2
  tab.click("Undo")
  expect tab.count(css("#requests li")) == 3
}

test "someone with no parent on record can't be given a brother or sister" {
  set_time_limit(120s)
  tab = open_person("Emil Voss")
  tab.click("Add a relative")
  expect tab.is_disabled("A brother or sister (add a parent first)")
}
