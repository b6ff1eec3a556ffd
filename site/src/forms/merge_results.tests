// What the screens show once two records have been merged.
import test_tabs { BrowserTab, css, open_tab }
import ../rules/drafting { died }
import ../rules/helpers { smiths }
import ../visits {
  add_person, add_transfer, answer, asked, begin_merge, dossiers, enter_consent,
  expect_merge_refused, family, go_to, grave_address, has_died, holders, life, living, merge,
  open_grave, open_whitlock_request, open_with, record_burial, refusal, saved_text, signers, status,
}

with test_tabs

fn adlers(tab: BrowserTab) -> (List<Text>, List<Text>) {
  tab.type("Find a grave or a person", "Dan Adler")
  found = tab.texts(css("[role=option]"))
  tab.type("Find a grave or a person", "")
  tab.click("People")
  tab.type(css("main input[type=search]"), "Adler")
  (found, tab.texts(css("tbody a")))
}

test "merging a transfer's giver gives it effect, until one Undo" {
  set_time_limit(120s)
  tab = open_grave("Chapel Green 7")
  add_transfer(tab, "Dan Adler", "Gail Tanner", "1 Jun 2015")
  expect holders(tab) == ["Daniel Adler"]
  flagged = "Dan Adler to Gail Tanner 1 Jun 2015 No effect"
  expect tab.texts(css("#papers .entry p")).last() == flagged
  before = saved_text(tab)

  go_to(tab, "Daniel Adler")
  expect begin_merge(tab, "Dan Adler") == ""
  expect asked(tab) == [
    "Merge Dan Adler into Daniel Adler?",
    "Daniel Adler (born 1952) stays. Dan Adler (untraced) goes, and their records pass to Daniel Adler.",
  ]
  answer(tab, "Cancel")
  tab.click("Cancel")
  expect saved_text(tab) == before

  merge(tab, "Dan Adler")
  expect tab.is_visible("New answer for Chapel Green 7: Gail Tanner")
  expect life(tab) == "Daniel Adler: Born 1952. Living."
  is_reloaded = each(false, true)
  if is_reloaded { tab.reload() }
  expect adlers(tab) == (["Daniel Adler born 1952"], ["Daniel Adler", "Miriam Adler"])
  go_to(tab, "Chapel Green 7")
  expect holders(tab) == ["Gail Tanner"]
  expect tab.texts(css("#papers .entry p"))[2..] == [
    "Victor Hale to Roy Tanner 11 Nov 1966 · Bill of sale No effect",
    "Roy Tanner to Gail Tanner 1995 · Letter on file No effect",
    "Daniel Adler to Gail Tanner 1 Jun 2015",
  ]
  if is_reloaded { return }

  tab.click("Undo")
  expect saved_text(tab) == before and tab.texts(css("#papers .entry p")).last() == flagged
  expect adlers(tab).1 == ["Dan Adler", "Daniel Adler", "Miriam Adler"]
}

// It's none if the grave is undecided.
fn holders_of(tab: BrowserTab, grave: Str) -> List<Text>? {
  go_to(tab, grave)
  if tab.count(css("#answer.undecided")) == 1 { none } else { holders(tab) }
}

test "a duplicate's death decides the Whitlock grave, whichever record stays" {
  set_time_limit(120s)
  (staying, going) =
    each(("Henry Calloway", "Harry Calloway"), ("Harry Calloway", "Henry Calloway"))
  fields = [("Date of birth", "6 Jun 1914"), has_died, ("Date of death", "1990")]
  tab = open_tab("/people")
  add_person(tab, "Harry Calloway", fields)
  go_to(tab, staying)
  merge(tab, going)
  expect life(tab) == "{staying}: Born 6 Jun 1914. Died 1990."
  expect family(tab) == [
    "{staying} 1914–1990",
    "Ruth Calloway 1918–1999, spouse",
    "Dennis Calloway born 1940, child",
    "Susan Okafor born 1947, child",
  ]
  expect holders_of(tab, "Yew Walk 3") == ["Margaret Ames", "Susan Okafor"]
}

test "a duplicate's vague death stays vague" {
  set_time_limit(120s)
  fields = [("Date of birth", "6 Jun 1914"), has_died, ("Date of death", "1995 to 2005")]
  tab = open_tab("/people")
  add_person(tab, "Harry Calloway", fields)
  go_to(tab, "Henry Calloway")
  merge(tab, "Harry Calloway")
  expect life(tab) == "Henry Calloway: Born 6 Jun 1914. Died 1995 to 2005."
  expect holders_of(tab, "Yew Walk 3") is none
}

test "a duplicate can say what became of someone untraced" {
  set_time_limit(120s)
  (field, fate, expected) = each<((Str, Str), Str, List<Text>?)>(
    (living, "Living", some(["Halina Reyes", "Marek Sobol"])),
    (has_died, "Died after 1991", some(["Halina Reyes", "Tessa Sobol"])),
    (("Last known alive", "2001"), "Last known alive 2001", none),
    (("Last known alive", "1985"), "Last known alive 1992", none),
  )
  tab = open_tab("/people")
  add_person(tab, "Mark Sobol", [field])
  go_to(tab, "Marek Sobol")
  merge(tab, "Mark Sobol")
  expect life(tab) == "Marek Sobol: Born 1935. {fate}."
  expect holders_of(tab, "Orchard 2") == expected
}

test "a duplicate's child becomes an heir, unless she was born too late" {
  set_time_limit(120s)
  born = each("1940", "1970")
  fields = [living, ("Date of birth", born), ("Father or other parent", "E. Voss")]
  tab = open_tab("/people")
  add_person(tab, "Greta Voss", fields)
  go_to(tab, "Emil Voss")
  if born == "1970" {
    why = "The records would put Emil Voss’s death (5 Dec 1962) too early for Greta Voss’s birth (1970)."
    return expect_merge_refused(tab, "E. Voss", why)
  }

  merge(tab, "E. Voss")
  expect life(tab) == "Emil Voss: Born 1899. Died 5 Dec 1962."
  expect holders_of(tab, "Yew Walk 5") == ["Greta Voss"]
}

test "a marriage that both records have is kept once" {
  set_time_limit(120s)
  readings = open_grave("Yew Walk 3").texts(css("#answer .outcome"))
  fields = [("Married to, or widowed by", "Henry Calloway")]
  tab = open_tab("/people")
  add_person(tab, "Ruth Whitlock", fields)
  go_to(tab, "Ruth Calloway")
  merge(tab, "Ruth Whitlock")
  go_to(tab, "Henry Calloway")
  expect family(tab).filter(it => it.ends_with("spouse")) == ["Ruth Calloway 1918–1999, spouse"]
  go_to(tab, "Yew Walk 3")
  expect readings.size == 2 and tab.texts(css("#answer .outcome")) == readings
}

test "a man who's married to his mother already can be merged into another record" {
  set_time_limit(120s)
  var book = smiths(is_wed_to_mother: true)
  jack = book.person("Jack Smith", "", died(""))
  tab = open_with(book, "/people/{Int(jack)}")
  merge(tab, "John Smith")
  expect tab.is_visible("Born 1920. Died 1990.")
}

test "a duplicate's consent stays on the request" {
  set_time_limit(120s)
  tab = open_tab("/people")
  add_person(tab, "Gina Rossi", [living])
  go_to(tab, "Gina Rossi")
  merge(tab, "Gina Marchetti")
  expect life(tab) == "Gina Rossi: Born 1946. Living."
  expect holders_of(tab, "Chapel Green 2")?.sorted()
    == ["Elena Brandt", "Gina Rossi", "Marcus Brandt"]
  expect signers(tab).has("Gina Rossi Consent, undated")
  expect status(tab) == "Waiting for Elena Brandt and Marcus Brandt."
}

test "a consent stops counting if a merge puts its signer's birth after it" {
  set_time_limit(120s)
  tab = open_grave("Chapel Green 2")
  enter_consent(tab, "Elena Brandt", "1 Jan 1972")
  add_person(tab, "Ellie Brandt", [("Date of birth", "2 Jan 1972")])
  go_to(tab, "Elena Brandt")
  merge(tab, "Ellie Brandt")
  tab.visit(grave_address("Chapel Green 2"))
  expect signers(tab)[1] == "Elena Brandt Consent signed 1 Jan 1972 Doesn’t count now"
}

test "a deed to both records names the person once" {
  set_time_limit(120s)
  tab = open_grave("Yew Walk 7")
  tab.click("Add the deed")
  for name in ["Ann Lee", "Anne Lee"] {
    tab.type("Granted to", name)
    tab.press("enter")
  }

  tab.type("Date", "1 Jun 2020")
  expect refusal(tab) == ""
  go_to(tab, "Ann Lee")
  tab.click("Edit")
  tab.type("Alive today?", "Living")
  expect refusal(tab) == ""
  merge(tab, "Anne Lee")
  expect holders_of(tab, "Yew Walk 7") == ["Ann Lee"]
  expect tab.texts(css("#papers .entry p")) == ["Deed to Ann Lee 1 Jun 2020"]
}

test "a burial's papers read as they did when a signer or its person is merged away" {
  set_time_limit(120s)
  tab = open_whitlock_request()
  record_burial(tab, "25 Feb 2027")
  papers = dossiers(tab)
  expect papers[2].contains("Dennis Calloway Consent signed 25 Feb 2027")
  for (staying, going) in [("Denny Cole", "Dennis Calloway"), ("Wally Aims", "Walter Ames")] {
    add_person(tab, staying, [])
    go_to(tab, staying)
    merge(tab, going)
  }

  tab.reload()
  go_to(tab, "Yew Walk 3")
  expect dossiers(tab) == papers and tab.texts(css("#spaces .entry a")).last() == "Wally Aims"
  go_to(tab, "Denny Cole")
  tab.click("Edit")
  expect refusal(tab, "Remove")
    == "Denny Cole is named in the records of Yew Walk 3. Change those first."
}
