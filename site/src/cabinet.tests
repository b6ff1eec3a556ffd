import test_tabs { css, open_tab }
import ./rules/drafting { Book, died }
import ./rules/helpers { bought_by_ada, smiths }
import ./visits {
  choose_from_menu, dossiers, drop_file, edit_person, grave_address, holders, open_backup,
  open_sobol_request, open_whitlock_request, open_with, record_burial, refusal, saved_text,
  set_notice_days, signers, status,
}

with test_tabs

test "a backup brings back a register that has been emptied" {
  set_time_limit(120s)
  tab = open_tab("/")
  choose_from_menu(tab, "Rename the cemetery")
  tab.type("Name", "St Anne’s")
  tab.click("Save")
  choose_from_menu(tab, "Download a backup")
  choose_from_menu(tab, "Start an empty register")
  tab.click("Replace")
  expect tab.is_visible("There are no graves yet. Add one, and then enter its deed.")

  expect open_backup(tab, tab.downloads()[0].text()) == ""
  expect tab.texts(css("h1")) == ["St Anne’s"] and tab.count(css(".plot.held")) == 18
}

test "a file that's not a backup, or has records missing, replaces nothing" {
  set_time_limit(120s)
  tab = open_tab("/rules")
  choose_from_menu(tab, "Open a backup")
  drop_file(tab, "package.json", `{"name": "something else"}`)
  expect tab.is_visible("That file isn’t a backup from this page.")
  expect refusal(tab) == "Choose a backup first."
  drop_file(tab, "torn.json", json.encode(Register { ..sample.cemetery(), people: Map() }))
  expect refusal(tab) == "A record names someone who isn’t in the register."
  tab.click("Cancel")
  expect tab.is_disabled("Undo")
}

// Saves a register as if under another clock, backs it up, empties it and opens the backup.
fn is_restored(register: Register) -> Bool {
  tab = open_with(Book { register }, "/rules")
  choose_from_menu(tab, "Download a backup")
  choose_from_menu(tab, "Start an empty register")
  tab.click("Replace")
  open_backup(tab, tab.downloads()[0].text()) == "" and saved_text(tab) == json.encode(register)
}

test "a backup opens though it has a date that this computer's clock hasn't reached" {
  set_time_limit(120s)
  var (book, grave, ada) = bought_by_ada("1 Jan 2027")
  book.bury(grave, ada, "2 Mar 2027")
  expect is_restored(book.register)
}

test "whatever the page will keep, it will take back from a backup" {
  set_time_limit(120s)
  var (book, grave, ada) = bought_by_ada("1960")
  match each("future", "order", "living", "age") {
    "future" => book.deed(grave, "2099", [ada])
    "order" => book.bury(grave, ada, "1950")
    "living" => { book.person("Old", "1860", :living) }
    else => { book.person("Old", "1700", died("1900")) }
  }

  expect is_restored(book.register)
}

test "a backup whose records have enormous numbers is refused" {
  set_time_limit(120s)
  var book = Book { register: Register { ..Register("Vast"), last_id: 2_000_000_000_000_000_000 } }
  (grave, ada) = (book.grave("Yew", 1), book.person("Ada", "1900", died("1960")))
  book.deed(grave, "1935", [ada])
  book.spouse(ada, "Ben", "1900", died("1960"))
  tab = open_tab("/rules")
  expect open_backup(tab, json.encode(book.register)) == "The records are misnumbered."
}

test "a saved register that can't be read can be downloaded, even after more has been entered" {
  set_time_limit(120s)
  damaged = json.encode(Register { ..sample.cemetery(), name: "" })
  tab = open_tab("/rules")
  tab.store(:unsent, "register", damaged)
  tab.reload()
  for step in 0..3 {
    if step == 1 { tab.type("Turn of Spouse", "not recognized") }
    if step == 2 { tab.reload() }
    choose_from_menu(tab, "Download the unreadable register")
    expect tab.downloads()[step].text() == damaged
  }
}

// The sample as it was saved when a consent was a tick, with all three ticks on Chapel Green 2.
fn ticked_sample() -> Text {
  var text = json.encode(sample.cemetery())
  for (now, then) in [
    (`{"stet_version":2,"person":39,"papers":[]}`, `{"person":39,"consents":[]}`),
    (
      `{"stet_version":2,"person":51,"papers":[{"person":50,"kind":"consent","reference":""}]}`,
      `{"person":51,"consents":[50,52,53]}`,
    ),
  ] {
    expect text.contains(now)
    text = text.replace(now, then)
  }

  text
}

test "the ticks in an older register or backup open as undated consents, which count" {
  set_time_limit(120s)
  tab = open_tab("/rules")
  if each(true, false) {
    tab.store(:unsent, "register", ticked_sample())
  } else {
    expect open_backup(tab, ticked_sample()) == ""
  }

  tab.visit("/rules")
  expect tab.value("Days of notice") == ""
  tab.visit(grave_address("Chapel Green 2"))
  consents = ["Gina Marchetti", "Elena Brandt", "Marcus Brandt"].map(it => "{it} Consent, undated")
  expect signers(tab) == consents
  tab.click("Record the burial")
  expect refusal(tab) == "" and tab.is_visible("Buried, 1 Mar 2027")
  expect dossiers(tab)[2] == consents.join(" ")
  tab.click("Undo")
  tab.reload()
  expect signers(tab) == consents
  expect status(tab) == "Every paper that’s needed is in. The burial can go ahead."
}

test "an older backup opens though it has someone's tick twice" {
  found = json.decode<Register>(ticked_sample().replace("[50,52,53]", "[50,52,50]"))
  integrity.verify(found)
}

test "a backup brings back a request's papers, a burial's, and the days of notice" {
  set_time_limit(120s)
  tab = if each(true, false) { open_whitlock_request() } else { open_sobol_request() }
  address = tab.address()
  set_notice_days(tab, "30")
  if address == grave_address("Yew Walk 3") {
    record_burial(tab, "25 Feb 2027")
    edit_person(tab, "Henry Calloway", "Date of death", "1990")
  }

  shown = (signers(tab), dossiers(tab))
  choose_from_menu(tab, "Download a backup")
  fresh = open_tab("/rules", browser: "another")
  expect open_backup(fresh, tab.downloads()[0].text()) == ""
  fresh.visit(address)
  expect (signers(fresh), dossiers(fresh)) == shown
  expect saved_text(fresh) == saved_text(tab)
}

test "a backup with a man married to his mother opens, and can be corrected" {
  set_time_limit(120s)
  book = smiths(is_wed_to_mother: true)
  tab = open_with(Book {}, "/rules")
  expect open_backup(tab, json.encode(book.register)) == ""
  tab.visit("/graves/1")
  expect holders(tab) == ["Tom"]

  tab.visit("/people/3")
  tab.click("Edit")
  tab.type("Date of birth", "1921")
  expect refusal(tab) == "" and tab.is_visible("Born 1921. Died 1990.")
  tab.click("Edit")
  tab.click(css(".people-field:nth-of-type(3) .chip button"))
  expect refusal(tab) == "" and not tab.has_text(css("#family"), "spouse")
  tab.click("Undo")
  expect tab.has_text(css("#family"), "spouse")
}
