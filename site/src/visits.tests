// Steps that the page tests share.
import json
import test_tabs { BrowserTab, css, open_tab }
import ./rules/drafting { Book }
import ./rules/register { Register }
import ./sample/sample

pub fn grave_address(label: Str) -> Text {
  graves = sample.cemetery().graves
  id = graves.keys().first_where(it => graves[it].label() == label) else panic("no such grave")
  "/graves/{Int(id)}"
}

// This goes by the address, since the map needs Chromium, which is slower.
pub fn open_grave(label: Str) -> BrowserTab { open_tab(grave_address(label)) }

pub fn person_address(name: Str) -> Text {
  people = sample.cemetery().people
  id = people.keys().first_where(it => people[it].name == name) else panic("no such person")
  "/people/{Int(id)}"
}

pub fn open_person(name: Str) -> BrowserTab { open_tab(person_address(name)) }

pub fn open_with(book: Book, address: Str) -> BrowserTab {
  tab = open_tab("/rules")
  tab.store(:unsent, "register", json.encode(book.register))
  tab.visit(address)
  tab
}

// Opens a grave or a person by the search box, since a visit would reload the page and lose what
// can be undone. It picks the row, since Enter takes the first, which may be a longer name.
pub fn go_to(tab: BrowserTab, name: Str) {
  tab.type("Find a grave or a person", name)
  tab.click(css("[role=option]", showing: name))
}

pub fn saved_text(tab: BrowserTab) -> Text? { tab.stored(:unsent, "register") }

pub fn saved_register(tab: BrowserTab) -> Register? {
  json.try_decode<Register>(try saved_text(tab))
}

// A person's name and dates, from the top of their screen.
pub fn life(tab: BrowserTab) -> Text { tab.texts(css(".heading hgroup > *")).join(": ") }

pub fn family(tab: BrowserTab) -> List<Text> { tab.texts(css("#family .person-card")) }

pub fn holders(tab: BrowserTab) -> List<Text> { tab.texts(css("#answer .person-card b")) }
pub fn wanted(tab: BrowserTab) -> List<Text> { tab.texts(css("#answer .wanted b")) }

pub fn fill(tab: BrowserTab, fields: [(Str, Str)]) {
  for (field, text) in fields { tab.type(field, text) }
}

// Sends the open form, and returns why it was refused.
pub fn refusal(tab: BrowserTab, button: Str = "Save") -> Text {
  tab.click(button)
  tab.texts(css("dialog .alert")).join("")
}

pub fn refusal_for_date(tab: BrowserTab, date: Str) -> Text {
  tab.type("Date", date)
  refusal(tab)
}

pub const question = "dialog:not(.record)"

pub fn asked(tab: BrowserTab) -> List<Text> { tab.texts(css("{question} :is(h2, p)")) }
pub fn answer(tab: BrowserTab, button: Str) { tab.click(css("{question} button", text: button)) }

pub const living = ("Alive today?", "Living")
pub const has_died = ("Alive today?", "Has died")

// Fills in a new person's form, and leaves it open.
pub fn begin_person(tab: BrowserTab, name: Str, fields: [(Str, Str)]) {
  tab.click("People")
  tab.click("Add a person")
  tab.type("Name", name)
  fill(tab, fields)
}

pub fn add_person(tab: BrowserTab, name: Str, fields: [(Str, Str)]) {
  begin_person(tab, name, fields)
  expect refusal(tab) == ""
}

pub fn add_deed(tab: BrowserTab, buyer: Str, date: Str) {
  tab.click("Add the deed")
  fill(tab, [("Granted to", buyer), ("Date", date)])
  expect refusal(tab) == ""
}

pub fn add_transfer(tab: BrowserTab, from: Str, to: Str, date: Str) {
  tab.click("Add a transfer")
  fill(tab, [("From", from), ("To", to), ("Date", date)])
  expect refusal(tab) == ""
}

// Goes as far as the question about merging into the person on screen, and returns why it was
// refused if it doesn't get there.
pub fn begin_merge(tab: BrowserTab, duplicate: Str) -> Text {
  tab.click("Merge a duplicate")
  tab.type("The duplicate", duplicate)
  refusal(tab, "Continue")
}

pub fn merge(tab: BrowserTab, duplicate: Str) {
  expect begin_merge(tab, duplicate) == ""
  answer(tab, "Merge")
  expect tab.count(css("dialog")) == 0
}

pub fn expect_merge_refused(tab: BrowserTab, duplicate: Str, why: Str) {
  before = saved_text(tab)
  expect begin_merge(tab, duplicate) == why
  expect asked(tab).is_empty() and saved_text(tab) == before
}

pub fn choose_from_menu(tab: BrowserTab, item: Str) {
  tab.click("Register")
  tab.click(item)
}

pub fn drop_file(tab: BrowserTab, name: Str, text: Str) {
  tab.add_file(name, "application/json", text.bytes)
  tab.drop_files(css(".drop-zone"), [name])
}

// Returns why it was refused, if it was.
pub fn open_backup(tab: BrowserTab, text: Str) -> Text {
  choose_from_menu(tab, "Open a backup")
  drop_file(tab, "backup.json", text)
  refusal(tab)
}

pub fn status(tab: BrowserTab) -> Text { tab.texts(css("#request .alert")).join("") }

// Each person on the request, with their papers or else the button that's offered.
pub fn signers(tab: BrowserTab) -> List<Text> { tab.texts(css("#request .signer")) }

pub fn start_request(tab: BrowserTab, name: Str) {
  tab.click("Start a request")
  tab.type("Who is to be buried", name)
  expect refusal(tab) == ""
}

pub fn enter_consent(tab: BrowserTab, name: Str, day: Str? = none, filed: Str = "") {
  tab.click("Enter consent for {name}")
  if day is some(text) { tab.type("Signed on", text) }
  tab.type("Where it’s filed", filed)
  expect refusal(tab) == ""
}

pub fn take_back(tab: BrowserTab, paper: Str) {
  tab.click("Edit the {paper}")
  expect refusal(tab, "Take it back") == ""
}

// Corrects someone's record from their own screen, and comes back.
pub fn edit_person(tab: BrowserTab, name: Str, field: Str, text: Str) {
  address = tab.address()
  tab.visit(person_address(name))
  tab.click("Edit")
  tab.type(field, text)
  expect refusal(tab) == ""
  tab.visit(address)
}

pub fn set_notice_days(tab: BrowserTab, days: Str) {
  address = tab.address()
  tab.visit("/rules")
  tab.type("Days of notice", days)
  tab.press("enter")
  tab.visit(address)
}

// A request on Orchard 2, with two consents and a notice of 30 January for Marek, who's untraced.
pub fn open_sobol_request() -> BrowserTab {
  tab = open_grave("Orchard 2")
  start_request(tab, "Una Sobol")
  expect signers(tab)
    == ["Halina Reyes Enter consent", "Marek Sobol Enter notice", "Tessa Sobol Enter consent"]
  for name in ["Halina Reyes", "Tessa Sobol"] { enter_consent(tab, name, "1 Feb 2027") }
  tab.click("Enter notice for Marek Sobol")
  tab.type("Published on", "30 Jan 2027")
  expect refusal(tab) == ""
  tab
}

// What's shown under each burial.
pub fn dossiers(tab: BrowserTab) -> List<Text> { tab.texts(css("#spaces .dossier")) }

// The request on Yew Walk 3, once all three who may hold it have signed.
pub fn open_whitlock_request() -> BrowserTab {
  tab = open_grave("Yew Walk 3")
  enter_consent(tab, "Margaret Ames", "20 Feb 2027", "Box 1")
  enter_consent(tab, "Susan Okafor", "22 Feb 2027")
  enter_consent(tab, "Dennis Calloway", "25 Feb 2027")
  tab
}

pub fn record_burial(tab: BrowserTab, day: Str) {
  tab.click("Record the burial")
  tab.type("Date", day)
  expect refusal(tab) == ""
}
