// Taking consent on paper.
import test_tabs { BrowserTab, css }
import ../rules/drafting { Book, died }
import ../rules/register { Request }
import ../visits {
  answer, asked, edit_person, enter_consent, holders, open_grave, open_person, open_with, refusal,
  signers, start_request, status, wanted,
}

with test_tabs

const needs_day = "Give the exact day, such as 3 Mar 2027."
const cleared = "Every paper that’s needed is in. The burial can go ahead."

test "a consent is dated today at first, and needs an exact day that has come" {
  set_time_limit(120s)
  tab = open_grave("Chapel Green 2")
  tab.click("Enter consent for Elena Brandt")
  expect tab.value("Signed on") == "1 Mar 2027"
  for (day, why) in [
    ("2 Mar 2027", "A paper can’t be dated in the future."),
    ("Feb 2027", needs_day),
    ("", needs_day),
  ] {
    tab.type("Signed on", day)
    expect refusal(tab) == why
  }

  tab.click("Cancel")
  enter_consent(tab, "Elena Brandt", filed: " Box 1 ")
  expect signers(tab) == [
    "Gina Marchetti Consent, undated",
    "Elena Brandt Consent signed 1 Mar 2027 · Box 1",
    "Marcus Brandt Enter consent",
  ]
  expect status(tab) == "Waiting for Marcus Brandt."
}

test "an undated consent may stay undated, until it's given a day" {
  set_time_limit(120s)
  tab = open_grave("Chapel Green 2")
  tab.click("Edit the consent of Gina Marchetti")
  tab.type("Where it’s filed", "Box 2")
  expect refusal(tab) == "" and signers(tab)[0] == "Gina Marchetti Consent, undated · Box 2"

  tab.click("Edit the consent of Gina Marchetti")
  tab.type("Signed on", "Feb 2027")
  expect refusal(tab) == needs_day
  tab.type("Signed on", "2 Feb 2027")
  expect refusal(tab) == ""
    and signers(tab)[0] == "Gina Marchetti Consent signed 2 Feb 2027 · Box 2"

  tab.click("Edit the consent of Gina Marchetti")
  tab.type("Signed on", "")
  expect refusal(tab) == needs_day
}

test "a consent can't be dated before its signer's birth, and stops counting if that's corrected" {
  set_time_limit(120s)
  tab = open_grave("Chapel Green 2")
  tab.click("Enter consent for Elena Brandt")
  tab.type("Signed on", "31 Dec 1971")
  expect refusal(tab) == "A paper can’t be dated before Elena Brandt’s birth (1972)."
  tab.type("Signed on", "1 Jan 1972")
  expect refusal(tab) == ""
  enter_consent(tab, "Marcus Brandt", "1 Feb 2027")
  expect status(tab) == cleared

  edit_person(tab, "Elena Brandt", "Date of birth", "1973")
  expect holders(tab) == ["Gina Marchetti", "Elena Brandt", "Marcus Brandt"]
  expect signers(tab)[1] == "Elena Brandt Consent signed 1 Jan 1972 Doesn’t count now"
  expect status(tab) == "Waiting for Elena Brandt." and tab.is_disabled("Record the burial")

  tab.click("Edit the consent of Elena Brandt")
  tab.type("Signed on", "1 Feb 2027")
  expect refusal(tab) == "" and status(tab) == cleared
}

const may_hold = "Any of these people may hold the grave"

test "an undecided grave's request needs everyone who may hold it, and leaves it undecided" {
  set_time_limit(120s)
  tab = open_grave("Yew Walk 3")
  expect tab.texts(css("#request h3")) == [may_hold]
  expect tab.texts(css(".signer a")) == ["Margaret Ames", "Dennis Calloway", "Susan Okafor"]
  expect tab.texts(css("#request .reminder a"))
    == ["Josiah Whitlock", "Edith Whitlock", "Ruth Calloway", "Henry Calloway"]
  enter_consent(tab, "Margaret Ames", "20 Feb 2027", "Box 1")
  enter_consent(tab, "Susan Okafor", "22 Feb 2027")
  expect status(tab) == "Waiting for Dennis Calloway." and tab.is_disabled("Record the burial")
  enter_consent(tab, "Dennis Calloway", "25 Feb 2027")
  tab.click("Record the burial")
  expect refusal(tab) == "" and tab.is_visible("1 of 4 spaces left")
  expect holders(tab) == [] and wanted(tab) == ["The date of Henry Calloway’s death"]
}

test "a consent stays on the request, and counts only while its signer may hold the grave" {
  set_time_limit(120s)
  tab = open_grave("Yew Walk 3")
  enter_consent(tab, "Dennis Calloway")
  for (death, dennis) in [
    ("1990", "Dennis Calloway Consent signed 1 Mar 2027 Doesn’t count now"),
    ("2005", "Dennis Calloway Consent signed 1 Mar 2027"),
  ] {
    edit_person(tab, "Henry Calloway", "Date of death", death)
    expect signers(tab).size == 3 and signers(tab).has(dennis)
    expect status(tab) == "Waiting for Margaret Ames and Susan Okafor."
    expect not tab.is_visible(may_hold)
  }
}

fn expect_barred(tab: BrowserTab, reason: Str) {
  expect status(tab) == "Consent can’t be taken while {reason}."
  expect tab.count(css(".signer button")) == 0 and tab.is_disabled("Record the burial")
  expect not tab.is_visible("Print consent forms")
}

test "no paper is taken while the deed is missing, or next of kin are wanted" {
  set_time_limit(120s)
  (label, reason) =
    each(("Old Ground 6", "the deed is missing"), ("Yew Walk 5", "next of kin are wanted"))
  tab = open_grave(label)
  start_request(tab, "Una Doe")
  expect_barred(tab, reason)
}

test "no paper is taken if just one reading wants next of kin, or gives the grave back" {
  set_time_limit(120s)
  var book = Book {}
  grave = book.grave("Yew", 1)
  ann = book.person("Ann Lee", "1920", died("3 Mar 2000"))
  bob = book.spouse(ann, "Bob Lee", "1918", died("2000"))
  book.person("Cy Lee", "1945", :living, father: bob)
  book.deed(grave, "1 Jun 1960", [ann])
  book.register.graves[grave].request = Request { person: ann }
  tab = open_with(book, "/graves/1")
  expect_barred(tab, "next of kin are wanted")
  tab.click("There are none")
  expect_barred(tab, "the grave may have gone back to the cemetery")
  tab.click("Enter it")
  tab.type("Date of death", "4 Mar 2000")
  tab.click("Save")
  enter_consent(tab, "Cy Lee")
  tab.click("Record the burial")
  expect refusal(tab) == "" and tab.is_visible("Buried, 1 Mar 2027")
}

test "a consent is refused if another tab has made its signer untraced" {
  set_time_limit(120s)
  (tab, other) = (open_grave("Chapel Green 2"), open_person("Elena Brandt"))
  tab.click("Enter consent for Elena Brandt")
  other.click("Edit")
  other.type("Alive today?", "Not known")
  other.click("Save")
  expect refusal(tab) == "That paper can no longer be taken for Elena Brandt."
}

test "a request with papers is withdrawn only after a question" {
  set_time_limit(120s)
  tab = open_grave("Chapel Green 2")
  tab.click("Withdraw")
  expect asked(tab)
    == ["Withdraw the request to bury Paul Brandt?", "Its 1 paper would go with it."]
  answer(tab, "Cancel")
  expect signers(tab)[0] == "Gina Marchetti Consent, undated" and tab.is_disabled("Undo")
  tab.click("Withdraw")
  answer(tab, "Withdraw")
  expect tab.is_visible("Start a request")
}

test "a yes to withdrawing doesn't cover a paper that another tab entered meanwhile" {
  set_time_limit(120s)
  (tab, other) = (open_grave("Chapel Green 2"), open_grave("Chapel Green 2"))
  tab.click("Withdraw")
  enter_consent(other, "Elena Brandt")
  answer(tab, "Withdraw")
  expect tab.is_visible("This request was changed in another tab, and wasn’t withdrawn.")
  expect status(other) == "Waiting for Marcus Brandt."
}
