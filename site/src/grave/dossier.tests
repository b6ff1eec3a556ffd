// The papers that a requested burial keeps.
import test_tabs { BrowserTab, css }
import ../visits {
  answer, asked, dossiers, edit_person, enter_consent, holders, open_grave, open_sobol_request,
  open_whitlock_request, person_address, record_burial, refusal, refusal_for_date, saved_text,
  set_notice_days,
}

with test_tabs

const no_consent = "No consent on record"
const needs_day = "Give the exact day, such as 3 Mar 2027."

const too_early =
  "The burial can’t be dated before Dennis Calloway’s consent was signed, on 25 Feb 2027."

const whitlock_dossiers: List<Text> = [
  no_consent,
  no_consent,
  "Margaret Ames Consent signed 20 Feb 2027 · Box 1 Susan Okafor Consent signed 22 Feb 2027 Dennis Calloway Consent signed 25 Feb 2027 Holders undecided at the time",
]

fn expect_dates_refused(tab: BrowserTab, dates: [(Str, Str)]) {
  for (date, why) in dates { expect (date, refusal_for_date(tab, date)) == (date, why) }
}

test "a burial needs an exact day that's no earlier than its consents, and shows and prints them" {
  set_time_limit(120s)
  tab = open_whitlock_request()
  tab.click("Record the burial")
  expect_dates_refused(tab, [
    ("19 Feb 2027", too_early),
    ("24 Feb 2027", too_early),
    ("Feb 2027", needs_day),
    ("", needs_day),
    ("2 Mar 2027", "The records would put Walter Ames’s burial (2 Mar 2027) in the future."),
  ])
  tab.type("Date", "25 Feb 2027")
  expect refusal(tab) == "" and tab.is_visible("1 of 4 spaces left")
  expect dossiers(tab) == whitlock_dossiers
  tab.set_printing(true)
  expect dossiers(tab) == whitlock_dossiers and tab.is_visible("Holders undecided at the time")
}

test "nothing that's entered later changes a burial's papers" {
  set_time_limit(120s)
  tab = open_whitlock_request()
  record_burial(tab, "25 Feb 2027")
  edit_person(tab, "Henry Calloway", "Date of death", "1990")
  expect holders(tab) == ["Margaret Ames", "Susan Okafor"]
  edit_person(tab, "Susan Okafor", "Name", "Susan Bell")
  tab.reload()
  expect dossiers(tab) == whitlock_dossiers

  tab.click("Edit the burial of Walter Ames")
  expect_dates_refused(tab, [
    ("24 Feb 2027", too_early),
    ("26 Feb 2027 to 27 Feb 2027", needs_day),
    ("", needs_day),
    ("1 Mar 2027", "A burial that has been recorded can’t be moved to today or later."),
  ])
  tab.type("Date", "26 Feb 2027")
  expect refusal(tab) == "" and tab.is_visible("Buried, 26 Feb 2027")
  tab.click("Edit the burial of Walter Ames")
  tab.type("Who was buried", "Henry Calloway")
  expect refusal(tab) == "This burial has papers, so its person can’t be changed."
  tab.click("Cancel")
  expect dossiers(tab) == whitlock_dossiers

  tab.visit(person_address("Dennis Calloway"))
  tab.click("Edit")
  expect refusal(tab, "Remove")
    == "Dennis Calloway is named in the records of Yew Walk 3. Change those first."
}

test "a burial keeps only the papers that counted, and isn't held to the others' days" {
  set_time_limit(120s)
  tab = open_grave("Yew Walk 3")
  enter_consent(tab, "Dennis Calloway")
  edit_person(tab, "Henry Calloway", "Date of death", "1990")
  for name in ["Margaret Ames", "Susan Okafor"] { enter_consent(tab, name, "2 Feb 2027") }
  record_burial(tab, each("1 Mar 2027", "2 Feb 2027"))
  expect dossiers(tab)[2]
    == "Margaret Ames Consent signed 2 Feb 2027 Susan Okafor Consent signed 2 Feb 2027"
}

test "a burial follows the day that its notice ran out, and keeps that day" {
  set_time_limit(120s)
  tab = open_sobol_request()
  set_notice_days(tab, "30")
  tab.click("Record the burial")
  why = "The burial can’t be dated before the notice for Marek Sobol ran out, on 1 Mar 2027."
  expect_dates_refused(tab, [("28 Feb 2027", why)])
  tab.type("Date", "1 Mar 2027")
  expect refusal(tab) == ""
  for days in ["30", "60", "", "1"] {
    set_notice_days(tab, days)
    expect tab.texts(css(".dossier p")) == [
      "Halina Reyes Consent signed 1 Feb 2027",
      "Tessa Sobol Consent signed 1 Feb 2027",
      "Marek Sobol Notice published 30 Jan 2027 Ran out on 1 Mar 2027",
    ]
  }

  tab.click("Edit the burial of Una Sobol")
  expect_dates_refused(tab, [("28 Feb 2027", why)])
}

test "a burial with papers is removed only after a question" {
  set_time_limit(120s)
  tab = open_whitlock_request()
  record_burial(tab, "25 Feb 2027")
  saved = saved_text(tab)
  tab.click("Edit the burial of Walter Ames")
  tab.click("Remove")
  expect asked(tab) == ["Remove the burial of Walter Ames?", "Its 3 papers would go with it."]
  answer(tab, "Cancel")
  expect saved_text(tab) == saved
  tab.click("Remove")
  answer(tab, "Remove")
  expect dossiers(tab) == [no_consent, no_consent]
  tab.click("Undo")
  expect dossiers(tab) == whitlock_dossiers
}
