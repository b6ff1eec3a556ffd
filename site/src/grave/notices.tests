// Notices for people who are untraced.
import test_tabs { css, wait }
import ../visits {
  edit_person, enter_consent, holders, open_grave, open_sobol_request, refusal, set_notice_days,
  signers, start_request, status, take_back,
}

with test_tabs

const notice = "Notice published 30 Jan 2027"

test "a notice counts from the day that it runs out, by the present setting" {
  set_time_limit(120s)
  tab = open_sobol_request()
  for (days, marek, is_awaited) in [
    ("", "“Days of notice” is blank in Rules. Doesn’t count now", true),
    ("30", "Ran out on 1 Mar 2027", false),
    ("31", "Runs out on 2 Mar 2027", true),
  ] {
    set_notice_days(tab, days)
    expect signers(tab)[1] == "Marek Sobol {notice} {marek}"
    expect (status(tab) == "Waiting for Marek Sobol.") == is_awaited
    expect tab.is_disabled("Record the burial") == is_awaited
  }

  wait(24h)
  expect tab.is_enabled("Record the burial") and tab.is_visible("Ran out on 2 Mar 2027")
}

test "a notice covers no heir, and counts only while its person is untraced" {
  set_time_limit(120s)
  tab = open_sobol_request()
  set_notice_days(tab, "30")
  take_back(tab, "consent of Tessa Sobol")
  expect status(tab) == "Waiting for Tessa Sobol."
  enter_consent(tab, "Tessa Sobol")
  edit_person(tab, "Marek Sobol", "Alive today?", "Living")
  expect holders(tab) == ["Halina Reyes", "Marek Sobol"]
    and status(tab) == "Waiting for Marek Sobol."
  expect signers(tab) == [
    "Halina Reyes Consent signed 1 Feb 2027",
    "Marek Sobol Enter consent {notice} Ran out on 1 Mar 2027 Doesn’t count now",
    "Tessa Sobol Consent signed 1 Mar 2027 Doesn’t count now",
  ]

  // His consent goes beside the notice, and outlasts his being lost again.
  enter_consent(tab, "Marek Sobol")
  set_notice_days(tab, "")
  edit_person(tab, "Marek Sobol", "Alive today?", "Not known")
  expect tab.count(css(".signer .entry")) == 4 and tab.count(css(".signer .badge")) == 1
  expect tab.is_enabled("Record the burial")
}

test "a notice can't be dated before its person's birth" {
  set_time_limit(120s)
  tab = open_grave("Orchard 2")
  set_notice_days(tab, "90")
  start_request(tab, "Una Sobol")
  tab.click("Enter notice for Marek Sobol")
  for day in ["28 Feb 1927", "31 Dec 1934"] {
    tab.type("Published on", day)
    expect refusal(tab) == "A paper can’t be dated before Marek Sobol’s birth (1935)."
  }

  tab.type("Published on", "28 Feb 2027")
  expect refusal(tab) == ""
  expect signers(tab)[1] == "Marek Sobol Notice published 28 Feb 2027 Runs out on 29 May 2027"
}
