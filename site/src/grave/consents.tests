// Taking consent on paper.
import test_tabs
import ../visits { enter_consent, open_grave, refusal, signers, status }

with test_tabs

const needs_day = "Give the exact day, such as 3 Mar 2027."

test "a consent is dated today at first, and needs an exact day that has come" {
  set_time_limit(120s)
  tab = open_grave("Chapel Green 2")
  tab.click("Enter consent for Elena Brandt")
  expect tab.value("Signed on") == "1 Mar 2027"
  for (day, why) in [
    ("2 Mar 2027", "A paper can’t be dated in the future."),
    ("Feb 2027", needs_day),
    ("", needs_day),
  ] {
    tab.type("Signed on", day)
    expect refusal(tab) == why
  }

  tab.click("Cancel")
  enter_consent(tab, "Elena Brandt", filed: " Box 1 ")
  expect signers(tab) == [
    "Gina Marchetti Consent, undated",
    "Elena Brandt Consent signed 1 Mar 2027 · Box 1",
    "Marcus Brandt Enter consent",
  ]
  expect status(tab) == "Waiting for Marcus Brandt."
}

test "an undated consent may stay undated, until it's given a day" {
  set_time_limit(120s)
  tab = open_grave("Chapel Green 2")
  tab.click("Edit the consent of Gina Marchetti")
  tab.type("Where it’s filed", "Box 2")
  expect refusal(tab) == "" and signers(tab)[0] == "Gina Marchetti Consent, undated · Box 2"

  tab.click("Edit the consent of Gina Marchetti")
  tab.type("Signed on", "Feb 2027")
  expect refusal(tab) == needs_day
  tab.type("Signed on", "2 Feb 2027")
  expect refusal(tab) == ""
    and signers(tab)[0] == "Gina Marchetti Consent signed 2 Feb 2027 · Box 2"

  tab.click("Edit the consent of Gina Marchetti")
  tab.type("Signed on", "")
  expect refusal(tab) == needs_day
}
