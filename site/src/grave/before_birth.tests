// Papers and sightings that are dated before their person's birth.
import test_tabs { BrowserTab, css, open_tab }
import ../visits {
  add_person, begin_merge, edit_person, enter_consent, go_to, grave_address, holders, life, merge,
  open_grave, refusal, set_notice_days, signers, start_request, status,
}

with test_tabs

const cleared = "Every paper that’s needed is in. The burial can go ahead."

test "a notice can't be dated before its person's birth" {
  set_time_limit(120s)
  tab = open_grave("Orchard 2")
  set_notice_days(tab, "90")
  start_request(tab, "Una Sobol")
  tab.click("Enter notice for Marek Sobol")
  for day in ["28 Feb 1927", "31 Dec 1934"] {
    tab.type("Published on", day)
    expect refusal(tab) == "A paper can’t be dated before Marek Sobol’s birth (1935)."
  }

  tab.type("Published on", "28 Feb 2027")
  expect refusal(tab) == ""
  expect signers(tab)[1] == "Marek Sobol Notice published 28 Feb 2027 Runs out on 29 May 2027"
}

test "a consent can't be dated before its signer's birth, and stops counting if that's corrected" {
  set_time_limit(120s)
  tab = open_grave("Chapel Green 2")
  tab.click("Enter consent for Elena Brandt")
  tab.type("Signed on", "31 Dec 1971")
  expect refusal(tab) == "A paper can’t be dated before Elena Brandt’s birth (1972)."
  tab.type("Signed on", "1 Jan 1972")
  expect refusal(tab) == ""
  enter_consent(tab, "Marcus Brandt", "1 Feb 2027")
  expect status(tab) == cleared

  edit_person(tab, "Elena Brandt", "Date of birth", "1973")
  expect holders(tab) == ["Gina Marchetti", "Elena Brandt", "Marcus Brandt"]
  expect signers(tab)[1] == "Elena Brandt Consent signed 1 Jan 1972 Doesn’t count now"
  expect status(tab) == "Waiting for Elena Brandt." and tab.is_disabled("Record the burial")

  tab.click("Edit the consent of Elena Brandt")
  tab.type("Signed on", "1 Feb 2027")
  expect refusal(tab) == "" and status(tab) == cleared
}

test "a consent stops counting if a merge puts its signer's birth after it" {
  set_time_limit(120s)
  tab = open_grave("Chapel Green 2")
  enter_consent(tab, "Elena Brandt", "1 Jan 1972")
  add_person(tab, "Ellie Brandt", [("Date of birth", "2 Jan 1972")])
  go_to(tab, "Elena Brandt")
  merge(tab, "Ellie Brandt")
  tab.visit(grave_address("Chapel Green 2"))
  expect signers(tab)[1] == "Elena Brandt Consent signed 1 Jan 1972 Doesn’t count now"
}

test "nobody is merged with someone who was last known alive before they were born" {
  set_time_limit(120s)
  (staying, going) = each(("Daniel Adler", "Dan Adler"), ("Dan Adler", "Daniel Adler"))
  tab = open_tab("/rules")
  add_person(tab, "Dan Adler", [("Last known alive", "1940")])
  go_to(tab, staying)
  expect begin_merge(tab, going)
    == "The birth (1952) would come after Dan Adler was last known alive (1940)."
  tab.click("Cancel")
  expect tab.count(css("dialog")) == 0

  go_to(tab, "Dan Adler")
  tab.click("Edit")
  tab.type("Last known alive", "1952")
  expect refusal(tab) == ""
  go_to(tab, staying)
  merge(tab, going)
  expect life(tab) == "{staying}: Born 1952. Living."
}
