// A burial isn't dated back to when someone else held the grave.
import test_tabs
import ../rules/drafting { Book, died }
import ../visits {
  add_transfer, enter_consent, open_grave, open_whitlock_request, open_with, record_burial,
  refusal_for_date, start_request,
}

with test_tabs

const transfer = "Daniel Adler’s transfer to Gail Tanner (20 Feb 2027)"

test "a burial can't be dated, or corrected to, before the transfer to those who consented" {
  set_time_limit(120s)
  tab = open_grave("Chapel Green 7")
  add_transfer(tab, "Daniel Adler", "Gail Tanner", "20 Feb 2027")
  start_request(tab, "Una Tanner")
  enter_consent(tab, "Gail Tanner", "1 Feb 2027")
  tab.click("Record the burial")
  for day in ["5 Feb 2027", "19 Feb 2027"] {
    expect refusal_for_date(tab, day) == "The burial can’t be dated before {transfer}."
  }

  expect refusal_for_date(tab, "20 Feb 2027") == "" and tab.is_visible("Buried, 20 Feb 2027")
  tab.click("Edit the burial of Una Tanner")
  expect refusal_for_date(tab, "5 Feb 2027") == "The burial can’t be moved across {transfer}."
  expect refusal_for_date(tab, "22 Feb 2027") == "" and tab.is_visible("Buried, 22 Feb 2027")
}

test "a burial can't be corrected to after a transfer by those who consented" {
  set_time_limit(120s)
  tab = open_grave("Chapel Green 7")
  start_request(tab, "Una Tanner")
  enter_consent(tab, "Daniel Adler", "1 Feb 2027")
  record_burial(tab, "5 Feb 2027")
  add_transfer(tab, "Daniel Adler", "Gail Tanner", "20 Feb 2027")
  tab.click("Edit the burial of Una Tanner")
  for day in ["22 Feb 2027", "20 Feb 2027"] {
    expect refusal_for_date(tab, day) == "The burial can’t be moved across {transfer}."
  }

  expect refusal_for_date(tab, "19 Feb 2027") == "" and tab.is_visible("Buried, 19 Feb 2027")
}

test "a holder's blank death refuses no burial" {
  set_time_limit(120s)
  tab = open_whitlock_request()
  record_burial(tab, "26 Feb 2027")
  expect tab.is_visible("Buried, 26 Feb 2027")
}

test "a burial can't be dated before the death that made its signer a holder" {
  set_time_limit(120s)
  var book = Book {}
  (grave, hal) = (book.grave("Yew", 1), book.person("Hal", "1940", died("25 Feb 2027")))
  book.person("Dot", "1970", :living, father: hal)
  book.deed(grave, "1980", [hal])
  tab = open_with(book, "/graves/1")
  start_request(tab, "Una")
  enter_consent(tab, "Dot", "15 Feb 2027")
  tab.click("Record the burial")
  expect refusal_for_date(tab, "20 Feb 2027")
    == "The burial can’t be dated before Hal’s death (25 Feb 2027)."
  expect refusal_for_date(tab, "25 Feb 2027") == "" and tab.is_visible("Buried, 25 Feb 2027")
}

test "a burial's date is held to its consent, then to the transfer, and a correction to the past" {
  set_time_limit(120s)
  tab = open_grave("Chapel Green 7")
  add_transfer(tab, "Daniel Adler", "Gail Tanner", "Feb 2027")
  start_request(tab, "Una Tanner")
  enter_consent(tab, "Gail Tanner", "10 Jan 2027")
  unsigned = "The burial can’t be dated before Gail Tanner’s consent was signed, on 10 Jan 2027."
  handover = "Daniel Adler’s transfer to Gail Tanner (Feb 2027)"

  tab.click("Record the burial")
  expect refusal_for_date(tab, "9 Jan 2027") == unsigned
  expect refusal_for_date(tab, "31 Jan 2027") == "The burial can’t be dated before {handover}."
  expect refusal_for_date(tab, "1 Feb 2027") == "" and tab.is_visible("Buried, 1 Feb 2027")

  tab.click("Edit the burial of Una Tanner")
  expect refusal_for_date(tab, "9 Jan 2027") == unsigned
  expect refusal_for_date(tab, "31 Jan 2027") == "The burial can’t be moved across {handover}."
  expect refusal_for_date(tab, "1 Mar 2027")
    == "A burial that has been recorded can’t be moved to today or later."
  expect refusal_for_date(tab, "28 Feb 2027") == "" and tab.is_visible("Buried, 28 Feb 2027")
}
