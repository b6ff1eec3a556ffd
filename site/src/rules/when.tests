fn between(first: Str, last: Str) -> When {
  When { earliest: Date.parse(first), latest: Date.parse(last) }
}

test "a day can be written in several ways" {
  typed = each("3 Mar 1961", " 3 march  1961 ", "March 3, 1961", "Mar. 3 1961", "1961-03-03")
  expect When.parse(typed) == between("1961-03-03", "1961-03-03")
}

test "a vague date covers every day that it could be" {
  expect When.parse("1961") == between("1961-01-01", "1961-12-31")
  expect When.parse("Feb 1960") == between("1960-02-01", "1960-02-29")
  expect When.parse("1940 to Jun 1945") == between("1940-01-01", "1945-06-30")
  expect When.parse("before 1950") == between("", "1949-12-31")
  expect When.parse("after 1950") == between("1951-01-01", "")
  expect When.parse("  ") == unknown
}

test "a date that could be misread, or can't exist, is refused" {
  typed = each(
    "3/4/1950",
    "3 4 1950",
    "61",
    "30 Feb 1961",
    "ju 1961",
    "1950 to 1940",
    "before",
    "about 1950",
  )
  expect When.parse(typed) is none
}

test "a date is shown as briefly as it can be" {
  typed = each(
    "1961",
    "Jan 1961",
    "Dec 1961",
    "1 Jan 1961",
    "1940 to 1945",
    "before 1950",
    "after Jun 1950",
  )
  expect When.parse(typed)?.text() == typed
}

test "what's shown reads back the same" (start: u16, length: u16) {
  first = Date.from_day_number(Int(start) - 40_000)
  last = Date.from_day_number(Int(start) - 40_000 + length)
  date = When { earliest: each(some(first), none), latest: each(some(last), none) }
  expect When.parse(date.text()) == date
}
