fn between(first: Str, last: Str) -> When {
  When { earliest: Date.parse(first), latest: Date.parse(last) }
}

test "a day can be written in several ways" {
  typed = each("3 Mar 1961", " 3 march  1961 ", "March 3, 1961", "Mar. 3 1961", "1961-03-03")
  expect When.parse(typed) == between("1961-03-03", "1961-03-03")
}

test "a vague date covers every day that it could be" {
  expect When.parse("1961") == between("1961-01-01", "1961-12-31")
  expect When.parse("Feb 1960") == between("1960-02-01", "1960-02-29")
  expect When.parse("1940 to Jun 1945") == between("1940-01-01", "1945-06-30")
  expect When.parse("before 1950") == between("", "1949-12-31")
  expect When.parse("after 1950") == between("1951-01-01", "")
  expect When.parse("  ") == unknown
}

test "a date that could be misread, or can't exist, is refused" {
  typed = each(
    "3/4/1950",
    "3 4 1950",
    "61",
    "30 Feb 1961",
    "ju 1961",
    "1950 to 1940",
    "before",
    "about 1950",
  )
  expect When.parse(typed) is none
}

test "a date is shown as briefly as it can be" {
  typed = each(
    "1961",
    "Jan 1961",
    "Dec 1961",
    "1 Jan 1961",
    "1940 to 1945",
    "before 1950",
    "after Jun 1950",
  )
  expect When.parse(typed)?.text() == typed
}

test "what's shown reads back the same" (start: u16, length: u16) {
  first = Date.from_day_number(Int(start) - 40_000)
  last = Date.from_day_number(Int(start) - 40_000 + length)
  date = When { earliest: each(some(first), none), latest: each(some(last), none) }
  expect When.parse(date.text()) == date
}

test "two dates share just the days that both allow" {
  ends: List<Int?> = [none, 1, 2, 3]
  spans = ends
    .flat_map(from => ends.map(to => (from, to)))
    .filter(((from, to)) => (from else 0) <= (to else 4))
  dates = spans.map(((from, to)) => When {
    earliest: from.map(day => Date.from_day_number(day)),
    latest: to.map(day => Date.from_day_number(day)),
  })

  for one in dates {
    for other in dates {
      in_both = days_of(one).filter(day => days_of(other).has(day))
      expect one.shared_with(other).map(it => days_of(it))
        == if in_both.is_empty() { none } else { some(in_both) }
    }
  }
}

// Days 0 and 4 stand for the open ends.
fn days_of(date: When) -> List<Int> {
  (first, last) = (date.earliest?.day_number() else 0, date.latest?.day_number() else 4)
  List.filled_by(last - first + 1, at => first + at)
}
