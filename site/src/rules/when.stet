// A date as an old record gives it: a day, a month, a year, a range, or nothing at all.
import json { Json }
import time { Date }

// The first and last days that it could have been. An end that's none is open.
pub data When is Json { earliest: Date? = none, latest: Date? = none }
  where are_in_order(earliest, latest)

pub const unknown = When {}

const months: List<Text> = [
  "January", "February", "March", "April", "May", "June",
  "July", "August", "September", "October", "November", "December",
]

fn are_in_order(earliest: Date?, latest: Date?) -> Bool {
  (earliest else return true) <= (latest else return true)
}

pub fn When.on(day: Date) -> When { When { earliest: day, latest: day } }

pub fn When.exact_day(self) -> Date? {
  if @earliest == @latest { @earliest } else { none }
}

pub fn When.rough_year(self) -> Int? { (try (@earliest else @latest)).year }

pub spec fn When.allows(self, day: Date) -> Bool {
  (@earliest else day) <= day <= (@latest else day)
}

// The days that both dates allow, if there are any.
pub fn When.shared_with(self, other: When) -> When? {
  claim every day: Date {
    (result is some(shared) and shared.allows(day)) == (@allows(day) and other.allows(day))
  }

  claim (result is none) == every day: Date { not (@allows(day) and other.allows(day)) }

  earliest = if @begins_before(other) { other.earliest } else { @earliest }
  latest = if other.ends_before(self) { other.latest } else { @latest }
  if not are_in_order(earliest, latest) { return none }
  spec example = earliest else latest else Date { year: 2000, month: 1, day: 1 }
  prove @allows(example) and other.allows(example)
  When { earliest, latest }
}

// A date with no beginning begins before any that has one.
pub fn When.begins_before(self, other: When) -> Bool {
  theirs = other.earliest else return false
  (@earliest else return true) < theirs
}

pub fn When.begins_after(self, day: Date) -> Bool { day < (@earliest else return false) }

fn When.ends_before(self, other: When) -> Bool {
  (@latest else return false) < (other.latest else return true)
}

// Reads what a clerk types. A blank is an unknown date. A date such as 3/4/1950 isn't read, since
// it names two different days.
pub fn When.parse(typed: Str) -> When? {
  plain = typed.lower_ascii().replace(",", " ").replace(".", " ").words().list().join(" ")
  if plain == "" or plain == "unknown" { return unknown }
  if plain.strip_prefix("before ") is some(rest) {
    return When { latest: try (try parse_period(rest)).0.plus_days(-1) }
  }

  if plain.strip_prefix("after ") is some(rest) {
    return When { earliest: try (try parse_period(rest)).1.plus_days(1) }
  }

  (start, end) = plain.cut_text(" to ")
  (earliest, _) = try parse_period(start)
  (_, latest) = try parse_period(end else start)
  if earliest <= latest { When { earliest, latest } } else { none }
}

// Returns the first and last days of a year, a month or a single day.
fn parse_period(text: Str) -> (Date, Date)? {
  if Date.parse(text) is some(day) { return (day, day) }
  words = text.words().list()
  year = try parse_year(try words.last())
  match words[..words.size - 1] {
    [] => (try Date.of(year, 1, 1), try Date.of(year, 12, 31))
    [month] => {
      first = try Date.of(year, try parse_month(month), 1)
      (first, first.year_month().last_day())
    }
    [one, other] => {
      month = try (parse_month(one) else parse_month(other))
      day = try Date.of(year, month, try (one.to_int() else other.to_int()))
      (day, day)
    }
    else => none
  }
}

fn parse_year(word: Str) -> Int? {
  if word.size == 4 { word.parse_digits(10) } else { none }
}

fn parse_month(word: Str) -> Int? {
  if word.size < 3 { return none }
  (try months.find_where(month => month.lower_ascii().starts_with(word))) + 1
}

// Gives the shortest words that `parse` reads back as this date.
pub fn When.text(self) -> Text {
  match (@earliest, @latest) {
    (none, none) => "unknown"
    (none, some(last)) => "before {period_from(last.plus_days(1) else last)}"
    (some(first), none) => "after {period_until(first.plus_days(-1) else first)}"
    (some(first), some(last)) => range_text(first, last)
  }
}

fn range_text(first: Date, last: Date) -> Text {
  if first == last { return day_text(first) }
  if first.day == 1 and last == first.year_month().last_day() { return month_text(first) }
  (start, end) = (period_from(first), period_until(last))
  if start == end { start } else { "{start} to {end}" }
}

// Names the longest period that begins on this day.
fn period_from(day: Date) -> Text {
  if day.day != 1 {
    day_text(day)
  } else if day.month != 1 {
    month_text(day)
  } else {
    year_text(day)
  }
}

// Names the longest period that ends on this day.
fn period_until(day: Date) -> Text {
  if day != day.year_month().last_day() { return day_text(day) }
  if day.month != 12 { month_text(day) } else { year_text(day) }
}

pub fn day_text(day: Date) -> Text { "{day.day} {month_text(day)}" }
fn month_text(day: Date) -> Text { "{months[day.month - 1].first_bytes(3)} {year_text(day)}" }
fn year_text(day: Date) -> Text { day.year.zero_pad(4) }
