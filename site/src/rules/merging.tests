import ./drafting { Book, dated, died, last_seen }

test "a birth becomes the days that both records allow, and the name and the tick stay" {
  (one, other, expected) = each(
    ("1914", "6 Jun 1914", "6 Jun 1914"),
    ("", "1914", "1914"),
    ("", "", ""),
    ("after 1910", "before 1915", "1911 to 1914"),
    ("1910 to 3 Mar 1914", "3 Mar 1914 to 1920", "3 Mar 1914"),
  )
  is_ticked = each(true, false)
  henry = Person { name: "Henry", born: dated(one), has_no_other_kin: is_ticked }
  harry = Person { name: "Harry", born: dated(other), has_no_other_kin: not is_ticked }
  expect combined(Register("Test"), henry, harry) == Person { ..henry, born: dated(expected) }
  expect combined(Register("Test"), harry, henry) == Person { ..harry, born: dated(expected) }
}

test "a fate is the same whichever record stays" {
  (one, other, expected) = each<(Fate, Fate, Fate)>(
    (:living, :living, :living),
    (:living, last_seen("1992"), :living),
    (died(""), died("1995 to 2005"), died("1995 to 2005")),
    (died("1990 to 2000"), died("1995 to 2005"), died("1995 to 2000")),
    (died(""), last_seen("1992"), died("after 1991")),
    (died("1980"), last_seen(""), died("1980")),
    (died("1980"), last_seen("before 1992"), died("1980")),
    (died("1 Jan 1992"), last_seen("1992"), died("1 Jan 1992")),
    (died("1980 to 2000"), last_seen("1990 to 1995"), died("1990 to 2000")),
    (last_seen("1992"), last_seen("2001"), last_seen("2001")),
    (last_seen("1992"), last_seen("1985 to 2001"), last_seen("1992")),
    (last_seen("1992"), last_seen("before 2020"), last_seen("1992")),
  )
  expect shared_fate(one, other) == expected and shared_fate(other, one) == expected
}

test "of two sightings that begin together, the staying person's is kept" {
  (one, other) = each(("1992", "Jan 1992"), ("", "before 1992"))
  expect shared_fate(last_seen(one), last_seen(other)) == last_seen(one)
  expect shared_fate(last_seen(other), last_seen(one)) == last_seen(other)
}

test "a blank parent gives way to a named one" {
  var book = Book {}
  (ada, bob) = (book.person("Ada", "", :living), book.person("Bob", "", :living))
  cy = Person { name: "Cy", mother: ada }
  other = Person { name: "Cy", mother: each(some(ada), none), father: bob }
  expect combined(book.register, cy, other) == Person { ..cy, father: bob }
  expect combined(book.register, other, cy) == Person { ..cy, father: bob }
}

test "two records that disagree are refused, with the reason" {
  var book = Book {}
  (ada, bea) = (book.person("Ada", "", :living), book.person("Bea", "", :living))
  cy = Person { name: "Cy", born: dated("1914"), fate: died("1991"), mother: ada, father: bea }
  (other, message) = each(
    (
      Person { ..cy, born: dated("after 1914") },
      "The dates of birth, 1914 and after 1914, have no day in common.",
    ),
    (
      Person { ..cy, fate: died("1 Jan 1992") },
      "The dates of death, 1991 and 1 Jan 1992, have no day in common.",
    ),
    (
      Person { ..cy, fate: last_seen("1992") },
      "The death (1991) would come before they were last known alive (1992).",
    ),
    (
      Person { ..cy, fate: :living },
      "One record is of someone living, and the other of someone who has died.",
    ),
    (Person { ..cy, mother: bea }, "They have different mothers, Ada and Bea."),
    (Person { ..cy, father: ada }, "They have different fathers, Bea and Ada."),
  )
  expect combined(book.register, cy, other) fails Problem { message }
  expect combined(book.register, other, cy) fails Problem { .. }
}
