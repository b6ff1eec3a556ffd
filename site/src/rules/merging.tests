import random
import ../sample/sample
import ./drafting { Book, dated, died, last_seen }
import ./closing
import ./requests
import ./helpers { bought_by_ada, merged, today }
import ./register { PaperKind }

test "a birth becomes the days that both records allow, and the name and the tick stay" {
  (one, other, expected) = each(
    ("1914", "6 Jun 1914", "6 Jun 1914"),
    ("", "1914", "1914"),
    ("", "", ""),
    ("after 1910", "before 1915", "1911 to 1914"),
    ("1910 to 3 Mar 1914", "3 Mar 1914 to 1920", "3 Mar 1914"),
  )
  is_ticked = each(true, false)
  henry = Person { name: "Henry", born: dated(one), has_no_other_kin: is_ticked }
  harry = Person { name: "Harry", born: dated(other), has_no_other_kin: not is_ticked }
  expect combined(Register("Test"), henry, harry) == Person { ..henry, born: dated(expected) }
  expect combined(Register("Test"), harry, henry) == Person { ..harry, born: dated(expected) }
}

test "a fate is the same whichever record stays" {
  (one, other, expected) = each<(Fate, Fate, Fate)>(
    (:living, :living, :living),
    (:living, last_seen("1992"), :living),
    (died(""), died("1995 to 2005"), died("1995 to 2005")),
    (died("1990 to 2000"), died("1995 to 2005"), died("1995 to 2000")),
    (died(""), last_seen("1992"), died("after 1991")),
    (died("1980"), last_seen(""), died("1980")),
    (died("1980"), last_seen("before 1992"), died("1980")),
    (died("1 Jan 1992"), last_seen("1992"), died("1 Jan 1992")),
    (died("1980 to 2000"), last_seen("1990 to 1995"), died("1990 to 2000")),
    (last_seen("1992"), last_seen("2001"), last_seen("2001")),
    (last_seen("1992"), last_seen("1985 to 2001"), last_seen("1992")),
    (last_seen("1992"), last_seen("before 2020"), last_seen("1992")),
  )
  expect shared_fate(one, other) == expected and shared_fate(other, one) == expected
}

test "of two sightings that begin together, the staying person's is kept" {
  (one, other) = each(("1992", "Jan 1992"), ("", "before 1992"))
  expect shared_fate(last_seen(one), last_seen(other)) == last_seen(one)
  expect shared_fate(last_seen(other), last_seen(one)) == last_seen(other)
}

test "a sighting in either record has to end no earlier than the merged birth can begin" {
  (seen, born, is_merged) = each(
    ("1940", "1952", false),
    ("before 1952", "after 1951", false),
    ("1940 to 1 Jan 1952", "1952", true),
    ("after 1940", "1952", true),
    ("", "1952", true),
    ("1940", "before 1952", true),
    ("1940", "", true),
  )
  var book = Book {}
  dan = book.person("Dan", "", last_seen(seen))
  daniel = book.person("Daniel", born, each(:living, died(""), last_seen(""), last_seen("1992")))
  (staying, going) = each((dan, daniel), (daniel, dan))
  if is_merged {
    expect merged(book, staying, going).people[staying].born == dated(born)
  } else {
    expect merged(book, staying, going) fails Problem { .. }
  }
}

test "a blank parent gives way to a named one" {
  var book = Book {}
  (ada, bob) = (book.person("Ada", "", :living), book.person("Bob", "", :living))
  cy = Person { name: "Cy", mother: ada }
  other = Person { name: "Cy", mother: each(some(ada), none), father: bob }
  expect combined(book.register, cy, other) == Person { ..cy, father: bob }
  expect combined(book.register, other, cy) == Person { ..cy, father: bob }
}

test "two records that disagree are refused, with the reason" {
  var book = Book {}
  (ada, bea) = (book.person("Ada", "", :living), book.person("Bea", "", :living))
  cy = Person { name: "Cy", born: dated("1914"), fate: died("1991"), mother: ada, father: bea }
  (other, message) = each(
    (
      Person { ..cy, born: dated("after 1914") },
      "The dates of birth, 1914 and after 1914, have no day in common.",
    ),
    (
      Person { ..cy, fate: died("1 Jan 1992") },
      "The dates of death, 1991 and 1 Jan 1992, have no day in common.",
    ),
    (
      Person { ..cy, fate: last_seen("1992") },
      "The death (1991) would come before they were last known alive (1992).",
    ),
    (
      Person { ..cy, fate: :living },
      "One record is of someone living, and the other of someone who has died.",
    ),
    (Person { ..cy, mother: bea }, "They have different mothers, Ada and Bea."),
    (Person { ..cy, father: ada }, "They have different fathers, Bea and Ada."),
  )
  expect combined(book.register, cy, other) fails Problem { message }
  expect combined(book.register, other, cy) fails Problem { .. }
}

// Enters someone a second time, as an old book might. Each of their details is left with one of the
// two records, and each record that named them names either.
fn split(edit register: Register, id: PersonId, seed: u32) -> PersonId {
  var rng = random.new(seed), own = copy register.people[id], other = Person { name: "Twin" }
  if rng.below(2) == 0 { other.born = replace(edit own.born, other.born) }
  if rng.below(2) == 0 { other.fate = replace(edit own.fate, other.fate) }
  if rng.below(2) == 0 { other.mother = own.mother.take() }
  if rng.below(2) == 0 { other.father = own.father.take() }
  register.people[id] = own
  twin = register.add_person(other)
  each_mention(edit register, it => if it == id and rng.below(2) == 0 { it = twin })
  twin
}

fn each_mention(edit register: Register, change: fn(edit PersonId)) {
  for _, edit person in register.people {
    if edit person.mother is some(id) { change(edit id) }
    if edit person.father is some(id) { change(edit id) }
  }

  for edit marriage in register.marriages {
    change(edit marriage.one)
    change(edit marriage.other)
  }

  for _, edit grave in register.graves {
    if edit grave.deed is some(deed) {
      for edit id in deed.grantees { change(edit id) }
    }

    for edit transfer in grave.transfers {
      change(edit transfer.giver)
      for edit id in transfer.recipients { change(edit id) }
    }

    for edit burial in grave.burials {
      change(edit burial.person)
      if edit burial.dossier is some(dossier) {
        for edit kept in dossier.papers { change(edit kept.paper.person) }
      }
    }

    if edit grave.request is some(request) {
      change(edit request.person)
      for edit paper in request.papers { change(edit paper.person) }
    }
  }
}

// The sample, with Walter Ames buried on his family's consent.
fn sample_with_dossier() -> Register {
  var register = sample.cemetery()
  id = register.graves.keys()[2]
  walter = register.graves[id].request?.person else panic("the sample has a request")
  for person, it in copy register.people {
    if ["Margaret Ames", "Susan Okafor", "Dennis Calloway"].has(it.name) {
      requests.file_paper(edit register, id, walter, Paper { person, day: today }, today)
    }
  }

  closing.close_request(edit register, id, walter, today, today)
  register
}

test "merging puts back together anyone in the sample who was entered twice" {
  set_time_limit(120s)
  whole = sample_with_dossier()
  for id in whole.people.keys() {
    for seed in 0..4 {
      var book = Book { register: whole }
      twin = split(edit book.register, id, u32(4 * Int(id) + seed))
      expect merged(book, id, twin) == Register { ..whole, last_id: book.register.last_id }
    }
  }
}

test "a deed, recipients, a marriage or a divorce that would be repeated has them once" {
  var (book, id, ada) = bought_by_ada("1990")
  (ann, anne) = (book.person("Ann", "", :living), book.person("Anne", "", :living))
  is_divorced = each(true, false)
  bob = book.spouse(anne, "Bob", "", :living, is_divorced)
  cy = book.spouse(anne, "Cy", "", :living)
  (one, other) = each((ann, bob), (bob, ann))
  book.register.marriages.push(Marriage { one, other, is_divorced })
  book.deed(id, "1935", [anne, ada, ann])
  book.transfer(id, "1950", anne, [ann, bob, anne])

  after = merged(book, ann, anne)
  expect after.graves[id].deed?.grantees == [ann, ada]
  expect after.graves[id].transfers.map(it => (it.giver, it.recipients)) == [(ann, [ann, bob])]
  expect after.marriages
    == [Marriage { one: ann, other: bob, is_divorced }, Marriage { one: ann, other: cy }]
}

test "nobody is merged with themselves, or with someone who isn't in the register" {
  (book, _, ada) = bought_by_ada("1990")
  (staying, going) = each((ada, ada), (ada, PersonId(99)), (PersonId(99), ada))
  expect merged(book, staying, going) fails Problem { .. }
}

// Why Anne can't be merged into Ann, once `enter` has given them their other records.
fn refusal(fate: Fate, enter: fn(edit Book, PersonId, PersonId)) -> Text {
  var book = Book {}
  (ann, anne) = (book.person("Ann", "", fate), book.person("Anne", "", fate))
  enter(edit book, ann, anne)
  _ = merged(book, ann, anne) catch problem { return problem.message }
  ""
}

test "nobody ends up with more than one burial or request" {
  (is_ann_buried, is_anne_buried, expected) = each(
    (true, true, "a burial in Yew 1 and a burial in Yew 2"),
    (true, false, "a burial in Yew 1 and an open request for Yew 2"),
    (false, true, "an open request for Yew 1 and a burial in Yew 2"),
    (false, false, "an open request for Yew 1 and an open request for Yew 2"),
  )
  expect refusal(died(""), (book, ann, anne) => {
    for at, (person, is_buried) in [(ann, is_ann_buried), (anne, is_anne_buried)] {
      id = book.grave("Yew", at + 1)
      if is_buried {
        book.bury(id, person, "")
      } else {
        book.register.graves[id].request = Request { person }
      }
    }
  }) == "Ann would have {expected}."
}

test "nobody ends up in a family that can't be" {
  expect refusal(:living, (book, ann, anne) => {
    book.register.marriages.push(Marriage { one: ann, other: anne })
  }) == "Ann can’t be their own spouse."

  expect refusal(:living, (book, ann, anne) => {
    bob = book.spouse(ann, "Bob", "", :living)
    book.register.marriages.push(Marriage { one: bob, other: anne, is_divorced: true })
  }) == "Ann would be both married to and divorced from Bob."

  expect refusal(:living, (book, ann, anne) => {
    bea = book.person("Bea", "", :living, mother: anne)
    book.register.people[ann].mother = bea
  }) == "Ann would be their own ancestor."

  expect refusal(:living, (book, ann, anne) => { book.person("Cy", "", :living, ann, anne) })
    == "Cy can’t have one person as both parents."
}

test "a transfer between the two records stops a merge" {
  expect refusal(:living, (book, ann, anne) => book.transfer(book.grave("Yew", 1), "", anne, [ann]))
    == "A transfer of Yew 1 would be from Ann to Ann alone."
}

test "a merge drops no paper from a request, so it's refused if two are of one kind" {
  (one, other, expected) = each<(PaperKind, PaperKind, Text)>(
    (:consent, :notice, ""),
    (
      :consent,
      :consent,
      "Ann would have two consents on the request for Yew 1. Take one back first.",
    ),
    (:notice, :notice, "Ann would have two notices on the request for Yew 1. Take one back first."),
  )
  expect refusal(last_seen(""), (book, ann, anne) => {
    (id, bob) = (book.grave("Yew", 1), book.person("Bob", "", died("")))
    papers: List<Paper> = [Paper { person: ann, kind: one }, Paper { person: anne, kind: other }]
    book.register.graves[id].request = Request { person: bob, papers }
  }) == expected
}

test "a merge adds no conflict, whether or not other dates conflict already" {
  other_birth = each("1990", "2099")
  (birth, expected) = each(
    ("1950", ""),
    ("1970", "The records would put Ann’s death (1960) too early for Cy’s birth (1970)."),
  )
  expect refusal(last_seen(""), (book, ann, anne) => {
    book.person("Stranger", other_birth, :living)
    book.register.people[ann].fate = died("1960")
    book.person("Cy", birth, :living, mother: anne)
  }) == expected
}

test "someone who'd be over 125, or who's buried, can't turn out to be living" {
  expect refusal(last_seen(""), (book, ann, anne) => {
    book.register.people[ann].born = dated("1890")
    book.register.people[anne].fate = :living
  }) == "Ann would have lived for over 125 years."

  expect refusal(last_seen(""), (book, ann, anne) => {
    book.bury(book.grave("Yew", 1), ann, "")
    book.register.people[anne].fate = :living
  }) == "Ann can’t be both living and buried."
}
