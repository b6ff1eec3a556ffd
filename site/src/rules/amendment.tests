import ./drafting { Book }
import ./helpers { merged, today }
import ./register { Marriage }

fn is_accepted(before: Book, after: Book, kind: Kind = :entry) -> Bool {
  verify(kind, Archive(before.register, today), after.register, today) catch _ { return false }
  true
}

// Ann and Bob, and the same two with one as the other's parent, as spouses, and as both.
fn ties() -> (Book, Book, Book, Book) {
  var apart = Book {}
  (ann, bob) = (apart.person("Ann", "", :living), apart.person("Bob", "", :living))
  var kin = copy apart
  if each(true, false) {
    kin.register.people[bob].mother = ann
  } else {
    kin.register.people[bob].father = ann
  }

  (one, other) = each((ann, bob), (bob, ann))
  marriages: List<Marriage> = [Marriage { one, other, is_divorced: each(true, false) }]
  var wed = copy apart, both = copy kin
  wed.register.marriages = marriages
  both.register.marriages = marriages
  (apart, kin, wed, both)
}

test "an entry is refused just when it's what makes a parent a spouse, whichever tie comes last" {
  (apart, kin, wed, both) = ties()
  for before in [apart, kin, wed, both] {
    for after in [apart, kin, wed, both] {
      expect is_accepted(before, after) == (after != both or before == both)
      expect is_accepted(before, after, kind: :backup)
    }
  }
}

test "such a marriage that's there already excuses no other, and may be turned into a divorce" {
  (_, _, _, before) = ties()
  var after = copy before
  after.register.marriages[0].is_divorced = not before.register.marriages[0].is_divorced
  expect is_accepted(before, after)

  ann = before.register.people.keys()[0]
  cy = after.spouse(ann, "Cy", "", :living)
  after.register.people[cy].mother = ann
  if each(true, false) { _ = after.register.marriages.remove(0) }
  expect not is_accepted(before, after)
}

test "a merge is refused if it makes a parent a spouse, and not if they were one already" {
  var (_, kin, _, both) = ties()
  at = each(0, 1)
  (person, relative) = (kin.register.people.keys()[at], kin.register.people.keys()[1 - at])
  twin = kin.spouse(relative, "Twin", "", :living, is_divorced: each(true, false))
  expect both.person("Twin", "", :living) == twin

  (staying, going) = each((person, twin), (twin, person))
  expect merged(kin, staying, going) fails Problem { .. }
  expect merged(both, staying, going).marriages.size == 1
}
