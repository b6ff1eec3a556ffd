import ./drafting { Book, died, last_seen }
import ./helpers { today }

fn has_conflict(book: Book) -> Bool { Chronology(book.register, today).conflict() is not none }

fn days_ago(count: Int) -> Text { "{Date.from_day_number(today.day_number() - count)}" }

fn is_refused(born: Str, fate: Fate) -> Bool {
  var book = Book {}
  book.person("Ann", born, fate)
  has_conflict(book)
}

test "a life runs forward, in the past, and for no more than 125 years" {
  expect not is_refused("", died("")) and not is_refused("1950", died("1 Jan 1950"))
  expect is_refused("1950", died("1949"))
  expect not is_refused("1800", died("1925")) and is_refused("1800", died("1927"))
  expect not is_refused("2027", died("8 Jan 2027")) and is_refused("2027", died("9 Jan 2027"))
  expect is_refused("9 Jan 2027", :living) and is_refused("", last_seen("2028"))
}

type Limit = birth | deed | child | mother | father | spouse | grandchild

test "the living were born within 45,656 days of today, whichever record limits the birth" {
  (limit, age) = (each(Limit.all), each(45_655, 45_656, 45_657, 60_000))
  var book = Book {}
  ann = book.person("Ann", "", :living)

  // Each of these says that Ann had been born `age` days ago.
  match limit {
    :birth => book.register.people[ann].born = drafting.dated(days_ago(age))
    :deed => {
      grave = book.grave("Yew", 1)
      book.deed(grave, days_ago(age), [ann])
    }
    :child => {
      book.person("Child", days_ago(age - 1), died(""), mother: ann)
    }
    :mother => {
      mother = book.person("Mother", "", died(days_ago(age)))
      book.register.people[ann].mother = mother
    }
    :father => {
      father = book.person("Father", "", died(days_ago(age + 300)))
      book.register.people[ann].father = father
    }
    :spouse => { book.spouse(ann, "Spouse", "", died(days_ago(age))) }
    :grandchild => {
      child = book.person("Child", "", died(""), mother: ann)
      book.person("Grandchild", days_ago(age - 2), died(""), mother: child)
    }
  }

  expect has_conflict(book) == (age > 45_656)
  if Chronology(book.register, today).conflict() is some(fact) {
    expect (fact.first.subject, fact.then.subject) == (:death(ann), :birth(ann))
  }
}

test "a child can be born soon after its father's death, but not after its mother's" {
  var book = Book {}
  parent = book.person("Parent", "1900", died("1 Jan 1930"))
  child = book.person("Child", "Jun 1930", :living, father: parent)
  expect not has_conflict(book)
  book.register.people[child].mother = parent
  expect has_conflict(book)
}

test "a conflict is found through someone who has no dates" {
  var book = Book {}
  ann = book.person("Ann", "1950", :living)
  bea = book.person("Bea", "", :living, mother: ann)
  book.person("Cat", "1940", :living, mother: bea)
  expect has_conflict(book)
}

test "the living aren't buried, and the dead aren't granted deeds" {
  var book = Book {}
  grave = book.grave("Yew", 1)
  (ann, bob) = (book.person("Ann", "", :living), book.person("Bob", "", died("1940")))
  if each(true, false) { book.bury(grave, ann, "") } else { book.deed(grave, "1941", [bob]) }
  expect has_conflict(book)
}

test "a burial puts a limit on an undated death" {
  var book = Book {}
  grave = book.grave("Yew", 1)
  (ann, bob) = (book.person("Ann", "", died("")), book.person("Bob", "", died("1960")))
  book.bury(grave, ann, "1950")
  chronology = Chronology(book.register, today)
  goal = chronology.life(ann).death.before(chronology.life(bob).death)
  expect not goal.is_certain() and inference.follows(goal, chronology.facts_around([goal]))
}
