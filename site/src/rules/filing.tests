import ./drafting { Book, dated, died, last_seen }
import ./helpers { bought_by_ada, today }
import ./register { KeptPaper }

const funeral = Date { year: 2020, month: 1, day: 5 }

fn signed(person: PersonId) -> Paper { Paper { person, day: dated("3 Jan 2020").exact_day() } }

// Ada has just died, and her two children have agreed to her burial.
fn agreed() -> (Book, GraveId, PersonId, PersonId) {
  var (book, id, ada) = bought_by_ada("1 Jan 2020")
  children = ["Cy", "Di"].map(name => book.person(name, "1940", :living, mother: ada))
  open_request(edit book.register, id, ada)
  for child in children {
    file_paper(edit book.register, id, ada, signed(child), today)
  }

  (book, id, ada, children[1])
}

test "a request that every holder has agreed to makes one burial" {
  var (book, id, ada, _) = agreed()
  papers = (book.register.graves[id].request?.papers else []).map(paper => KeptPaper {
    paper,
    name: book.register.name_of(paper.person),
  })

  burial = Burial {
    person: ada,
    date: dated("5 Jan 2020"),
    dossier: Dossier { papers, was_undecided: false },
  }

  close_request(edit book.register, id, ada, funeral, today)
  expect close_request(edit book.register, id, ada, funeral, today) fails Problem { .. }
  expect book.register.graves[id].burials == [burial]
}

test "a consent keeps counting if its signer is later untraced" {
  var (book, id, ada, di) = agreed()
  book.register.people[di].fate = last_seen("2021")
  close_request(edit book.register, id, ada, funeral, today)
  expect book.register.graves[id].burials.size == 1
}

type Change =
  | consent_withdrawn
  | heir_found
  | heir_untraced
  | grave_filled
  | request_replaced
  | grave_removed

test "a burial is refused if the records have changed since it was cleared" {
  for change in Change.all {
    var (book, id, ada, di) = agreed()
    stranger = book.person("Stranger", "1900", died("1950"))
    match change {
      :consent_withdrawn => take_back(edit book.register.graves[id], signed(di))
      :heir_found => { book.person("Eve", "1942", :living, mother: ada) }
      :heir_untraced => {
        book.register.people[di].fate = last_seen("2021")
        book.person("Di’s daughter", "1970", :living, mother: di)
      }
      :grave_filled => {
        book.register.graves[id].spaces = 1
        book.bury(id, stranger, "1950")
      }
      :request_replaced => if edit book.register.graves[id].request is some(it) {
        it.person = stranger
      }
      :grave_removed => book.register.graves.clear()
    }

    before = copy book.register
    expect close_request(edit book.register, id, ada, funeral, today) fails Problem { .. }
    expect book.register == before
  }
}

test "a paper is refused only for a day before the first that its person's birth allows" {
  (born, is_filed) = each(
    ("", true),
    ("before 2021", true),
    ("3 Jan 2020 to 2021", true),
    ("4 Jan 2020", false),
    ("after 3 Jan 2020", false),
  )
  var (book, id, ada, di) = agreed()
  book.register.people[di].born = dated(born)
  corrected = Paper { ..signed(di), reference: "Box 1" }
  file_paper(edit book.register, id, ada, corrected, today) catch _ {}
  expect book.register.graves[id].request?.papers.has(corrected) == is_filed
}

test "a birth that's corrected after the burial leaves its papers as they were" {
  var (book, id, ada, di) = agreed()
  close_request(edit book.register, id, ada, funeral, today)
  kept = copy book.register.graves[id].burials[0].dossier
  book.register.people[di].born = dated("2021")
  file_burial(edit book.register, id, ada, dated("6 Jan 2020"), ada, today)
  expect book.register.graves[id].burials[0].dossier == kept
}

// Why the burial of 5 Jan 2020 can't be moved to this day.
fn refusal_to_move(book: Book, id: GraveId, person: PersonId, day: Str) -> Text {
  var register = copy book.register
  file_burial(edit register, id, person, dated(day), person, today) catch e { return e.message }
  ""
}

test "the latest event is named, going by the first day that its date allows" {
  var (book, id, ada, di) = agreed()
  (eve, fay) = (book.person("Eve", "1970", :living), book.person("Fay", "1970", :living))
  book.transfer(id, "4 Jan 2020", di, [di, eve])
  book.transfer(id, "6 Jan 2020 to 2021", di, [di, fay])
  for person in [eve, fay] {
    file_paper(edit book.register, id, ada, signed(person), today)
  }

  message = "The burial can’t be dated before Di’s transfer to Di and Fay (6 Jan 2020 to 2021)."
  expect close_request(
    edit book.register,
    id,
    ada,
    Date { ..funeral, day: 3 },
    today,
  ) fails Problem { message }
  expect close_request(edit book.register, id, ada, Date { ..funeral, day: 6 }, today) succeeds
}

test "a void transfer, a stranger's death or a holder's last sighting holds no burial back" {
  var (book, id, ada, di) = agreed()
  stranger = book.person("Stranger", "1940", died("1 Feb 2020"))
  book.transfer(id, "1 Feb 2020", stranger, [di])
  book.register.people[di].fate = last_seen("1 Feb 2020")
  close_request(edit book.register, id, ada, funeral, today)
  expect refusal_to_move(book, id, ada, "1 Mar 2020") == ""
}

test "a burial isn't moved across a transfer or a death that can't be followed for now" {
  var (book, id, ada, di) = agreed()
  close_request(edit book.register, id, ada, funeral, today)
  eve = book.person("Eve", "1970", :living)
  book.person("Stranger", "1940", died("10 Jan 2020"))
  book.transfer(id, "1 Mar 2020", di, [eve])
  book.register.people[book.register.people.keys()[1]].fate = died("1 Feb 2020")
  match each("conflict", "no deed", "too many readings") {
    "conflict" => { book.person("Unborn", "2099", :living) }
    "no deed" => book.register.graves[id].deed = none
    else => for n in 0..9 { book.person("Child {n}", "1940", died(""), mother: ada) }
  }

  expect not finding.find(Archive(book.register, today), id, book.register.graves[id]).inquiry
    .is_complete()
  expect ["31 Jan 2020", "1 Feb 2020", "1 Mar 2020"].map(day => refusal_to_move(book, id, ada, day))
    == [
      "",
      "The burial can’t be moved across Cy’s death (1 Feb 2020).",
      "The burial can’t be moved across Di’s transfer to Eve (1 Mar 2020).",
    ]
}

test "a burial that conflicts with its own person's death can be moved past that" {
  var (book, id, ada, _) = agreed()
  close_request(edit book.register, id, ada, funeral, today)
  book.register.people[ada].fate = died("7 Jan 2020")
  expect refusal_to_move(book, id, ada, "9 Jan 2020") == ""
}

test "a backup's burial that has papers but no exact day is dated as if for the first time" {
  var (book, id, ada, di) = agreed()
  close_request(edit book.register, id, ada, funeral, today)
  book.register.graves[id].burials[0].date = dated("Jan 2020")
  book.transfer(id, "1 Mar 2020", di, [book.person("Eve", "1970", :living)])
  expect refusal_to_move(book, id, ada, "5 Jan 2020")
    == "The burial can’t be moved across Di’s transfer to Eve (1 Mar 2020)."
  expect refusal_to_move(book, id, ada, "1 Mar 2020") == ""
}
