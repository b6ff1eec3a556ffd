import ./drafting { Book, dated, died, last_seen }
import ./helpers { bought_by_ada, today }
import ./register { KeptPaper }

const funeral = Date { year: 2020, month: 1, day: 5 }

fn signed(person: PersonId) -> Paper { Paper { person, day: dated("3 Jan 2020").exact_day() } }

// Ada has just died, and her two children have agreed to her burial.
fn agreed() -> (Book, GraveId, PersonId, PersonId) {
  var (book, id, ada) = bought_by_ada("1 Jan 2020")
  children = ["Cy", "Di"].map(name => book.person(name, "1940", :living, mother: ada))
  open_request(edit book.register, id, ada)
  for child in children {
    file_paper(edit book.register, id, ada, signed(child), today)
  }

  (book, id, ada, children[1])
}

test "a request that every holder has agreed to makes one burial" {
  var (book, id, ada, _) = agreed()
  papers = (book.register.graves[id].request?.papers else []).map(paper => KeptPaper {
    paper,
    name: book.register.name_of(paper.person),
  })

  burial = Burial {
    person: ada,
    date: dated("5 Jan 2020"),
    dossier: Dossier { papers, was_undecided: false },
  }

  close_request(edit book.register, id, ada, funeral, today)
  expect close_request(edit book.register, id, ada, funeral, today) fails Problem { .. }
  expect book.register.graves[id].burials == [burial]
}

test "a consent keeps counting if its signer is later untraced" {
  var (book, id, ada, di) = agreed()
  book.register.people[di].fate = last_seen("2021")
  close_request(edit book.register, id, ada, funeral, today)
  expect book.register.graves[id].burials.size == 1
}

type Change =
  | consent_withdrawn
  | heir_found
  | heir_untraced
  | grave_filled
  | request_replaced
  | grave_removed

test "a burial is refused if the records have changed since it was cleared" {
  for change in Change.all {
    var (book, id, ada, di) = agreed()
    stranger = book.person("Stranger", "1900", died("1950"))
    match change {
      :consent_withdrawn => take_back(edit book.register.graves[id], signed(di))
      :heir_found => { book.person("Eve", "1942", :living, mother: ada) }
      :heir_untraced => {
        book.register.people[di].fate = last_seen("2021")
        book.person("Di’s daughter", "1970", :living, mother: di)
      }
      :grave_filled => {
        book.register.graves[id].spaces = 1
        book.bury(id, stranger, "1950")
      }
      :request_replaced => if edit book.register.graves[id].request is some(it) {
        it.person = stranger
      }
      :grave_removed => book.register.graves.clear()
    }

    before = copy book.register
    expect close_request(edit book.register, id, ada, funeral, today) fails Problem { .. }
    expect book.register == before
  }
}

test "a paper is refused only for a day before the first that its person's birth allows" {
  (born, is_filed) = each(
    ("", true),
    ("before 2021", true),
    ("3 Jan 2020 to 2021", true),
    ("4 Jan 2020", false),
    ("after 3 Jan 2020", false),
  )
  var (book, id, ada, di) = agreed()
  book.register.people[di].born = dated(born)
  corrected = Paper { ..signed(di), reference: "Box 1" }
  file_paper(edit book.register, id, ada, corrected, today) catch _ {}
  expect book.register.graves[id].request?.papers.has(corrected) == is_filed
}

test "a birth that's corrected after the burial leaves its papers as they were" {
  var (book, id, ada, di) = agreed()
  close_request(edit book.register, id, ada, funeral, today)
  kept = copy book.register.graves[id].burials[0].dossier
  book.register.people[di].born = dated("2021")
  file_burial(edit book.register, id, ada, dated("6 Jan 2020"), ada, today)
  expect book.register.graves[id].burials[0].dossier == kept
}
