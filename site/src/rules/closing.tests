import ./drafting { dated, died, last_seen }
import ./helpers { agreed, funeral, signed, today }
import ./register { KeptPaper }

test "a request that every holder has agreed to makes one burial" {
  var (book, id, ada, _) = agreed()
  papers = (book.register.graves[id].request?.papers else []).map(paper => KeptPaper {
    paper,
    name: book.register.name_of(paper.person),
  })

  burial = Burial {
    person: ada,
    date: dated("5 Jan 2020"),
    dossier: Dossier { papers, was_undecided: false },
  }

  close_request(edit book.register, id, ada, funeral, today)
  expect close_request(edit book.register, id, ada, funeral, today) fails Problem { .. }
  expect book.register.graves[id].burials == [burial]
}

test "a consent keeps counting if its signer is later untraced" {
  var (book, id, ada, di) = agreed()
  book.register.people[di].fate = last_seen("2021")
  close_request(edit book.register, id, ada, funeral, today)
  expect book.register.graves[id].burials.size == 1
}

type Change =
  | consent_withdrawn
  | heir_found
  | heir_untraced
  | grave_filled
  | request_replaced
  | grave_removed

test "a burial is refused if the records have changed since it was cleared" {
  for change in Change.all {
    var (book, id, ada, di) = agreed()
    stranger = book.person("Stranger", "1900", died("1950"))
    match change {
      :consent_withdrawn => requests.take_back(edit book.register.graves[id], signed(di))
      :heir_found => { book.person("Eve", "1942", :living, mother: ada) }
      :heir_untraced => {
        book.register.people[di].fate = last_seen("2021")
        book.person("Di’s daughter", "1970", :living, mother: di)
      }
      :grave_filled => {
        book.register.graves[id].spaces = 1
        book.bury(id, stranger, "1950")
      }
      :request_replaced => if edit book.register.graves[id].request is some(it) {
        it.person = stranger
      }
      :grave_removed => book.register.graves.clear()
    }

    before = copy book.register
    expect close_request(edit book.register, id, ada, funeral, today) fails Problem { .. }
    expect book.register == before
  }
}

test "the latest event is named, going by the first day that its date allows" {
  var (book, id, ada, di) = agreed()
  (eve, fay) = (book.person("Eve", "1970", :living), book.person("Fay", "1970", :living))
  book.transfer(id, "4 Jan 2020", di, [di, eve])
  book.transfer(id, "6 Jan 2020 to 2021", di, [di, fay])
  for person in [eve, fay] {
    requests.file_paper(edit book.register, id, ada, signed(person), today)
  }

  message = "The burial can’t be dated before Di’s transfer to Di and Fay (6 Jan 2020 to 2021)."
  expect close_request(
    edit book.register,
    id,
    ada,
    Date { ..funeral, day: 3 },
    today,
  ) fails Problem { message }
  expect close_request(edit book.register, id, ada, Date { ..funeral, day: 6 }, today) succeeds
}
