import ./closing { close_request }
import ./drafting { Book, dated, died, last_seen }
import ./helpers { agreed, funeral, today }

test "a birth that's corrected after the burial leaves its papers as they were" {
  var (book, id, ada, di) = agreed()
  close_request(edit book.register, id, ada, funeral, today)
  kept = copy book.register.graves[id].burials[0].dossier
  book.register.people[di].born = dated("2021")
  file_burial(edit book.register, id, ada, dated("6 Jan 2020"), ada, today)
  expect book.register.graves[id].burials[0].dossier == kept
}

// Why the burial of 5 Jan 2020 can't be moved to this day.
fn refusal_to_move(book: Book, id: GraveId, person: PersonId, day: Str) -> Text {
  var register = copy book.register
  file_burial(edit register, id, person, dated(day), person, today) catch e { return e.message }
  ""
}

test "a void transfer, a stranger's death or a holder's last sighting holds no burial back" {
  var (book, id, ada, di) = agreed()
  stranger = book.person("Stranger", "1940", died("1 Feb 2020"))
  book.transfer(id, "1 Feb 2020", stranger, [di])
  book.register.people[di].fate = last_seen("1 Feb 2020")
  close_request(edit book.register, id, ada, funeral, today)
  expect refusal_to_move(book, id, ada, "1 Mar 2020") == ""
}

test "a burial isn't moved across a transfer or a death that can't be followed for now" {
  var (book, id, ada, di) = agreed()
  close_request(edit book.register, id, ada, funeral, today)
  eve = book.person("Eve", "1970", :living)
  book.person("Stranger", "1940", died("10 Jan 2020"))
  book.transfer(id, "1 Mar 2020", di, [eve])
  book.register.people[book.register.people.keys()[1]].fate = died("1 Feb 2020")
  match each("conflict", "no deed", "too many readings") {
    "conflict" => { book.person("Unborn", "2099", :living) }
    "no deed" => book.register.graves[id].deed = none
    else => for n in 0..9 { book.person("Child {n}", "1940", died(""), mother: ada) }
  }

  expect not finding.find(Archive(book.register, today), id, book.register.graves[id]).inquiry
    .is_complete()
  expect ["31 Jan 2020", "1 Feb 2020", "1 Mar 2020"].map(day => refusal_to_move(book, id, ada, day))
    == [
      "",
      "The burial can’t be moved across Cy’s death (1 Feb 2020).",
      "The burial can’t be moved across Di’s transfer to Eve (1 Mar 2020).",
    ]
}

test "a burial that conflicts with its own person's death can be moved past that" {
  var (book, id, ada, _) = agreed()
  close_request(edit book.register, id, ada, funeral, today)
  book.register.people[ada].fate = died("7 Jan 2020")
  expect refusal_to_move(book, id, ada, "9 Jan 2020") == ""
}

test "a backup's burial that has papers but no exact day is dated as if for the first time" {
  var (book, id, ada, di) = agreed()
  close_request(edit book.register, id, ada, funeral, today)
  book.register.graves[id].burials[0].date = dated("Jan 2020")
  book.transfer(id, "1 Mar 2020", di, [book.person("Eve", "1970", :living)])
  expect refusal_to_move(book, id, ada, "5 Jan 2020")
    == "The burial can’t be moved across Di’s transfer to Eve (1 Mar 2020)."
  expect refusal_to_move(book, id, ada, "1 Mar 2020") == ""
}
