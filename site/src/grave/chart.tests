import ../rules/helpers { bought_by_ada, today }
import ../rules/survey

test "each bar runs between the years in which its holder had the right" {
  var (book, grave, ada) = bought_by_ada("1 Jan 1990")
  ben = book.person("Ben", "1 Jan 1940", :living, mother: ada)
  cy = book.person("Cy", "1930", :living)
  book.transfer(grave, "1 Jan 1960", ada, [ben])
  book.transfer(grave, "1 Jan 1970", ben, [ada])
  book.transfer(grave, "1 Jan 1980", ben, [cy])
  archive = Archive(book.register, today)
  drawn = lay_out(archive, story.tell(archive, survey.plots(archive)[0].finding.inquiry, 0))
  x = Map.of(drawn.ticks, tick => (tick.year, tick.x))

  expect drawn.rows.map(row => row.person) == [ada, ben, cy]
  expect drawn.rows[1].tenures
    == [Stretch { from: x[1960], to: x[1970] }, Stretch { from: x[1990], to: right }]
  expect drawn.rows[1].life.last() == Stretch { from: x[1940], to: right }
  expect drawn.rows[2].tenures == []
  expect drawn.passages[3] == Passage {
    number: 4,
    x: x[1980],
    from: drawn.rows[1].y,
    to: [drawn.rows[2].y],
    is_void: true,
    is_certain: true,
  }
}
