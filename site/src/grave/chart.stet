// Lays a trail out as a chart, with a row for each person's life and the years running across.
import time { Date }
import ../rules/archive { Archive, Step }
import ../rules/chronology
import ../rules/lists { without_repeats }
import ../rules/register { PersonId }
import ../rules/story { Chapter }

pub const width = 860
pub const left = 150
pub const right = 836
pub const top = 24
const row_height = 30
const year = 365

pub data Stretch { from: Int, to: Int, is_certain: Bool = true }
pub data Row { key person: PersonId, y: Int, life: List<Stretch>, tenures: List<Stretch> }

// A step of the trail, from the row that gave up the right to those that were to have it.
pub data Passage {
  key number: Int,
  x: Int,
  from: Int,
  to: List<Int>,
  is_void: Bool,
  is_certain: Bool,
}

pub data Tick { key year: Int, x: Int }
pub data Chart { height: Int, rows: List<Row>, passages: List<Passage>, ticks: List<Tick> }

data Scale { first: Int, last: Int }

fn Scale.x(self, day: Int) -> Int {
  left + (day.clamp(@first, @last) - @first) * (right - left) / (@last - @first)
}

pub fn lay_out(archive: Archive, chapters: [Chapter]) -> Chart {
  scale = scale_for(chapters, archive.chronology.today)
  people = without_repeats(
    chapters.flat_map(it => [story.source(it.step)].filter_map(id => id) + story.targets(it.step))
  )
  heights =
    Map.of_pairs(List.filled_by(people.size, at => (people[at], top + 18 + at * row_height)))
  rows = people.map(person => Row {
    person,
    y: heights[person],
    life: life(archive, person, scale),
    tenures: tenures(chapters, person, scale),
  })

  passages = List.filled_by(chapters.size, at => {
    Chapter { step, day, is_certain, .. } = chapters[at]
    to = story.targets(step).map(person => heights[person])
    from = if story.source(step) is some(person) { heights[person] } else { to[0] }
    Passage {
      number: at + 1,
      x: scale.x(day),
      from,
      to,
      is_void: step.effect.is_void(),
      is_certain,
    }
  })

  Chart { height: top + 6 + people.size * row_height, rows, passages, ticks: ticks(scale) }
}

// The chart starts a little before the first step. A date with an open start could be centuries
// back, so it isn't allowed to stretch the chart far.
fn scale_for(chapters: [Chapter], today: Int) -> Scale {
  var first = today - 2 * year
  for chapter in chapters {
    event = chapter.step.entry.event
    is_open = event.earliest == chronology.dawn
    first =
      min(first, if is_open { max(chapter.day, event.latest - 20 * year) } else { chapter.day })
  }

  Scale { first: first - (today - first) / 16, last: today }
}

// The days when someone may have been alive, and then those when they surely were.
fn life(archive: Archive, person: PersonId, scale: Scale) -> List<Stretch> {
  (birth, death) = (archive.birth(person), archive.death(person))
  possible = Stretch { from: scale.x(birth.earliest), to: scale.x(death.latest), is_certain: false }
  sure = Stretch { from: scale.x(birth.latest), to: scale.x(death.earliest) }
  [possible, sure].filter(stretch => stretch.from < stretch.to)
}

fn tenures(chapters: [Chapter], person: PersonId, scale: Scale) -> List<Stretch> {
  var found = List<Stretch>()
  for at, chapter in chapters {
    if chapter.step.before.holders.has(person) or not chapter.step.after.holders.has(person) {
      continue
    }

    end = chapters[at..].first_where(later => not later.step.after.holders.has(person))?.day
    to = scale.x(end else scale.last)
    found.push(Stretch { from: scale.x(chapter.day), to, is_certain: chapter.is_certain })
  }

  found
}

fn ticks(scale: Scale) -> List<Tick> {
  years = (scale.last - scale.first) / year
  step = [1, 2, 5, 10, 20, 50, 100].first_where(it => years <= 12 * it) else 500
  var found = List<Tick>()
  for number in 0..=9999 by step {
    x = scale.x(Date { year: number, month: 1, day: 1 }.day_number())

    // The right end is kept for the word "Today".
    if x > right - 40 { break }
    if x > left { found.push(Tick { year: number, x }) }
  }

  found
}
