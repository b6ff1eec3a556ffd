import ./helpers { today, village }

// A schedule that overlooked a fact would let a reading suppose something impossible. These lives
// are long enough for the limits of 125 years and 300 days to count.
test "every reading of a village's records could really have happened" {
  set_time_limit(120s)
  var count = 0
  for seed in 0..30 {
    book = village(2, 20 + seed * 2, 10 + seed, seed: u32(seed))
    archive = Archive(book.register, today)
    expect archive.conflict is none
    for id, grave in book.register.graves {
      inquiry = inquire(archive, archive.opening(id, grave), 20)
      for reading in inquiry.readings + inquiry.unfinished {
        facts = archive.chronology.facts + reading.premises.assumed
        earliest = inference.earliest_timeline(facts)
        expect (seed, earliest.keeps_all(facts)) == (seed, true)

        // examples.stet takes the reading's schedule for this timeline.
        events = inference.vague_events(facts)
        expect (seed, events.map(it => reading.premises.schedule.day(it, archive.chronology)))
          == (seed, events.map(it => earliest.day(it)))
        count += 1
      }
    }
  }

  expect count > 1000
}
