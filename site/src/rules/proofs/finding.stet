part of finding

spec fn tell_one_story(one: Trail, other: Trail) -> Bool {
  one.steps.size == other.steps.size and one_trail.begins_with(one, other)
}

proof fn every_trail_is_read(archive: Archive, opening: Standing, inquiry: Inquiry) {
  require every reading in inquiry.readings { reading.is_lawful(archive, opening) }
  require every timeline: Timeline {
    if inquiry.is_complete and timeline.keeps_all(archive.chronology.facts) {
      any reading in inquiry.readings { timeline.keeps_all(reading.premises.assumed) }
    }
  }

  claim every trail: Trail {
    if inquiry.is_complete and is_possible(archive, opening, trail) {
      any reading in inquiry.readings { tell_one_story(trail, reading.trail) }
    }
  } by {
    prove every timeline: Timeline {
      every reading in inquiry.readings {
        if timeline.keeps_all(reading.premises.assumed)
            and law.is_lawful_trail(archive, timeline, opening, trail.steps, trail.end) {
          tell_one_story(trail, reading.trail)
        }
      }
    } by {
      one_trail.trails_agree(archive, timeline, opening, reading.trail, trail)
    }
  }
}
