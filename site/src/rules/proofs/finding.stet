part of finding

spec fn tell_one_story(one: Trail, other: Trail) -> Bool {
  one.steps.size == other.steps.size and one_trail.begins_with(one, other)
}

// A transfer that's applied at some step was among the conveyances at every earlier one.
proof fn conveyances_only_dwindle(
  archive: Archive,
  timeline: Timeline,
  opening: Standing,
  trail: Trail,
  earlier: Int,
  at: Int,
) {
  require one_trail.is_lawful_start(archive, timeline, opening, trail)
  require 0 <= earlier <= at < trail.steps.size and trail.steps[at].entry.cause is :transfer(_)
  decreases at - earlier
  claim trail.steps[earlier].before.conveyances.has(trail.steps[at].entry)

  if earlier < at {
    conveyances_only_dwindle(archive, timeline, opening, trail, earlier + 1, at)
  }
}

// A reading foresees any transfer that the rest of its trail voids.
proof fn voids_are_foreseen(
  archive: Archive,
  timeline: Timeline,
  opening: Standing,
  reading: Reading,
  trail: Trail,
) {
  require one_trail.is_lawful_start(archive, timeline, opening, reading.trail)
  require law.is_lawful_trail(archive, timeline, opening, trail.steps, trail.end)
  claim every id: TransferId {
    if law.voids(trail.steps, id) { may_void(reading, id) }
  }

  done = reading.trail.steps.size
  one_trail.trails_agree(archive, timeline, opening, reading.trail, trail)
  prove every at in done..trail.steps.size {
    if trail.steps[at].entry.cause is :transfer(_) {
      reading.trail.end.conveyances.has(trail.steps[at].entry)
    }
  } by {
    conveyances_only_dwindle(archive, timeline, opening, trail, done, at)
  }
}

proof fn one_story_voids_alike(trail: Trail, reading: Reading) {
  require tell_one_story(trail, reading.trail)
  claim every id: TransferId { law.voids(trail.steps, id) == voids(reading, id) }
}

spec fn Finding.accounts_for(self, trail: Trail) -> Bool {
  @flags_fairly(trail)
    and if @inquiry.is_complete() {
      any reading in @inquiry.readings { tell_one_story(trail, reading.trail) }
    }
}

proof fn trail_is_read(
  archive: Archive,
  timeline: Timeline,
  opening: Standing,
  finding: Finding,
  trail: Trail,
) {
  require finding.inquiry.is_sound(archive, opening)
    and timeline.keeps_all(archive.chronology.facts)
  require law.is_lawful_trail(archive, timeline, opening, trail.steps, trail.end)
  claim finding.accounts_for(trail)

  inquiry = finding.inquiry
  if inquiry.readings.first_where(it => timeline.keeps_all(it.premises.assumed)) is some(reading) {
    one_trail.trails_agree(archive, timeline, opening, reading.trail, trail)
    one_story_voids_alike(trail, reading)
  } else if inquiry.unfinished.first_where(it => timeline.keeps_all(it.premises.assumed))
      is some(reading) {
    voids_are_foreseen(archive, timeline, opening, reading, trail)
  }
}

pub proof fn every_trail_is_read(archive: Archive, opening: Standing, finding: Finding) {
  require finding.inquiry.is_sound(archive, opening)
  claim every trail: Trail {
    every timeline: Timeline {
      if timeline.keeps_all(archive.chronology.facts)
          and law.is_lawful_trail(archive, timeline, opening, trail.steps, trail.end) {
        finding.accounts_for(trail)
      }
    }
  } by {
    trail_is_read(archive, timeline, opening, finding, trail)
  }
}

proof fn one_story_awaits_alike(register: Register, trail: Trail, other: Trail, id: TransferId) {
  require tell_one_story(trail, other) and may_be_by_heir(register, trail, id)
  claim may_be_by_heir(register, other, id)
}

proof fn one_story_searches_alike(register: Register, trail: Trail, other: Trail) {
  require tell_one_story(trail, other)
  claim is_search_over(register, trail) == is_search_over(register, other)
}

proof fn every_heir_is_allowed_for(archive: Archive, opening: Standing, finding: Finding) {
  require finding.inquiry.is_sound(archive, opening)
  require every reading in finding.inquiry.readings {
    every id: TransferId {
      if may_be_by_heir(archive.register, reading.trail, id) { finding.awaiting_kin.has(id) }
    }
  }

  claim every trail: Trail {
    every id: TransferId {
      if is_possible(archive, opening, trail) and may_be_by_heir(archive.register, trail, id) {
        finding.flag(id) is not some(:void)
      }
    }
  } by {
    every_trail_is_read(archive, opening, finding)
    if finding.inquiry.readings.first_where(it => tell_one_story(trail, it.trail))
        is some(reading) {
      one_story_awaits_alike(archive.register, trail, reading.trail, id)
    }
  }
}
