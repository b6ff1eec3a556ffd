part of finding

spec fn tell_one_story(one: Trail, other: Trail) -> Bool {
  one.steps.size == other.steps.size and one_trail.begins_with(one, other)
}

// A transfer that's applied at some step was among the conveyances at every earlier one.
proof fn conveyances_only_dwindle(
  archive: Archive,
  timeline: Timeline,
  opening: Standing,
  trail: Trail,
  earlier: Int,
  at: Int,
) {
  require one_trail.is_lawful_start(archive, timeline, opening, trail)
  require 0 <= earlier <= at < trail.steps.size and trail.steps[at].entry.cause is :transfer(_)
  decreases at - earlier
  claim trail.steps[earlier].before.conveyances.has(trail.steps[at].entry)

  if earlier < at {
    conveyances_only_dwindle(archive, timeline, opening, trail, earlier + 1, at)
  }
}

// A reading foresees any transfer that the rest of its trail voids.
proof fn voids_are_foreseen(
  archive: Archive,
  timeline: Timeline,
  opening: Standing,
  reading: Reading,
  trail: Trail,
) {
  require one_trail.is_lawful_start(archive, timeline, opening, reading.trail)
  require law.is_lawful_trail(archive, timeline, opening, trail.steps, trail.end)
  claim every id: TransferId {
    if law.voids(trail.steps, id) { may_void(reading, id) }
  }

  done = reading.trail.steps.size
  one_trail.trails_agree(archive, timeline, opening, reading.trail, trail)
  prove every at in done..trail.steps.size {
    if trail.steps[at].entry.cause is :transfer(_) {
      reading.trail.end.conveyances.has(trail.steps[at].entry)
    }
  } by {
    conveyances_only_dwindle(archive, timeline, opening, trail, done, at)
  }
}

proof fn one_story_voids_alike(trail: Trail, reading: Reading) {
  require tell_one_story(trail, reading.trail)
  claim every id: TransferId { law.voids(trail.steps, id) == voids(reading, id) }
}

spec fn Finding.accounts_for(self, trail: Trail) -> Bool {
  @flags_fairly(trail)
    and if @inquiry.is_complete() {
      any reading in @inquiry.readings { tell_one_story(trail, reading.trail) }
    }
}

proof fn trail_is_read(
  archive: Archive,
  timeline: Timeline,
  opening: Standing,
  finding: Finding,
  trail: Trail,
) {
  require finding.inquiry.is_sound(archive, opening)
    and timeline.keeps_all(archive.chronology.facts)
  require law.is_lawful_trail(archive, timeline, opening, trail.steps, trail.end)
  claim finding.accounts_for(trail)

  inquiry = finding.inquiry
  if inquiry.readings.first_where(it => timeline.keeps_all(it.premises.assumed)) is some(reading) {
    one_trail.trails_agree(archive, timeline, opening, reading.trail, trail)
    one_story_voids_alike(trail, reading)
  } else if inquiry.unfinished.first_where(it => timeline.keeps_all(it.premises.assumed))
      is some(reading) {
    voids_are_foreseen(archive, timeline, opening, reading, trail)
  }
}

pub proof fn every_trail_is_read(archive: Archive, opening: Standing, finding: Finding) {
  require finding.inquiry.is_sound(archive, opening)
  claim every trail: Trail {
    every timeline: Timeline {
      if timeline.keeps_all(archive.chronology.facts)
          and law.is_lawful_trail(archive, timeline, opening, trail.steps, trail.end) {
        finding.accounts_for(trail)
      }
    }
  } by {
    trail_is_read(archive, timeline, opening, finding, trail)
  }
}

proof fn one_story_awaits_alike(register: Register, trail: Trail, other: Trail, id: TransferId) {
  require tell_one_story(trail, other) and may_be_by_heir(register, trail, id)
  claim may_be_by_heir(register, other, id)
}

proof fn one_story_searches_alike(register: Register, trail: Trail, other: Trail) {
  require tell_one_story(trail, other)
  claim is_search_over(register, trail) == is_search_over(register, other)
}

proof fn every_heir_is_allowed_for(archive: Archive, opening: Standing, finding: Finding) {
  require finding.inquiry.is_sound(archive, opening)
  require every reading in finding.inquiry.readings {
    every id: TransferId {
      if may_be_by_heir(archive.register, reading.trail, id) { finding.awaiting_kin.has(id) }
    }
  }

  claim every trail: Trail {
    every id: TransferId {
      if is_possible(archive, opening, trail) and may_be_by_heir(archive.register, trail, id) {
        finding.flag(id) is not some(:void)
      }
    }
  } by {
    every_trail_is_read(archive, opening, finding)
    if finding.inquiry.readings.first_where(it => tell_one_story(trail, it.trail))
        is some(reading) {
      one_story_awaits_alike(archive.register, trail, reading.trail, id)
    }
  }
}

// If all the readings were followed, the possible holders include everyone who holds the grave
// under the law, however the missing dates turn out.
pub proof fn misses_no_holder(archive: Archive, id: GraveId, grave: Grave, found: Finding) {
  spec opening = archive.opening(id, grave)

  require found.inquiry.is_sound(archive, opening)
  require found.inquiry.is_complete() and archive.conflict is none

  claim any trail: Trail { is_possible(archive, opening, trail) }
  claim every trail: Trail {
    if is_possible(archive, opening, trail) {
      any reading in found.inquiry.readings {
        ends_with(trail, reading.trail.end.holders)
          and is_search_over(archive.register, trail)
            == is_search_over(archive.register, reading.trail)
      }
    }
  } by {
    every_trail_is_read(archive, opening, found)
    if found.inquiry.readings.first_where(it => tell_one_story(trail, it.trail)) is some(reading) {
      one_story_searches_alike(archive.register, trail, reading.trail)
    }
  }
}

// However the missing dates turn out, no answer rests on a family that the clerk isn't told of.
pub proof fn assumes_no_family_silently(
  archive: Archive,
  id: GraveId,
  grave: Grave,
  trail: Trail,
  person: PersonId,
) {
  require is_possible(archive, archive.opening(id, grave), trail)
  require rests_on_family(archive.register, trail, person)
  claim if find(archive, id, grave) returns found and found.answer is :held(_) {
    found.reminder_beside_answer(archive.register).has(person)
  }

  if find(archive, id, grave) returns found {
    every_trail_is_read(archive, archive.opening(id, grave), found)
    if found.inquiry.readings.first_where(it => tell_one_story(trail, it.trail)) is some(reading) {
      prove rests_on_family(archive.register, reading.trail, person)
    }
  }
}

// However the missing dates turn out, nobody who's named as a holder is over 125 today.
pub proof fn names_nobody_too_old(
  register: Register,
  today: Date,
  id: GraveId,
  grave: Grave,
  timeline: Timeline,
) {
  spec day = today.day_number()

  require dates.fits(register, day, timeline)

  claim if Archive(register, today) returns archive
      and find(archive, id, grave) returns found
      and found.answer is :held(holders) {
    every holder in holders {
      day - timeline.day(dates.birth(register, day, holder)) <= 45_656
    }
  }

  // Holders are alive, so it's enough that nobody alive is too old. This saves a long search.
  prove every it: PersonId {
    if timeline.day(dates.death(register, day, it)) > day {
      day - timeline.day(dates.birth(register, day, it)) <= 45_656
    }
  }
}
