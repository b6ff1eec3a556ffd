// Where the dates leave an order open, the records can be read in more than one way. This follows
// the right down both sides of every such doubt.
import ./archive { Archive, Standing }
import ./chronology { Chronology }
import ./inference
import ./law
import ./schedule { Schedule }
import ./succession { Trail }
import ./timeline { Fact, Timeline }

// `assumed` has the answer to every doubt so far. Those that could have gone the other way are in
// `supposed` too, and the rest follow from them and from the records.
pub data Premises {
  assumed: List<Fact> = [],
  supposed: List<Fact> = [],
  schedule: Schedule = Schedule(),
}

pub data Reading { premises: Premises, trail: Trail }

// `readings` have been followed up to today, and `unfinished` ones only part of the way.
pub data Inquiry { readings: List<Reading>, unfinished: List<Reading> }

pub fn Inquiry.not_begun(opening: Standing) -> Inquiry {
  start = Reading { premises: Premises {}, trail: Trail { steps: [], end: opening } }
  Inquiry { readings: [], unfinished: [start] }
}

pub fn Inquiry.is_complete(self) -> Bool { @unfinished.is_empty() }
pub fn Inquiry.is_cut_short(self) -> Bool { not @is_complete() and not @readings.is_empty() }

pub spec fn Reading.is_lawful(self, archive: Archive, opening: Standing) -> Bool {
  every timeline: Timeline {
    if timeline.keeps_all(@premises.assumed) {
      law.is_lawful_trail(archive, timeline, opening, @trail.steps, @trail.end)
    }
  }
}

// Each reading follows the law as far as it goes, and however the dates turn out, one of them
// applies.
pub spec fn Inquiry.is_sound(self, archive: Archive, opening: Standing) -> Bool {
  every it in @readings { it.is_lawful(archive, opening) }
    and every it in @unfinished {
      it.trail.is_lawful_so_far(archive, opening, it.premises.assumed)
    }
    and every timeline: Timeline {
      if timeline.keeps_all(archive.chronology.facts) {
        @readings.any(it => timeline.keeps_all(it.premises.assumed))
          or @unfinished.any(it => timeline.keeps_all(it.premises.assumed))
      }
    }
}

// Each doubt can double the readings, so this gives up once it has `limit` of them.
pub fn inquire(archive: Archive, opening: Standing, limit: Int) -> Inquiry {
  claim result.is_sound(archive, opening)
  claim result.is_complete() or result.readings.size >= limit
  claim if archive.is_exact(opening) and limit > 0 {
    result.is_complete() and result.readings.size == 1
  }

  var readings = List<Reading>(), waiting = Inquiry.not_begun(opening).unfinished
  while waiting.pop() is some(unfinished) {
    invariant every reading in readings { reading.is_lawful(archive, opening) }
    invariant every it in waiting {
      it.trail.is_lawful_so_far(archive, opening, it.premises.assumed)
    }

    invariant every timeline: Timeline {
      if timeline.keeps_all(archive.chronology.facts) {
        readings.any(it => timeline.keeps_all(it.premises.assumed))
          or waiting.any(it => timeline.keeps_all(it.premises.assumed))
      }
    }

    invariant if archive.is_exact(opening) {
      readings.size + waiting.size == 1 and every it in waiting { it.trail.end == opening }
    }

    if readings.size >= limit {
      return Inquiry { readings, unfinished: waiting + [unfinished] }
    }

    var current = unfinished
    current.trail.follow(archive, opening, current.premises.assumed) catch doubt {
      ways = current.premises.settle(doubt.fact, archive.chronology)
      waiting.extend(ways.map(premises => Reading { premises, trail: copy current.trail }))
      continue
    }

    readings.push(current)
  }

  Inquiry { readings, unfinished: [] }
}

// Returns each way in which the doubt could turn out.
fn Premises.settle(self, doubt: Fact, chronology: Chronology) -> List<Premises> {
  claim every premises in result {
    every timeline: Timeline {
      if timeline.keeps_all(premises.assumed) { timeline.keeps_all(@assumed) }
    }
  }

  claim every timeline: Timeline {
    if timeline.keeps_all(chronology.facts) and timeline.keeps_all(@assumed) {
      any premises in result { timeline.keeps_all(premises.assumed) }
    }
  }

  var if_so = @schedule, if_not = @schedule
  known =
    if_so.admit(doubt, @assumed, chronology) + if_not.admit(doubt.opposite(), @assumed, chronology)
  if inference.follows(doubt, known) { return [@concluding(doubt)] }
  if inference.follows(doubt.opposite(), known) { return [@concluding(doubt.opposite())] }
  [@supposing(doubt.opposite(), if_not), @supposing(doubt, if_so)]
}

fn Premises.concluding(self, fact: Fact) -> Premises {
  Premises { ..self, assumed: @assumed + [fact] }
}

fn Premises.supposing(self, fact: Fact, take schedule: Schedule) -> Premises {
  Premises { assumed: @assumed + [fact], supposed: @supposed + [fact], schedule }
}
