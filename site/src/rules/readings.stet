// Where the dates leave an order open, the records can be read in more than one way. This follows
// the right down both sides of every such doubt.
import ./archive { Archive, Standing }
import ./chronology { Chronology }
import ./inference
import ./law
import ./succession { Trail }
import ./timeline { Fact, Timeline }

// `assumed` has the answer to every doubt so far. Those that could have gone the other way are in
// `supposed` too, and the rest follow from them and from the records.
pub data Premises { assumed: List<Fact> = [], supposed: List<Fact> = [] }

pub data Reading { premises: Premises, trail: Trail }
pub data Inquiry { readings: List<Reading>, is_complete: Bool }

pub spec fn Reading.is_lawful(self, archive: Archive, opening: Standing) -> Bool {
  every timeline: Timeline {
    if timeline.keeps_all(@premises.assumed) {
      law.is_lawful_trail(archive, timeline, opening, @trail.steps, @trail.end)
    }
  }
}

// Each doubt can double the readings, so this gives up once it has `limit` of them.
pub fn inquire(archive: Archive, opening: Standing, limit: Int) -> Inquiry {
  claim every reading in result.readings { reading.is_lawful(archive, opening) }
  claim every timeline: Timeline {
    if result.is_complete and timeline.keeps_all(archive.chronology.facts) {
      any reading in result.readings { timeline.keeps_all(reading.premises.assumed) }
    }
  }

  claim if archive.is_exact(opening) and limit > 0 {
    result.is_complete and result.readings.size == 1
  }

  var readings = List<Reading>()
  var waiting: List<Reading> = [
    Reading { premises: Premises {}, trail: Trail { steps: [], end: opening } },
  ]
  while waiting.pop() is some(unfinished) {
    invariant every reading in readings { reading.is_lawful(archive, opening) }
    invariant every it in waiting {
      it.trail.is_lawful_so_far(archive, opening, it.premises.assumed)
    }

    invariant every timeline: Timeline {
      if timeline.keeps_all(archive.chronology.facts) {
        readings.any(it => timeline.keeps_all(it.premises.assumed))
          or waiting.any(it => timeline.keeps_all(it.premises.assumed))
      }
    }

    invariant if archive.is_exact(opening) {
      readings.size + waiting.size == 1 and every it in waiting { it.trail.end == opening }
    }

    if readings.size >= limit { return Inquiry { readings, is_complete: false } }
    var current = unfinished
    current.trail.follow(archive, opening, current.premises.assumed) catch doubt {
      ways = current.premises.settle(doubt.fact, archive.chronology)
      waiting.extend(ways.map(premises => Reading { premises, trail: copy current.trail }))
      continue
    }

    readings.push(current)
  }

  Inquiry { readings, is_complete: true }
}

// Returns each way in which the doubt could turn out.
fn Premises.settle(self, doubt: Fact, chronology: Chronology) -> List<Premises> {
  claim every premises in result {
    every timeline: Timeline {
      if timeline.keeps_all(premises.assumed) { timeline.keeps_all(@assumed) }
    }
  }

  claim every timeline: Timeline {
    if timeline.keeps_all(chronology.facts) and timeline.keeps_all(@assumed) {
      any premises in result { timeline.keeps_all(premises.assumed) }
    }
  }

  known = @assumed + chronology.facts_around(@assumed + [doubt])
  if inference.follows(doubt, known) { return [@concluding(doubt)] }
  if inference.follows(doubt.opposite(), known) { return [@concluding(doubt.opposite())] }
  [@supposing(doubt.opposite()), @supposing(doubt)]
}

fn Premises.concluding(self, fact: Fact) -> Premises {
  Premises { ..self, assumed: @assumed + [fact] }
}

fn Premises.supposing(self, fact: Fact) -> Premises {
  Premises { assumed: @assumed + [fact], supposed: @supposed + [fact] }
}
