// Once the dates are filled in, the law allows only one trail, apart from the order in which it
// lists people. So what's true of the lawful trail that the page found is true of every lawful
// trail.
import ../archive { Archive, Entry, Newcomer, Standing, Step }
import ../family { Relative }
import ../law
import ../register { PersonId }
import ../succession { Trail }
import ../timeline { Timeline }

pub spec fn stand_alike(one: Standing, other: Standing) -> Bool {
  one.conveyances == other.conveyances
    and every it: PersonId { one.holders.has(it) == other.holders.has(it) }
    and every it: Newcomer { one.newcomers.has(it) == other.newcomers.has(it) }
}

pub spec fn act_alike(one: Step, other: Step) -> Bool {
  one.entry == other.entry
    and (one.effect is :conveyed(_) | :inherited(_))
      == (other.effect is :conveyed(_) | :inherited(_))
    and (one.effect is :giver_held_nothing) == (other.effect is :giver_held_nothing)
    and every it: PersonId {
      law.receives(one.effect, it) == law.receives(other.effect, it)
    }
}

proof fn one_entry_is_due(archive: Archive, timeline: Timeline, one: Step, other: Step) {
  require stand_alike(one.before, other.before)
  require law.is_due(archive, timeline, one.before, one.entry)
  require law.is_due(archive, timeline, other.before, other.entry)
  claim one.entry == other.entry
}

proof fn heirs_agree(
  archive: Archive,
  timeline: Timeline,
  one: Standing,
  other: Standing,
  holder: PersonId,
  day: Int,
) {
  require stand_alike(one, other)
  claim every it: Relative {
    law.inherits(archive, timeline, one, holder, day, it)
      == law.inherits(archive, timeline, other, holder, day, it)
  }

  prove every it: Relative {
    law.qualifies(archive, timeline, one, it, day)
        == law.qualifies(archive, timeline, other, it, day)
      and law.is_relative(archive, one.holders, holder, it)
        == law.is_relative(archive, other.holders, holder, it)
  }
}

proof fn steps_agree(archive: Archive, timeline: Timeline, one: Step, other: Step) {
  require stand_alike(one.before, other.before)
  require law.is_lawful_step(archive, timeline, one)
    and law.is_lawful_step(archive, timeline, other)
  claim act_alike(one, other) and stand_alike(one.after, other.after)

  one_entry_is_due(archive, timeline, one, other)
  if one.entry.cause is :death(holder) {
    heirs_agree(archive, timeline, one.before, other.before, holder, timeline.day(one.entry.event))
  }

  prove act_alike(one, other)
}

// How things stand after the first `count` steps.
pub spec fn standing_after(trail: Trail, count: Int) -> Standing {
  if 0 <= count < trail.steps.size { trail.steps[count].before } else { trail.end }
}

// A trail that's lawful as far as it goes.
pub spec fn is_lawful_start(
  archive: Archive,
  timeline: Timeline,
  opening: Standing,
  trail: Trail,
) -> Bool {
  law.is_unbroken(opening, trail.steps, trail.end)
    and every step in trail.steps { law.is_lawful_step(archive, timeline, step) }
}

proof fn starts_agree(
  archive: Archive,
  timeline: Timeline,
  opening: Standing,
  one: Trail,
  other: Trail,
  count: Int,
) {
  require is_lawful_start(archive, timeline, opening, one)
  require is_lawful_start(archive, timeline, opening, other)
  require 0 <= count <= min(one.steps.size, other.steps.size)
  decreases count
  claim every at in 0..count { act_alike(one.steps[at], other.steps[at]) }
  claim stand_alike(standing_after(one, count), standing_after(other, count))

  if count > 0 {
    starts_agree(archive, timeline, opening, one, other, count - 1)
    steps_agree(archive, timeline, one.steps[count - 1], other.steps[count - 1])
  }
}

pub spec fn begins_with(whole: Trail, start: Trail) -> Bool {
  start.steps.size <= whole.steps.size
    and every at in 0..start.steps.size { act_alike(start.steps[at], whole.steps[at]) }
    and stand_alike(start.end, standing_after(whole, start.steps.size))
}

pub proof fn trails_agree(
  archive: Archive,
  timeline: Timeline,
  opening: Standing,
  start: Trail,
  whole: Trail,
) {
  require is_lawful_start(archive, timeline, opening, start)
  require law.is_lawful_trail(archive, timeline, opening, whole.steps, whole.end)
  claim begins_with(whole, start)
  claim if law.is_up_to_date(archive, timeline, start.end) { start.steps.size == whole.steps.size }

  // They agree as far as both go, and no step is due once things are up to date.
  count = min(start.steps.size, whole.steps.size)
  starts_agree(archive, timeline, opening, start, whole, count)
}
