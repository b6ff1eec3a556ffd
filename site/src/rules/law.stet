// The rules of succession as they read when every date is known. This file never runs. It's what
// succession.stet is proved to follow, however the missing dates are filled in, so keep the two
// apart.
import ./archive { Archive, Effect, Entry, Standing, Step }
import ./family { Relative }
import ./register { PersonId }
import ./timeline { Timeline }

// Someone who came to the right by a death isn't one of "the other holders" until the next day.
// Otherwise, of two holders who died on one day, the first to be listed would pass on both parts.
pub spec fn is_new(timeline: Timeline, standing: Standing, person: PersonId, day: Int) -> Bool {
  any it in standing.newcomers { it.person == person and timeline.day(it.since) >= day }
}

// An heir has been born by the day of the death and outlives it, and nobody they stand in for does.
pub spec fn qualifies(
  archive: Archive,
  timeline: Timeline,
  standing: Standing,
  relative: Relative,
  day: Int,
) -> Bool {
  born = timeline.day(archive.birth(relative.person))
  born <= day < timeline.day(archive.death(relative.person))
    and every forebear in relative.in_place_of { timeline.day(archive.death(forebear)) <= day }
    and not (relative.kin == :other_holders and is_new(timeline, standing, relative.person, day))
}

// The heirs are all who qualify in the first tier that has any.
pub spec fn heirs(
  archive: Archive,
  timeline: Timeline,
  standing: Standing,
  tiers: [List<Relative>],
  day: Int,
) -> [Relative] {
  tier = tiers.first() else return []
  found = tier.filter(relative => qualifies(archive, timeline, standing, relative, day))
  if found.is_empty() { heirs(archive, timeline, standing, tiers[1..], day) } else { found }
}

pub spec fn can_receive(archive: Archive, timeline: Timeline, person: PersonId, day: Int) -> Bool {
  timeline.day(archive.birth(person)) <= day <= timeline.day(archive.death(person))
}

pub spec fn has_effect(
  archive: Archive,
  timeline: Timeline,
  standing: Standing,
  entry: Entry,
  effect: Effect,
) -> Bool {
  day = timeline.day(entry.event)
  match entry.cause {
    :deed(deed) => effect is :conveyed(to) and to == deed.grantees
    :death(holder) => {
      effect is :inherited(by)
        and by == heirs(
          archive,
          timeline,
          standing,
          archive.line_of_heirs(holder, standing.holders),
          day,
        )
    }
    :transfer(transfer) => {
      if not standing.holders.has(transfer.giver) { return effect is :giver_held_nothing }
      living = transfer.recipients.filter(person => can_receive(archive, timeline, person, day))
      if living.is_empty() { return effect is :no_living_recipient }
      effect is :conveyed(to) and to == living
    }
  }
}

// The entry at `at` has happened, nothing else came before it, and it's listed first of its day.
pub spec fn is_next(archive: Archive, timeline: Timeline, agenda: [Entry], at: Int) -> Bool {
  if not 0 <= at < agenda.size { return false }
  day = timeline.day(agenda[at].event)
  day < timeline.day(archive.chronology.tomorrow)
    and every other in 0..at { day < timeline.day(agenda[other].event) }
    and every other in at..agenda.size { day <= timeline.day(agenda[other].event) }
}

pub spec fn is_all_to_come(archive: Archive, timeline: Timeline, agenda: [Entry]) -> Bool {
  every entry in agenda {
    timeline.day(entry.event) >= timeline.day(archive.chronology.tomorrow)
  }
}

// The receivers join the holders, and only someone who died or gave up the right leaves them.
pub spec fn moves_the_right(step: Step) -> Bool {
  every person: PersonId {
    leaves = match step.entry.cause {
      :deed(_) => false
      :death(holder) => person == holder
      :transfer(transfer) => person == transfer.giver and not step.effect.is_void()
    }

    stays = step.before.holders.has(person) and not leaves
    step.after.holders.has(person) == (stays or step.effect.receivers().has(person))
  }
}

pub spec fn is_lawful_step(archive: Archive, timeline: Timeline, step: Step) -> Bool {
  agenda = archive.agenda(step.before)
  is_due = any at in 0..agenda.size {
    step.entry == agenda[at] and is_next(archive, timeline, agenda, at)
  }

  is_due
    and has_effect(archive, timeline, step.before, step.entry, step.effect)
    and moves_the_right(step)
    and step.after.papers == step.before.papers.filter(paper => paper != step.entry)
}

pub spec fn are_alive_today(archive: Archive, timeline: Timeline, people: [PersonId]) -> Bool {
  every person in people {
    timeline.day(archive.death(person)) >= timeline.day(archive.chronology.tomorrow)
  }
}

// No paper is left to apply, and no holder has died.
pub spec fn is_up_to_date(archive: Archive, timeline: Timeline, standing: Standing) -> Bool {
  is_all_to_come(archive, timeline, standing.papers)
    and are_alive_today(archive, timeline, standing.holders)
}

// Each step starts where the last one ended.
pub spec fn is_unbroken(opening: Standing, steps: [Step], end: Standing) -> Bool {
  if steps.is_empty() { return end == opening }
  steps[0].before == opening
    and steps[steps.size - 1].after == end
    and every at in 1..steps.size { steps[at].before == steps[at - 1].after }
}

// These steps are the whole story from `opening` to today, when things stand at `end`.
pub spec fn is_lawful_trail(
  archive: Archive,
  timeline: Timeline,
  opening: Standing,
  steps: [Step],
  end: Standing,
) -> Bool {
  is_unbroken(opening, steps, end)
    and every step in steps { is_lawful_step(archive, timeline, step) }
    and is_up_to_date(archive, timeline, end)
}
