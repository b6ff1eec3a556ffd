// Follows the right to a grave from its deed to today. Each function takes some facts about dates
// as `assumed`, and fails with a Doubt if it needs one more.
import ./archive { Archive, Effect, Entry, Newcomer, Standing, Step }
import ./bylaws
import ./family { Relative }
import ./law
import ./lists { united }
import ./register { PersonId }
import ./timeline { Event, Fact, Timeline, are_so, is_so }

part proofs/succession

pub data Trail { steps: List<Step>, end: Standing }

pub spec fn Trail.is_lawful_so_far(
  self,
  archive: Archive,
  opening: Standing,
  assumed: [Fact],
) -> Bool {
  law.is_unbroken(opening, @steps, @end) and every timeline: Timeline {
    if timeline.keeps_all(assumed) {
      every step in @steps { law.is_lawful_step(archive, timeline, step) }
    }
  }
}

// Carries a trail on to today. At a doubt, it keeps the steps that it has taken.
pub fn Trail.follow(edit self, archive: Archive, opening: Standing, assumed: [Fact]) {
  proved require @is_lawful_so_far(archive, opening, assumed)
  claim if archive.is_exact(old @end) { succeeds }
  claim @is_lawful_so_far(archive, opening, assumed)
  claim if succeeds {
    every timeline: Timeline {
      if timeline.keeps_all(assumed) { law.is_up_to_date(archive, timeline, @end) }
    }
  }

  while next_step(archive, @end, assumed) is some(step) {
    invariant if archive.is_exact(old @end) { archive.is_exact(@end) }

    @end = step.after
    @steps.push(step)
  }
}

fn next_step(archive: Archive, standing: Standing, assumed: [Fact]) -> Step? {
  claim if archive.is_exact(standing) {
    succeeds and if result is some(step) { archive.is_exact(step.after) }
  }

  claim if succeeds and result is some(step) { step.before == standing }
  claim if succeeds {
    every timeline: Timeline {
      if timeline.keeps_all(assumed) {
        match result {
          some(step) => law.is_lawful_step(archive, timeline, step)
          none => law.is_up_to_date(archive, timeline, standing)
        }
      }
    }
  }

  entry = try next_entry(archive, standing, assumed)
  take_step(standing, entry, effect_of(archive, standing, entry, assumed))
}

fn next_entry(archive: Archive, standing: Standing, assumed: [Fact]) -> Entry? {
  claim if archive.is_exact(standing) {
    succeeds and if result is some(entry) { entry.event.is_exact() }
  }

  claim if succeeds {
    every timeline: Timeline {
      if timeline.keeps_all(assumed) {
        match result {
          some(entry) => law.is_due(archive, timeline, standing, entry)
          none => law.is_up_to_date(archive, timeline, standing)
        }
      }
    }
  }

  agenda = archive.agenda(standing)
  agenda[try find_next(archive, agenda, assumed)]
}

// The entry at `at` has happened, nothing else came before it, and it's listed first of its day.
spec fn is_next(archive: Archive, timeline: Timeline, agenda: [Entry], at: Int) -> Bool {
  if not 0 <= at < agenda.size { return false }
  day = timeline.day(agenda[at].event)
  day < timeline.day(archive.chronology.tomorrow)
    and every other in 0..at { day < timeline.day(agenda[other].event) }
    and every other in at..agenda.size { day <= timeline.day(agenda[other].event) }
}

fn find_next(archive: Archive, agenda: [Entry], assumed: [Fact]) -> Size? {
  claim if archive.chronology.tomorrow.is_exact() and agenda.all(it => it.event.is_exact()) {
    succeeds
  }

  claim if succeeds {
    every timeline: Timeline {
      if timeline.keeps_all(assumed) {
        match result {
          some(at) => is_next(archive, timeline, agenda, at)
          none => law.is_all_to_come(archive, timeline, agenda)
        }
      }
    }
  }

  var next: Size? = none, soonest = archive.chronology.tomorrow
  for at, entry in agenda {
    invariant match next {
      some(found) => found < at and soonest == agenda[found].event
      none => soonest == archive.chronology.tomorrow
    }

    // `next` is the right answer for the entries that have been looked at so far.
    invariant every timeline: Timeline {
      if timeline.keeps_all(assumed) {
        match next {
          some(found) => is_next(archive, timeline, agenda[..at], found)
          none => law.is_all_to_come(archive, timeline, agenda[..at])
        }
      }
    }

    if is_so(entry.event.before(soonest), assumed) {
      next = at
      soonest = entry.event
    }
  }

  next
}

fn effect_of(archive: Archive, standing: Standing, entry: Entry, assumed: [Fact]) -> Effect {
  claim if archive.is_exact(standing) and entry.event.is_exact() { succeeds }
  claim if succeeds {
    every timeline: Timeline {
      if timeline.keeps_all(assumed) { law.has_effect(archive, timeline, standing, entry, result) }
    }
  }

  match entry.cause {
    :deed(deed) => :conveyed(deed.grantees)
    :death(holder) => :inherited(heirs_of(archive, standing, holder, entry.event, assumed))
    :transfer(transfer) => {
      if not standing.holders.has(transfer.giver) { return :giver_held_nothing }
      living = living_recipients(archive, transfer.recipients, entry.event, assumed)
      if living.is_empty() { :no_living_recipient } else { :conveyed(living) }
    }
  }
}

fn living_recipients(
  archive: Archive,
  people: [PersonId],
  transfer: Event,
  assumed: [Fact],
) -> List<PersonId> {
  claim if archive.has_exact_lives() and transfer.is_exact() { succeeds }
  claim if succeeds {
    every timeline: Timeline {
      if timeline.keeps_all(assumed) {
        result
          == people.filter(it => law.can_receive(archive, timeline, it, timeline.day(transfer)))
      }
    }
  }

  people.filter(person => can_receive(archive, person, transfer, assumed))
}

fn can_receive(archive: Archive, person: PersonId, transfer: Event, assumed: [Fact]) -> Bool {
  was_born = archive.birth(person).no_later_than(transfer)
  are_so([transfer.no_later_than(archive.death(person)), was_born], assumed)
}

fn heirs_of(
  archive: Archive,
  standing: Standing,
  holder: PersonId,
  death: Event,
  assumed: [Fact],
) -> List<Relative> {
  claim if archive.is_exact(standing) and death.is_exact() { succeeds }
  claim if succeeds {
    every timeline: Timeline {
      if timeline.keeps_all(assumed) {
        every it: Relative {
          result.has(it)
            == law.inherits(archive, timeline, standing, holder, timeline.day(death), it)
        }
      }
    }
  }

  tiers = archive.line_of_heirs(holder, standing.holders)
  prove every timeline: Timeline {
    day = timeline.day(death)
    every it: Relative {
      first_to_qualify(archive, timeline, standing, tiers, day).has(it)
        == law.inherits(archive, timeline, standing, holder, day, it)
    }
  } by {
    first_tier_inherits(archive, timeline, standing, holder, tiers, timeline.day(death))
  }

  first_heirs(archive, standing, tiers, death, assumed)
}

fn first_heirs(
  archive: Archive,
  standing: Standing,
  tiers: [List<Relative>],
  death: Event,
  assumed: [Fact],
) -> List<Relative> {
  claim if archive.is_exact(standing) and death.is_exact() { succeeds }
  claim if succeeds {
    every timeline: Timeline {
      if timeline.keeps_all(assumed) {
        result == first_to_qualify(archive, timeline, standing, tiers, timeline.day(death))
      }
    }
  }

  tier = tiers.first() else return []
  var heirs = List<Relative>()
  for at, relative in tier {
    invariant every timeline: Timeline {
      if timeline.keeps_all(assumed) {
        heirs == tier[..at].filter(
          it => law.qualifies(archive, timeline, standing, it, timeline.day(death))
        )
      }
    }

    if qualifies(archive, standing, relative, death, assumed) { heirs.push(relative) }
  }

  if heirs.is_empty() { first_heirs(archive, standing, tiers[1..], death, assumed) } else { heirs }
}

fn qualifies(
  archive: Archive,
  standing: Standing,
  relative: Relative,
  death: Event,
  assumed: [Fact],
) -> Bool {
  claim if archive.is_exact(standing) and death.is_exact() { succeeds }
  claim if succeeds {
    every timeline: Timeline {
      if timeline.keeps_all(assumed) {
        result == law.qualifies(archive, timeline, standing, relative, timeline.day(death))
      }
    }
  }

  had_died = relative.in_place_of.map(forebear => archive.death(forebear).no_later_than(death))
  outlived = death.before(archive.death(relative.person))
  was_born = archive.birth(relative.person).no_later_than(death)
  are_so(had_died + [outlived, was_born], assumed)
    and (relative.kin != :other_holders or not is_new(standing, relative.person, death, assumed))
}

// Whether it was another death on the same day that made this person a holder.
fn is_new(standing: Standing, person: PersonId, death: Event, assumed: [Fact]) -> Bool {
  claim if standing.newcomers.all(it => it.since.is_exact()) and death.is_exact() { succeeds }
  claim if succeeds {
    every timeline: Timeline {
      if timeline.keeps_all(assumed) {
        result == law.is_new(timeline, standing, person, timeline.day(death))
      }
    }
  }

  for newcomer in standing.newcomers {
    if newcomer.person == person and not is_so(newcomer.since.before(death), assumed) {
      return true
    }
  }

  false
}

fn take_step(before: Standing, entry: Entry, effect: Effect) -> Step {
  claim law.moves_the_right(result)
  claim law.notes_newcomers(result)

  staying = match entry.cause {
    :death(holder) => before.holders.filter(person => person != holder)
    :transfer(transfer) if not effect.is_void() =>
      before.holders.filter(person => person != transfer.giver)
    :transfer(_) | :deed(_) => before.holders
  }

  arriving =
    effect.receivers().filter(it => entry.cause is :death(_) and not before.holders.has(it))
  after = Standing {
    holders: united(staying, effect.receivers()),
    conveyances: before.conveyances.filter(it => it != entry),
    newcomers: before.newcomers + arriving.map(person => Newcomer { person, since: entry.event }),
  }

  Step { entry, effect, before, after }
}
