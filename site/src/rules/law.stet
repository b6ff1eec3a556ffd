// The rules of succession as they read when every date is known. This file never runs. It's what
// succession.stet is proved to follow, however the missing dates are filled in, so keep the two
// apart.
import ./archive { Archive, Effect, Entry, Newcomer, Standing, Step }
import ./bylaws { Kin, Rank }
import ./family { Relative }
import ./kinship
import ./register { Grave, GraveId, PersonId, TransferId }
import ./timeline { Timeline }

// Someone who came to the right by a death isn't one of "the other holders" until the next day.
// Otherwise, of two holders who died on one day, the first to be listed would pass on both parts.
pub spec fn is_new(timeline: Timeline, standing: Standing, person: PersonId, day: Int) -> Bool {
  any it in standing.newcomers { it.person == person and timeline.day(it.since) >= day }
}

// An heir has been born by the day of the death and outlives it, and nobody they stand in for does.
pub spec fn qualifies(
  archive: Archive,
  timeline: Timeline,
  standing: Standing,
  relative: Relative,
  day: Int,
) -> Bool {
  born = timeline.day(archive.birth(relative.person))
  born <= day < timeline.day(archive.death(relative.person))
    and every forebear in relative.in_place_of { timeline.day(archive.death(forebear)) <= day }
    and not (relative.kin == :other_holders and is_new(timeline, standing, relative.person, day))
}

// Whether the records make this one of the holder's relatives or fellow holders, dead or alive.
pub spec fn is_relative(
  archive: Archive,
  holders: [PersonId],
  holder: PersonId,
  relative: Relative,
) -> Bool {
  if relative.kin == :other_holders {
    holders.has(relative.person) and relative.person != holder and relative.in_place_of.is_empty()
  } else {
    kinship.is_family(archive.register, holder, archive.register.bylaws.children_stand_in, relative)
  }
}

pub spec fn recognizes(rank: Rank, kin: Kin) -> Bool { rank.kin == kin and rank.turn != :excluded }

// One class comes before another if a new turn begins on the way down to that one.
pub spec fn outranks(order: [Rank], higher: Int, lower: Int) -> Bool {
  any at, rank in order { higher < at <= lower and rank.turn == :own }
}

// An heir is a recognized relative who qualifies, and isn't outranked by another who does.
pub spec fn inherits(
  archive: Archive,
  timeline: Timeline,
  standing: Standing,
  holder: PersonId,
  day: Int,
  heir: Relative,
) -> Bool {
  order = archive.register.bylaws.order
  is_relative(archive, standing.holders, holder, heir)
    and qualifies(archive, timeline, standing, heir, day)
    and any at in 0..order.size {
      recognizes(order[at], heir.kin) and every rival: Relative {
        if is_relative(archive, standing.holders, holder, rival)
            and qualifies(archive, timeline, standing, rival, day) {
          every above in 0..order.size {
            not (recognizes(order[above], rival.kin) and outranks(order, above, at))
          }
        }
      }
    }
}

pub spec fn can_receive(archive: Archive, timeline: Timeline, person: PersonId, day: Int) -> Bool {
  timeline.day(archive.birth(person)) <= day <= timeline.day(archive.death(person))
}

pub spec fn has_effect(
  archive: Archive,
  timeline: Timeline,
  standing: Standing,
  entry: Entry,
  effect: Effect,
) -> Bool {
  day = timeline.day(entry.event)
  match entry.cause {
    :deed(deed) => effect is :conveyed(to) and to == deed.grantees
    :death(holder) => {
      effect is :inherited(by) and every it: Relative {
        by.has(it) == inherits(archive, timeline, standing, holder, day, it)
      }
    }
    :transfer(transfer) => {
      if not standing.holders.has(transfer.giver) { return effect is :giver_held_nothing }
      living = transfer.recipients.filter(person => can_receive(archive, timeline, person, day))
      if living.is_empty() { return effect is :no_living_recipient }
      effect is :conveyed(to) and to == living
    }
  }
}

// Within a day, conveyances come in the order that they're listed, and before any death.
spec fn is_conveyance_due(
  archive: Archive,
  timeline: Timeline,
  standing: Standing,
  entry: Entry,
) -> Bool {
  (conveyances, day) = (standing.conveyances, timeline.day(entry.event))
  is_first_of_its_day = any at in 0..conveyances.size {
    conveyances[at] == entry
      and every earlier in 0..at { day < timeline.day(conveyances[earlier].event) }
  }

  is_first_of_its_day
    and every it in conveyances { day <= timeline.day(it.event) }
    and every holder in standing.holders { day <= timeline.day(archive.death(holder)) }
}

// One day's deaths are told in the order that those people were entered in the register.
spec fn is_death_due(
  archive: Archive,
  timeline: Timeline,
  standing: Standing,
  entry: Entry,
) -> Bool {
  :death(holder) = entry.cause else return false
  day = timeline.day(entry.event)
  standing.holders.has(holder)
    and entry.event == archive.death(holder)
    and every it in standing.conveyances { day < timeline.day(it.event) }
    and every other in standing.holders {
      other_day = timeline.day(archive.death(other))
      day < other_day or (day == other_day and Int(holder) <= Int(other))
    }
}

// This entry has happened, and nothing else that could move the right came before it.
pub spec fn is_due(archive: Archive, timeline: Timeline, standing: Standing, entry: Entry) -> Bool {
  timeline.day(entry.event) < timeline.day(archive.chronology.tomorrow)
    and (is_conveyance_due(archive, timeline, standing, entry)
      or is_death_due(archive, timeline, standing, entry))
}

pub spec fn is_all_to_come(archive: Archive, timeline: Timeline, agenda: [Entry]) -> Bool {
  every entry in agenda {
    timeline.day(entry.event) >= timeline.day(archive.chronology.tomorrow)
  }
}

pub spec fn receives(effect: Effect, person: PersonId) -> Bool {
  (effect is :conveyed(to) and to.has(person))
    or (effect is :inherited(by) and any heir in by { heir.person == person })
}

// The receivers join the holders, and only someone who died or gave up the right leaves them.
pub spec fn moves_the_right(step: Step) -> Bool {
  every person: PersonId {
    leaves = match step.entry.cause {
      :deed(_) => false
      :death(holder) => person == holder
      :transfer(transfer) =>
        person == transfer.giver and step.effect is :conveyed(_) | :inherited(_)
    }

    stays = step.before.holders.has(person) and not leaves
    step.after.holders.has(person) == (stays or receives(step.effect, person))
  }
}

pub spec fn notes_newcomers(step: Step) -> Bool {
  every it: Newcomer {
    arrives = step.entry.cause is :death(_)
      and it.since == step.entry.event
      and receives(step.effect, it.person)
      and not step.before.holders.has(it.person)
    step.after.newcomers.has(it) == (step.before.newcomers.has(it) or arrives)
  }
}

pub spec fn is_lawful_step(archive: Archive, timeline: Timeline, step: Step) -> Bool {
  is_due(archive, timeline, step.before, step.entry)
    and has_effect(archive, timeline, step.before, step.entry, step.effect)
    and moves_the_right(step)
    and notes_newcomers(step)
    and step.after.conveyances == step.before.conveyances.filter(it => it != step.entry)
}

// Nobody holds a grave at first. Its conveyances are any deed, and then the transfers as they were
// entered.
pub spec fn is_opening(archive: Archive, id: GraveId, grave: Grave, standing: Standing) -> Bool {
  (conveyances, chronology) = (standing.conveyances, archive.chronology)
  deeds = if grave.deed is none { 0 } else { 1 }
  standing.holders.is_empty()
    and standing.newcomers.is_empty()
    and conveyances.size == deeds + grave.transfers.size
    and every at, it in grave.transfers {
      conveyances[deeds + at]
        == Entry { event: chronology.event(:transfer(id, it.id), it.date), cause: :transfer(it) }
    }
    and if grave.deed is some(deed) {
      conveyances[0] == Entry { event: chronology.event(:deed(id), deed.date), cause: :deed(deed) }
    }
}

pub spec fn are_alive_today(archive: Archive, timeline: Timeline, people: [PersonId]) -> Bool {
  every person in people {
    timeline.day(archive.death(person)) >= timeline.day(archive.chronology.tomorrow)
  }
}

// No conveyance is left to apply, and no holder has died.
pub spec fn is_up_to_date(archive: Archive, timeline: Timeline, standing: Standing) -> Bool {
  is_all_to_come(archive, timeline, standing.conveyances)
    and are_alive_today(archive, timeline, standing.holders)
}

// Each step starts where the last one ended.
pub spec fn is_unbroken(opening: Standing, steps: [Step], end: Standing) -> Bool {
  if steps.is_empty() { return end == opening }
  steps[0].before == opening
    and steps[steps.size - 1].after == end
    and every at in 1..steps.size { steps[at].before == steps[at - 1].after }
}

// These steps are the whole story from `opening` to today, when things stand at `end`.
pub spec fn is_lawful_trail(
  archive: Archive,
  timeline: Timeline,
  opening: Standing,
  steps: [Step],
  end: Standing,
) -> Bool {
  is_unbroken(opening, steps, end)
    and every step in steps { is_lawful_step(archive, timeline, step) }
    and is_up_to_date(archive, timeline, end)
}

pub spec fn voids(steps: [Step], transfer: TransferId) -> Bool {
  any step in steps {
    step.entry.cause is :transfer(it)
      and it.id == transfer
      and step.effect is :giver_held_nothing | :no_living_recipient
  }
}
