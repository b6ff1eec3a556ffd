// A register that has been indexed for following rights, and the terms in which they're followed.
import time { Date }
import ./bylaws { Kin }
import ./chronology { Chronology }
import ./dates
import ./examples { Deadlines }
import ./family { Family, Relative }
import ./law
import ./register { Deed, Grave, GraveId, PersonId, Register, Transfer }
import ./timeline { Event, Fact, Timeline }

pub type Archive {
  pub readonly register: Register,
  pub readonly family: Family,
  pub readonly chronology: Chronology,
  pub readonly conflict: Fact?,
  pub readonly deadlines: Deadlines,
}
  claim identical(@family.register, @register)
  claim if @conflict is none {
    any timeline: Timeline { timeline.keeps_all(@chronology.facts) }
  }

pub fn Archive.new(register: Register, today: Date) -> Archive {
  claim identical(result.register, register)
  claim result.chronology.today == today.day_number() and result.chronology.has_lives_of(register)
  claim every timeline: Timeline {
    timeline.keeps_all(result.chronology.facts)
      == dates.fits(register, today.day_number(), timeline)
  }

  claim result.conflict == result.chronology.conflict()

  chronology = Chronology(register, today)
  Archive {
    register,
    family: Family(register),
    conflict: chronology.conflict(),
    deadlines: Deadlines(chronology),
    chronology,
  }
}

pub fn Archive.birth(self, person: PersonId) -> Event { @chronology.life(person).birth }
pub fn Archive.death(self, person: PersonId) -> Event { @chronology.life(person).death }

// Everyone who could inherit from a holder, dead or alive, in the tiers that the bylaws set.
pub fn Archive.line_of_heirs(self, holder: PersonId, holders: [PersonId]) -> List<List<Relative>> {
  claim @is_line_of_heirs(holder, holders, result)

  @register.bylaws.tiers().map(tier => @relatives_in(holder, holders, tier))
}

pub spec fn Archive.is_line_of_heirs(
  self,
  holder: PersonId,
  holders: [PersonId],
  tiers: [List<Relative>],
) -> Bool {
  order = @register.bylaws.order
  tiers.size == bylaws.tier_count(order, order.size) and every at, tier in tiers {
    every it: Relative {
      tier.has(it)
        == (bylaws.is_in_tier(order, order.size, it.kin, at)
          and law.is_relative(self, holders, holder, it))
    }
  }
}

fn Archive.relatives_in(
  self,
  holder: PersonId,
  holders: [PersonId],
  tier: [Kin],
) -> List<Relative> {
  claim every it: Relative {
    result.has(it) == (tier.has(it.kin) and law.is_relative(self, holders, holder, it))
  }

  tier.flat_map(kin => @relatives(holder, holders, kin))
}

fn Archive.relatives(self, holder: PersonId, holders: [PersonId], kin: Kin) -> List<Relative> {
  claim every it: Relative {
    result.has(it) == (it.kin == kin and law.is_relative(self, holders, holder, it))
  }

  if kin == :other_holders {
    holders.filter(person => person != holder).map(person => Relative { person, kin })
  } else {
    @family.relatives(holder, kin, @register.bylaws.children_stand_in)
  }
}

// Something that can move the right to a grave.
pub type Cause = deed(Deed) | transfer(Transfer) | death(PersonId)
pub data Entry { event: Event, cause: Cause }

// Someone who wasn't a holder until this death made them one.
pub data Newcomer { person: PersonId, since: Event }

// Who holds a grave at some point, and which of its conveyances are still to come. Those are its
// deed and its transfers.
pub data Standing {
  holders: List<PersonId>,
  conveyances: List<Entry>,
  newcomers: List<Newcomer> = [],
}

pub spec fn Archive.has_exact_lives(self) -> Bool {
  @chronology.tomorrow.is_exact()
    and every person: PersonId { @birth(person).is_exact() and @death(person).is_exact() }
}

// No birth, death or conveyance is left without a day.
pub spec fn Archive.is_exact(self, standing: Standing) -> Bool {
  @has_exact_lives()
    and every it in standing.conveyances { it.event.is_exact() }
    and every newcomer in standing.newcomers { newcomer.since.is_exact() }
}

pub proof fn exact_records_stay_exact(register: Register, today: Date, id: GraveId, grave: Grave) {
  require dates.are_exact(register, grave)
  claim if Archive(register, today) returns archive { archive.is_exact(archive.opening(id, grave)) }

  // Without these two steps, the proof takes over a minute's search.
  if Archive(register, today) returns archive {
    prove archive.has_exact_lives()
    prove every it in archive.opening(id, grave).conveyances { it.event.is_exact() }
  }
}

// How a grave stood before it was sold.
pub fn Archive.opening(self, id: GraveId, grave: Grave) -> Standing {
  claim law.is_opening(self, id, grave, result)

  var conveyances = List<Entry>()
  if grave.deed is some(deed) {
    conveyances.push(Entry { event: @chronology.event(:deed(id), deed.date), cause: :deed(deed) })
  }

  for transfer in grave.transfers {
    event = @chronology.event(:transfer(id, transfer.id), transfer.date)
    conveyances.push(Entry { event, cause: :transfer(transfer) })
  }

  Standing { holders: [], conveyances }
}

// All that could move the right next. Things that share a day take effect in this order, so a
// conveyance that was signed on the day of its giver's death counts.
pub fn Archive.agenda(self, standing: Standing) -> List<Entry> {
  claim @is_agenda(standing, result)

  holders = standing.holders.sorted_by(holder => Int(holder))
  standing.conveyances
    + holders.map(holder => Entry { event: @death(holder), cause: :death(holder) })
}

pub spec fn Archive.is_agenda(self, standing: Standing, agenda: [Entry]) -> Bool {
  count = standing.conveyances.size
  count <= agenda.size
    and every at in 0..count { agenda[at] == standing.conveyances[at] }
    and every holder in standing.holders {
      any at in count..agenda.size { agenda[at].cause == :death(holder) }
    }
    and every at in count..agenda.size {
      agenda[at].cause is :death(holder)
        and standing.holders.has(holder)
        and agenda[at].event == @death(holder)
        and every later in at..agenda.size {
          agenda[later].cause is :death(other) and Int(holder) <= Int(other)
        }
    }
}

pub type Effect =
  | conveyed(to: List<PersonId>)
  | inherited(by: List<Relative>)
  | giver_held_nothing
  | no_living_recipient

pub fn Effect.receivers(self) -> List<PersonId> {
  claim every person: PersonId { result.has(person) == law.receives(self, person) }

  match self {
    :conveyed(people) => people
    :inherited(heirs) => heirs.map(heir => heir.person)
    :giver_held_nothing | :no_living_recipient => []
  }
}

pub fn Effect.is_void(self) -> Bool { self is :giver_held_nothing | :no_living_recipient }

// One link in a grave's trail.
pub data Step { entry: Entry, effect: Effect, before: Standing, after: Standing }
