// What the recorded dates mean, and which ways of filling them in fit the records. Like law.stet,
// this file never runs. It's what chronology.stet is proved to follow, so keep the two apart.
import ./register { Fate, Grave, GraveId, Marriage, Person, PersonId, Register }
import ./timeline { Day, Event, Subject, Timeline }
import ./when { When }

spec fn first_day(date: When) -> Day { date.earliest?.day_number() else -719_528 }

// Something that has happened was on a day that its date allows, and no later than today.
pub spec fn event(today: Day, subject: Subject, date: When) -> Event {
  earliest = first_day(date)
  end = date.latest?.day_number() else today
  Event { subject, earliest, latest: max(earliest, min(end, today)) }
}

// The day after today stands for anything that hasn't happened.
pub spec fn to_come(today: Day, subject: Subject) -> Event {
  tomorrow = Day.of(today + 1) else today
  Event { subject, earliest: tomorrow, latest: tomorrow }
}

pub spec fn birth(register: Register, today: Day, id: PersonId) -> Event {
  person = register.people.get(id) else return to_come(today, :tomorrow)
  event(today, :birth(id), person.born)
}

pub spec fn death(register: Register, today: Day, id: PersonId) -> Event {
  person = register.people.get(id) else return to_come(today, :tomorrow)
  alive = to_come(today, :death(id))
  match person.fate {
    :living => alive
    :died(date) => event(today, :death(id), date)
    :untraced(seen) => Event { ..alive, earliest: min(first_day(seen), alive.latest) }
  }
}

spec fn is_one_day(date: When) -> Bool {
  date.earliest is not none and date.earliest == date.latest
}

// Everyone's birth and any death, and this grave's conveyances, are dated to the day.
pub spec fn are_exact(register: Register, grave: Grave) -> Bool {
  every _, it in register.people {
    is_one_day(it.born) and (it.fate is :living or (it.fate is :died(date) and is_one_day(date)))
  }
    and every transfer in grave.transfers { is_one_day(transfer.date) }
    and if grave.deed is some(deed) { is_one_day(deed.date) }
}

// 45,656 days are 125 years. Someone who was seen alive had been born by then.
pub spec fn fits_life(
  register: Register,
  today: Day,
  timeline: Timeline,
  id: PersonId,
  fate: Fate,
) -> Bool {
  born = timeline.day(birth(register, today, id))
  died = timeline.day(death(register, today, id))
  born <= min(today, died)
    and if fate is :living { today - born <= 45_656 }
    and if fate is :died(date) | :untraced(date) {
      first_day(date) <= today and died - born <= 45_656
    }
    and if fate is :untraced(seen) { born <= event(today, :sighting(id), seen).latest }
}

// A child is born after its parent was, and at most `grace` days after that parent's death.
pub spec fn fits_parent(
  register: Register,
  today: Day,
  timeline: Timeline,
  child: PersonId,
  parent: PersonId?,
  grace: Int,
) -> Bool {
  id = parent else return true
  born = timeline.day(birth(register, today, child))
  died = timeline.day(death(register, today, id))
  timeline.day(birth(register, today, id)) < born <= died + grace
}

pub spec fn fits_person(
  register: Register,
  today: Day,
  timeline: Timeline,
  id: PersonId,
  person: Person,
) -> Bool {
  fits_life(register, today, timeline, id, person.fate)
    and fits_parent(register, today, timeline, id, person.mother, 0)
    and fits_parent(register, today, timeline, id, person.father, 300)
}

pub spec fn fits_deed(
  register: Register,
  today: Day,
  timeline: Timeline,
  id: GraveId,
  grave: Grave,
) -> Bool {
  deed = grave.deed else return true
  day = timeline.day(event(today, :deed(id), deed.date))
  day <= today and every it in deed.grantees {
    timeline.day(birth(register, today, it)) <= day <= timeline.day(death(register, today, it))
  }
}

pub spec fn fits_transfers(today: Day, timeline: Timeline, id: GraveId, grave: Grave) -> Bool {
  every it in grave.transfers {
    timeline.day(event(today, :transfer(id, it.id), it.date)) <= today
  }
}

pub spec fn fits_burials(
  register: Register,
  today: Day,
  timeline: Timeline,
  id: GraveId,
  grave: Grave,
) -> Bool {
  every it in grave.burials {
    buried = timeline.day(event(today, :burial(id, it.person), it.date))
    timeline.day(death(register, today, it.person)) <= buried <= today
  }
}

pub spec fn fits_grave(
  register: Register,
  today: Day,
  timeline: Timeline,
  id: GraveId,
  grave: Grave,
) -> Bool {
  fits_deed(register, today, timeline, id, grave)
    and fits_transfers(today, timeline, id, grave)
    and fits_burials(register, today, timeline, id, grave)
}

pub spec fn fits_marriage(
  register: Register,
  today: Day,
  timeline: Timeline,
  it: Marriage,
) -> Bool {
  timeline.day(birth(register, today, it.one)) <= timeline.day(death(register, today, it.other))
    and timeline.day(birth(register, today, it.other))
      <= timeline.day(death(register, today, it.one))
}

pub spec fn fits(register: Register, today: Day, timeline: Timeline) -> Bool {
  every id, person in register.people { fits_person(register, today, timeline, id, person) }
    and every id, grave in register.graves { fits_grave(register, today, timeline, id, grave) }
    and every marriage in register.marriages { fits_marriage(register, today, timeline, marriage) }
}
