// Makes one record of two that turn out to be the same person's.
import ./integrity { Problem }
import ./register { Fate, Person, PersonId, Register }
import ./when { When }

// What the two records say together, under the name and the tick of the one that stays.
fn combined(register: Register, staying: Person, going: Person) -> Person {
  Person {
    ..staying,
    born: shared_date("birth", staying.born, going.born),
    fate: shared_fate(staying.fate, going.fate),
    mother: shared_parent(register, "mothers", staying.mother, going.mother),
    father: shared_parent(register, "fathers", staying.father, going.father),
  }
}

fn shared_date(event: Str, one: When, other: When) -> When {
  one.shared_with(other) else fail Problem {
    message: "The dates of {event}, {one.text()} and {other.text()}, have no day in common.",
  }
}

fn shared_fate(staying: Fate, going: Fate) -> Fate {
  match (staying, going) {
    (:living, :died(_)) | (:died(_), :living) => fail Problem {
      message: "One record is of someone living, and the other of someone who has died.",
    }
    (:living, _) | (_, :living) => :living
    (:died(one), :died(other)) => :died(shared_date("death", one, other))
    (:died(date), :untraced(seen)) | (:untraced(seen), :died(date)) =>
      :died(death_since(seen, date))
    (:untraced(one), :untraced(other)) => if one.begins_before(other) { going } else { staying }
  }
}

// Only the start of a sighting bears on the death, since it may have been on that first day.
fn death_since(seen: When, death: When) -> When {
  death.shared_with(When { earliest: seen.earliest }) else fail Problem {
    message: "The death ({death.text()}) would come before they were last known alive ({seen.text()}).",
  }
}

fn shared_parent(register: Register, parents: Str, one: PersonId?, other: PersonId?) -> PersonId? {
  (first, second) = (one else return other, other else return one)
  if first == second { return one }
  fail Problem {
    message: "They have different {parents}, {register.name_of(first)} and {register.name_of(second)}.",
  }
}
