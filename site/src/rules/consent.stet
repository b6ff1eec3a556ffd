// Whether a new burial may go ahead.
import ./finding { Answer }
import ./register { Grave, PersonId }

pub type Clearance = cleared | awaiting(List<PersonId>) | full | holders_undecided | no_holder

pub fn spaces_left(grave: Grave) -> Int { grave.spaces - grave.burials.size }

// A consent counts only while the person who gave it is a holder.
pub fn clearance(grave: Grave, answer: Answer, consents: [PersonId]) -> Clearance {
  spec has_room = grave.burials.size < grave.spaces
  spec all_agree = answer is :held(holders)
    and holders.size > 0
    and every holder in holders { consents.has(holder) }
  claim (result is :cleared) == (has_room and all_agree)
  claim if result is :awaiting(people) and answer is :held(holders) {
    every person: PersonId {
      people.has(person) == (holders.has(person) and not consents.has(person))
    }
  }

  if spaces_left(grave) <= 0 { return :full }
  match answer {
    :undecided => :holders_undecided
    :unsold => :no_holder
    :held(holders) => {
      if holders.is_empty() { return :no_holder }
      awaited = holders.filter(holder => not consents.has(holder))
      if awaited.is_empty() { :cleared } else { :awaiting(awaited) }
    }
  }
}

test "a former holder's consent doesn't stand in for a present one's" {
  grave = Grave { section: "Yew", number: 1, spaces: 1 }
  (ann, bob, former) = (PersonId(1), PersonId(2), PersonId(3))
  expect clearance(grave, :held([ann, bob]), [ann, former]) == :awaiting([bob])
  expect clearance(grave, :held([ann, bob]), [bob, ann]) == :cleared
  expect clearance(grave, :held([]), []) == :no_holder
}
