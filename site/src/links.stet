import ./office
import ./rules/register { PersonId }
import ./rules/wording

pub view Name(person: PersonId) {
  <a href="/people/{Int(person)}">{office.register.name_of(person)}</a>
}

pub view Names(people: List<PersonId>) {
  for at, person in people key at {
    {wording.separator(at, people.size)} <Name person={person}/>
  }
}

// A person as a tile, with their years.
pub view PersonCard(person: PersonId, note: Str = "") {
  record = office.register.people.get(person) else return

  <a class="person-card" class.living={record.fate == :living} href="/people/{Int(person)}">
    <b>{record.name}</b>" "
    <small>
      {wording.years(record)} if note != "" { ", {note}" }
    </small>
  </a>
}
