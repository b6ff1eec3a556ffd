// A person's record while it's in a form.
import unicode
import ../rules/integrity { insist }
import ../rules/register { Fate, Marriage, Person, PersonId, Register }
import ./typed { Pick }

pub table Known | label: Str {
  living        | "Living"
  died          | "Has died"
  untraced      | "Not known"
}

pub data PersonDraft {
  id: PersonId? = none,
  name: Text = "",
  born: Text = "",
  known: Known = :untraced,
  died: Text = "",
  last_seen: Text = "",
  mother: List<Pick> = [],
  father: List<Pick> = [],
  spouses: List<Pick> = [],
  divorced: List<Pick> = [],
  has_no_other_kin: Bool = false,
}

pub fn PersonDraft.of(register: Register, id: PersonId) -> PersonDraft {
  person = register.people[id]
  PersonDraft {
    id,
    name: person.name,
    born: typed.date_field(person.born),
    known: match person.fate {
      :living => :living
      :died(_) => :died
      :untraced(_) => :untraced
    },
    died: if person.fate is :died(date) { typed.date_field(date) } else { "" },
    last_seen: if person.fate is :untraced(date) { typed.date_field(date) } else { "" },
    mother: typed.pick(person.mother),
    father: typed.pick(person.father),
    spouses: typed.picks(register.partners(id)),
    divorced: typed.picks(register.partners(id, is_divorced: true)),
    has_no_other_kin: person.has_no_other_kin,
  }
}

// Whether this is still how the register has them.
pub fn PersonDraft.is_current(self, register: Register) -> Bool {
  id = @id else return true
  register.people.has(id) and PersonDraft.of(register, id) == self
}

fn PersonDraft.fate(self) -> Fate {
  match @known {
    :living => :living
    :died => :died(typed.date(@died))
    :untraced => :untraced(typed.date(@last_seen))
  }
}

pub fn PersonDraft.enter(self, edit register: Register) {
  name = unicode.trim(@name)
  id = @id else register.add_person(Person { name })
  person = Person {
    name,
    born: typed.date(@born),
    fate: @fate(),
    mother: typed.people(edit register, @mother, except: id).first(),
    father: typed.people(edit register, @father, except: id).first(),
    has_no_other_kin: @has_no_other_kin and @known != :living,
  }

  register.people[id] = person
  set_partners(edit register, id, @spouses, false)
  set_partners(edit register, id, @divorced, true)
}

fn set_partners(edit register: Register, id: PersonId, chosen: [Pick], is_divorced: Bool) {
  partners = typed.people(edit register, chosen, except: id)
  register.marriages.retain(
    it => it.is_divorced != is_divorced or partners.has(it.partner_of(id) else return true)
  )
  kept = register.partners(id, is_divorced)
  for other in partners {
    if not kept.has(other) {
      register.marriages.push(Marriage { one: id, other, is_divorced })
    }
  }
}

pub fn remove_person(edit register: Register, id: PersonId) {
  for _, grave in register.graves {
    insist(
      not grave.people().has(id),
      "{register.name_of(id)} is named in the records of {grave.label()}. Change those first.",
    )
  }

  register.people.retain((other, _) => other != id)
  register.marriages.retain(marriage => marriage.partner_of(id) is none)
  for _, edit person in register.people {
    if person.mother == id { person.mother = none }
    if person.father == id { person.father = none }
  }
}
