// Short ways to write a register out by hand, for the sample cemetery and for tests.
import ./register {
  Burial, Deed, Fate, Grave, GraveId, Marriage, Person, PersonId, Register, Spaces, Transfer,
  TransferId,
}
import ./when { When }

pub data Book { register: Register = Register("Test Cemetery") }

pub fn dated(text: Str) -> When {
  When.parse(text) else panic("a date in the source is misspelled")
}

pub fn died(date: Str) -> Fate { :died(dated(date)) }
pub fn last_seen(date: Str) -> Fate { :untraced(dated(date)) }

pub fn Book.person(
  edit self,
  name: Str,
  born: Str,
  fate: Fate,
  mother: PersonId? = none,
  father: PersonId? = none,
) -> ignorable PersonId {
  @register.add_person(Person { name, born: dated(born), fate, mother, father })
}

pub fn Book.spouse(
  edit self,
  of: PersonId,
  name: Str,
  born: Str,
  fate: Fate,
  is_divorced: Bool = false,
) -> ignorable PersonId {
  spouse = @person(name, born, fate)
  @register.marriages.push(Marriage { one: of, other: spouse, is_divorced })
  spouse
}

pub fn Book.grave(edit self, section: Str, number: Int, spaces: Spaces = 4) -> ignorable GraveId {
  @register.add_grave(Grave { section, number, spaces })
}

pub fn Book.deed(edit self, grave: GraveId, date: Str, grantees: [PersonId], reference: Str = "") {
  @register.graves[grave].deed = Deed { date: dated(date), grantees, reference }
}

pub fn Book.transfer(
  edit self,
  grave: GraveId,
  date: Str,
  giver: PersonId,
  recipients: [PersonId],
  reference: Str = "",
) {
  id = TransferId(@register.new_id())
  @register.graves[grave].transfers.push(Transfer {
    id,
    date: dated(date),
    giver,
    recipients,
    reference,
  })
}

pub fn Book.bury(edit self, grave: GraveId, person: PersonId, date: Str) {
  @register.graves[grave].burials.push(Burial { person, date: dated(date) })
}
