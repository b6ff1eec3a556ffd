// All that the clerk has entered. Who holds a grave is never stored, but worked out from this.
import json { Json }
import time { Date }
import ./bylaws { Bylaws }
import ./lists { without_repeats }
import ./when { When }

pub type PersonId = distinct Int
pub type GraveId = distinct Int
pub type TransferId = distinct Int

// Someone who's untraced may be alive, or may have died on any day since they were last seen.
pub type Fate = living | died(When) | untraced(last_seen: When)

pub data Person {
  name: Text,
  born: When = when.unknown,
  fate: Fate = :untraced(when.unknown),
  mother: PersonId? = none,
  father: PersonId? = none,
  // Until the clerk says so, a holder who has no heir on record may just have a record missing.
  has_no_other_kin: Bool = false,
}

// A marriage needs no dates, since both it and any divorce come before either partner's death.
pub data Marriage { one: PersonId, other: PersonId, is_divorced: Bool = false }

pub data Deed { date: When, grantees: List<PersonId>, reference: Text = "" }

// The giver hands over their whole part. To share it, they name themselves as a recipient too.
pub data Transfer {
  key id: TransferId,
  date: When,
  giver: PersonId,
  recipients: List<PersonId>,
  reference: Text = "",
}

pub table PaperKind | label: Str | verb: Str   | day_label: Str {
  consent           | "Consent"  | "signed"    | "Signed on"
  notice            | "Notice"   | "published" | "Published on"
}

// Someone's signed consent, or a public notice for someone who's untraced. Only a consent that
// began as a tick has no day.
pub data Paper {
  person: PersonId,
  kind: PaperKind = :consent,
  day: Date? = none,
  reference: Text = "",
}

// A request has at most one paper of each kind for a person.
pub fn Paper.replaces(self, other: Paper) -> Bool {
  @person == other.person and @kind == other.kind
}

// A paper as it stood at a burial. The name and the day that a notice ran out are copied, since the
// person's record and the days of notice may change.
pub data KeptPaper { paper: Paper, name: Text, ran_out: Date? = none }

pub fn KeptPaper.counted_from(self) -> Date? { @ran_out else @paper.day }

// What the clerk has to show if a requested burial is challenged.
pub data Dossier { papers: List<KeptPaper>, was_undecided: Bool }

pub data Burial { key person: PersonId, date: When, dossier: Dossier? = none }

// A family's request to bury someone, with the papers that have been entered for it so far.
pub data Request { person: PersonId, papers: List<Paper> = [] }

pub Request is Json {
  version = 2
  fn upgrade(take old: TickedRequest) -> Request {
    Request {
      person: old.person,
      papers: without_repeats(old.consents).map(person => Paper { person }),
    }
  }
}

// A request as it was saved when a consent was just a tick.
data TickedRequest { person: PersonId, consents: List<PersonId> = [] }
pub TickedRequest is Json

pub type Spaces = Int where 1 <= it <= 99, "A grave has from 1 to 99 spaces."

pub data Grave {
  section: Text,
  number: Int,
  spaces: Spaces,
  deed: Deed? = none,
  transfers: List<Transfer> = [],
  burials: List<Burial> = [],
  request: Request? = none,
}

// No part has a default, so that some other file with a name in it isn't read as an empty register.
pub data Register {
  name: Text,
  bylaws: Bylaws,
  people: Map<PersonId, Person>,
  marriages: List<Marriage>,
  graves: Map<GraveId, Grave>,
  // Every kind of record takes its id from this, so a removed record's id is never used again.
  last_id: Int,
}

// A backup has to record its versions, just as the browser's copy does.
pub Register is Json { is_saved = true }

pub fn Register.new(name: Str) -> Register {
  Register {
    name,
    bylaws: bylaws.customary,
    people: Map(),
    marriages: [],
    graves: Map(),
    last_id: 0,
  }
}

pub fn Person.parents(self) -> List<PersonId> { [@mother, @father].filter_map(parent => parent) }

pub fn Marriage.partner_of(self, person: PersonId) -> PersonId? {
  if @one == person { @other } else if @other == person { @one } else { none }
}

pub fn Grave.label(self) -> Text { "{@section} {@number}" }

// Everyone who's named in one of this grave's records.
pub fn Grave.people(self) -> List<PersonId> {
  var named = @burials.map(burial => burial.person)
  if @deed is some(deed) { named.extend(deed.grantees) }
  for transfer in @transfers { named.extend([transfer.giver] + transfer.recipients) }
  if @request is some(request) {
    named.extend([request.person] + request.papers.map(paper => paper.person))
  }

  for burial in @burials {
    if burial.dossier is some(dossier) { named.extend(dossier.papers.map(it => it.paper.person)) }
  }

  named
}

pub fn Register.new_id(edit self) -> Int {
  @last_id += 1
  @last_id
}

pub fn Register.add_person(edit self, take person: Person) -> PersonId {
  id = PersonId(@new_id())
  @people[id] = person
  id
}

pub fn Register.add_grave(edit self, take grave: Grave) -> GraveId {
  id = GraveId(@new_id())
  @graves[id] = grave
  id
}

pub fn Register.name_of(self, id: PersonId) -> Text { @people.get(id)?.name else "Someone unknown" }

pub fn Register.partners(self, id: PersonId, is_divorced: Bool = false) -> List<PersonId> {
  @marriages.filter(it => it.is_divorced == is_divorced).filter_map(it => it.partner_of(id))
}
