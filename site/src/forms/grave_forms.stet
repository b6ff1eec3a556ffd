// The forms for a grave and for its deed, transfers and burials.
import router
import widgets/dialog
import ../office
import ../rules/burials
import ../rules/filing { change_grave }
import ../rules/integrity { Problem }
import ../rules/register { Burial, Deed, Grave, GraveId, Register, Spaces, Transfer, TransferId }
import ../rules/when
import ../rules/wording
import ./controls { DateField, DateHint, DayField, FormDialog, PeopleField }
import ./editing
import ./typed

pub view GraveForm(id: GraveId?, initial: Grave) {
  var section = initial.section
  var number: Int? = initial.number
  var spaces: Spaces? = initial.spaces

  fn enter(edit register: Register) {
    name = typed.section(register, @section, id)
    place = @number else fail Problem { message: "Give the grave a number." }
    room = @spaces else fail Problem { message: "Say how many spaces the grave has." }
    change_grave(edit register, id else register.add_grave(initial), grave => {
      grave = Grave { ..grave, section: name, number: place, spaces: room }
    })
  }

  action remove() {
    skip if running

    if wording.lost_with(office.register, initial) is some(detail) {
      if not editing.check_current() { return }
      question = "Remove {initial.label()}?"
      if not await dialog.confirm(
        question,
        detail: detail,
        accept: "Remove",
        is_destructive: true,
      ) {
        return
      }
    }

    if editing.save(it => it.graves.retain((other, _) => other != id)) { router.replace("/") }
  }

  <FormDialog
    title={if id is none { "New grave" } else { initial.label() }}
    can_remove={id is not none}
    on.save={editing.save(it => enter(edit it))}
    on.remove={remove()}
  >
    <label>"Section" <input value={edit @section}/></label>
    <small class="muted hint">"A new name starts a new lawn on the map."</small>
    <div class="pair">
      <label>"Number" <input inputmode="numeric" value={edit @number}/></label>
      <label>"Spaces in all" <input inputmode="numeric" value={edit @spaces}/></label>
    </div>
  </FormDialog>
}

pub view DeedForm(id: GraveId, initial: Deed?) {
  var grantees = typed.picks(initial?.grantees else [])
  var date = typed.date_field(initial?.date else when.unknown)
  var reference = initial?.reference else ""

  fn enter(edit register: Register) {
    deed = Deed {
      date: typed.date(@date),
      grantees: typed.people(edit register, @grantees),
      reference: @reference.trim(),
    }

    change_grave(edit register, id, grave => grave.deed = deed)
  }

  <FormDialog
    title="The original deed"
    can_remove={initial is not none}
    on.save={editing.save(it => enter(edit it))}
    on.remove={editing.save(it => change_grave(edit it, id, grave => grave.deed = none))}
  >
    <PeopleField label="Granted to" chosen={edit @grantees} autofocus/>
    <ConveyanceFields date={edit @date} reference={edit @reference}/>
  </FormDialog>
}

pub view TransferForm(id: GraveId, initial: Transfer?) {
  var giver = typed.pick(initial?.giver)
  var recipients = typed.picks(initial?.recipients else [])
  var date = typed.date_field(initial?.date else when.unknown)
  var reference = initial?.reference else ""

  fn enter(edit register: Register) {
    from = typed.people(edit register, @giver).first()
      else fail Problem { message: "Say who signed the transfer." }
    to = typed.people(edit register, @recipients)
    number = initial?.id else TransferId(register.new_id())
    transfer = Transfer {
      id: number,
      date: typed.date(@date),
      giver: from,
      recipients: to,
      reference: @reference.trim(),
    }

    change_grave(edit register, id, grave => filing.file_transfer(edit grave, transfer))
  }

  fn remove(edit register: Register) {
    change_grave(edit register, id, grave => grave.transfers.retain(it => it.id != initial?.id))
  }

  <FormDialog
    title="A transfer"
    can_remove={initial is not none}
    on.save={editing.save(it => enter(edit it))}
    on.remove={editing.save(it => remove(edit it))}
  >
    <div class="pair">
      <PeopleField label="From" is_single={true} chosen={edit @giver} autofocus/>
      <PeopleField label="To" chosen={edit @recipients}/>
    </div>
    <small class="muted hint">
      "The giver hands over their whole part. If they kept a share, name them on both sides."
    </small>
    <ConveyanceFields date={edit @date} reference={edit @reference}/>
  </FormDialog>
}

view ConveyanceFields(edit date: Text, edit reference: Text) {
  <div class="pair">
    <DateField label="Date" text={edit @date}/>
    <label>"Where it’s filed" <input autocomplete="off" value={edit @reference}/></label>
  </div>
  <DateHint/>
}

pub view BurialForm(id: GraveId, initial: Burial?) {
  var chosen = typed.pick(initial?.person)
  var date = typed.date_field(initial?.date else when.unknown)
  live has_papers = initial?.dossier is not none

  fn enter(edit register: Register) {
    person = typed.people(edit register, @chosen, :died(when.unknown)).first()
      else fail Problem { message: "Say who was buried." }
    burials.file_burial(edit register, id, person, typed.date(@date), initial?.person, office.today)
  }

  action remove() {
    skip if running

    burial = initial else return
    if burial.dossier is some(dossier) {
      if not editing.check_current() { return }
      if not await dialog.confirm(
        "Remove the burial of {office.register.name_of(burial.person)}?",
        detail: wording.papers_lost(dossier.papers.size),
        accept: "Remove",
        is_destructive: true,
      ) {
        return
      }
    }

    editing.save(
      it => change_grave(
        edit it,
        id,
        grave => grave.burials.retain(other => other.person != burial.person),
      )
    )
  }

  <FormDialog
    title="A past burial"
    can_remove={initial is not none}
    on.save={editing.save(it => enter(edit it))}
    on.remove={remove()}
  >
    <div class="pair">
      <PeopleField label="Who was buried" is_single={true} chosen={edit @chosen} autofocus/>
      if @has_papers {
        <DayField label="Date" text={edit @date}/>
      } else {
        <DateField label="Date" text={edit @date}/>
      }
    </div>
    if not @has_papers { <DateHint/> }
  </FormDialog>
}
