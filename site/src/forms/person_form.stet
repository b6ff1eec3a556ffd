import router
import ./controls { DateField, DateHint, FormDialog, PeopleField }
import ./editing
import ./person_draft { Known, PersonDraft }

pub view PersonForm(initial: PersonDraft) {
  var draft = initial

  fn remove() {
    id = initial.id else return
    is_on_screen = router.segments().first() == "people"
    if editing.save(it => person_draft.remove_person(edit it, id)) and is_on_screen {
      router.replace("/people")
    }
  }

  <FormDialog
    title={if initial.id is none { "New person" } else { initial.name }}
    can_remove={initial.id is not none}
    on.save={editing.save(it => @draft.enter(edit it))}
    on.remove={remove()}
  >
    <div class="pair">
      <label>"Name" <input autocomplete="off" value={edit @draft.name}/></label>
      <label>
        "Alive today?"
        <select value={edit @draft.known}>
          for known in Known.all { <option value={known.name}>{known.label}</option> }
        </select>
      </label>
      <DateField label="Date of birth" text={edit @draft.born}/>
      if @draft.known == :died {
        <DateField
          label="Date of death"
          text={edit @draft.died}
          autofocus={initial.known == :died and initial.died == ""}
        />
      }
      if @draft.known == :untraced {
        <DateField label="Last known alive" text={edit @draft.last_seen}/>
      }
    </div>
    <DateHint/>
    <div class="pair">
      <PeopleField label="Mother" is_single={true} except={initial.id} chosen={edit @draft.mother}/>
      <PeopleField
        label="Father or other parent"
        is_single={true}
        except={initial.id}
        chosen={edit @draft.father}
      />
      <PeopleField
        label="Married to, or widowed by"
        except={initial.id}
        chosen={edit @draft.spouses}
      />
      <PeopleField label="Divorced from" except={initial.id} chosen={edit @draft.divorced}/>
    </div>
    <small class="muted hint">
      "A name that’s typed twice, or is already in the register, means that one person. For a namesake, use “Add a relative” on this person’s screen."
    </small>
    if @draft.known != :living {
      <label>
        <input type="checkbox" checked={edit @draft.has_no_other_kin}/>
        "A search found no other relatives"
      </label>
    }
  </FormDialog>
}
