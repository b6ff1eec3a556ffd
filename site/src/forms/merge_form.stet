import widgets/dialog
import ../office
import ../rules/amendment
import ../rules/integrity { Problem, insist }
import ../rules/merging { Merge }
import ../rules/register { PersonId }
import ../rules/wording
import ./controls { FormDialog, PeopleField }
import ./editing
import ./person_draft { PersonDraft }
import ./typed { Pick }

pub view MergeForm(staying: PersonId) {
  var chosen = List<Pick>()

  // It's tried out first, so that the clerk isn't asked about a merge that would be refused.
  fn proposed() -> Merge {
    var trial = copy office.register
    going = typed.people(edit trial, @chosen, except: staying).first()
      else fail Problem { message: "Choose the duplicate." }
    insist(
      office.register.people.has(going),
      "Nobody else in the register is called {trial.name_of(going)}.",
    )
    merge = Merge { staying, going }
    amendment.verify(:merge(merge), office.archive, merge.applied_to(office.register), office.today)
    merge
  }

  action ask() {
    skip if running

    if not editing.check_current() { return }
    merge = proposed() catch refusal {
      editing.show_problem(refusal.message)
      return
    }

    editing.show_problem("")
    (kept, duplicate) = (office.register.people[staying], office.register.people[merge.going])
    shown = PersonDraft.of(office.register, merge.going)
    if not await dialog.confirm(
      "Merge {duplicate.name} into {kept.name}?",
      detail: wording.who_stays(kept, duplicate),
      accept: "Merge",
      is_destructive: true,
    ) {
      return
    }

    editing.save(it => {
      insist(shown.is_current(it), "The duplicate was changed in another tab, and wasn’t merged.")
      it = merge.applied_to(copy it)
    }, kind: :merge(merge))
  }

  <FormDialog title="Merge a duplicate" save_label="Continue" on.save={ask()}>
    <p>"{office.register.name_of(staying)} stays. Choose the other record of the same person."</p>
    <PeopleField
      label="The duplicate"
      is_single={true}
      except={staying}
      can_add={false}
      chosen={edit @chosen}
      autofocus
    />
  </FormDialog>
}
