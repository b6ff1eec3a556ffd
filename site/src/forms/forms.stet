import ../cabinet { RenameForm, RestoreForm }
import ./editing
import ./grave_forms { BurialForm, DeedForm, GraveForm, TransferForm }
import ./merge_form { MergeForm }
import ./person_form { PersonForm }
import ./printout { ConsentForms }
import ./request_forms { NewBurialForm, PaperForm, RequestForm }

pub view OpenForm() {
  current = editing.current else return

  match current {
    :person(draft) => <PersonForm initial={draft}/>
    :merge(staying, _) => <MergeForm staying={staying}/>
    :grave(id, grave) => <GraveForm id={id} initial={grave}/>
    :deed(id, deed) => <DeedForm id={id} initial={deed}/>
    :transfer(id, transfer) => <TransferForm key={transfer?.id} id={id} initial={transfer}/>
    :burial(id, burial) => <BurialForm key={burial?.person} id={id} initial={burial}/>
    :request(id) => <RequestForm id={id}/>
    :paper(id, buried, paper, is_new) => <PaperForm
      id={id}
      buried={buried}
      initial={paper}
      is_new={is_new}
    />
    :printout(grave, buried, signers) => <ConsentForms
      grave={grave}
      buried={buried}
      signers={signers}
    />
    :new_burial(id, person) => <NewBurialForm id={id} person={person}/>
    :rename => <RenameForm/>
    :restore => <RestoreForm/>
  }
}
