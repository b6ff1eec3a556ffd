import ../cabinet { RenameForm, RestoreForm }
import ./editing
import ./grave_forms { BurialForm, DeedForm, GraveForm, TransferForm }
import ./person_form { PersonForm }
import ./request_forms { NewBurialForm, RequestForm }

pub view OpenForm() {
  current = editing.current else return

  match current {
    :person(draft) => <PersonForm initial={draft}/>
    :grave(id, grave) => <GraveForm id={id} initial={grave}/>
    :deed(id, deed) => <DeedForm id={id} initial={deed}/>
    :transfer(id, transfer) => <TransferForm key={transfer?.id} id={id} initial={transfer}/>
    :burial(id, burial) => <BurialForm key={burial?.person} id={id} initial={burial}/>
    :request(id) => <RequestForm id={id}/>
    :new_burial(id, person) => <NewBurialForm id={id} person={person}/>
    :rename => <RenameForm/>
    :restore => <RestoreForm/>
  }
}
