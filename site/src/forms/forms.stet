import ./editing
import ./person_form { PersonForm }

pub view OpenForm() {
  current = editing.current else return

  match current {
    :person(draft) => <PersonForm initial={draft}/>
  }
}
