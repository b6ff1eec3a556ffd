// The consent forms that the clerk prints. An open dialog is printed in place of the page.
import widgets/dialog
import ../office
import ../rules/register { PersonId }
import ./editing

pub view ConsentForms(grave: Str, buried: PersonId, signers: List<PersonId>) {
  task print_once_drawn {
    _ = await Window.next_frame()
    Window.print()
  }

  <dialog.Dialog aria-label="Consent forms" class="printout" on.close={editing.close()}>
    <div class="row controls">
      <button on.click={Window.print()}>"Print again"</button>
      <button class="primary" autofocus on.click={editing.close()}>"Close"</button>
    </div>
    for signer in signers {
      <article class="sheet">
        <p class="overline">{office.register.name}</p>
        <h2>"Consent to a burial"</h2>
        <p class="statement">
          "I, " <b>{office.register.name_of(signer)}</b> ", consent to the burial of "
          <b>{office.register.name_of(buried)}</b> " in the grave at " <b>{grave}</b> "."
        </p>
        <p class="line">"Signature"</p>
        <p class="line">"Date"</p>
      </article>
    }
  </dialog.Dialog>
}
