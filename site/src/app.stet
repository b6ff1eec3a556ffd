// The frame round every screen.
import calls { CallError }
import icons { Icon }
import router
import widgets/dialog
import widgets/toasts
import widgets/tooltips
import ./cabinet { RegisterMenu }
import ./forms/forms { OpenForm }
import ./grave/grave
import ./grounds/grounds
import ./grounds/listing
import ./office
import ./order/order
import ./people/people
import ./people/person
import ./rules/integrity
import ./search { Search }

// Whatever the clerk does, no grave is saved with more burials than spaces.
claim before office.save(register) { integrity.has_no_overfull_grave(register) }
claim never uses Storage.set except [office.save]

pub view Layout(children: view()) {
  live area = router.segments().first() else ""

  <div class="shell">
    <header>
      <a class="brand" href="/" aria-label="Who Holds This Grave">
        <img src="/stone.svg" alt=""/><span>"Who Holds This Grave"</span>
      </a>
      <nav>
        <a href="/" aria-current={if @area == "" { "page" }}>
          <Icon name={icons.map}/>"Grounds"
        </a>
        <a href="/graves" aria-current={if @area == "graves" { "page" }}>
          <Icon name={icons.book_open}/>"Graves"
        </a>
        <a href="/people" aria-current={if @area == "people" { "page" }}>
          <Icon name={icons.users}/>"People"
        </a>
        <a href="/rules" aria-current={if @area == "rules" { "page" }}>
          <Icon name={icons.scale}/>"Rules"
        </a>
      </nav>
      <div class="row tools">
        <Search/>
        <button
          class="icon ghost"
          aria-label="Undo"
          data-tip="Undo"
          disabled={not office.can_undo}
          on.click={office.step_back()}
        >
          <Icon name={icons.undo_2}/>
        </button>
        <button
          class="icon ghost"
          aria-label="Redo"
          data-tip="Redo"
          disabled={not office.can_redo}
          on.click={office.step_forward()}
        >
          <Icon name={icons.redo_2}/>
        </button>
        <RegisterMenu/>
      </div>
    </header>
    <main>
      if office.is_unreadable {
        <p class="alert danger">
          "The register that was saved in this browser couldn’t be read, so this is the sample. You can download yours from the menu at the top right."
        </p>
      }
      children()
    </main>
    <OpenForm/>
    <dialog.ConfirmDialog/>
    <toasts.ToastList/>
    <tooltips.Tooltips/>
  </div>
}

view NotFound(error: CallError) at else in Layout {
  <title>"Not found"</title>
  <p class="empty">{error.message}</p>
}
