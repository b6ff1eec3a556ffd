// The menu for the register as a whole: its name, its backups and starting over.
import browser
import icons { Icon }
import json
import router
import uploads
import widgets/dialog
import widgets/menus { Menu, MenuItem }
import ./forms/controls { FormDialog }
import ./forms/editing
import ./office
import ./rules/integrity { Problem }
import ./rules/register { Register }
import ./sample/sample

const replacing =
  "This replaces every record here. Download a backup first if you want to keep them."

pub view RegisterMenu() {
  <Menu class="icon ghost" aria-label="Register" data-tip="Register">
    view label() { <Icon name={icons.archive}/> }
    <MenuItem on.click={editing.open(:rename)}>"Rename the cemetery"</MenuItem>
    <MenuItem on.click={download()}>"Download a backup"</MenuItem>
    if office.has_unread {
      <MenuItem on.click={Files.download(File([office.unread_text()], "unreadable-register.json"))}>
        "Download the unreadable register"
      </MenuItem>
    }
    <MenuItem on.click={editing.open(:restore)}>"Open a backup"</MenuItem>
    <MenuItem on.click={start_empty()}>"Start an empty register"</MenuItem>
    <MenuItem on.click={replace_with(sample.cemetery(), "Go back to the sample?")}>
      "Go back to the sample"
    </MenuItem>
  </Menu>
}

fn download() {
  Files.download(File([json.encode(office.register)], "register-{office.today}.json"))
}

pub fn start_empty() {
  replace_with(Register("Our Cemetery"), "Start an empty register?")
}

action replace_with(fresh: Register, question: Text) {
  skip if running

  if await dialog.confirm(question, detail: replacing, accept: "Replace", is_destructive: true) {
    office.amend(it => it = fresh)
    router.push("/")
  }
}

pub view RenameForm() {
  var name = office.register.name

  <FormDialog title="The cemetery" on.save={editing.save(it => it.name = @name.trim())}>
    <label>"Name" <input value={edit @name}/></label>
  </FormDialog>
}

pub view RestoreForm() {
  var backup: Register? = none
  var summary = ""

  action read_file(file: File) {
    restart if running

    text = await Files.read_text(file)
    @backup = json.try_decode<Register>(text else "")
    @summary = match @backup {
      some(found) => "{found.name}, with {found.graves.size.with_noun("grave", "graves")}"
      none => "That file isn’t a backup from this page."
    }
  }

  fn enter(edit register: Register) {
    register = copy @backup else fail Problem { message: "Choose a backup first." }
  }

  fn restore() {
    if editing.save(it => enter(edit it), kind: :backup) { router.push("/") }
  }

  <FormDialog title="Open a backup" on.save={restore()}>
    <p>{replacing}</p>
    <uploads.DropZone class="empty" on.files={for file in value { read_file(file) }}>
      <uploads.FileButton
        accept=".json"
        multiple={false}
        on.files={for file in value { read_file(file) }}
      >
        "Choose a file"
      </uploads.FileButton>
      <p role="status">{@summary}</p>
    </uploads.DropZone>
  </FormDialog>
}
