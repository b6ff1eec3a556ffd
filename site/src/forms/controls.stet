// The dialog and the fields that every form is made of.
import text_search
import widgets/combobox { Option }
import widgets/dialog
import ../office
import ../rules/register { PersonId }
import ../rules/wording
import ./editing
import ./typed { Pick }

const most_suggestions = 30

// A click outside doesn't close it, since that would lose what has been typed.
pub view FormDialog(title: Str, children: view(), on.save, on.remove, can_remove: Bool = false) {
  <dialog.AlertDialog aria-label={title} class="record" on.close={editing.close()}>
    <form on.submit={on.save()}>
      <h2>{title}</h2>
      children()
      if editing.problem != "" { <p class="alert danger" role="alert">{editing.problem}</p> }
      <footer>
        if can_remove {
          <button type="button" class="ghost danger remove" on.click={on.remove()}>"Remove"</button>
        }
        <button type="button" on.click={editing.close()}>"Cancel"</button>
        <button class="primary">"Save"</button>
      </footer>
    </form>
  </dialog.AlertDialog>
}

pub view DateField(label: Str, edit text: Text, ...input) {
  <label>{label}<input autocomplete="off" placeholder="unknown" value={edit @text} .../></label>
}

pub view DateHint() {
  <small class="muted hint">
    "Give as much as is known: 3 Mar 1961, Mar 1961, 1961, before 1961, or 1958 to 1961."
  </small>
}

// A name that's typed and not chosen is kept too, and stands for a new person.
pub view PeopleField(label: Str, edit chosen: List<Pick>, is_single: Bool = false) {
  var search = ""
  live offered = office.register.people.keys()
    .filter(id => text_search.contains(office.register.name_of(id), @search))

  fn choose(options: [Option]) {
    kept = if is_single { options[max(0, options.size - 1)..] } else { options }
    @chosen = kept.map(from_option)
  }

  <div class="people-field">
    <span aria-hidden="true">{label}</span>
    <combobox.MultiSelect
      aria-label={label}
      allows_custom={true}
      no_options="Nobody has that name, so they’ll be added."
      chosen={@chosen.map(to_option)}
      options={typed.picks(@offered[..min(@offered.size, most_suggestions)]).map(to_option)}
      on.search={@search = value}
      on.change={choose(value)}
    >
      view row(option) {
        {option.label} <small class="muted">" {detail(option)}"</small>
      }
      view chip(option) {
        {option.label} <small class="muted">" {detail(option)}"</small>
      }
    </combobox.MultiSelect>
  </div>
}

fn to_option(pick: Pick) -> Option {
  match pick {
    :known(id) => Option { value: "#{Int(id)}", label: office.register.name_of(id) }
    :named(name) => Option { value: name, label: name }
  }
}

fn from_option(option: Option) -> Pick {
  if option.value != option.label and option.value.strip_prefix("#")?.to_int() is some(id) {
    :known(PersonId(id))
  } else {
    :named(option.label)
  }
}

fn detail(option: Option) -> Text {
  matches: List<PersonId> = match from_option(option) {
    :known(id) => [id]
    :named(name) => typed.namesakes(office.register, name)
  }

  match matches {
    [] => "new"
    [id] => wording.years(office.register.people.get(id) else return "")
    else => "which one?"
  }
}
