// The dialog and the fields that every form is made of.
import text_search
import unicode
import widgets/combobox { Combobox }
import widgets/dialog
import ../office
import ../rules/register { PersonId }
import ../rules/wording
import ./editing
import ./typed { Pick }

const most_suggestions = 30

// A click outside doesn't close it, since that would lose what has been typed.
pub view FormDialog(
  title: Str,
  children: view(),
  on.save,
  on.remove,
  can_remove: Bool = false,
  remove_label: Str = "Remove",
  save_label: Str = "Save",
) {
  <dialog.AlertDialog aria-label={title} class="record" on.close={editing.close()}>
    <form on.submit={on.save()}>
      <h2>{title}</h2>
      children()
      if editing.problem != "" { <p class="alert danger" role="alert">{editing.problem}</p> }
      <footer>
        if can_remove {
          <button type="button" class="ghost danger remove" on.click={on.remove()}>
            {remove_label}
          </button>
        }
        <button type="button" on.click={editing.close()}>"Cancel"</button>
        <button class="primary">{save_label}</button>
      </footer>
    </form>
  </dialog.AlertDialog>
}

pub view DateField(label: Str, edit text: Text, ...input) {
  <label>{label}<input autocomplete="off" placeholder="unknown" value={edit @text} .../></label>
}

pub view DayField(label: Str, edit text: Text) {
  <label>
    {label}<input autocomplete="off" placeholder="day, month and year" value={edit @text}/>
  </label>
}

pub view DateHint() {
  <small class="muted hint">
    "Give as much as is known: 3 Mar 1961, Mar 1961, 1961, before 1961, or 1958 to 1961."
  </small>
}

// A name that's typed and not chosen is kept too, and may stand for a new person. This isn't a
// MultiSelect, since that would make two people of "John Smith, Jr."
pub view PeopleField(
  label: Str,
  edit chosen: List<Pick>,
  is_single: Bool = false,
  except: PersonId? = none,
  can_add: Bool = true,
  ...Combobox,
) {
  var search = ""
  live offered = office.register.people.keys().filter(
    id => id != except
      and text_search.contains(office.register.name_of(id), @search)
      and not @chosen.has(:known(id))
  )

  fn choose(pick: Pick) {
    if is_single { @chosen.clear() }
    if not @chosen.has(pick) { @chosen.push(pick) }
    @search = ""
  }

  fn keep_typed() -> ignorable Bool {
    name: Text = unicode.trim(@search)
    if name == "" { return false }
    choose(
      if typed.namesakes(office.register, name, except) is [id] { :known(id) } else { :named(name) }
    )
    true
  }

  <div class="people-field">
    <span aria-hidden="true">{label}</span>
    <div class="multi-select" on.keydown.enter={if keep_typed() { event.prevent_default() }}>
      for pick in @chosen key pick {
        <span class="chip">
          <Choice pick={pick} except={except} can_add={can_add}/>
          <button
            type="button"
            class="chip-remove"
            aria-label="Remove {name_of(pick)}"
            on.click={@chosen.retain(other => other != pick)}
          >
            "×"
          </button>
        </span>
      }
      <Combobox
        aria-label={label}
        no_options={
          if can_add {
            "Nobody has that name, so they’ll be added."
          } else {
            "Nobody else has that name."
          }
        }
        text={@search}
        options={typed.picks(@offered[..min(@offered.size, most_suggestions)])}
        on.input={@search = value}
        on.pick={choose(value)}
        on.focusout={keep_typed()}
        ...
      >
        view row(pick) {
          <Choice pick={pick} except={except} can_add={can_add}/>
        }
      </Combobox>
    </div>
  </div>
}

view Choice(pick: Pick, except: PersonId?, can_add: Bool) {
  <span>{name_of(pick)} <small class="muted">" {detail(pick, except, can_add)}"</small></span>
}

fn name_of(pick: Pick) -> Text {
  match pick {
    :known(id) => office.register.name_of(id)
    :named(name) => name
  }
}

fn detail(pick: Pick, except: PersonId?, can_add: Bool) -> Text {
  matches: List<PersonId> = match pick {
    :known(id) => [id]
    :named(name) => typed.namesakes(office.register, name, except)
  }

  match matches {
    [] => if can_add { "new" } else { "not found" }
    [id] => wording.years(office.register.people.get(id) else return "")
    else => "which one?"
  }
}
