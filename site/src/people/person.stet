import icons { Icon }
import widgets/menus { Menu, MenuItem }
import ../app { Layout }
import ../forms/editing
import ../forms/person_draft { PersonDraft }
import ../grave/trail { TrailExcerpt }
import ../links { PersonCard }
import ../office
import ../rules/register { Person, PersonId }
import ../rules/wording

view PersonScreen(id: Int) at "/people/{id}" in Layout {
  match office.register.people.get(PersonId(id)) {
    some(person) => <PersonSheet id={PersonId(id)} person={person}/>
    none => {
      <title>"No such person"</title>
      <p class="empty">"This person isn’t in the register."</p>
    }
  }
}

view PersonSheet(id: PersonId, person: Person) {
  <title>"{person.name} · Who Holds This Grave"</title>
  <header class="heading">
    <hgroup><h1>{person.name}</h1><p>{wording.life(person)}</p></hgroup>
    <Actions id={id}/>
  </header>
  <div class="spread even">
    <FamilyTree id={id}/>
    <Graves id={id}/>
  </div>
}

view Actions(id: PersonId) {
  fn own_draft() -> PersonDraft { PersonDraft.of(office.register, id) }
  fn open(draft: PersonDraft) { editing.open(:person(draft)) }

  <div class="row">
    <Menu>
      view label() { <Icon name={icons.plus}/>"Add a relative" }
      <MenuItem on.click={open(PersonDraft { spouses: [:known(id)] })}>"A spouse"</MenuItem>
      <MenuItem on.click={open(PersonDraft { mother: [:known(id)] })}>
        "A child, as its mother"
      </MenuItem>
      <MenuItem on.click={open(PersonDraft { father: [:known(id)] })}>
        "A child, as its father"
      </MenuItem>
      <MenuItem on.click={open(own_draft())}>"A parent"</MenuItem>
      if office.archive.family.members(id, :parents).is_empty() {
        <MenuItem disabled>"A brother or sister (add a parent first)"</MenuItem>
      } else {
        <MenuItem
          on.click={open(PersonDraft { mother: own_draft().mother, father: own_draft().father })}
        >
          "A brother or sister"
        </MenuItem>
      }
    </Menu>
    <button on.click={editing.open(:merge(id, own_draft()))}>
      <Icon name={icons.merge}/>"Merge a duplicate"
    </button>
    <button on.click={open(own_draft())}><Icon name={icons.pencil}/>"Edit"</button>
  </div>
}

view FamilyTree(id: PersonId) {
  live spouses = office.archive.family.members(id, :spouse)
  live parents = office.archive.family.members(id, :parents)
  live children = office.archive.family.members(id, :children)
  live siblings = office.archive.family.members(id, :siblings)
  live former_spouses = office.register.partners(id, is_divorced: true)

  <section id="family" class="panel">
    <h2>"Family"</h2>
    <div class="tree">
      if not @parents.is_empty() {
        <div class="generation">
          for parent in @parents { <PersonCard person={parent} note="parent"/> }
        </div>
      }
      <div class="generation">
        <div class="subject"><PersonCard person={id}/></div>
        for spouse in @spouses { <PersonCard person={spouse} note="spouse"/> }
        for spouse in @former_spouses { <PersonCard person={spouse} note="divorced"/> }
      </div>
      if not @children.is_empty() {
        <div class="generation">
          for child in @children { <Branch child={child}/> }
        </div>
      }
    </div>
    if not @siblings.is_empty() {
      <h3 class="overline">"Brothers and sisters"</h3>
      <div class="cards">
        for sibling in @siblings { <PersonCard person={sibling}/> }
      </div>
    }
    if [@parents, @spouses, @former_spouses, @children].all(people => people.is_empty()) {
      <p class="muted">"No relatives have been entered."</p>
    }
  </section>
}

view Branch(child: PersonId) {
  <div class="branch">
    <PersonCard person={child} note="child"/>
    for grandchild in office.archive.family.members(child, :children) {
      <div class="twig"><PersonCard person={grandchild} note="grandchild"/></div>
    }
  </div>
}

view Graves(id: PersonId) {
  live plots = office.plots.filter(plot => not plot.ties_to(id).is_empty())

  <div class="pile">
    if @plots.is_empty() {
      <p class="panel muted">"No grave is known to have come to them, and no paper names them."</p>
    }
    for plot in @plots {
      <section class="panel">
        <hgroup>
          <h2><a href="/graves/{Int(plot.id)}">"{plot.surname}, {plot.grave.label()}"</a></h2>
          for tie in plot.ties_to(id) { <p class="tie {tie.name}">{tie.label}</p> }
        </hgroup>
        <TrailExcerpt inquiry={plot.finding.inquiry} person={id}/>
      </section>
    }
  </div>
}
