// How the right passed, one date at a time.
import icons { Icon }
import ../links { Name, Names }
import ../office
import ../rules/family { Relative }
import ../rules/readings { Inquiry }
import ../rules/register { PersonId, Transfer }
import ../rules/story { Chapter }
import ../rules/wording
import ./lifelines { Lifelines }

pub view TrailPanel(inquiry: Inquiry, edit reading: Int) {
  live chapters = story.tell(office.archive, inquiry, @reading)

  <section id="trail" class="panel">
    <h2>"How the right passed"</h2>
    if inquiry.readings.size > 1 {
      <ReadingPicker inquiry={inquiry} reading={edit @reading}/>
    }
    <Lifelines chapters={@chapters}/>
    <ol>
      for at, chapter in @chapters key at { <Link chapter={chapter} number={at + 1}/> }
    </ol>
  </section>
}

// The steps of a trail that one person had a part in, from the first reading that gives them the
// right.
pub view TrailExcerpt(inquiry: Inquiry, person: PersonId) {
  live reading = inquiry.readings.find_where(
    it => it.trail.steps.any(step => step.after.holders.has(person))
  ) else 0
  live chapters = story.tell(office.archive, inquiry, @reading)

  if @chapters.any(it => it.involves(person) and not it.is_certain) {
    <p class="reading">
      "Suppose that {wording.suppositions(office.register, inquiry.readings[@reading].premises.supposed)}."
    </p>
  }
  if @chapters.any(it => it.involves(person)) {
    <ol>
      for at, chapter in @chapters if chapter.involves(person) key at {
        <Link chapter={chapter} number={at + 1}/>
      }
    </ol>
  }
}

view ReadingPicker(inquiry: Inquiry, edit reading: Int) {
  live count = inquiry.readings.size
  live supposed = inquiry.readings.get(@reading)?.premises.supposed else []

  <div class="reading">
    <p aria-live="polite">
      <b>"Reading {@reading + 1} of {@count}{if inquiry.is_complete() { "" } else { "+" }}. "</b>
      "Suppose that {wording.suppositions(office.register, @supposed)}."
    </p>
    <button
      class="icon small"
      aria-label="Previous reading"
      on.click={@reading = (@reading - 1).floor_mod(@count)}
    >
      <Icon name={icons.chevron_left}/>
    </button>
    <button
      class="icon small"
      aria-label="Next reading"
      on.click={@reading = (@reading + 1) % @count}
    >
      <Icon name={icons.chevron_right}/>
    </button>
  </div>
}

view Link(chapter: Chapter, number: Int) {
  step = chapter.step

  <li class.void={step.effect.is_void()} class.supposed={not chapter.is_certain}>
    <span class="bead" aria-hidden="true">"{number}"</span>
    <b class="date">{wording.date_of(office.register, step.entry.event)}</b>
    <div class="account">
      match step.entry.cause {
        :deed(deed) => <p>
          "The cemetery granted the grave to " <Names people={deed.grantees}/> "."
        </p>
        :transfer(transfer) => <TransferAccount transfer={transfer} chapter={chapter}/>
        :death(holder) => <DeathAccount holder={holder} chapter={chapter}/>
      }
    </div>
    <p class="holders">
      if step.after.holders.is_empty() {
        "No holder on record"
      } else {
        "Held by {wording.names(office.register, step.after.holders)}"
      }
      if not chapter.is_certain { ", in this reading" }
    </p>
  </li>
}

view TransferAccount(transfer: Transfer, chapter: Chapter) {
  <p>
    <Name person={transfer.giver}/>
    " signed a transfer to "
    <Names people={transfer.recipients}/> "."
  </p>
  match chapter.step.effect {
    :giver_held_nothing if chapter.awaits_kin => <p class="verdict">
      "May have no effect: {office.register.name_of(transfer.giver)} isn’t on record as a holder, but could be a missing heir."
    </p>
    :giver_held_nothing => <p class="verdict">
      "No effect: {office.register.name_of(transfer.giver)} {loss(chapter)}."
    </p>
    :no_living_recipient => <p class="verdict">"No effect: no recipient was alive on that day."</p>
    :conveyed(to) if to.size < transfer.recipients.size => {
      <p class="aside">
        "Not alive to receive it: "
        <Names people={transfer.recipients.filter(it => not to.has(it))}/> "."
      </p>
    }
    else => {}
  }
}

fn loss(chapter: Chapter) -> Text {
  entry = chapter.lost_by else return "did not hold the right"
  date = wording.date_of(office.register, entry.event)
  if entry.cause is :death(_) {
    "had already died ({date})"
  } else {
    "had already given up the right ({date})"
  }
}

view DeathAccount(holder: PersonId, chapter: Chapter) {
  <p>
    <Name person={holder}/>
    if chapter.step.effect is :inherited(heirs) and not heirs.is_empty() {
      " died, and was succeeded by " <Relatives relatives={heirs}/> "."
    } else if office.register.people.get(holder)?.has_no_other_kin == true {
      " died with no heir under the rules, so their part lapsed."
    } else {
      " died, and no heir is on record."
    }
  </p>
  if not chapter.died_first.is_empty() {
    <p class="aside">"Did not outlive them: " <Relatives relatives={chapter.died_first}/> "."</p>
  }
  if not chapter.born_later.is_empty() {
    <p class="aside">"Not yet born: " <Relatives relatives={chapter.born_later}/> "."</p>
  }
}

view Relatives(relatives: List<Relative>) {
  for at, relative in relatives key at {
    {wording.separator(at, relatives.size)}
    <Name person={relative.person}/>
    match relative.in_place_of.first() {
      some(forebear) => " (in place of {office.register.name_of(forebear)})"
      none => " ({relative.kin.noun})"
    }
  }
}
