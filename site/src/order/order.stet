// The screen where the clerk sets the order in which the cemetery recognizes heirs, and how long a
// notice runs.
import extra/sortable { Sortable }
import ../app { Layout }
import ../office
import ../rules/bylaws { NoticeDays, Rank, Turn }
import ../rules/wording

view OrderOfHeirs() at "/rules" in Layout {
  live rules = office.register.bylaws

  <title>"Rules · Who Holds This Grave"</title>
  <header class="heading">
    <hgroup>
      <h1>"The order of heirs"</h1>
      <p>
        "When a holder dies, their part goes to everyone alive that day in the first group that has anyone."
      </p>
    </hgroup>
  </header>
  <div class="spread">
    <section class="panel">
      <p class="muted">"Drag the groups into the order that your cemetery follows."</p>
      <Sortable
        items={@rules.order}
        id={rank => rank.kin}
        name={rank => rank.kin.label}
        label="Order of heirs"
        class="ranks"
        on.move={office.amend(it => value.apply(edit it.bylaws.order, rank => rank.kin))}
      >
        view row(rank) { <RankRow rank={rank}/> }
      </Sortable>
      <label>
        <input
          type="checkbox"
          role="switch"
          checked={@rules.children_stand_in}
          on.change={office.amend(it => it.bylaws.children_stand_in = checked)}
        />
        "Children take the place of a parent who died first"
      </label>
      <p class="muted">
        "That applies to children, grandchildren, brothers, sisters, nieces and nephews. An heir has to outlive the holder by at least a day. A half-brother or half-sister counts, and a divorced spouse doesn’t."
      </p>
    </section>
    <div class="pile">
      <Consequences/>
      <Notices/>
    </div>
  </div>
}

view RankRow(rank: Rank) {
  live place = office.register.bylaws.tiers().find_where(tier => tier.has(rank.kin))

  fn set_turn(turn: Turn) {
    office.amend(it => {
      for edit other in it.bylaws.order {
        if other.kin == rank.kin { other.turn = turn }
      }
    })
  }

  <div class="rank" class.excluded={@place is none}>
    <span class="place">
      if @place is some(at) { "{at + 1}" } else { "–" }
    </span>
    <b>{rank.kin.label}</b>
    <select aria-label="Turn of {rank.kin.label}" value={rank.turn} on.change={set_turn(value)}>
      <option value="own">"in their own turn"</option>
      <option value="shared">"with the group above"</option>
      <option value="excluded">"not recognized"</option>
    </select>
  </div>
}

view Notices() {
  var is_refused = false
  live days = office.register.bylaws.notice_days.map(it => "{it}") else ""

  fn set_days(text: Str) {
    number = if text.trim().to_int() is some(typed) { NoticeDays.of(typed) } else { none }
    @is_refused = number is none and not text.is_blank()
    if not @is_refused { office.amend(it => it.bylaws.notice_days = number) }
  }

  <section class="panel">
    <h2>"Notices"</h2>
    <label>
      "Days of notice"
      <input inputmode="numeric" autocomplete="off" value={@days} on.change={set_days(value)}/>
    </label>
    if @is_refused {
      <p class="alert danger" role="alert">"Give from 1 to 365 days, or leave it blank."</p>
    }
    <p class="muted">
      "A public notice for someone untraced counts as their consent once it has run for this many days. Leave it blank if notices don’t count."
    </p>
  </section>
}

view Consequences() {
  var at_first = office.answers
  live changed = office.changed_since(@at_first)

  <section id="consequences" class="panel">
    <h2>"What this changes"</h2>
    <p class="muted" role="status">
      if @changed.is_empty() {
        "No grave’s answer has changed since you opened this screen."
      } else {
        "The answer is now different for {@changed.size.with_noun("grave", "graves")}."
      }
    </p>
    for plot in @changed {
      <p class="change">
        <a href="/graves/{Int(plot.id)}">"{plot.surname}, {plot.grave.label()}"</a>
        <del>{wording.answer(office.register, @at_first[plot.id])}</del>
        <ins>{wording.answer(office.register, plot.finding.answer)}</ins>
      </p>
    }
  </section>
}
