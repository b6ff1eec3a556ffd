// A slow, plain model of succession, which lives through a family's history a day at a time. It
// shares no code with the rules. The days are few, so that events often fall on the same one.
import random
import time { Date }
import ./archive { Archive }
import ./bylaws { Bylaws, Kin, NoticeDays, Rank, Turn }
import ./burials
import ./closing
import ./finding { Finding, Flag }
import ./missing { Missing }
import ./register {
  Burial, Deed, Fate, Grave, GraveId, Marriage, Paper, Person, PersonId, Register, Request,
  Transfer, TransferId,
}
import ./timeline { Subject }
import ./when { When }

const head_count = 8
const still_alive = 99
const last_day = 20
const today = Date.from_day_number(last_day)

// An open date goes back this far, which lets three of them come before all else, in any order.
const first_day = -6

data Sale { giver: Int, buyers: List<Int> }
data Couple { one: Int, other: Int, is_divorced: Bool }

// `days` has everyone's birth, everyone's death, the deed, each sale and then each burial.
data History {
  days: List<Int>,
  mothers: List<Int?> = [],
  fathers: List<Int?> = [],
  couples: List<Couple> = [],
  grantees: List<Int>,
  sales: List<Sale> = [],
  buried: List<Int> = [],
  // The people whose relatives the clerk is still looking for.
  unsearched: List<Int> = [],
  bylaws: Bylaws,
}

const deed_position = 2 * head_count
fn sale_position(sale: Int) -> Int { deed_position + 1 + sale }
fn History.burial_position(self, burial: Int) -> Int { sale_position(@sales.size) + burial }

fn History.born(self, person: Int) -> Int { @days[person] }
fn History.died(self, person: Int) -> Int { @days[head_count + person] }

fn everyone() -> List<Int> { List.filled_by(head_count, person => person) }

fn History.is_parent(self, parent: Int, child: Int) -> Bool {
  @mothers[child] == parent or @fathers[child] == parent
}

fn History.is_kin(self, kin: Kin, person: Int, holder: Int, holders: Set<Int>) -> Bool {
  match kin {
    :spouse => @couples.any(
      it => not it.is_divorced and Set.of([it.one, it.other]) == Set.of([person, holder])
    )
    :children => @is_parent(holder, person)
    :grandchildren => everyone().any(it => @is_parent(holder, it) and @is_parent(it, person))
    :parents => @is_parent(person, holder)
    :siblings =>
      person != holder and everyone().any(it => @is_parent(it, person) and @is_parent(it, holder))
    :nieces_and_nephews =>
      everyone().any(it => @is_parent(it, person) and @is_kin(:siblings, it, holder, holders))
    :other_holders => holders.has(person)
  }
}

fn History.living_line(self, person: Int, day: Int, descends: Bool) -> List<Int> {
  if @born(person) <= day < @died(person) { return [person] }
  children = everyone().filter(it => descends and @is_parent(person, it))
  children.flat_map(child => @living_line(child, day, descends))
}

fn History.heirs(self, holder: Int, holders: Set<Int>) -> List<Int> {
  var heirs = List<Int>()
  for rank in @bylaws.order {
    if rank.turn == :excluded { continue }
    if rank.turn == :own and not heirs.is_empty() { break }
    descends =
      @bylaws.children_stand_in and not [Kin.spouse, Kin.parents, Kin.other_holders].has(rank.kin)
    for person in everyone() {
      if @is_kin(rank.kin, person, holder, holders) {
        heirs.extend(@living_line(person, @died(holder), descends))
      }
    }
  }

  heirs
}

// `loose_ends` has the unsearched people who held the right and left no heir.
data Ending { holders: List<Int>, loose_ends: List<Int> }

// `open_sales` were made by someone who could be an heir that the clerk is still looking for.
data Run {
  days: List<Int>,
  ending: Ending,
  good_sales: List<Int>,
  open_sales: List<Int>,
  late_holders: Set<Int>,
}

fn History.run(self) -> Run {
  var holders = Set<Int>(), heirless = Set<Int>(), good_sales = List<Int>()
  var late_holders = Set<Int>(), open_sales = List<Int>()
  for day in first_day..=last_day {
    if day == @days[deed_position] { holders = Set.of(@grantees) }
    for at, sale in @sales {
      if @days[sale_position(at)] != day { continue }
      if not holders.has(sale.giver) {
        is_searching = @unsearched.any(it => heirless.has(it))
        if is_searching and not late_holders.has(sale.giver) { open_sales.push(at) }
        continue
      }

      buyers = sale.buyers.filter(it => @born(it) <= day <= @died(it))
      if buyers.is_empty() { continue }
      good_sales.push(at)
      holders.swap_remove(sale.giver)
      for buyer in buyers { holders.add(buyer) }
    }

    // A day's deaths all happen at once.
    at_dusk = copy holders
    for person in at_dusk {
      if @died(person) != day { continue }
      holders.swap_remove(person)
      late_holders.add(person)
      heirs = @heirs(person, at_dusk)
      if heirs.is_empty() { heirless.add(person) }
      for heir in heirs { holders.add(heir) }
    }
  }

  ending = Ending {
    holders: everyone().filter(person => holders.has(person)),
    loose_ends: @unsearched.filter(person => heirless.has(person)),
  }

  Run { days: @days, ending, good_sales, open_sales, late_holders }
}

fn History.is_possible(self) -> Bool {
  for person in 0..head_count {
    born = @born(person)
    if born > @died(person) { return false }
    if @mothers[person] is some(mother) and not @born(mother) < born <= @died(mother) {
      return false
    }

    if @fathers[person] is some(father) and @born(father) >= born { return false }
  }

  for at, person in @buried {
    if @days[@burial_position(at)] < @died(person) { return false }
  }

  @grantees.all(it => @born(it) <= @days[deed_position] <= @died(it))
    and @couples.all(it => @born(it.one) <= @died(it.other) and @born(it.other) <= @died(it.one))
}

fn invent(seed: u32) -> History {
  var rng = random.new(seed)
  births = everyone().map(person => person + rng.below(2))
  deaths =
    births.map(born => if rng.below(12) < born { still_alive } else { born + 3 + rng.below(9) })
  var order = Kin.all.map(kin => Rank { kin, turn: Turn.all[max(0, rng.below(5) - 2)] })
  rng.shuffle(edit order)
  var history = History {
    days: births + deaths + [4],
    grantees: [2],
    bylaws: Bylaws { order, children_stand_in: rng.below(2) == 0 },
  }

  for person, born in births {
    (mother, father, spouse) = (rng.below(person + 1), rng.below(person + 1), rng.below(head_count))
    history.mothers.push(if births[mother] < born <= deaths[mother] { mother } else { none })
    history.fathers.push(if births[father] < born and father != mother { father } else { none })
    if spouse < person and born <= deaths[spouse] {
      history.couples.push(Couple { one: spouse, other: person, is_divorced: rng.below(4) == 0 })
    }
  }

  for _ in 0..rng.below(4) {
    history.sales.push(Sale { giver: 1 + rng.below(4), buyers: [rng.below(4), 4 + rng.below(4)] })
    history.days.push(3 + rng.below(10))
  }

  for person, died in deaths {
    if died == still_alive or rng.below(4) > 0 { continue }
    history.buried.push(person)
    history.days.push(died + rng.below(2))
  }

  // Others who were alive on the day of the deed may share it, and are named in any order.
  for person in [1, 3, 4] {
    if births[person] <= 4 and rng.below(3) == 0 { history.grantees.push(person) }
  }

  rng.shuffle(edit history.grantees)
  history.unsearched = everyone().filter(_ => rng.below(4) == 0)
  history
}

// What the records say of a day that they don't give exactly. An end that's none is open. If it's
// the death of someone untraced, the range is when they were last seen.
data Blur { from: Int? = none, to: Int? = none, is_untraced: Bool = false }

// These go by their positions in a History's days.
type Blurs = Map<Int, Blur>

fn History.blur_three(self, seed: u32) -> Blurs {
  var rng = random.new(seed), blurs = Blurs()
  while blurs.size < 3 {
    at = rng.below(@days.size)
    day = @days[at]
    is_death = head_count <= at < 2 * head_count
    blurs[at] = if day == still_alive or (is_death and rng.below(4) == 0) {
      seen = min(day, last_day) - rng.below(12)
      to = if seen % 2 == 0 { some(max(seen, @born(at - head_count))) } else { none }
      Blur { from: if seen < 0 { none } else { seen }, to, is_untraced: true }
    } else {
      match rng.below(8) {
        0 => Blur {}
        1 => Blur { from: day - 2 }
        2 => Blur { to: day + 2 }
        else => Blur { from: day - 3, to: day + 3 }
      }
    }
  }

  blurs
}

fn Blur.days(self) -> List<Int> {
  var days: List<Int> = if @is_untraced { [still_alive] } else { [] }
  end = if @is_untraced { last_day } else { min(@to else last_day, last_day) }
  for day in (@from else first_day)..=end { days.push(day) }
  days
}

fn History.date(self, at: Int, blurs: Blurs) -> When {
  Blur { from, to, .. } = blurs.get(at) else return When.on(Date.from_day_number(@days[at]))
  When {
    earliest: from.map(day => Date.from_day_number(day)),
    latest: to.map(day => Date.from_day_number(day)),
  }
}

fn ids(people: [Int]) -> List<PersonId> { people.map(person => PersonId(person)) }

fn History.recorded(self, blurs: Blurs) -> Register {
  dates = List.filled_by(@days.size, at => @date(at, blurs))
  var register = Register { ..Register("Model"), bylaws: @bylaws }
  for person in everyone() {
    fate: Fate = if blurs.get(head_count + person)?.is_untraced == true {
      :untraced(dates[head_count + person])
    } else if @died(person) == still_alive {
      :living
    } else {
      :died(dates[head_count + person])
    }

    (mother, father) =
      (@mothers[person].map(it => PersonId(it)), @fathers[person].map(it => PersonId(it)))
    register.people[PersonId(person)] = Person {
      name: "{person}",
      born: dates[person],
      fate,
      mother,
      father,
      has_no_other_kin: not @unsearched.has(person),
    }
  }

  register.marriages = @couples.map(it => Marriage {
    one: PersonId(it.one),
    other: PersonId(it.other),
    is_divorced: it.is_divorced,
  })

  transfers = List.filled_by(@sales.size, at => Transfer {
    id: TransferId(at),
    date: dates[sale_position(at)],
    giver: PersonId(@sales[at].giver),
    recipients: ids(@sales[at].buyers),
  })

  burials = List.filled_by(@buried.size, at => Burial {
    person: PersonId(@buried[at]),
    date: dates[@burial_position(at)],
  })

  deed = Deed { date: dates[deed_position], grantees: ids(@grantees) }
  register.graves[GraveId(0)] = Grave {
    section: "Yew",
    number: 1,
    spaces: head_count,
    deed,
    transfers,
    burials,
  }

  register
}

// Every history that would have left the same records.
fn History.variants(self, blurs: Blurs) -> List<History> {
  var found: List<History> = [self]
  for at, blur in blurs {
    found = found.flat_map(history => blur.days().map(day => history.moving(at, day)))
  }

  found.filter(
    history => history.is_possible() and blurs.all((at, blur) => {
      not blur.is_untraced or history.born(at - head_count) <= (blur.to else last_day)
    })
  )
}

fn History.moving(self, at: Int, day: Int) -> History {
  var moved = copy self
  moved.days[at] = day
  moved
}

fn History.position(self, subject: Subject) -> Int? {
  match subject {
    :birth(person) => Int(person)
    :death(person) => head_count + Int(person)
    :deed(_) => deed_position
    :transfer(_, sale) => sale_position(Int(sale))
    :burial(_, person) => @burial_position(try @buried.find(Int(person)))
    :sighting(_) | :tomorrow => none
  }
}

// One family, as the model sees it in `runs` and as the page does in the rest.
data Trial {
  seed: u32,
  history: History,
  blurs: Blurs,
  runs: List<Run>,
  found: Finding,
  offered: Set<Ending>,
  wanted: List<Missing>,
}

fn Trial.new(seed: u32, history: History, blurs: Blurs) -> Trial {
  register = history.recorded(blurs)
  (archive, grave) = (Archive(register, today), register.graves[GraveId(0)])
  found = finding.find(archive, GraveId(0), grave)
  offered = Set.of(found.outcomes(register).map(it => Ending {
    holders: it.holders.map(id => Int(id)),
    loose_ends: it.loose_ends.map(id => Int(id)),
  }))

  runs = history.variants(blurs).map(variant => variant.run())
  wanted = missing.records(archive, grave, found)
  Trial { seed, history, blurs, runs, found, offered, wanted }
}

fn Trial.endings(self) -> Set<Ending> { Set.of(@runs.map(run => run.ending)) }

fn Trial.wanted_dates(self) -> List<Int> {
  @wanted.filter_map(it => if it is :date(event) { @history.position(event.subject) } else { none })
}

fn Trial.wanted_kin(self) -> List<Int> {
  @wanted.filter_map(it => if it is :next_of_kin(person) { some(Int(person)) } else { none })
}

fn Trial.flags(self) -> List<Flag?> {
  List.filled_by(@history.sales.size, sale => @found.flag(TransferId(sale)))
}

fn Trial.check_answer(self) {
  expect (@seed, @offered) == (@seed, @endings())
  Ending { holders, loose_ends } = @runs[0].ending
  expected = if @endings().size == 1 and loose_ends.is_empty() { some(holders) } else { none }
  named = if @found.answer is :held(by) { some(by.map(id => Int(id)).sorted()) } else { none }
  expect (@seed, named) == (@seed, expected) and @found.answer != :unsold
}

fn Trial.check_flags(self) {
  for sale, flag in @flags() {
    good = @runs.count(run => run.good_sales.has(sale))
    expected: Flag? = if good == 0 and not @runs.any(run => run.open_sales.has(sale)) {
      :void
    } else if good < @runs.size {
      :perhaps_void
    } else {
      none
    }

    expect (@seed, flag) == (@seed, expected)
  }
}

fn Trial.check_reminder(self) {
  late = @history.unsearched.filter(it => @runs.any(run => run.late_holders.has(it)))
  expected = if @found.answer == :undecided { [] } else { late }
  named = @found.reminder_beside_answer(@history.recorded(@blurs)).map(id => Int(id))
  expect (@seed, named.sorted()) == (@seed, expected)
  on_request = @found.unticked_late_holders(@history.recorded(@blurs)).map(id => Int(id))
  expect (@seed, on_request.sorted()) == (@seed, late)
}

// Whether two histories that differ in just this day end differently.
fn Trial.turns_on(self, at: Int) -> Bool {
  var endings = Map<List<Int>, Ending>()
  for run in @runs {
    other_days = run.days[..at] + run.days[at + 1..]
    if endings.get_or_insert(other_days, run.ending) != run.ending { return true }
  }

  false
}

fn Trial.check_missing_records(self) {
  (kin, dates) = (@wanted_kin(), @wanted_dates())
  expect @wanted.size == kin.size + dates.size
  unsearched = everyone().filter(it => @runs.any(run => run.ending.loose_ends.has(it)))
  expect (@seed, kin.sorted()) == (@seed, unsearched)
  expect (@seed, dates.is_empty()) == (@seed, @endings().size == 1)
  expect (@seed, dates.sorted()) == (@seed, @blurs.keys().filter(at => @turns_on(at)).sorted())
}

// The clerk finds the records that the page asked for.
fn Trial.after_search(self) -> Trial {
  var (history, blurs) = (copy @history, copy @blurs)
  history.unsearched.retain(person => not @wanted_kin().has(person))
  blurs.retain((at, _) => not @wanted_dates().has(at))
  Trial(@seed, history, blurs)
}

test "answers, flags, reminders and missing records agree with every way of filling in the dates" {
  set_time_limit(120s)
  var undecided = 0, lacking_kin = 0, doubtful_sales = 0
  for seed in 0..2000 {
    history = invent(u32(seed))
    var trial = Trial(u32(seed), history, history.blur_three(u32(seed)))
    if trial.found.answer == :undecided { undecided += 1 }
    if not trial.wanted_kin().is_empty() { lacking_kin += 1 }
    if trial.flags().has(some(:perhaps_void)) { doubtful_sales += 1 }

    // Finding what's asked for has to lead to an answer.
    loop {
      trial.check_answer()
      trial.check_flags()
      trial.check_reminder()
      trial.check_missing_records()
      if trial.found.answer is :held(_) { break }
      trial = trial.after_search()
    }
  }

  // Each kind of answer has to be common for this to show much.
  expect 300 < undecided < 1200 and lacking_kin > 100 and doubtful_sales > 100
}

// A consent or a notice. A day that's none is an old tick's.
data Slip { person: Int, is_notice: Bool, day: Int? }

// What the clerk has gathered for a burial, and the day that she gives it.
data Funeral { slips: List<Slip>, notice_days: Int?, day: Int }

fn invent_funeral(seed: u32) -> Funeral {
  var rng = random.new(seed), slips = List<Slip>()
  for person in everyone() {
    if rng.below(4) > 0 {
      day = if rng.below(4) == 0 { none } else { some(last_day - rng.below(8)) }
      slips.push(Slip { person, is_notice: false, day })
    }

    if rng.below(4) > 0 {
      slips.push(Slip { person, is_notice: true, day: last_day - rng.below(8) })
    }
  }

  notice_days = if rng.below(5) == 0 { none } else { some(1 + rng.below(4)) }
  day = last_day - rng.below(3)

  // Some days are mistyped, and fall among the births.
  for edit slip in slips {
    if rng.below(8) == 0 { slip.day = slip.person - 4 + rng.below(8) }
  }

  Funeral { slips, notice_days, day }
}

fn Slip.paper(self) -> Paper {
  Paper {
    person: PersonId(@person),
    kind: if @is_notice { :notice } else { :consent },
    day: @day.map(day => Date.from_day_number(day)),
  }
}

// The day from which a paper counts, if there is one.
fn Trial.good_from(self, slip: Slip, notice_days: Int?) -> Int? {
  if not @runs.any(run => run.ending.holders.has(slip.person)) { return none }
  born = if @blurs.get(slip.person) is some(blur) {
    blur.from
  } else {
    some(@history.born(slip.person))
  }

  if slip.day is some(day) and born is some(first) and day < first { return none }
  if not slip.is_notice { return slip.day else first_day }
  if @blurs.get(head_count + slip.person)?.is_untraced != true { return none }
  (try slip.day) + (try notice_days)
}

// The first days that the records allow for the sales and deaths that pass the grave on in any run.
// Someone untraced has no date of death.
fn Trial.handover_days(self) -> List<Int> {
  var positions = Set<Int>()
  for run in @runs {
    for sale in run.good_sales { positions.add(sale_position(sale)) }
    for person in run.late_holders { positions.add(head_count + person) }
  }

  var days = List<Int>()
  for at in positions {
    blur = @blurs.get(at) else Blur { from: @history.days[at] }
    if blur.from is some(day) and not blur.is_untraced { days.push(day) }
  }

  days
}

// The papers that the burial keeps, or none if it's refused.
fn Trial.model_burial(self, funeral: Funeral) -> List<Slip>? {
  var kept = List<Slip>()
  for slip in funeral.slips {
    from = @good_from(slip, funeral.notice_days) else continue
    if from > last_day { continue }
    if from > funeral.day { return none }
    kept.push(slip)
  }

  for run in @runs {
    Ending { holders, loose_ends } = run.ending
    if holders.is_empty() or not loose_ends.is_empty() { return none }
    if holders.any(holder => kept.all(it => it.person != holder)) { return none }
  }

  if @handover_days().any(day => day > funeral.day) { return none }
  if @history.buried.size < head_count { kept } else { none }
}

fn Trial.check_burial(self, funeral: Funeral) {
  (id, person) = (GraveId(0), PersonId(0))
  var register = @history.recorded(@blurs)
  register.bylaws.notice_days = NoticeDays.of(funeral.notice_days else 0)
  register.graves[id].request = Request { person, papers: funeral.slips.map(it => it.paper()) }

  // No paper changes the answer, or anything else that's found.
  expect finding.find(Archive(register, today), id, register.graves[id]) == @found

  expected = @model_burial(funeral)
  closing.close_request(
    edit register,
    id,
    person,
    Date.from_day_number(funeral.day),
    today,
  ) catch _ {
    expect (@seed, expected) == (@seed, none)
    return
  }

  dossier = register.graves[id].burials.last()?.dossier else panic("the burial has no papers")
  expect (@seed, some(dossier.papers.map(it => it.paper)))
    == (@seed, expected.map(slips => slips.map(it => it.paper())))
  expect dossier.was_undecided == (@endings().size > 1)
}

test "a burial is recorded just when its papers cover every way of filling in the dates" {
  set_time_limit(120s)
  var refused = 0, undecided = 0, by_notice = 0
  for seed in 0..2000 {
    history = invent(u32(seed))
    trial = Trial(u32(seed), history, history.blur_three(u32(seed)))
    expect trial.found.possible_holders().map(id => Int(id)).sorted()
      == everyone().filter(person => trial.runs.any(run => run.ending.holders.has(person)))

    for attempt in 0..3 {
      funeral = invent_funeral(u32(3 * seed + attempt + 2000))
      trial.check_burial(funeral)
      kept = trial.model_burial(funeral) else {
        refused += 1
        continue
      }

      if trial.found.answer == :undecided { undecided += 1 }
      if kept.any(it => kept.all(other => other.person != it.person or other.is_notice)) {
        by_notice += 1
      }
    }
  }

  // Each way for it to go has to be common for this to show much.
  expect 1000 < refused < 5000 and undecided > 100 and by_notice > 20
}

// Records a burial on everyone's undated consent, and returns the register if that's accepted.
fn Trial.buried_on(self, day: Int) -> Register? {
  (id, person) = (GraveId(0), PersonId(head_count))
  var register = @history.recorded(@blurs)
  register.people[person] = Person { name: "Stranger", fate: :died(when.unknown) }
  register.graves[id].request = Request {
    person,
    papers: ids(everyone()).map(it => Paper { person: it }),
  }

  closing.close_request(edit register, id, person, Date.from_day_number(day), today) catch _ {
    return none
  }

  register
}

fn is_moved(take register: Register, to: Int) -> Bool {
  (person, date) = (PersonId(head_count), When.on(Date.from_day_number(to)))
  burials.file_burial(edit register, GraveId(0), person, date, person, today) catch _ {
    return false
  }

  true
}

test "a burial is dated, and corrected, just where no transfer or death passes the grave on between" {
  set_time_limit(120s)
  var too_early = 0, moved_on = 0, moved_back = 0, accepted = 0
  for seed in 0..2000 {
    history = invent(u32(seed))
    trial = Trial(u32(seed), history, history.blur_three(u32(seed)))
    var register = trial.buried_on(last_day) else continue
    var rng = random.new(u32(seed + 2000))
    (from, to, days) = (rng.below(last_day), rng.below(last_day), trial.handover_days())
    is_early = days.any(day => day > from)
    expect (seed, trial.buried_on(from) is none) == (seed, is_early)

    // As if it had been recorded on that day, before anything later was entered.
    register.graves[GraveId(0)].burials[history.buried.size].date =
      When.on(Date.from_day_number(from))
    is_across = days.any(day => min(from, to) < day <= max(from, to))
    expect (seed, is_moved(register, to)) == (seed, not is_across)

    if is_early { too_early += 1 }
    if not is_across { accepted += 1 } else if from < to { moved_on += 1 } else { moved_back += 1 }
  }

  // Each way for it to go has to be common for this to show much.
  expect [too_early, moved_on, moved_back, accepted].all(count => count > 100)
}
