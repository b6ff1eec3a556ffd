// A slow, plain model of succession, which lives through a family's history a day at a time. It
// shares no code with the rules. The days are few, so that events often fall on the same one.
import random
import time { Date }
import ./archive { Archive }
import ./bylaws { Bylaws, Kin, Rank, Turn }
import ./finding
import ./helpers { today }
import ./missing
import ./register {
  Deed, Fate, Grave, GraveId, Marriage, Person, PersonId, Register, Transfer, TransferId,
}
import ./when { When }

const head_count = 8
const still_alive = 99
const deed_day = 4

data Sale { giver: Int, buyers: List<Int> }

// `days` has everyone's birth, then everyone's death, and then the day of each sale.
data History {
  days: List<Int>,
  mothers: List<Int?> = [],
  fathers: List<Int?> = [],
  couples: List<(Int, Int)> = [],
  sales: List<Sale> = [],
  bylaws: Bylaws,
}

const first_holder = 2

fn History.born(self, person: Int) -> Int { @days[person] }
fn History.died(self, person: Int) -> Int { @days[head_count + person] }

fn everyone() -> List<Int> { List.filled_by(head_count, person => person) }

fn History.is_parent(self, parent: Int, child: Int) -> Bool {
  @mothers[child] == parent or @fathers[child] == parent
}

fn History.is_kin(self, kin: Kin, person: Int, holder: Int, holders: Set<Int>) -> Bool {
  match kin {
    :spouse => @couples.has((person, holder)) or @couples.has((holder, person))
    :children => @is_parent(holder, person)
    :grandchildren => everyone().any(it => @is_parent(holder, it) and @is_parent(it, person))
    :parents => @is_parent(person, holder)
    :siblings =>
      person != holder and everyone().any(it => @is_parent(it, person) and @is_parent(it, holder))
    :nieces_and_nephews =>
      everyone().any(it => @is_parent(it, person) and @is_kin(:siblings, it, holder, holders))
    :other_holders => holders.has(person)
  }
}

fn History.living_line(self, person: Int, day: Int, descends: Bool) -> List<Int> {
  if @born(person) <= day < @died(person) { return [person] }
  children = everyone().filter(it => descends and @is_parent(person, it))
  children.flat_map(child => @living_line(child, day, descends))
}

fn History.heirs(self, holder: Int, holders: Set<Int>) -> List<Int> {
  var heirs = List<Int>()
  for rank in @bylaws.order {
    if rank.turn == :excluded { continue }
    if rank.turn == :own and not heirs.is_empty() { break }
    descends =
      @bylaws.children_stand_in and not [Kin.spouse, Kin.parents, Kin.other_holders].has(rank.kin)
    for person in everyone() {
      if @is_kin(rank.kin, person, holder, holders) {
        heirs.extend(@living_line(person, @died(holder), descends))
      }
    }
  }

  heirs
}

fn History.holders(self) -> List<Int> {
  var holders = Set<Int>()
  for day in 0..still_alive {
    if day == deed_day { holders.add(first_holder) }
    for at, sale in @sales {
      if @days[2 * head_count + at] != day or not holders.has(sale.giver) { continue }
      buyers = sale.buyers.filter(it => @born(it) <= day <= @died(it))
      if not buyers.is_empty() { holders.swap_remove(sale.giver) }
      for buyer in buyers { holders.add(buyer) }
    }

    for person in 0..head_count {
      if @died(person) != day or not holders.has(person) { continue }
      holders.swap_remove(person)
      for heir in @heirs(person, holders) { holders.add(heir) }
    }
  }

  everyone().filter(person => holders.has(person))
}

fn History.is_possible(self) -> Bool {
  for person in 0..head_count {
    born = @born(person)
    if born > @died(person) { return false }
    if @mothers[person] is some(mother) and not @born(mother) < born <= @died(mother) {
      return false
    }

    if @fathers[person] is some(father) and @born(father) >= born { return false }
  }

  @born(first_holder) <= deed_day <= @died(first_holder)
    and @couples.all(((one, other)) => @born(one) <= @died(other) and @born(other) <= @died(one))
}

fn invent(seed: u32) -> History {
  var rng = random.new(seed)
  births = everyone().map(person => person + rng.below(2))
  deaths =
    births.map(born => if rng.below(12) < born { still_alive } else { born + 3 + rng.below(9) })
  var order = Kin.all.map(kin => Rank { kin, turn: Turn.all[max(0, rng.below(5) - 2)] })
  rng.shuffle(edit order)
  var history = History {
    days: births + deaths,
    bylaws: Bylaws { order, children_stand_in: rng.below(2) == 0 },
  }

  for person, born in births {
    (mother, father, spouse) = (rng.below(person + 1), rng.below(person + 1), rng.below(head_count))
    history.mothers.push(if births[mother] < born <= deaths[mother] { mother } else { none })
    history.fathers.push(if births[father] < born and father != mother { father } else { none })
    if spouse < person and born <= deaths[spouse] { history.couples.push((spouse, person)) }
  }

  for _ in 0..rng.below(4) {
    history.sales.push(Sale { giver: 1 + rng.below(4), buyers: [rng.below(4), 4 + rng.below(4)] })
    history.days.push(3 + rng.below(10))
  }

  history
}

// A blurred day is recorded only to within this many days either way.
const blur = 3

fn date(day: Int, spread: Int) -> When {
  When { earliest: Date.from_day_number(day - spread), latest: Date.from_day_number(day + spread) }
}

fn History.recorded(self, blurred: [Int]) -> Register {
  dates = List.filled_by(@days.size, at => date(@days[at], if blurred.has(at) { blur } else { 0 }))
  var register = Register { ..Register("Model"), bylaws: @bylaws }
  for person in everyone() {
    fate: Fate = if @died(person) == still_alive {
      :living
    } else {
      :died(dates[head_count + person])
    }

    (mother, father) =
      (@mothers[person].map(it => PersonId(it)), @fathers[person].map(it => PersonId(it)))
    register.people[PersonId(person)] = Person {
      name: "{person}",
      born: dates[person],
      fate,
      mother,
      father,
      has_no_other_kin: true,
    }
  }

  register.marriages =
    @couples.map(((one, other)) => Marriage { one: PersonId(one), other: PersonId(other) })
  transfers = List.filled_by(@sales.size, at => Transfer {
    id: TransferId(at),
    date: dates[2 * head_count + at],
    giver: PersonId(@sales[at].giver),
    recipients: @sales[at].buyers.map(it => PersonId(it)),
  })

  deed = Deed { date: date(deed_day, 0), grantees: [PersonId(first_holder)] }
  register.graves[GraveId(0)] = Grave { section: "Yew", number: 1, spaces: 1, deed, transfers }
  register
}

// Every history that would have left the same records.
fn History.variants(self, blurred: [Int]) -> List<History> {
  at = blurred.first() else return if @is_possible() { [self] } else { [] }
  var found = List<History>()
  for shift in -blur..=blur {
    var shifted = copy self
    shifted.days[at] += shift
    found.extend(shifted.variants(blurred[1..]))
  }

  found
}

fn History.some_days(self, seed: u32) -> List<Int> {
  var rng = random.new(seed)
  var positions = List.filled_by(@days.size, at => at).filter(at => @days[at] != still_alive)
  rng.shuffle(edit positions)
  positions[..3]
}

test "the page offers just the answers that some way of filling in the dates would give" {
  set_time_limit(120s)
  var undecided = 0
  for seed in 0..2000 {
    history = invent(u32(seed))
    blurred = history.some_days(u32(seed))
    possible = Set.of(history.variants(blurred).map(variant => variant.holders()))

    register = history.recorded(blurred)
    (archive, grave) = (Archive(register, today), register.graves[GraveId(0)])
    found = finding.find(archive, GraveId(0), grave)
    offered = Set.of(found.outcomes(register).map(it => it.holders.map(id => Int(id))))
    expect (seed, offered) == (seed, possible)
    expect (found.answer == :undecided) == (possible.size > 1)
    expect missing.records(archive, grave, found).is_empty() == (possible.size == 1)
    if possible.size > 1 { undecided += 1 }
  }

  // Both kinds of answer have to be common for this to show much.
  expect 300 < undecided < 1200
}
