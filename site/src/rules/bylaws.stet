// The cemetery's own rules: which relatives it recognizes as heirs, and in what order.
import json { Json }
import ./law

pub table Kin        | label: Str             | noun: Str {
  spouse             | "Spouse"               | "spouse"
  children           | "Children"             | "child"
  grandchildren      | "Grandchildren"        | "grandchild"
  parents            | "Parents"              | "parent"
  siblings           | "Brothers and sisters" | "sibling"
  nieces_and_nephews | "Nieces and nephews"   | "niece or nephew"
  other_holders      | "The other holders"    | "fellow holder"
}

pub Kin is Json

// A class of kin has a turn of its own, shares the turn of the class above it, or never inherits.
pub type Turn = own | shared | excluded
pub Turn is Json

pub data Rank is Json { key kin: Kin, turn: Turn = :own }

pub type NoticeDays = Int where 1 <= it <= 365

pub data Bylaws is Json {
  order: List<Rank>,
  // Whether the children of someone who died before the holder take their parent's place.
  children_stand_in: Bool,
  // How long a notice for someone untraced has to run, or none if notices don't count.
  notice_days: NoticeDays? = none,
}

pub const customary = Bylaws {
  order: Kin.all.map(kin => Rank {
    kin,
    turn: if kin == :other_holders { :excluded } else { :own },
  }),
  children_stand_in: true,
}

// The recognized classes, first to last, with those that inherit together in one list.
pub fn Bylaws.tiers(self) -> List<List<Kin>> {
  claim are_tiers_of(@order, @order.size, result)

  var tiers = List<List<Kin>>()
  for at, rank in @order {
    invariant are_tiers_of(@order, at, tiers)
    invariant every earlier in 0..=at { tier_count(@order, earlier) <= tiers.size }

    match rank.turn {
      :shared if not tiers.is_empty() => tiers[tiers.size - 1].push(rank.kin)
      :own | :shared => tiers.push([rank.kin])
      :excluded => {}
    }
  }

  tiers
}

test "a shared turn joins the nearest recognized class above, if there is one" {
  order: List<Rank> = [
    Rank { kin: :spouse, turn: :shared },
    Rank { kin: :parents, turn: :excluded },
    Rank { kin: :children, turn: :shared },
    Rank { kin: :siblings },
  ]
  expect Bylaws { ..customary, order }.tiers() == [[:spouse, :children], [:siblings]]
}

// How many tiers the first `count` ranks make.
pub spec fn tier_count(order: [Rank], count: Int) -> Int {
  decreases max(count, 0)
  claim result >= 0

  if not 0 < count <= order.size { return 0 }
  earlier = tier_count(order, count - 1)
  match order[count - 1].turn {
    :own => earlier + 1
    :shared => max(earlier, 1)
    :excluded => earlier
  }
}

pub spec fn is_in_tier(order: [Rank], count: Int, kin: Kin, tier: Int) -> Bool {
  any at, rank in order {
    at < count and law.recognizes(rank, kin) and tier_count(order, at + 1) == tier + 1
  }
}

pub spec fn are_tiers_of(order: [Rank], count: Int, tiers: [List<Kin>]) -> Bool {
  tiers.size == tier_count(order, count) and every at, tier in tiers {
    every kin: Kin { tier.has(kin) == is_in_tier(order, count, kin, at) }
  }
}

// A recognized class is in an earlier tier than another just if the law ranks it higher.
pub proof fn tiers_follow_ranks(order: [Rank]) {
  claim every at in 0..order.size {
    if order[at].turn != :excluded {
      1 <= tier_count(order, at + 1) <= tier_count(order, order.size)
    }
  }

  claim every one in 0..order.size {
    every other in 0..order.size {
      if order[one].turn != :excluded and order[other].turn != :excluded {
        law.outranks(order, one, other)
          == (tier_count(order, one + 1) < tier_count(order, other + 1))
      }
    }
  } by {
    tiers_follow_rank(order, min(one, other), max(one, other))
  }
}

proof fn tiers_follow_rank(order: [Rank], higher: Int, lower: Int) {
  require 0 <= higher <= lower < order.size and order[higher].turn != :excluded
  decreases lower
  claim 1 <= tier_count(order, higher + 1) <= tier_count(order, lower + 1)
  claim law.outranks(order, higher, lower)
    == (tier_count(order, higher + 1) < tier_count(order, lower + 1))

  if higher < lower { tiers_follow_rank(order, higher, lower - 1) }
}
