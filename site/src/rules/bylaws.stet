// The cemetery's own rules: which relatives it recognizes as heirs, and in what order.
import json { Json }

pub table Kin        | label: Str             | noun: Str {
  spouse             | "Spouse"               | "spouse"
  children           | "Children"             | "child"
  grandchildren      | "Grandchildren"        | "grandchild"
  parents            | "Parents"              | "parent"
  siblings           | "Brothers and sisters" | "sibling"
  nieces_and_nephews | "Nieces and nephews"   | "niece or nephew"
  other_holders      | "The other holders"    | "fellow holder"
}

pub Kin is Json

// A class of kin has a turn of its own, shares the turn of the class above it, or never inherits.
pub type Turn = own | shared | excluded
pub Turn is Json

pub data Rank is Json { key kin: Kin, turn: Turn = :own }

pub data Bylaws is Json {
  order: List<Rank>,
  // Whether the children of someone who died before the holder take their parent's place.
  children_stand_in: Bool,
}

pub const customary = Bylaws {
  order: Kin.all.map(kin => Rank {
    kin,
    turn: if kin == :other_holders { :excluded } else { :own },
  }),
  children_stand_in: true,
}

// The recognized classes, first to last, with those that inherit together in one list.
pub fn Bylaws.tiers(self) -> List<List<Kin>> {
  var tiers = List<List<Kin>>()
  for rank in @order {
    match rank.turn {
      :shared if not tiers.is_empty() => tiers[tiers.size - 1].push(rank.kin)
      :own | :shared => tiers.push([rank.kin])
      :excluded => {}
    }
  }

  tiers
}

test "a shared turn joins the nearest recognized class above, if there is one" {
  order: List<Rank> = [
    Rank { kin: :spouse, turn: :shared },
    Rank { kin: :parents, turn: :excluded },
    Rank { kin: :children, turn: :shared },
    Rank { kin: :siblings },
  ]
  expect Bylaws { ..customary, order }.tiers() == [[:spouse, :children], [:siblings]]
}
