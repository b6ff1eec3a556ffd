part of succession

// All who qualify in the first tier that has any.
spec fn first_to_qualify(
  archive: Archive,
  timeline: Timeline,
  standing: Standing,
  tiers: [List<Relative>],
  day: Int,
) -> [Relative] {
  tier = tiers.first() else return []
  found = tier.filter(relative => law.qualifies(archive, timeline, standing, relative, day))
  if found.is_empty() {
    first_to_qualify(archive, timeline, standing, tiers[1..], day)
  } else {
    found
  }
}

// The position of that tier, or else the number of tiers.
spec fn first_tier(
  archive: Archive,
  timeline: Timeline,
  standing: Standing,
  tiers: [List<Relative>],
  day: Int,
) -> Int {
  claim 0 <= result <= tiers.size
  claim every at in 0..result {
    every it in tiers[at] { not law.qualifies(archive, timeline, standing, it, day) }
  }

  claim result == tiers.size
    or any it in tiers[result] { law.qualifies(archive, timeline, standing, it, day) }
  claim every it: Relative {
    first_to_qualify(archive, timeline, standing, tiers, day).has(it)
      == (result < tiers.size
        and tiers[result].has(it)
        and law.qualifies(archive, timeline, standing, it, day))
  }

  tier = tiers.first() else return 0
  if tier.any(it => law.qualifies(archive, timeline, standing, it, day)) { return 0 }
  1 + first_tier(archive, timeline, standing, tiers[1..], day)
}

proof fn first_tier_inherits(
  archive: Archive,
  timeline: Timeline,
  standing: Standing,
  holder: PersonId,
  tiers: [List<Relative>],
  day: Int,
) {
  require archive.is_line_of_heirs(holder, standing.holders, tiers)
  claim every it: Relative {
    first_to_qualify(archive, timeline, standing, tiers, day).has(it)
      == law.inherits(archive, timeline, standing, holder, day, it)
  }

  order = archive.register.bylaws.order
  first = first_tier(archive, timeline, standing, tiers, day)
  bylaws.tiers_follow_ranks(order)
  prove every it: Relative {
    if law.is_relative(archive, standing.holders, holder, it)
        and law.qualifies(archive, timeline, standing, it, day) {
      every at in 0..order.size {
        if law.recognizes(order[at], it.kin) {
          tiers[bylaws.tier_count(order, at + 1) - 1].has(it)
            and first < bylaws.tier_count(order, at + 1)
        }
      }
    }
  }
}
