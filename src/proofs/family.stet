// Why a family's sure corrections are a floor for each of its members, and why doubt can be split.
part of family

pub proof fn members_cost_no_less(family: Family, clutch: Clutch, visits: [Visit], ranges: Ranges) {
  require family.holds(clutch) and clutch.is_possible(ranges)

  claim family.sure_corrections(visits) <= clutch.corrections(visits)

  prove every visit in visits {
    if clutch.fits(visit) { family.may_fit(visit) }
  } by {
    may_fit_members(family, clutch, visit, ranges)
  }
}

pub proof fn may_fit_members(family: Family, clutch: Clutch, visit: Visit, ranges: Ranges) {
  require family.holds(clutch) and clutch.is_possible(ranges) and clutch.fits(visit)

  claim family.may_fit(visit)

  day = visit.day

  // The clutch has no more eggs than the family may have.
  counts_side_by_side(
    clutch.eggs,
    family.eggs,
    egg => egg.is_egg_on(day),
    egg => egg.may_be_egg_on(day),
  )

  // Nor more chicks.
  counts_side_by_side(
    clutch.eggs,
    family.eggs,
    egg => egg.is_chick_on(day),
    egg => egg.may_be_chick_on(day),
  )

  // It has at least the eggs that the family must have.
  counts_side_by_side(
    family.eggs,
    clutch.eggs,
    egg => egg.must_be_egg_on(day),
    egg => egg.is_egg_on(day),
  )

  // And at least the chicks.
  counts_side_by_side(
    family.eggs,
    clutch.eggs,
    egg => egg.must_be_chick_on(day),
    egg => egg.is_chick_on(day),
  )
}

// If no event is in doubt on a visit's day, the whole family agrees with its latest clutch there.
pub proof fn doubt_can_be_split(family: Family, latest: Clutch, visit: Visit, ranges: Ranges) {
  require latest.eggs == family.eggs.map(egg => egg.latest()) and latest.is_possible(ranges)
  require family.may_fit(visit) and not latest.fits(visit)

  claim any egg in family.eggs { egg.split(visit.day) is not none }

  day = visit.day
  if family.eggs.all(egg => egg.split(day) is none) {
    // The family may have no more eggs than the latest clutch has.
    counts_side_by_side(
      family.eggs,
      latest.eggs,
      egg => egg.may_be_egg_on(day),
      egg => egg.is_egg_on(day),
    )

    // Nor more chicks.
    counts_side_by_side(
      family.eggs,
      latest.eggs,
      egg => egg.may_be_chick_on(day),
      egg => egg.is_chick_on(day),
    )

    // It must have at least the eggs that the latest clutch has.
    counts_side_by_side(
      latest.eggs,
      family.eggs,
      egg => egg.is_egg_on(day),
      egg => egg.must_be_egg_on(day),
    )

    // And at least the chicks.
    counts_side_by_side(
      latest.eggs,
      family.eggs,
      egg => egg.is_chick_on(day),
      egg => egg.must_be_chick_on(day),
    )
  }
}
