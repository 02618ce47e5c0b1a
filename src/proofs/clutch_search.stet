// Why the search may skip a family whose bound is too high.
part of clutch_search

proof fn bound_holds(family: Family, rival: Clutch, visits: [Visit], ranges: Ranges) {
  require rival.is_possible(ranges) and family.holds(rival)

  claim bound(family, visits) <= cost_of(rival, visits)
  claim bound(family, []) <= cost_of(rival, visits)

  members_cost_no_less(family, rival, visits, ranges)
}

proof fn bound_holds_with_more_eggs(
  family: Family,
  rival: Clutch,
  visits: [Visit],
  ranges: Ranges,
) {
  require rival.is_possible(ranges) and family.begins(rival)

  claim bound(family, []) <= cost_of(rival, visits)

  if family.holds(rival) { bound_holds(family, rival, visits, ranges) }
  counts_side_by_side(
    family.eggs,
    rival.eggs,
    egg => egg.fate != :fledges,
    egg => egg.fate != :fledges,
  )
}
