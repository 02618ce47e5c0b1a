// Why the search may skip a family whose bound is too high, and why its losses are real.
part of search

proof fn bound_holds(family: Family, rival: History, visits: [Visit], ranges: Ranges) {
  require rival.is_possible(ranges) and family.holds(rival)

  claim bound(family, visits) <= cost_of(rival, visits)
  claim bound(family, []) <= cost_of(rival, visits)

  members_cost_no_less(family, rival, visits, ranges)
  sums_side_by_side(family.eggs, rival.eggs, egg => earliness(egg.latest()), egg => earliness(egg))
}

proof fn bound_holds_with_more_eggs(
  family: Family,
  rival: History,
  visits: [Visit],
  ranges: Ranges,
) {
  require rival.is_possible(ranges) and family.begins(rival)

  claim bound(family, []) <= cost_of(rival, visits)

  if family.holds(rival) { bound_holds(family, rival, visits, ranges) }
  counts_side_by_side(
    family.eggs,
    rival.eggs,
    egg => egg.fate != :fledges,
    egg => egg.fate != :fledges,
  )
}

proof fn sums_side_by_side<A: Exact, B: Exact>(
  xs: [A],
  ys: [B],
  f: fn(A) -> i128,
  g: fn(B) -> i128,
) {
  require xs.size == ys.size and every i in 0..xs.size { f(xs[i]) <= g(ys[i]) }

  claim xs.sum(f) <= ys.sum(g)

  if xs.size > 0 { sums_side_by_side(xs[1..], ys[1..], f, g) }
}

// If no clear view showed the loss, then putting it off by a day would make a better history.
proof fn losses_wait_for_a_clear_view(history: History, at: Int, visits: [Visit], ranges: Ranges) {
  require is_best(history, visits, ranges)
    and 0 <= at < history.eggs.size
    and history.eggs[at].is_lost()

  claim is_seen_missing(history.eggs[at], history, visits)

  egg = history.eggs[at]
  if not is_seen_missing(egg, history, visits) {
    later = a_day_later(egg, ranges)
    rival = History { eggs: history.eggs.with_item_at(at, later) }
    prove rival.is_possible(ranges)
    prove every visit in visits {
      if history.fits(visit) { rival.fits(visit) }
    } by {
      count_with(history.eggs, at, later, each => each.is_egg_on(visit.day))
      count_with(history.eggs, at, later, each => each.is_chick_on(visit.day))
    }

    prove rival.corrections(visits) <= history.corrections(visits)
    prove rival.setbacks() <= history.setbacks()
    prove cost_of(rival, visits) < cost_of(history, visits)
  }
}

spec fn a_day_later(egg: Egg, ranges: Ranges) -> Egg {
  if not egg.is_lost() { return egg }
  gone = egg.gone + 1
  if egg.fate == :fails { return Egg { ..egg, opened: gone, gone } }
  Egg { ..egg, gone, fate: if gone - egg.opened < ranges.leaving.least { :dies } else { :fledges } }
}

// An empty nest would do better than a history with eggs that fits no entry.
proof fn eggs_need_an_entry(history: History, visits: [Visit], ranges: Ranges) {
  require is_best(history, visits, ranges)

  claim history.eggs.is_empty() or visits.any(visit => history.fits(visit))

  empty = History { eggs: [] }
  prove empty.is_possible(ranges)
  prove cost_of(history, visits) <= cost_of(empty, visits)
}
