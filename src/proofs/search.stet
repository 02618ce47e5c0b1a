// Why the best clutch is the best history of one clutch, and why the best history's losses are
// real.
part of search

proof fn one_clutch_costs_the_same(visits: [Visit]) {
  claim every single: History {
    if not single.has_replacement() {
      cost_of(single, visits) == clutch_search.cost_of(single.first, visits)
    }
  }
}

// If no clear view showed the loss, then putting it off by a day would make a better history.
proof fn losses_wait_for_a_clear_view(history: History, at: Int, visits: [Visit], ranges: Ranges) {
  require is_best(history, visits, ranges, visits)
    and 0 <= at < history.first.eggs.size
    and history.first.eggs[at].is_lost()

  claim is_seen_missing(history.first.eggs[at], history, visits)
    or is_lost_as_late_as_allowed(history.first.eggs[at], history, ranges)

  egg = history.first.eggs[at]
  if not is_seen_missing(egg, history, visits)
      and not is_lost_as_late_as_allowed(egg, history, ranges) {
    rival = History { ..history, first: put_off(history.first, at, ranges) }
    putting_off_only_adds(history.first, at, ranges, 0)
    prove every visit in visits {
      if history.fits(visit) { rival.fits(visit) }
    } by {
      putting_off_only_adds(history.first, at, ranges, visit.day)
    }

    prove rival.keeps_to(ranges)
    prove every visit in visits {
      if history.is_first_clutch_seen(visit) and history.has_replacement() {
        rival.is_first_clutch_seen(visit)
      }
    }

    prove every visit in visits {
      if history.is_seen_empty(visit) { rival.is_seen_empty(visit) }
    } by {
      laid_in_order(history.replacement, Ranges { ..ranges, first_egg: none })
      one_clutch_at_a_time(history, ranges, visit.day, visit.day)
      prove history.fits(visit)
    }

    prove rival.is_possible(ranges, visits)
    prove rival.corrections(visits) <= history.corrections(visits)
    prove cost_of(rival, visits) < cost_of(history, visits)
  }
}

// The same goes for a replacement's losses, which `relaying` doesn't limit.
proof fn later_losses_wait_for_a_clear_view(
  history: History,
  at: Int,
  visits: [Visit],
  ranges: Ranges,
) {
  require is_best(history, visits, ranges, visits)
    and 0 <= at < history.replacement.eggs.size
    and history.replacement.eggs[at].is_lost()

  claim is_seen_missing(history.replacement.eggs[at], history, visits)

  if not is_seen_missing(history.replacement.eggs[at], history, visits) {
    any_start = Ranges { ..ranges, first_egg: none }
    rival = History { ..history, replacement: put_off(history.replacement, at, any_start) }
    putting_off_only_adds(history.replacement, at, any_start, 0)
    prove every visit in visits {
      if history.fits(visit) { rival.fits(visit) }
    } by {
      putting_off_only_adds(history.replacement, at, any_start, visit.day)
    }

    prove cost_of(rival, visits) < cost_of(history, visits)
  }
}

proof fn putting_off_only_adds(clutch: Clutch, at: Int, ranges: Ranges, day: Int) {
  require clutch.is_possible(ranges) and 0 <= at < clutch.eggs.size and clutch.eggs[at].is_lost()

  spec later = put_off(clutch, at, ranges)
  claim later.is_possible(ranges)
  claim later.setbacks() <= clutch.setbacks() and earliness_of(later) < earliness_of(clutch)
  claim later.eggs_on(day) >= clutch.eggs_on(day) and later.chicks_on(day) >= clutch.chicks_on(day)
  claim if day != clutch.eggs[at].gone {
    later.eggs_on(day) == clutch.eggs_on(day) and later.chicks_on(day) == clutch.chicks_on(day)
  }

  count_with(clutch.eggs, at, later.eggs[at], each => each.is_egg_on(day))
  count_with(clutch.eggs, at, later.eggs[at], each => each.is_chick_on(day))
}

spec fn put_off(clutch: Clutch, at: Int, ranges: Ranges) -> Clutch {
  egg = clutch.eggs.get(at) else return clutch
  Clutch { eggs: clutch.eggs.with_item_at(at, a_day_later(egg, ranges)) }
}

spec fn a_day_later(egg: Egg, ranges: Ranges) -> Egg {
  if not egg.is_lost() { return egg }
  gone = egg.gone + 1
  if egg.fate == :fails { return Egg { ..egg, opened: gone, gone } }
  Egg { ..egg, gone, fate: if gone - egg.opened < ranges.leaving.least { :dies } else { :fledges } }
}

proof fn a_replacement_has_witnesses(history: History, visits: [Visit], ranges: Ranges) {
  require history.is_possible(ranges, visits)

  claim if history.has_replacement() { has_witnesses(history, visits) }

  if visits.first_where(visit => history.is_first_clutch_seen(visit)) is some(seen)
      and visits.first_where(visit => history.is_seen_empty(visit)) is some(empty) {
    laid_in_order(history.replacement, Ranges { ..ranges, first_egg: none })
    each_clutch_answers_for_its_side(history, ranges, empty.day, seen)
    one_clutch_at_a_time(history, ranges, empty.day, empty.day)
  }
}

// An empty nest would do better than a history with eggs that fits only blank views.
proof fn eggs_need_an_entry(history: History, visits: [Visit], ranges: Ranges) {
  require is_best(history, visits, ranges, visits)

  claim history.first.eggs.is_empty() or visits.any(visit => history.rests_on(visit))

  empty = History { first: Clutch { eggs: [] } }
  prove cost_of(history, visits) <= cost_of(empty, visits)
}
