// Why the best history's losses are real.
part of search

// If no clear view showed the loss, then putting it off by a day would make a better history.
proof fn losses_wait_for_a_clear_view(history: History, at: Int, visits: [Visit], ranges: Ranges) {
  require is_best(history, visits, ranges, visits)
    and 0 <= at < history.first.eggs.size
    and history.first.eggs[at].is_lost()

  claim is_seen_missing(history.first.eggs[at], history, visits)

  egg = history.first.eggs[at]
  if not is_seen_missing(egg, history, visits) {
    later = a_day_later(egg, ranges)
    rival = History { first: Clutch { eggs: history.first.eggs.with_item_at(at, later) } }
    prove rival.is_possible(ranges, visits)
    prove every visit in visits {
      if history.fits(visit) { rival.fits(visit) }
    } by {
      count_with(history.first.eggs, at, later, each => each.is_egg_on(visit.day))
      count_with(history.first.eggs, at, later, each => each.is_chick_on(visit.day))
    }

    prove rival.corrections(visits) <= history.corrections(visits)
    prove rival.setbacks() <= history.setbacks()
    prove cost_of(rival, visits) < cost_of(history, visits)
  }
}

spec fn a_day_later(egg: Egg, ranges: Ranges) -> Egg {
  if not egg.is_lost() { return egg }
  gone = egg.gone + 1
  if egg.fate == :fails { return Egg { ..egg, opened: gone, gone } }
  Egg { ..egg, gone, fate: if gone - egg.opened < ranges.leaving.least { :dies } else { :fledges } }
}

// An empty nest would do better than a history with eggs that fits no entry.
proof fn eggs_need_an_entry(history: History, visits: [Visit], ranges: Ranges) {
  require is_best(history, visits, ranges, visits)

  claim history.first.eggs.is_empty() or visits.any(visit => history.fits(visit))

  empty = History { first: Clutch { eggs: [] } }
  prove empty.is_possible(ranges, visits)
  prove cost_of(history, visits) <= cost_of(empty, visits)
}
