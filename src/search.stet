// Finds a nest's most plausible history, of one clutch or two.
part proofs/search

import ./clutch_search { Cost, earliness_of }
import ./history { Clutch, Egg, History }
import ./notes { Visit }
import ./ranges { Ranges }
import ./relaying

pub fn cost_of(history: History, visits: [Visit]) -> Cost {
  Cost {
    corrections: history.corrections(visits),
    replacements: Int(history.has_replacement()),
    setbacks: history.setbacks(),
    eggs: history.first.eggs.size + history.replacement.eggs.size,
    earliness: earliness_of(history.first) + earliness_of(history.replacement),
  }
}

// The corrections are to `visits`, while any replacement is borne out by `entries`. Those are the
// same, unless a caller is weighing the entries in another way.
pub spec fn is_best(history: History, visits: [Visit], ranges: Ranges, entries: [Visit]) -> Bool {
  history.is_possible(ranges, entries) and every rival: History {
    if rival.is_possible(ranges, entries) { cost_of(history, visits) <= cost_of(rival, visits) }
  }
}

// The egg or its chick is first absent on the day of a clear view, which isn't itself a suspect.
pub spec fn is_seen_missing(egg: Egg, history: History, visits: [Visit]) -> Bool {
  any visit in visits {
    visit.day == egg.gone and visit.view == :clear and history.fits(visit)
  }
}

pub fn best_history(visits: [Visit], ranges: Ranges) -> History {
  claim is_best(result, visits, ranges, visits)
  claim every rival: History {
    if rival.is_possible(ranges, visits) { result.corrections(visits) <= rival.corrections(visits) }
  }

  // An obscured view never proves a loss.
  claim every egg in result.first.eggs {
    if egg.is_lost() { is_seen_missing(egg, result, visits) }
  }

  claim if visits.all(visit => visit.view == :obscured) {
    every egg in result.first.eggs { not egg.is_lost() }
  }

  // No egg is made up for a nest that has no trusted entry. The report relies on there being one.
  claim result.first.eggs.is_empty() or visits.any(visit => result.fits(visit))

  single = best_of_one_clutch(visits, Ranges { ..ranges, relaying: none })
  history = relaying.best_below(visits, ranges, single.corrections(visits), visits) else single
  prove every at, egg in history.first.eggs {
    if egg.is_lost() { is_seen_missing(egg, history, visits) }
  } by {
    losses_wait_for_a_clear_view(history, at, visits, ranges)
  }

  proof eggs_need_an_entry(history, visits, ranges)
  history
}

fn best_of_one_clutch(visits: [Visit], ranges: Ranges) -> History {
  History { first: clutch_search.best_clutch(visits, ranges) }
}

// Returns the best history, if it needs fewer than `limit` corrections.
pub fn best_below(visits: [Visit], ranges: Ranges, limit: Size, entries: [Visit]) -> History? {
  claim if result is some(history) {
    is_best(history, visits, ranges, entries) and history.corrections(visits) < limit
  }

  claim if result is none {
    every rival: History {
      if rival.is_possible(ranges, entries) { rival.corrections(visits) >= limit }
    }
  }

  single = clutch_search.best_below(visits, ranges, limit).map(first => History { first })
  to_beat = single.map(history => history.corrections(visits)) else limit
  relaying.best_below(visits, ranges, to_beat, entries) else single
}
