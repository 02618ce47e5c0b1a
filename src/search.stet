// Finds a nest's most plausible history, of one clutch or two.
part proofs/search

import ./clutch_search { Cost, earliness_of }
import ./history {
  Clutch, Egg, History, each_clutch_answers_for_its_side, laid_in_order, one_clutch_at_a_time,
}
import ./notes { Visit }
import ./ranges { Ranges }
import ./relaying

pub fn cost_of(history: History, visits: [Visit]) -> Cost {
  Cost {
    corrections: history.corrections(visits),
    replacements: Int(history.has_replacement()),
    setbacks: history.setbacks(),
    eggs: history.first.eggs.size + history.replacement.eggs.size,
    earliness: earliness_of(history.first) + earliness_of(history.replacement),
  }
}

// Corrections are to the `counted` entries, while any replacement is borne out by the `evidence`.
// Both are the nest's visits, unless a caller counts one of them twice or leaves some uncounted.
pub spec fn is_best(history: History, counted: [Visit], ranges: Ranges, evidence: [Visit]) -> Bool {
  history.is_possible(ranges, evidence) and every rival: History {
    if rival.is_possible(ranges, evidence) { cost_of(history, counted) <= cost_of(rival, counted) }
  }
}

// The egg or its chick is first absent on the day of a clear view, which isn't itself a suspect.
pub spec fn is_seen_missing(egg: Egg, history: History, visits: [Visit]) -> Bool {
  any visit in visits {
    visit.day == egg.gone and visit.view == :clear and history.fits(visit)
  }
}

// The first clutch's egg or chick can't be lost a day later. Either the next egg would come too
// soon, or the chick would be old enough to leave.
pub spec fn is_lost_as_late_as_allowed(egg: Egg, history: History, ranges: Ranges) -> Bool {
  history.replacement.eggs.first() is some(next)
    and ranges.relaying is some(span)
    and (next.laid - egg.gone == span.least
      or egg.fate == :dies and egg.gone - egg.opened == ranges.leaving.least - 1)
}

// An egg or a chick of the first clutch was noted, and all of that clutch had been lost by a later
// clear view of the empty nest, which came before any new egg.
pub spec fn has_witnesses(history: History, visits: [Visit]) -> Bool {
  any seen in visits {
    any empty in visits {
      seen.eggs + seen.chicks > 0
        and history.first.fits(seen)
        and seen.day < empty.day
        and empty.view == :clear
        and empty.eggs + empty.chicks == 0
        and history.fits(empty)
        and history.first.eggs.all(egg => egg.fate != :fledges and egg.gone <= empty.day)
        and history.replacement.eggs.all(egg => egg.laid > empty.day)
    }
  }
}

pub fn best_history(visits: [Visit], ranges: Ranges) -> History {
  claim is_best(result, visits, ranges, visits)

  // No possible history needs fewer corrections. The claim above only says so while `Cost`, which
  // it shares with the search, puts corrections first. This one would catch a change to that order.
  claim every rival: History {
    if rival.is_possible(ranges, visits) { result.corrections(visits) <= rival.corrections(visits) }
  }

  // It's what would be found without `relaying`, unless a replacement needs fewer corrections.
  claim if best_of_one_clutch(visits, Ranges { ..ranges, relaying: none }) returns single {
    result == single
      or result.has_replacement() and result.corrections(visits) < single.corrections(visits)
  }

  // Obscured views alone never prove that a replaced clutch was lost.
  claim if result.has_replacement() { has_witnesses(result, visits) }

  // An obscured view never proves a loss.
  claim every egg in result.first.eggs {
    if egg.is_lost() {
      is_seen_missing(egg, result, visits) or is_lost_as_late_as_allowed(egg, result, ranges)
    }
  }

  claim every egg in result.replacement.eggs {
    if egg.is_lost() { is_seen_missing(egg, result, visits) }
  }

  claim if visits.all(visit => visit.view == :obscured) {
    not result.has_replacement() and every egg in result.first.eggs { not egg.is_lost() }
  }

  // No egg is made up for a nest that has only suspects and blank views. The report relies on that.
  claim result.first.eggs.is_empty() or visits.any(visit => result.rests_on(visit))

  single = best_of_one_clutch(visits, Ranges { ..ranges, relaying: none })
  history = relaying.best_below(visits, ranges, single.corrections(visits), visits) else single
  prove every at, egg in history.first.eggs {
    if egg.is_lost() {
      is_seen_missing(egg, history, visits) or is_lost_as_late_as_allowed(egg, history, ranges)
    }
  } by {
    losses_wait_for_a_clear_view(history, at, visits, ranges)
  }

  prove every at, egg in history.replacement.eggs {
    if egg.is_lost() { is_seen_missing(egg, history, visits) }
  } by {
    later_losses_wait_for_a_clear_view(history, at, visits, ranges)
  }

  proof a_replacement_has_witnesses(history, visits, ranges)
  proof eggs_need_an_entry(history, visits, ranges)
  history
}

fn best_of_one_clutch(visits: [Visit], ranges: Ranges) -> History {
  claim result.keeps_to(ranges) and not result.has_replacement()
  claim every rival: History {
    if rival.keeps_to(ranges) and not rival.has_replacement() {
      cost_of(result, visits) <= cost_of(rival, visits)
    }
  }

  proof one_clutch_costs_the_same(visits)
  History { first: clutch_search.best_clutch(visits, ranges) }
}

// Adding `relaying` never gives a nest more suspects, and changes its history only if it gives
// fewer.
pub proof fn relaying_only_clears_suspects(visits: [Visit], ranges: Ranges) {
  claim if best_history(visits, Ranges { ..ranges, relaying: none }) returns before
      and best_history(visits, ranges) returns after {
    after == before or after.corrections(visits) < before.corrections(visits)
  }
}

// Returns the best history, if it needs fewer than `limit` corrections.
pub fn best_below(counted: [Visit], ranges: Ranges, limit: Size, evidence: [Visit]) -> History? {
  claim if result is some(history) {
    is_best(history, counted, ranges, evidence) and history.corrections(counted) < limit
  }

  claim if result is none {
    every rival: History {
      if rival.is_possible(ranges, evidence) { rival.corrections(counted) >= limit }
    }
  }

  proof one_clutch_costs_the_same(counted)
  single = clutch_search.best_below(counted, ranges, limit).map(first => History { first })
  to_beat = single.map(history => history.corrections(counted)) else limit
  relaying.best_below(counted, ranges, to_beat, evidence) else single
}
