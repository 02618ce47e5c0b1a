// Finds a nest's most plausible history, by branch and bound over families of histories.
part proofs/search

import ./family { Family, counts_side_by_side, doubt_can_be_split, members_cost_no_less }
import ./history { Egg, History }
import ./notes { Visit }
import ./ranges { Ranges }

// Fewer corrections always win. Fewer setbacks break a tie, then fewer eggs, and then later days.
// The last is what keeps an egg or a chick in the nest until a clear view shows that it's gone.
pub data Cost { corrections: Size, setbacks: Size, eggs: Size, earliness: i128 }

Cost is Ordered

pub fn cost_of(history: History, visits: [Visit]) -> Cost {
  Cost {
    corrections: history.corrections(visits),
    setbacks: history.setbacks(),
    eggs: history.eggs.size,
    earliness: history.eggs.sum(egg => earliness(egg)),
  }
}

fn earliness(egg: Egg) -> i128 { -(egg.laid + egg.opened + egg.gone) }

pub spec fn is_best(history: History, visits: [Visit], ranges: Ranges) -> Bool {
  history.is_possible(ranges) and every rival: History {
    if rival.is_possible(ranges) { cost_of(history, visits) <= cost_of(rival, visits) }
  }
}

// The egg or its chick is first absent on the day of a clear view, which isn't itself a suspect.
pub spec fn is_seen_missing(egg: Egg, history: History, visits: [Visit]) -> Bool {
  any visit in visits {
    visit.day == egg.gone and visit.view == :clear and history.fits(visit)
  }
}

pub fn best_history(visits: [Visit], ranges: Ranges) -> History {
  claim is_best(result, visits, ranges)
  claim every rival: History {
    if rival.is_possible(ranges) { result.corrections(visits) <= rival.corrections(visits) }
  }

  // An obscured view never proves a loss.
  claim every egg in result.eggs {
    if egg.is_lost() { is_seen_missing(egg, result, visits) }
  }

  claim if visits.all(visit => visit.view == :obscured) {
    every egg in result.eggs { not egg.is_lost() }
  }

  // No egg is made up for a nest that has no trusted entry. The report relies on there being one.
  claim result.eggs.is_empty() or visits.any(visit => result.fits(visit))

  // Most nests need few corrections or none, and a low limit rules out the most.
  var limit: Size = 1
  loop {
    if best_below(visits, ranges, limit) is some(history) {
      prove every at, egg in history.eggs {
        if egg.is_lost() { is_seen_missing(egg, history, visits) }
      } by {
        losses_wait_for_a_clear_view(history, at, visits, ranges)
      }

      proof eggs_need_an_entry(history, visits, ranges)
      return history
    }

    limit *= 2
  }
}

// Returns the best history, if it needs fewer than `limit` corrections.
pub fn best_below(visits: [Visit], ranges: Ranges, limit: Size) -> History? {
  claim if result is some(history) {
    is_best(history, visits, ranges) and history.corrections(visits) < limit
  }

  claim if result is none {
    every rival: History {
      if rival.is_possible(ranges) { rival.corrections(visits) >= limit }
    }
  }

  var best = Best {
    history: none,
    to_beat: Cost { corrections: limit, setbacks: 0, eggs: 0, earliness: 0 },
  }

  best.try_clutches(Family { eggs: [] }, visits, ranges)
  best.history
}

type Best { history: History?, to_beat: Cost }

// The cost to beat only falls, and only to that of a possible history, which is then kept.
spec fn Best.follows(self, earlier: Best, visits: [Visit], ranges: Ranges) -> Bool {
  self == earlier
    or @to_beat < earlier.to_beat
      and @history is some(history)
      and history.is_possible(ranges)
      and @to_beat == cost_of(history, visits)
}

// Searches this family, and each that adds eggs to it.
fn Best.try_clutches(edit self, family: Family, visits: [Visit], ranges: Ranges) {
  proved require family.is_allowed(ranges)
  claim @follows(old self, visits, ranges)
  claim every rival: History {
    if rival.is_possible(ranges) and family.begins(rival) { @to_beat <= cost_of(rival, visits) }
  }

  prove every rival: History {
    if rival.is_possible(ranges) and family.begins(rival) {
      bound(family, []) <= cost_of(rival, visits)
    }
  } by {
    bound_holds_with_more_eggs(family, rival, visits, ranges)
  }

  if not (bound(family, []) < @to_beat) { return }
  @try_family(family, visits, ranges)
  if family.eggs.size >= ranges.clutch { return }
  @try_clutches(family.with_egg(:fledges, ranges), visits, ranges)
  @try_clutches(family.with_egg(:dies, ranges), visits, ranges)
  @try_clutches(family.with_egg(:fails, ranges), visits, ranges)
}

fn Best.try_family(edit self, take loose: Family, visits: [Visit], ranges: Ranges) {
  proved require loose.is_allowed(ranges)
  claim @follows(old self, visits, ranges)
  claim every rival: History {
    if rival.is_possible(ranges) and (old loose).holds(rival) { @to_beat <= cost_of(rival, visits) }
  }

  family = loose.tightened(ranges) else return
  floor = bound(family, visits)
  prove every rival: History {
    if rival.is_possible(ranges) and family.holds(rival) { floor <= cost_of(rival, visits) }
  } by {
    bound_holds(family, rival, visits, ranges)
  }

  if not (floor < @to_beat) { return }

  latest = family.latest()
  in_doubt = visits.filter(visit => not latest.fits(visit) and family.may_fit(visit))
  if in_doubt.is_empty() {
    prove latest.corrections(visits) <= floor.corrections
    prove latest.setbacks() == floor.setbacks
    prove cost_of(latest, visits) <= floor
    @to_beat = cost_of(latest, visits)
    @history = latest
    return
  }

  middle = in_doubt[in_doubt.size / 2]
  halves = family.split(middle.day)

  // So no notes can reach the panic.
  prove halves is not none by { doubt_can_be_split(family, latest, middle, ranges) }
  (early, late) = halves else panic("histories that differ on a day have an event in doubt")
  @try_family(late, visits, ranges)
  @try_family(early, visits, ranges)
}

// No history in the family costs less than this.
fn bound(family: Family, visits: [Visit]) -> Cost {
  Cost {
    corrections: family.sure_corrections(visits),
    setbacks: family.setbacks(),
    eggs: family.eggs.size,
    earliness: family.eggs.sum(egg => earliness(egg.latest())),
  }
}
