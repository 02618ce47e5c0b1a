// Finds a nest's most plausible history, by branch and bound over families of histories.
import ./family { Family }
import ./history { Egg, Fate, History }
import ./notes { Visit }
import ./ranges { Ranges }

// Fewer corrections always win. Fewer setbacks break a tie, then fewer eggs, and then later days.
// The last is what keeps an egg or a chick in the nest until a clear view shows that it's gone.
pub data Cost { corrections: Size, setbacks: Size, eggs: Size, earliness: i128 }

Cost is Ordered

pub fn cost_of(history: History, visits: [Visit]) -> Cost {
  Cost {
    corrections: history.corrections(visits),
    setbacks: history.setbacks(),
    eggs: history.eggs.size,
    earliness: history.eggs.sum(egg => earliness(egg)),
  }
}

fn earliness(egg: Egg) -> i128 { -(egg.laid + egg.opened + egg.gone) }

pub fn best_history(visits: [Visit], ranges: Ranges) -> History {
  claim result.is_possible(ranges)

  // Most nests need few corrections or none, and a low limit rules out the most.
  var limit: Size = 1
  loop {
    if best_below(visits, ranges, limit) is some(history) { return history }
    limit *= 2
  }
}

// Returns the best history, if it needs fewer than `limit` corrections.
pub fn best_below(visits: [Visit], ranges: Ranges, limit: Size) -> History? {
  claim if result is some(history) { history.is_possible(ranges) }

  var best = Best {
    history: none,
    to_beat: Cost { corrections: limit, setbacks: 0, eggs: 0, earliness: 0 },
  }

  best.try_clutches(Family { eggs: [] }, visits, ranges)
  best.history
}

type Best { history: History?, to_beat: Cost }

spec fn Best.is_sound(self, ranges: Ranges) -> Bool {
  if @history is some(history) { history.is_possible(ranges) }
}

// Searches this family, and each that adds eggs to it.
fn Best.try_clutches(edit self, family: Family, visits: [Visit], ranges: Ranges) {
  proved require family.is_allowed(ranges) and @is_sound(ranges)
  claim @is_sound(ranges)

  if not (bound(family, []) < @to_beat) { return }
  @try_family(family, visits, ranges)
  if family.eggs.size >= ranges.clutch { return }
  for fate in Fate.all { @try_clutches(family.with_egg(fate, ranges), visits, ranges) }
}

fn Best.try_family(edit self, take loose: Family, visits: [Visit], ranges: Ranges) {
  proved require loose.is_allowed(ranges) and @is_sound(ranges)
  claim @is_sound(ranges)

  family = loose.tightened(ranges) else return
  floor = bound(family, visits)
  if not (floor < @to_beat) { return }

  latest = family.latest()
  in_doubt = visits.filter(visit => not latest.fits(visit) and family.may_fit(visit))
  if in_doubt.is_empty() {
    @to_beat = cost_of(latest, visits)
    @history = latest
    return
  }

  (early, late) = family.split(in_doubt[in_doubt.size / 2].day)
    else panic("histories that differ on a day have an event in doubt")
  @try_family(late, visits, ranges)
  @try_family(early, visits, ranges)
}

// No history in the family costs less than this.
fn bound(family: Family, visits: [Visit]) -> Cost {
  Cost {
    corrections: family.sure_corrections(visits),
    setbacks: family.setbacks(),
    eggs: family.eggs.size,
    earliness: family.eggs.sum(egg => earliness(egg.latest())),
  }
}
