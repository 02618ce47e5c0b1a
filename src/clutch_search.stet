// Finds a nest's most plausible clutch, by branch and bound over families of clutches.
part proofs/clutch_search

import ./family { Family, doubt_can_be_split, may_fit_members, members_cost_no_less }
import ./history { Clutch, Demand, Egg }
import ./notes { Visit }
import ./proofs/lists { counts_side_by_side }
import ./ranges { Ranges }
import ./stages

// The floor from the stages takes several times as long to work out as the sure corrections. It
// only pays if they leave room for more corrections than this.
const little_room = 4

// Fewer corrections always win. One clutch then beats two, and after that come fewer setbacks,
// fewer eggs and later days. The last is what keeps an egg or a chick in the nest until a clear
// view shows that it's gone.
pub data Cost {
  corrections: Size,
  replacements: Size = 0,
  setbacks: Size,
  eggs: Size,
  earliness: i128,
}

Cost is Ordered

pub fn cost_of(clutch: Clutch, visits: [Visit]) -> Cost {
  Cost {
    corrections: clutch.corrections(visits),
    setbacks: clutch.setbacks(),
    eggs: clutch.eggs.size,
    earliness: earliness_of(clutch),
  }
}

pub fn earliness_of(clutch: Clutch) -> i128 { clutch.eggs.sum(egg => earliness(egg)) }
fn earliness(egg: Egg) -> i128 { -(egg.laid + egg.opened + egg.gone) }

// Whether the clutch is among those that are being searched.
pub spec fn qualifies(clutch: Clutch, ranges: Ranges, demand: Demand?) -> Bool {
  clutch.is_possible(ranges) and if demand is some(needed) { clutch.meets(needed) }
}

pub spec fn is_best(clutch: Clutch, visits: [Visit], ranges: Ranges, demand: Demand?) -> Bool {
  qualifies(clutch, ranges, demand) and every rival: Clutch {
    if qualifies(rival, ranges, demand) { cost_of(clutch, visits) <= cost_of(rival, visits) }
  }
}

pub fn best_clutch(visits: [Visit], ranges: Ranges) -> Clutch {
  claim is_best(result, visits, ranges, none)

  // Most nests need few corrections or none, and a low limit rules out the most.
  var limit: Size = 1
  loop {
    if best_below(visits, ranges, limit) is some(clutch) { return clutch }
    limit *= 2
  }
}

// Returns the best clutch, of those that meet any `demand`, if it needs fewer than `limit`
// corrections.
pub fn best_below(visits: [Visit], ranges: Ranges, limit: Size, demand: Demand? = none) -> Clutch? {
  claim if result is some(clutch) {
    is_best(clutch, visits, ranges, demand) and clutch.corrections(visits) < limit
  }

  claim if result is none {
    every rival: Clutch {
      if qualifies(rival, ranges, demand) { rival.corrections(visits) >= limit }
    }
  }

  var best = Best {
    clutch: none,
    to_beat: Cost { corrections: limit, setbacks: 0, eggs: 0, earliness: 0 },
  }

  best.try_clutches(Family { eggs: [] }, visits, ranges, demand)
  best.clutch
}

type Best { clutch: Clutch?, to_beat: Cost }

// The cost to beat only falls, and only to that of a clutch that qualifies, which is then kept.
spec fn Best.follows(
  self,
  earlier: Best,
  visits: [Visit],
  ranges: Ranges,
  demand: Demand?,
) -> Bool {
  self == earlier
    or @to_beat < earlier.to_beat
      and @clutch is some(clutch)
      and qualifies(clutch, ranges, demand)
      and @to_beat == cost_of(clutch, visits)
}

// Searches this family, and each that adds eggs to it.
fn Best.try_clutches(edit self, family: Family, visits: [Visit], ranges: Ranges, demand: Demand?) {
  proved require family.is_allowed(ranges)
  claim @follows(old self, visits, ranges, demand)
  claim every rival: Clutch {
    if qualifies(rival, ranges, demand) and family.begins(rival) {
      @to_beat <= cost_of(rival, visits)
    }
  }

  prove every rival: Clutch {
    if rival.is_possible(ranges) and family.begins(rival) {
      bound(family, []) <= cost_of(rival, visits)
    }
  } by {
    bound_holds_with_more_eggs(family, rival, visits, ranges)
  }

  if not (bound(family, []) < @to_beat) { return }
  @try_family(family, visits, ranges, demand)
  if family.eggs.size >= ranges.clutch { return }
  @try_clutches(family.with_egg(:fledges, ranges), visits, ranges, demand)
  @try_clutches(family.with_egg(:dies, ranges), visits, ranges, demand)
  @try_clutches(family.with_egg(:fails, ranges), visits, ranges, demand)
}

fn Best.try_family(
  edit self,
  take loose: Family,
  visits: [Visit],
  ranges: Ranges,
  demand: Demand?,
) {
  proved require loose.is_allowed(ranges)
  claim @follows(old self, visits, ranges, demand)
  claim every rival: Clutch {
    if qualifies(rival, ranges, demand) and (old loose).holds(rival) {
      @to_beat <= cost_of(rival, visits)
    }
  }

  family = narrowed(loose, ranges, demand) else return
  floor = bound(family, visits)
  prove every rival: Clutch {
    if rival.is_possible(ranges) and family.holds(rival) { floor <= cost_of(rival, visits) }
  } by {
    bound_holds(family, rival, visits, ranges)
  }

  if not (floor < @to_beat) { return }

  latest = family.latest()
  in_doubt = doubts(family, latest, visits, demand)
  if in_doubt.is_empty() {
    prove latest.corrections(visits) <= floor.corrections
    prove cost_of(latest, visits) <= floor
    @to_beat = cost_of(latest, visits)
    @clutch = latest
    return
  }

  if @to_beat.corrections - floor.corrections > little_room {
    higher = Cost { ..floor, corrections: stages.corrections_needed(family, visits) }
    prove every rival: Clutch {
      if rival.is_possible(ranges) and family.holds(rival) { higher <= cost_of(rival, visits) }
    } by {
      bound_holds(family, rival, visits, ranges)
    }

    if not (higher < @to_beat) { return }
  }

  middle = in_doubt[in_doubt.size / 2]
  halves = family.split(middle.day)

  // So no notes can reach the panic.
  prove halves is not none by { doubt_can_be_split(family, latest, middle, ranges) }
  (early, late) = halves else panic("clutches that differ on a day have an event in doubt")
  @try_family(late, visits, ranges, demand)
  @try_family(early, visits, ranges, demand)
}

// Drops clutches that can't qualify. Returns none if there are no others.
fn narrowed(take loose: Family, ranges: Ranges, demand: Demand?) -> Family? {
  proved require loose.is_allowed(ranges)
  claim if result is some(family) {
    family.is_allowed(ranges) and family.latest().is_possible(ranges)
  }

  claim if result is some(family) and demand is some(needed) {
    family.latest().is_lost_between(needed.first, needed.last) and family.may_meet(needed)
  }

  claim every rival: Clutch {
    if qualifies(rival, ranges, demand) and (old loose).holds(rival) {
      result is some(family) and family.holds(rival)
    }
  }

  needed = demand else return loose.tightened(ranges)
  family = try (try loose.lost_by(needed.last)).tightened(ranges)
  prove every rival: Clutch {
    if qualifies(rival, ranges, demand) and family.holds(rival) { family.may_meet(needed) }
  } by {
    if needed.sightings.first_where(visit => rival.fits(visit)) is some(visit) {
      may_fit_members(family, rival, visit, ranges)
    }
  }

  if family.may_meet(needed) { family } else { none }
}

// The entries that the latest clutch doesn't fit, and that another in the family might gain by.
fn doubts(family: Family, latest: Clutch, visits: [Visit], demand: Demand?) -> List<Visit> {
  misfits = visits.filter(visit => not latest.fits(visit) and family.may_fit(visit))
  if misfits.is_empty() and demand is some(needed) and not latest.meets(needed) {
    return needed.sightings.filter(visit => family.may_fit(visit))
  }

  misfits
}

// No clutch in the family costs less than this.
fn bound(family: Family, visits: [Visit]) -> Cost {
  Cost {
    corrections: family.sure_corrections(visits),
    setbacks: family.setbacks(),
    eggs: family.eggs.size,
    earliness: family.eggs.sum(egg => earliness(egg.latest())),
  }
}
