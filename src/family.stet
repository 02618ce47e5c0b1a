// A family is many clutches at once. They have the same eggs with the same fates, and each event
// may fall on any day of a window. The search rules out whole families without listing them.
part proofs/family

import ./history { Clutch, Day, Demand, Egg, Fate, dawn, forever }
import ./notes { Visit }
import ./proofs/lists { counts_side_by_side }
import ./ranges { Ranges }

// Both ends are included.
pub data Window { first: Day, last: Day } where first <= last

// An Egg, with a window in place of each day.
pub data Outline { fate: Fate, laid: Window, opened: Window, gone: Window }

pub data Family { eggs: List<Outline> }

// The days that may pass between one event and the next.
data Gap { least: Day, most: Int }

const any_day = Window { first: dawn, last: forever }

// Whether the clutch is a member. Only members that are possible matter.
pub spec fn Family.holds(self, clutch: Clutch) -> Bool {
  @eggs.size == clutch.eggs.size and @begins(clutch)
}

// Whether the clutch is a member, but for any later eggs.
pub spec fn Family.begins(self, clutch: Clutch) -> Bool {
  @eggs.size <= clutch.eggs.size and every i in 0..@eggs.size { @eggs[i].holds(clutch.eggs[i]) }
}

pub spec fn Outline.holds(self, egg: Egg) -> Bool {
  egg.fate == @fate
    and @laid.holds(egg.laid)
    and @opened.holds(egg.opened)
    and @gone.holds(egg.gone)
}

spec fn Window.holds(self, day: Int) -> Bool { @first <= day <= @last }

// The part of the ranges that tightening takes for granted.
pub spec fn Family.is_allowed(self, ranges: Ranges) -> Bool {
  @eggs.size <= ranges.clutch
    and if @eggs.size > 0 and ranges.first_egg is some(first_egg) {
      first_egg.first <= @eggs[0].laid.first and @eggs[0].laid.last <= first_egg.last
    }
}

pub spec fn is_inside(inner: [Outline], outer: [Outline]) -> Bool {
  inner.size == outer.size and every i in 0..inner.size {
    outer[i].laid.first <= inner[i].laid.first
      and inner[i].laid.last <= outer[i].laid.last
      and inner[i].fate == outer[i].fate
      and inner[i].gone.last <= outer[i].gone.last
  }
}

// Returns the family with one more egg, about which nothing is known but its fate.
pub fn Family.with_egg(self, fate: Fate, ranges: Ranges) -> Family {
  laid = if @eggs.is_empty() and ranges.first_egg is some(first_egg) {
    Window { first: first_egg.first, last: first_egg.last }
  } else {
    any_day
  }

  Family { eggs: @eggs + [Outline { fate, laid, opened: any_day, gone: any_day }] }
}

// The clutch in which everything happens as late as it can. It's possible if the family is tight.
pub fn Family.latest(self) -> Clutch { Clutch { eggs: @eggs.map(egg => egg.latest()) } }

pub fn Outline.latest(self) -> Egg {
  Egg { fate: @fate, laid: @laid.last, opened: @opened.last, gone: @gone.last }
}

pub fn Family.setbacks(self) -> Size { @eggs.count(egg => egg.fate != :fledges) }

// Tightening

// Keeps the clutches that are wholly lost by this day. Returns none if there are none.
pub fn Family.lost_by(self, day: Day) -> Family? {
  if @eggs.any(egg => egg.fate == :fledges or egg.gone.first > day) { return none }
  Family { eggs: @eggs.map(egg => egg.gone_by(day)) }
}

fn Outline.gone_by(self, day: Day) -> Outline {
  Outline { ..self, gone: Window { first: @gone.first, last: min(@gone.last, day) } }
}

// Drops the days that the ranges rule out. Returns none if no clutch is left.
pub fn Family.tightened(take self, ranges: Ranges) -> Family? {
  claim if result is some(tight) and (old self).is_allowed(ranges) {
    tight.is_allowed(ranges) and tight.latest().is_possible(ranges)
  }

  claim if result is some(tight) { is_inside(tight.eggs, (old self).eggs) }

  var eggs = take @eggs
  while not is_tight(eggs, ranges) {
    invariant is_inside(eggs, (old self).eggs) and loses_nothing(eggs, old self, ranges)

    for i in 0..eggs.size {
      invariant is_inside(eggs, (old self).eggs) and loses_nothing(eggs, old self, ranges)

      if i > 0 {
        (eggs[i - 1].laid, eggs[i].laid) = try link(eggs[i - 1].laid, eggs[i].laid, laying(ranges))
      }

      eggs[i] = try eggs[i].tightened(ranges)
    }
  }

  Family { eggs }
}

spec fn loses_nothing(eggs: [Outline], loose: Family, ranges: Ranges) -> Bool {
  every clutch: Clutch {
    if clutch.is_possible(ranges) and loose.holds(clutch) {
      every i in 0..eggs.size { i < clutch.eggs.size and eggs[i].holds(clutch.eggs[i]) }
    }
  }
}

fn Outline.tightened(self, ranges: Ranges) -> Outline? {
  (laid, opened) = try link(@laid, @opened, time_as_egg(@fate, ranges))
  (tighter, gone) = try link(opened, @gone, time_as_chick(@fate, ranges))
  Outline { fate: @fate, laid, opened: tighter, gone }
}

fn is_tight(eggs: [Outline], ranges: Ranges) -> Bool {
  eggs.all(egg => egg.is_tight(ranges))
    and every i in 1..eggs.size { is_linked(eggs[i - 1].laid, eggs[i].laid, laying(ranges)) }
}

fn Outline.is_tight(self, ranges: Ranges) -> Bool {
  is_linked(@laid, @opened, time_as_egg(@fate, ranges))
    and is_linked(@opened, @gone, time_as_chick(@fate, ranges))
}

// Narrows the windows of two events to the days that leave this gap between them.
fn link(before: Window, after: Window, gap: Gap) -> (Window, Window)? {
  if gap.least > gap.most { return none }
  (
    try before.within(after.first - gap.most, after.last - gap.least),
    try after.within(before.first + gap.least, before.last + gap.most),
  )
}

fn is_linked(before: Window, after: Window, gap: Gap) -> Bool {
  gap.least <= after.first - before.first <= gap.most
    and gap.least <= after.last - before.last <= gap.most
}

fn Window.within(self, first: Int, last: Int) -> Window? {
  if max(@first, first) > min(@last, last) { return none }
  Window { first: max(@first, first), last: min(@last, last) }
}

fn laying(ranges: Ranges) -> Gap { Gap { least: ranges.laying.least, most: ranges.laying.most } }

fn time_as_egg(fate: Fate, ranges: Ranges) -> Gap {
  match fate {
    :fledges | :dies => Gap { least: ranges.incubation.least, most: ranges.incubation.most }
    :fails => Gap { least: 1, most: forever - dawn }
  }
}

fn time_as_chick(fate: Fate, ranges: Ranges) -> Gap {
  match fate {
    :fledges => Gap { least: ranges.leaving.least, most: ranges.leaving.most }
    :dies => Gap { least: 1, most: ranges.leaving.least - 1 }
    :fails => Gap { least: 0, most: 0 }
  }
}

// Comparing with the notes

// How many entries fit no clutch in the family. Each of them needs at least this many corrections.
pub fn Family.sure_corrections(self, visits: [Visit]) -> Size {
  visits.count(visit => not @may_fit(visit))
}

// This is only false if no clutch in the family fits.
pub fn Family.may_fit(self, visit: Visit) -> Bool {
  day = visit.day
  has_enough = visit.eggs <= @eggs.count(egg => egg.may_be_egg_on(day))
    and visit.chicks <= @eggs.count(egg => egg.may_be_chick_on(day))
  match visit.view {
    :obscured => has_enough
    :clear => has_enough
      and visit.eggs >= @eggs.count(egg => egg.must_be_egg_on(day))
      and visit.chicks >= @eggs.count(egg => egg.must_be_chick_on(day))
  }
}

// This is only false if no clutch in the family meets the demand.
pub fn Family.may_meet(self, demand: Demand) -> Bool {
  @eggs.any(egg => egg.gone.last >= demand.first) and demand.sightings.any(visit => @may_fit(visit))
}

fn Outline.must_be_egg_on(self, day: Int) -> Bool { @laid.last <= day < @opened.first }
fn Outline.must_be_chick_on(self, day: Int) -> Bool { @opened.last <= day < @gone.first }
fn Outline.may_be_egg_on(self, day: Int) -> Bool { @laid.first <= day < @opened.last }

fn Outline.may_be_chick_on(self, day: Int) -> Bool {
  @fate != :fails and @opened.first <= day < @gone.last
}

// Splitting

// Divides the family by an event that may or may not have happened by `day`. In the first half it
// has, and in the second it hasn't. Returns none if the family leaves no doubt about that day.
pub fn Family.split(self, day: Day) -> (Family, Family)? {
  claim if result is some((early, late)) {
    every ranges: Ranges {
      if @is_allowed(ranges) { early.is_allowed(ranges) and late.is_allowed(ranges) }
    }
  }

  claim if result is some((early, late)) {
    every clutch: Clutch {
      if @holds(clutch) { early.holds(clutch) or late.holds(clutch) }
    }
  }

  claim if result is none {
    every egg in @eggs { egg.split(day) is none }
  }

  for i, egg in @eggs {
    (early, late) = egg.split(day) else continue
    return (@with_outline(i, early), @with_outline(i, late))
  }

  none
}

fn Family.with_outline(self, at: Size, egg: Outline) -> Family {
  var eggs = @eggs
  eggs[at] = egg
  Family { eggs }
}

fn Outline.split(self, day: Day) -> (Outline, Outline)? {
  if @laid.split(day) is some((early, late)) {
    return (Outline { ..self, laid: early }, Outline { ..self, laid: late })
  }

  if @opened.split(day) is some((early, late)) {
    return (Outline { ..self, opened: early }, Outline { ..self, opened: late })
  }

  (early, late) = try @gone.split(day)
  (Outline { ..self, gone: early }, Outline { ..self, gone: late })
}

fn Window.split(self, day: Day) -> (Window, Window)? {
  if not (@first <= day < @last) { return none }
  (Window { first: @first, last: day }, Window { first: day + 1, last: @last })
}
