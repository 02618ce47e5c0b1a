// What a nest's history is, which histories are possible, and which entries fit one.
part proofs/history

import ./notes { Visit }
import ./ranges { Ranges }

// Days count from 1970. They reach well past the calendar, since a history may begin before the
// first visit and end after the last.
pub const dawn = -100_000_000
pub const forever = 100_000_000
pub type Day = Int where dawn <= it <= forever

pub type Fate =
  | fledges  // The egg hatches, and the chick leaves when it's old enough.
  | dies     // The egg hatches, and the chick is lost before it's old enough to leave.
  | fails    // The egg never hatches.

// One life. It's an egg from `laid` until `opened`, and then a chick until `gone`, so a chick can't
// exist apart from its egg. An egg that fails is gone when it's opened, which is `forever` if it
// stays in the nest. Whatever happens on a day has happened by that day's visit.
pub data Egg { fate: Fate, laid: Day, opened: Day, gone: Day }

// The eggs are in the order that they were laid.
pub data Clutch { eggs: List<Egg> }

// The replacement has no eggs unless the pair laid again.
pub data History { first: Clutch, replacement: Clutch = Clutch { eggs: [] } }

pub fn Egg.is_egg_on(self, day: Int) -> Bool { @laid <= day < @opened }
pub fn Egg.is_chick_on(self, day: Int) -> Bool { @opened <= day < @gone }
pub fn Egg.is_lost(self) -> Bool { @fate != :fledges and @gone < forever }

// It was in the nest on the first day, as an egg or a chick, and had left it by the last.
pub fn Egg.leaves_between(self, first: Int, last: Int) -> Bool {
  @fate == :fledges and (@is_egg_on(first) or @is_chick_on(first)) and @gone <= last
}

pub fn Clutch.eggs_on(self, day: Int) -> Size { @eggs.count(egg => egg.is_egg_on(day)) }
pub fn Clutch.chicks_on(self, day: Int) -> Size { @eggs.count(egg => egg.is_chick_on(day)) }

pub fn Egg.is_possible(self, ranges: Ranges) -> Bool {
  hatches_on_time = ranges.incubation.least <= @opened - @laid <= ranges.incubation.most
  stay = @gone - @opened
  match @fate {
    :fledges => hatches_on_time and ranges.leaving.least <= stay <= ranges.leaving.most
    :dies => hatches_on_time and 0 < stay < ranges.leaving.least
    :fails => @laid < @opened and stay == 0
  }
}

pub fn Clutch.is_possible(self, ranges: Ranges) -> Bool {
  @eggs.size <= ranges.clutch
    and @keeps_to_first_egg(ranges)
    and @eggs.all(egg => egg.is_possible(ranges))
    and every i in 1..@eggs.size {
      ranges.laying.least <= @eggs[i].laid - @eggs[i - 1].laid <= ranges.laying.most
    }
}

fn Clutch.keeps_to_first_egg(self, ranges: Ranges) -> Bool {
  first_egg = ranges.first_egg else return true
  egg = @eggs.first() else return true
  first_egg.first <= egg.laid <= first_egg.last
}

pub fn agrees(visit: Visit, eggs: Int, chicks: Int) -> Bool {
  match visit.view {
    :clear => visit.eggs == eggs and visit.chicks == chicks
    :obscured => visit.eggs <= eggs and visit.chicks <= chicks
  }
}

// Whether the entry is right, if the nest holds only this clutch.
pub fn Clutch.fits(self, visit: Visit) -> Bool {
  agrees(visit, @eggs_on(visit.day), @chicks_on(visit.day))
}

pub fn Clutch.corrections(self, visits: [Visit]) -> Size { visits.count(visit => not @fits(visit)) }

// How many eggs never become a chick that leaves.
pub fn Clutch.setbacks(self) -> Size { @eggs.count(egg => egg.fate != :fledges) }

// Every egg was lost by this day, or hatched and its chick was.
pub fn Clutch.is_lost_by(self, day: Int) -> Bool {
  @eggs.all(egg => egg.is_lost() and egg.gone <= day)
}

// The whole clutch was lost, and its last loss was on one of these days.
pub fn Clutch.is_lost_between(self, first: Int, last: Int) -> Bool {
  @is_lost_by(last) and @eggs.any(egg => egg.gone >= first)
}

// What a replacement on certain days demands of the first clutch. That has to be wholly lost, with
// its last loss from `first` to `last`, and to fit one of the sightings.
pub data Demand { first: Day, last: Day, sightings: List<Visit> } where last < forever

pub fn Clutch.meets(self, demand: Demand) -> Bool {
  @is_lost_between(demand.first, demand.last) and demand.sightings.any(visit => @fits(visit))
}

// Histories

pub spec fn History.eggs(self) -> [Egg] { @first.eggs + @replacement.eggs }
pub fn History.has_replacement(self) -> Bool { not @replacement.eggs.is_empty() }

pub fn History.eggs_on(self, day: Int) -> Int { @first.eggs_on(day) + @replacement.eggs_on(day) }

pub fn History.chicks_on(self, day: Int) -> Int {
  @first.chicks_on(day) + @replacement.chicks_on(day)
}

// How many of the eggs and chicks that were in the nest on the first day had left by the last.
pub fn History.left_between(self, first: Int, last: Int) -> Int {
  @first.eggs.count(egg => egg.leaves_between(first, last))
    + @replacement.eggs.count(egg => egg.leaves_between(first, last))
}

pub fn History.setbacks(self) -> Size { @first.setbacks() + @replacement.setbacks() }

// The history keeps to the ranges, and the entries given as evidence bear out any replacement.
pub spec fn History.is_possible(self, ranges: Ranges, evidence: [Visit]) -> Bool {
  @keeps_to(ranges)
    and if @has_replacement() {
      evidence.any(visit => @is_first_clutch_seen(visit))
        and evidence.any(visit => @is_seen_empty(visit))
    }
}

pub fn History.keeps_to(self, ranges: Ranges) -> Bool {
  @first.is_possible(ranges)
    and @replacement.is_possible(Ranges { ..ranges, first_egg: none })
    and @lays_again_on_time(ranges)
}

pub fn History.lays_again_on_time(self, ranges: Ranges) -> Bool {
  egg = @replacement.eggs.first() else return true
  relaying = ranges.relaying else return false
  @first.is_lost_between(egg.laid - relaying.most, egg.laid - relaying.least)
}

// The entry fits, and notes an egg or a chick of the first clutch.
pub fn History.is_first_clutch_seen(self, visit: Visit) -> Bool {
  @fits(visit) and visit.notes_egg_or_chick() and not @first.is_lost_by(visit.day)
}

// The entry is a clear view of the empty nest, between the two clutches.
pub fn History.is_seen_empty(self, visit: Visit) -> Bool {
  egg = @replacement.eggs.first() else return false
  visit.shows_empty_nest() and @first.is_lost_by(visit.day) and visit.day < egg.laid
}

// The first clutch is gone by this day, and no egg of the replacement has been laid.
pub spec fn History.is_cut_at(self, day: Int, ranges: Ranges) -> Bool {
  @first.is_lost_by(day)
    and @first.eggs.all(egg => egg.is_possible(ranges))
    and @replacement.eggs.all(egg => egg.is_possible(ranges) and egg.laid > day)
}

pub fn History.fits(self, visit: Visit) -> Bool {
  agrees(visit, @eggs_on(visit.day), @chicks_on(visit.day))
}

// The entry is neither suspect nor a blank view, so it tells something true about the nest.
pub fn History.rests_on(self, visit: Visit) -> Bool { @fits(visit) and not visit.is_blank() }

// How many entries would have to be wrong for this history to be true.
pub fn History.corrections(self, visits: [Visit]) -> Size {
  visits.count(visit => not @fits(visit))
}

// In a possible history, each chick was its own egg a full incubation earlier. So there are never
// more chicks than eggs that were laid in time, and no egg is counted again as a chick.
pub proof fn each_chick_comes_from_one_egg(history: History, ranges: Ranges, day: Day) {
  require history.keeps_to(ranges)

  claim every egg in history.eggs() {
    if egg.is_chick_on(day) {
      egg.is_egg_on(egg.laid)
        and egg.laid + ranges.incubation.least <= day
        and not egg.is_egg_on(day)
    }
  }

  claim history.chicks_on(day) <= history.eggs().count(egg => egg.laid < day)
  claim history.eggs_on(day) + history.chicks_on(day)
    <= history.eggs().count(egg => egg.laid <= day)
  claim history.eggs_on(day) + history.chicks_on(day) <= ranges.clutch

  // Each clutch accounts for its own chicks, and the two are never in the nest together.
  one_egg_each(history.first, ranges, day)
  one_egg_each(history.replacement, Ranges { ..ranges, first_egg: none }, day)
  if history.replacement.eggs.first() is some(egg) {
    one_clutch_at_a_time(history, ranges, egg.laid - 1, day)
  }
}

// Seeing less in an obscured view never rules a history out, and seeing nothing fits them all.
pub proof fn an_obscured_view_is_only_a_minimum(history: History, visit: Visit, hidden: Visit) {
  require hidden.view == :obscured and hidden.day == visit.day
  require hidden.eggs <= visit.eggs and hidden.chicks <= visit.chicks

  claim if history.fits(visit) { history.fits(hidden) }
  claim if hidden.eggs == 0 and hidden.chicks == 0 { history.fits(hidden) }
}
