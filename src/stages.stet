// A second floor for a family's corrections, for notes that contradict each other.
//
// A family may fit each of two entries without any one clutch fitting both. But a clutch is at just
// one stage on a day, and never goes back to an earlier one. So it can't fit more entries than the
// best path through the stages does.
part proofs/stages

import ./family { Family, may_fit_members }
import ./history { Clutch, agrees, dawn }
import ./notes { Visit }
import ./proofs/lists { counts_side_by_side }
import ./ranges { Ranges }

// How many of a clutch's eggs have reached each event of their lives.
data Stage { laid: Size, opened: Size, gone: Size }

fn Stage.leads_to(self, later: Stage) -> Bool {
  @laid <= later.laid and @opened <= later.opened and @gone <= later.gone
}

// This is only false if no clutch in the family is at this stage on that day, and fits the entry.
fn Stage.may_fit(self, visit: Visit, family: Family) -> Bool {
  (eggs, day) = (family.eggs, visit.day)
  agrees(visit, @laid - @opened, @opened - @gone)
    and eggs.count(egg => egg.gone.last <= day) <= @gone <= eggs.count(egg => egg.gone.first <= day)
    and eggs.count(egg => egg.laid.last <= day) <= @laid <= eggs.count(egg => egg.laid.first <= day)
}

// The most entries so far that a path fits, if it's at this stage `today`, or will be on a `later`
// day.
data Tally { stage: Stage, today: Size = 0, later: Size = 0 }

// No clutch in the family needs fewer corrections than this.
pub fn corrections_needed(family: Family, visits: [Visit]) -> Size {
  claim every ranges: Ranges {
    every clutch: Clutch {
      if clutch.is_possible(ranges) and family.holds(clutch) {
        result <= clutch.corrections(visits)
      }
    }
  }

  in_order = visits.sorted_by(visit => visit.day)
  var tallies = blank_tallies(family.eggs.size), day = dawn
  for at, visit in in_order {
    invariant every ranges: Ranges {
      every clutch: Clutch {
        if clutch.is_possible(ranges) and family.holds(clutch) {
          credits(tallies, stage_on(day, clutch), in_order[..at].count(each => clutch.fits(each)))
        }
      }
    }

    spec since = day
    if day < visit.day {
      for edit tally in tallies { tally.today = tally.later }
    }

    day = visit.day
    if family.may_fit(visit) { count_entry(edit tallies, visit, family) }
    prove every ranges: Ranges {
      every clutch: Clutch {
        if clutch.is_possible(ranges) and family.holds(clutch) {
          credits(
            tallies,
            stage_on(day, clutch),
            in_order[..at + 1].count(each => clutch.fits(each)),
          )
        }
      }
    } by {
      stages_only_advance(clutch, since, day)
      stage_is_listed(clutch, ranges, day)
      if clutch.fits(visit) {
        may_fit_members(family, clutch, visit, ranges)
        own_stage_may_fit(family, clutch, visit, ranges)
      }
    }
  }

  best = tallies.max_by(tally => tally.today) else panic("every family has a stage before laying")
  visits.size - best.today
}

fn blank_tallies(eggs: Size) -> List<Tally> {
  claim has_every_stage(result, eggs)
  claim every tally in result { tally.today == 0 and tally.later == 0 }

  var tallies = List<Tally>()
  for laid in 0..eggs + 1 {
    for opened in 0..laid + 1 {
      for gone in 0..opened + 1 {
        invariant every stage: Stage {
          if stage.gone <= stage.opened <= stage.laid
              and (stage.laid, stage.opened, stage.gone) < (laid, opened, gone) {
            tallies.any(tally => tally.stage == stage)
          }
        }

        tallies.push(Tally { stage: Stage { laid, opened, gone } })
      }
    }
  }

  tallies
}

// Adds the entry to each path that may fit it.
fn count_entry(edit tallies: [Tally], visit: Visit, family: Family) {
  claim has_counted(tallies, old tallies, tallies.size, visit, family)

  for at in 0..tallies.size {
    if not tallies[at].stage.may_fit(visit, family) { continue }
    tallies[at].today += 1
    reached = tallies[at]
    for edit tally in tallies {
      if reached.stage.leads_to(tally.stage) { tally.later = max(tally.later, reached.today) }
    }
  }
}
