// Why the best path through the stages fits as many entries as any clutch in the family.
part of stages

spec fn stage_on(day: Int, clutch: Clutch) -> Stage {
  Stage {
    laid: clutch.eggs.count(egg => egg.laid <= day),
    opened: clutch.eggs.count(egg => egg.opened <= day),
    gone: clutch.eggs.count(egg => egg.gone <= day),
  }
}

spec fn has_every_stage(tallies: [Tally], eggs: Int) -> Bool {
  every stage: Stage {
    if stage.gone <= stage.opened <= stage.laid <= eggs {
      tallies.any(tally => tally.stage == stage)
    }
  }
}

// The tallies allow for a clutch that's now at this stage, and has fitted so many entries.
spec fn credits(tallies: [Tally], stage: Stage, fitted: Int) -> Bool {
  every tally in tallies {
    (tally.stage != stage or tally.today >= fitted)
      and (not stage.leads_to(tally.stage) or tally.later >= fitted)
  }
}

// The entry has been counted for the first `done` stages.
spec fn has_counted(
  now: [Tally],
  before: [Tally],
  done: Int,
  visit: Visit,
  family: Family,
) -> Bool {
  now.size == before.size and every i in 0..now.size {
    is_counted = i < done and before[i].stage.may_fit(visit, family)
    now[i].stage == before[i].stage
      and now[i].today == before[i].today + Int(is_counted)
      and now[i].later >= before[i].later
      and every j in 0..now.size {
        if is_counted and before[i].stage.leads_to(before[j].stage) {
          now[j].later > before[i].today
        }
      }
  }
}

proof fn stages_only_advance(clutch: Clutch, first: Int, last: Int) {
  require first <= last

  claim stage_on(first, clutch).leads_to(stage_on(last, clutch))
}

proof fn stage_is_listed(clutch: Clutch, ranges: Ranges, day: Int) {
  require clutch.is_possible(ranges)

  spec stage = stage_on(day, clutch)
  claim stage.gone <= stage.opened <= stage.laid <= clutch.eggs.size
}

proof fn own_stage_may_fit(family: Family, clutch: Clutch, visit: Visit, ranges: Ranges) {
  require family.holds(clutch) and clutch.is_possible(ranges) and clutch.fits(visit)

  claim stage_on(visit.day, clutch).may_fit(visit, family)

  day = visit.day
  spec stage = stage_on(day, clutch)
  prove clutch.eggs_on(day) == stage.laid - stage.opened
  prove clutch.chicks_on(day) == stage.opened - stage.gone
  counts_side_by_side(family.eggs, clutch.eggs, egg => egg.laid.last <= day, egg => egg.laid <= day)
  counts_side_by_side(
    clutch.eggs,
    family.eggs,
    egg => egg.laid <= day,
    egg => egg.laid.first <= day,
  )
  counts_side_by_side(family.eggs, clutch.eggs, egg => egg.gone.last <= day, egg => egg.gone <= day)
  counts_side_by_side(
    clutch.eggs,
    family.eggs,
    egg => egg.gone <= day,
    egg => egg.gone.first <= day,
  )
}
