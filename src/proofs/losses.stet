// Why a nest that holds less than it should has lost something.
part of losses

proof fn what_should_remain(history: History, before: Int, day: Int) {
  claim history.eggs().count(egg => should_remain(egg, before, day))
    == history.eggs_on(before) + history.chicks_on(before) - history.left_between(before, day)

  counts_in_clutch(history.first, before, day)        // This holds of the first clutch.
  counts_in_clutch(history.replacement, before, day)  // The same goes for a second clutch.
}

proof fn a_shortfall_means_a_loss(history: History, before: Int, day: time.DayNumber) {
  require before < day
  require history.eggs_on(day) + history.chicks_on(day)
    < history.eggs().count(egg => should_remain(egg, before, day))

  claim any egg in history.eggs() {
    egg.is_lost() and is_in_nest(egg, before) and egg.gone <= day
  }

  stays_unless_lost(history.first, before, day)        // This holds of the first clutch.
  stays_unless_lost(history.replacement, before, day)  // The same goes for a second clutch.
}

// From a sighting of the first clutch, the next entry that tells anything is another sighting, or
// else shows the loss.
proof fn a_sighting_leads_to_a_loss(finding: Finding, ranges: Ranges, seen: Visit, empty: Visit) {
  require finding.history.keeps_to(ranges)
  require finding.nest.visits.has(seen) and finding.history.is_first_clutch_seen(seen)
  require finding.nest.visits.has(empty) and finding.history.is_seen_empty(empty)
  decreases empty.day - seen.day

  claim any visit in finding.nest.visits { has_loss(finding, visit.day) }

  history = finding.history
  laid_in_order(history.replacement, Ranges { ..ranges, first_egg: none })
  one_clutch_at_a_time(history, ranges, empty.day, empty.day)
  prove seen.day < empty.day and is_telling(empty, history)
  later = finding.nest.visits.filter(visit => visit.day > seen.day and is_telling(visit, history))
  prove later.has(empty)
  if later.min_by(visit => visit.day) is some(next) {
    prove next.day <= empty.day
    if next.notes_egg_or_chick() {
      one_clutch_at_a_time(history, ranges, empty.day, next.day)
      prove history.is_first_clutch_seen(next)
      a_sighting_leads_to_a_loss(finding, ranges, next, empty)
    } else {
      one_clutch_at_a_time(history, ranges, empty.day, seen.day)
      what_should_remain(history, seen.day, next.day)
      prove history.left_between(seen.day, next.day) == 0
      prove is_visit_before(seen.day, next.day, finding)
      prove shows_loss(next, history, seen.day, next.day)
      prove has_loss(finding, next.day)
    }
  }
}

proof fn counts_in_clutch(clutch: Clutch, before: Int, day: Int) {
  claim clutch.eggs.count(egg => should_remain(egg, before, day))
    == clutch.eggs_on(before)
      + clutch.chicks_on(before)
      - clutch.eggs.count(egg => egg.leaves_between(before, day))
}

proof fn stays_unless_lost(clutch: Clutch, before: Int, day: time.DayNumber) {
  require before < day

  claim clutch.eggs.any(egg => egg.is_lost() and is_in_nest(egg, before) and egg.gone <= day)
    or clutch.eggs.count(egg => should_remain(egg, before, day))
      <= clutch.eggs_on(day) + clutch.chicks_on(day)
}
