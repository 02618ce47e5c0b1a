// Why a nest that holds less than it should has lost something.
part of losses

proof fn what_should_remain(history: History, before: Int, day: Int) {
  claim history.eggs().count(egg => should_remain(egg, before, day))
    == history.eggs_on(before) + history.chicks_on(before) - history.left_between(before, day)

  counts_in_clutch(history.first, before, day)
  counts_in_clutch(history.replacement, before, day)  // The same goes for a second clutch.
}

proof fn a_shortfall_means_a_loss(history: History, before: Int, day: time.DayNumber) {
  require before < day
  require history.eggs_on(day) + history.chicks_on(day)
    < history.eggs().count(egg => should_remain(egg, before, day))

  claim any egg in history.eggs() {
    egg.is_lost() and is_in_nest(egg, before) and egg.gone <= day
  }

  stays_unless_lost(history.first, before, day)
  stays_unless_lost(history.replacement, before, day)  // The same goes for a second clutch.
}

proof fn counts_in_clutch(clutch: Clutch, before: Int, day: Int) {
  claim clutch.eggs.count(egg => should_remain(egg, before, day))
    == clutch.eggs_on(before)
      + clutch.chicks_on(before)
      - clutch.eggs.count(egg => egg.leaves_between(before, day))
}

proof fn stays_unless_lost(clutch: Clutch, before: Int, day: time.DayNumber) {
  require before < day

  claim clutch.eggs.any(egg => egg.is_lost() and is_in_nest(egg, before) and egg.gone <= day)
    or clutch.eggs.count(egg => should_remain(egg, before, day))
      <= clutch.eggs_on(day) + clutch.chicks_on(day)
}
