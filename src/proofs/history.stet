// Why a nest never holds both of its clutches at once.
part of history

pub proof fn laid_in_order(clutch: Clutch, ranges: Ranges) {
  require clutch.is_possible(ranges)

  claim every i in 0..clutch.eggs.size { clutch.eggs[0].laid <= clutch.eggs[i].laid }
}

pub proof fn one_clutch_at_a_time(history: History, ranges: Ranges, cut: Int, day: Int) {
  require history.is_cut_at(cut, ranges)

  claim if day >= cut {
    history.first.eggs_on(day) == 0 and history.first.chicks_on(day) == 0
  }

  claim if day <= cut {
    history.replacement.eggs_on(day) == 0 and history.replacement.chicks_on(day) == 0
  }
}

pub proof fn each_clutch_answers_for_its_side(
  history: History,
  ranges: Ranges,
  cut: Int,
  visit: Visit,
) {
  require history.is_cut_at(cut, ranges)

  claim history.fits(visit)
    == if visit.day <= cut { history.first.fits(visit) } else { history.replacement.fits(visit) }
}

proof fn one_egg_each(clutch: Clutch, ranges: Ranges, day: Day) {
  require clutch.is_possible(ranges)

  claim clutch.chicks_on(day) <= clutch.eggs.count(egg => egg.laid < day)
  claim clutch.eggs_on(day) + clutch.chicks_on(day) <= clutch.eggs.count(egg => egg.laid <= day)
}
