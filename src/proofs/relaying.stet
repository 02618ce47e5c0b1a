// Why a history's two clutches may be searched for one at a time.
part of relaying

spec fn Question.suits_each_side(
  self,
  history: History,
  cut: time.DayNumber,
  days: DateRange,
) -> Bool {
  clutch_search.qualifies(history.first, @ranges, @first_clutch_demand(cut, days))
    and history.replacement.is_possible(Ranges { ..@ranges, first_egg: days })
}

// An egg or a chick is noted once the replacement has begun.
spec fn is_seen_after(history: History, counted: [Visit]) -> Bool {
  history.has_replacement()
    and counted.any(
      visit => visit.notes_egg_or_chick() and visit.day >= history.replacement.eggs[0].laid
    )
}

// Otherwise the first clutch would do as well alone.
proof fn a_useful_replacement_is_seen(history: History, question: Question, limit: Int) {
  require question.allows(history) and history.corrections(question.counted) < limit
  require every single: History {
    if single.keeps_to(question.ranges) and not single.has_replacement() {
      single.corrections(question.counted) >= limit
    }
  }

  claim is_seen_after(history, question.counted)

  alone = History { first: history.first }
  prove alone.keeps_to(question.ranges) and not alone.has_replacement()
  if not is_seen_after(history, question.counted) {
    cut = history.replacement.eggs[0].laid - 1
    prove every visit in question.counted {
      if history.fits(visit) { alone.fits(visit) }
    } by {
      one_clutch_at_a_time(history, question.ranges, cut, visit.day)
    }
  }
}

proof fn a_member_suits_each_side(
  history: History,
  question: Question,
  cut: time.DayNumber,
  days: DateRange,
) {
  require question.allows(history)
    and is_among(history, cut, days.first, days.last)
    and cut < days.first

  claim question.suits_each_side(history, cut, days)

  laid_in_order(history.replacement, Ranges { ..question.ranges, first_egg: none })
  if question.evidence.first_where(visit => history.is_first_clutch_seen(visit)) is some(visit) {
    each_clutch_answers_for_its_side(history, question.ranges, cut, visit)
  }
}

proof fn sides_are_apart(
  history: History,
  question: Question,
  cut: time.DayNumber,
  days: DateRange,
) {
  require question.suits_each_side(history, cut, days) and cut < days.first

  claim history.is_cut_at(cut, question.ranges)
}

proof fn corrections_add_up(
  history: History,
  question: Question,
  cut: time.DayNumber,
  days: DateRange,
  before: [Visit],
  after: [Visit],
) {
  require question.suits_each_side(history, cut, days) and cut < days.first
  require before == question.counted.filter(visit => visit.day <= cut)
  require after == question.counted.filter(visit => visit.day > cut)

  claim history.corrections(question.counted)
    == history.first.corrections(before) + history.replacement.corrections(after)

  sides_are_apart(history, question, cut, days)
  prove every visit in question.counted {
    history.fits(visit)
      == if visit.day <= cut { history.first.fits(visit) } else { history.replacement.fits(visit) }
  } by {
    each_clutch_answers_for_its_side(history, question.ranges, cut, visit)
  }
}

proof fn sides_that_agree_are_possible(
  history: History,
  question: Question,
  view: Visit,
  days: DateRange,
) {
  require question.suits_each_side(history, view.day, days)
    and history.lays_again_on_time(question.ranges)
  require question.evidence.has(view) and view.shows_empty_nest() and view.day < days.first

  claim question.allows(history)

  sides_are_apart(history, question, view.day, days)
  prove history.keeps_to(question.ranges)
  prove if history.has_replacement() { history.is_seen_empty(view) }
  if question.first_clutch_demand(view.day, days).sightings
        .first_where(visit => history.first.fits(visit))
      is some(visit) {
    each_clutch_answers_for_its_side(history, question.ranges, view.day, visit)
    prove question.evidence.has(visit)
    prove history.is_first_clutch_seen(visit)
  }
}
