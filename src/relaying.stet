// Finds the best history that has a replacement clutch.
//
// A view of the empty nest cuts the notes in two. The first clutch answers for the entries up to
// that day and the replacement for the rest, so each is searched for by itself. Only `relaying`
// ties them together, and the replacement's first day is narrowed down until they keep to it.
part proofs/relaying

import time
import ./clutch_search { Cost }
import ./history {
  Clutch, Demand, History, each_clutch_answers_for_its_side, laid_in_order, one_clutch_at_a_time,
}
import ./notes { Visit }
import ./ranges { DateRange, Ranges, Span }
import ./search { cost_of }

// Returns the best history if it needs fewer than `limit` corrections, which none of one clutch
// does. Corrections are to the `counted` entries, while the `evidence` bears out the replacement.
pub fn best_below(counted: [Visit], ranges: Ranges, limit: Size, evidence: [Visit]) -> History? {
  proved require every single: History {
    if single.keeps_to(ranges) and not single.has_replacement() {
      single.corrections(counted) >= limit
    }
  }

  claim if result is some(history) {
    search.is_best(history, counted, ranges, evidence) and history.corrections(counted) < limit
  }

  claim if result is none {
    every rival: History {
      if rival.is_possible(ranges, evidence) { rival.corrections(counted) >= limit }
    }
  }

  if limit == 0 { return none }
  question = Question { counted, evidence, ranges, relaying: try ranges.relaying }
  prove every rival: History {
    if question.allows(rival) and rival.corrections(counted) < limit {
      is_seen_after(rival, counted)
    }
  } by {
    a_useful_replacement_is_seen(rival, question, limit)
  }

  // The first clutch has to be seen, and a replacement that isn't seen would clear no suspect.
  first_seen = try days_in_use(evidence).min()
  last_seen = try days_in_use(counted).max()

  var best = Best {
    history: none,
    to_beat: Cost { corrections: limit, setbacks: 0, eggs: 0, earliness: 0 },
  }

  spec start = best
  for at, view in evidence {
    invariant best.follows(start, question)
    invariant every rival: History {
      if question.allows(rival)
          and rival.corrections(counted) < limit
          and evidence[..at].any(visit => rival.is_seen_empty(visit)) {
        best.to_beat <= cost_of(rival, counted)
      }
    }

    if view.shows_empty_nest() and first_seen < view.day < last_seen {
      last = min(view.day + question.relaying.most, last_seen)
      best.try_days(DateRange { first: view.day + 1, last }, view, question)
    }
  }

  best.history
}

// The days on which an egg or a chick was noted.
fn days_in_use(visits: [Visit]) -> List<time.DayNumber> {
  claim every visit in visits {
    if visit.notes_egg_or_chick() { result.has(visit.day) }
  }

  visits.filter(visit => visit.notes_egg_or_chick()).map(visit => visit.day)
}

// What stays the same throughout a search.
data Question { counted: [Visit], evidence: [Visit], ranges: Ranges, relaying: Span }
  where ranges.relaying == relaying

spec fn Question.allows(self, history: History) -> Bool { history.is_possible(@ranges, @evidence) }

// The first clutch is lost by the day of the cut, and the next egg is laid from `first` to `last`.
spec fn is_among(history: History, cut: Int, first: Int, last: Int) -> Bool {
  history.first.is_lost_by(cut)
    and history.has_replacement()
    and first <= history.replacement.eggs[0].laid <= last
}

type Best { history: History?, to_beat: Cost }

// The cost to beat only falls, and only to that of a possible history, which is then kept.
spec fn Best.follows(self, earlier: Best, question: Question) -> Bool {
  self == earlier
    or @to_beat < earlier.to_beat
      and @history is some(history)
      and question.allows(history)
      and @to_beat == cost_of(history, question.counted)
}

// Searches the histories in which this view shows the empty nest, and laying starts again on one of
// these days.
fn Best.try_days(edit self, days: DateRange, view: Visit, question: Question) {
  proved require question.evidence.has(view) and view.shows_empty_nest() and view.day < days.first
  claim @follows(old self, question)
  claim every rival: History {
    if question.allows(rival) and is_among(rival, view.day, days.first, days.last) {
      @to_beat <= cost_of(rival, question.counted)
    }
  }

  // A replacement may tie with another on corrections, but has to beat one clutch outright.
  limit = @to_beat.corrections + @to_beat.replacements
  history = question.best_on_each_side(view.day, days, limit) else return
  floor = cost_of(history, question.counted)
  if not (floor < @to_beat) { return }

  if history.lays_again_on_time(question.ranges) {
    proof sides_that_agree_are_possible(history, question, view, days)
    @to_beat = floor
    @history = history
    return
  }

  // So both halves have days.
  prove days.first < days.last
  middle = (days.first + days.last).floor_div(2)
  @try_days(DateRange { ..days, first: middle + 1 }, view, question)
  @try_days(DateRange { ..days, last: middle }, view, question)
}

// Each of the two clutches is the best that suits one of the days, but maybe not the same day.
// Returns none if together they need `limit` corrections or more.
fn Question.best_on_each_side(self, cut: time.DayNumber, days: DateRange, limit: Size) -> History? {
  proved require cut < days.first
  claim if result is some(history) { @suits_each_side(history, cut, days) }
  claim every rival: History {
    if @allows(rival) and is_among(rival, cut, days.first, days.last) {
      if result is some(history) {
        cost_of(history, @counted) <= cost_of(rival, @counted)
      } else {
        rival.corrections(@counted) >= limit
      }
    }
  }

  before = @counted.filter(visit => visit.day <= cut)
  after = @counted.filter(visit => visit.day > cut)
  prove every rival: History {
    if @allows(rival) and is_among(rival, cut, days.first, days.last) {
      @suits_each_side(rival, cut, days)
    }
  } by {
    a_member_suits_each_side(rival, self, cut, days)
  }

  prove every history: History {
    if @suits_each_side(history, cut, days) {
      history.corrections(@counted)
        == history.first.corrections(before) + history.replacement.corrections(after)
    }
  } by {
    corrections_add_up(history, self, cut, days, before, after)
  }

  replacement = try clutch_search.best_below(after, Ranges { ..@ranges, first_egg: days }, limit)
  left = limit - replacement.corrections(after)
  first = try clutch_search.best_below(before, @ranges, left, @first_clutch_demand(cut, days))
  History { first, replacement }
}

fn Question.first_clutch_demand(self, cut: time.DayNumber, days: DateRange) -> Demand {
  Demand {
    first: days.first - @relaying.most,
    last: min(cut, days.last - @relaying.least),
    sightings: @evidence.filter(visit => visit.notes_egg_or_chick() and visit.day < cut),
  }
}
