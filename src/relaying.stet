// Finds the best history that has a replacement clutch.
//
// A view of the empty nest cuts the notes in two. The first clutch answers for the entries up to
// that day and the replacement for the rest, so each is searched for by itself. Only `relaying`
// ties them together, and the replacement's first day is narrowed down until they keep to it.
import time
import ./clutch_search { Cost }
import ./history { History, Loss }
import ./notes { Visit }
import ./ranges { Ranges, Season, Span }
import ./search { cost_of }

// Returns the best history if it needs fewer than `limit` corrections, which none of one clutch
// does. The corrections are to `visits`, while the replacement is borne out by `entries`.
pub fn best_below(visits: [Visit], ranges: Ranges, limit: Size, entries: [Visit]) -> History? {
  relaying = try ranges.relaying
  if limit == 0 { return none }

  // The first clutch has to be seen, and a replacement that isn't seen would clear no suspect.
  first_seen = try days_in_use(entries).min()
  last_seen = try days_in_use(visits).max()

  var best = Best {
    history: none,
    to_beat: Cost { corrections: limit, setbacks: 0, eggs: 0, earliness: 0 },
  }

  for view in entries {
    if not (view.shows_empty_nest() and first_seen < view.day < last_seen) { continue }
    cut = Cut {
      day: view.day,
      before: visits.filter(visit => visit.day <= view.day),
      after: visits.filter(visit => visit.day > view.day),
      sightings: entries.filter(entry => entry.notes_egg_or_chick() and entry.day < view.day),
    }

    days = Season { first: view.day + 1, last: min(view.day + relaying.most, last_seen) }
    best.try_days(days, cut, visits, ranges, relaying)
  }

  best.history
}

// The days on which an egg or a chick was noted.
fn days_in_use(visits: [Visit]) -> List<time.DayNumber> {
  visits.filter(visit => visit.notes_egg_or_chick()).map(visit => visit.day)
}

// The notes on each side of a day when the nest was seen empty.
data Cut { day: time.DayNumber, before: List<Visit>, after: List<Visit>, sightings: List<Visit> }

type Best { history: History?, to_beat: Cost }

// Searches the histories that are empty at the cut, and lay again on one of these days.
fn Best.try_days(
  edit self,
  days: Season,
  cut: Cut,
  visits: [Visit],
  ranges: Ranges,
  relaying: Span,
) {
  // A replacement may tie with another on corrections, but has to beat one clutch outright.
  limit = @to_beat.corrections + @to_beat.replacements
  history = cut.best_on_each_side(days, ranges, relaying, limit) else return
  floor = cost_of(history, visits)
  if not (floor < @to_beat) { return }

  if history.lays_again_on_time(ranges) {
    @to_beat = floor
    @history = history
    return
  }

  middle = (days.first + days.last).floor_div(2)
  @try_days(Season { ..days, first: middle + 1 }, cut, visits, ranges, relaying)
  @try_days(Season { ..days, last: middle }, cut, visits, ranges, relaying)
}

// Each of the two clutches is the best that suits one of the days, but maybe not the same day.
// Returns none if together they need `limit` corrections or more.
fn Cut.best_on_each_side(
  self,
  days: Season,
  ranges: Ranges,
  relaying: Span,
  limit: Size,
) -> History? {
  replacement = try clutch_search.best_below(@after, Ranges { ..ranges, first_egg: days }, limit)
  loss = Loss {
    first: days.first - relaying.most,
    last: min(@day, days.last - relaying.least),
    sightings: @sightings,
  }

  first =
    try clutch_search.best_below(@before, ranges, limit - replacement.corrections(@after), loss)
  History { first, replacement }
}
