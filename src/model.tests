// A slow, plain model of the spec, which lists every history of a small world. It calls none of the
// program's code.
import random
import ./notes { View, Visit }
import ./ranges { DateRange, Ranges, Span }

const last_visit = 7

// Ranges of 1 to 3 days, so that a whole life fits between the first visit and the last.
pub fn small_ranges(edit rng: random.Rng, clutch: Int, may_lay_again: Bool = false) -> Ranges {
  first = rng.between(-3, 3)
  Ranges {
    clutch: u8(clutch),
    laying: small_span(edit rng),
    incubation: small_span(edit rng),
    leaving: small_span(edit rng),
    first_egg: if rng.chance(0.3) { DateRange { first, last: first + rng.below(3) } } else { none },
    relaying: if may_lay_again { small_span(edit rng) } else { none },
  }
}

fn small_span(edit rng: random.Rng) -> Span {
  least = 1 + rng.below(3)
  Span { least: u16(least), most: u16(min(least + rng.below(2), 3)) }
}

// Visits in any order, some on the same day, and some with more than a clutch.
pub fn random_visits(edit rng: random.Rng, clutch: Int) -> List<Visit> {
  var visits = List<Visit>()
  for line in 0..rng.below(9) {
    eggs = rng.below(clutch + 1)
    visits.push(Visit {
      line,
      day: rng.below(last_visit + 1),
      eggs,
      chicks: rng.below(clutch + 1 - eggs) + Int(rng.chance(0.05)),
      view: if rng.chance(0.3) { :obscured } else { :clear },
    })
  }

  visits
}

// Notes of a nest that's in use, then empty and then in use again, with a few random entries.
pub fn relaying_visits(edit rng: random.Rng, clutch: Int) -> List<Visit> {
  lost = 1 + rng.below(3)
  laid_again = lost + 1 + rng.below(3)
  has_chicks = rng.chance(0.3)
  var visits = random_visits(edit rng, clutch).filter(_ => rng.chance(0.3))
  for day in 0..=last_visit {
    if rng.chance(0.25) { continue }
    count = if lost <= day < laid_again { 0 } else { 1 + rng.below(clutch) }
    chicks = if has_chicks and day < lost { count } else { 0 }
    view = if rng.chance(0.2) { View.obscured } else { View.clear }
    visits.push(Visit { line: 100 + day, day, eggs: count - chicks, chicks, view })
  }

  visits
}

pub data Life { laid: Int, hatched: Int?, gone: Int, is_setback: Bool }

// What a careful worker would note at a nest with a full clutch, on most of the days.
pub fn true_visits(edit rng: random.Rng, ranges: Ranges) -> List<Visit> {
  var lives = List<Life>()
  var laid = ranges.first_egg.map(first_egg => Int(first_egg.first)) else rng.below(4)
  for _ in 0..ranges.clutch {
    choices = lives_from(laid, ranges)
    lives.push(choices[rng.below(choices.size)])
    laid += ranges.laying.least
  }

  var visits = List<Visit>()
  for day in 0..=last_visit {
    if rng.chance(0.05) { continue }
    view = if rng.chance(0.15) { View.obscured } else { View.clear }
    unseen = Visit { line: visits.size, day, eggs: 0, chicks: 0, view }
    (eggs, chicks) = contents(unseen, lives)
    visits.push(if view == :clear { Visit { ..unseen, eggs, chicks } } else { unseen })
  }

  visits
}

// Returns the fewest corrections, then the fewest replacements and then the fewest setbacks, of any
// history.
pub fn fewest(visits: [Visit], ranges: Ranges) -> (Int, Int, Int) {
  // A clutch that starts before day -12 has nothing left by day 0 but eggs that never hatch.
  (first, last) = if ranges.first_egg is some(first_egg) {
    (Int(first_egg.first), Int(first_egg.last))
  } else {
    (-12, last_visit + 1)
  }

  var lives = List<Life>()
  fewest_from(edit lives, 0, first, last, visits, ranges)
}

// Tries these lives as they are, and with each next egg that's laid from `first` to `last`. The
// first `replaced` of them are a clutch that's been replaced.
fn fewest_from(
  edit lives: List<Life>,
  replaced: Int,
  first: Int,
  last: Int,
  visits: [Visit],
  ranges: Ranges,
) -> (Int, Int, Int) {
  var best = cost(lives, replaced, visits)
  if replaced == 0 and ranges.relaying is some(span) and last_loss(lives, visits) is some(lost) {
    for laid in lost + span.least..=lost + span.most {
      if empty_views(visits, lost, laid).is_empty() { continue }
      best = min(best, fewest_from(edit lives, lives.size, laid, laid, visits, ranges))
    }
  }

  if lives.size - replaced == ranges.clutch { return best }
  for laid in first..=last {
    for life in lives_from(laid, ranges) {
      lives.push(life)
      found = fewest_from(
        edit lives,
        replaced,
        laid + ranges.laying.least,
        laid + ranges.laying.most,
        visits,
        ranges,
      )
      if found < best { best = found }
      _ = lives.pop()
    }
  }

  best
}

pub fn cost(lives: [Life], replaced: Int, visits: [Visit]) -> (Int, Int, Int) {
  (
    visits.count(visit => is_wrong(visit, lives)),
    Int(0 < replaced < lives.size),
    lives.count(life => life.is_setback),
  )
}

// Returns the day of a first clutch's last loss, if it was seen and failed wholly.
pub fn last_loss(lives: [Life], visits: [Visit]) -> Int? {
  if not lives.all(life => life.is_setback) { return none }
  if not visits.any(visit => visit.eggs + visit.chicks > 0 and not is_wrong(visit, lives)) {
    return none
  }

  lives.map(life => life.gone).max()
}

pub fn empty_views(visits: [Visit], lost: Int, laid_again: Int) -> List<Visit> {
  visits.filter(visit => {
    visit.view == :clear and visit.eggs + visit.chicks == 0 and lost <= visit.day < laid_again
  })
}

fn lives_from(laid: Int, ranges: Ranges) -> List<Life> {
  var lives = List<Life>()
  for gone in max(laid + 1, 0)..=max(laid, last_visit) + 1 {
    lives.push(Life { laid, hatched: none, gone, is_setback: true })
  }

  for hatched in laid + ranges.incubation.least..=laid + ranges.incubation.most {
    for age in 1..=Int(ranges.leaving.most) {
      lives.push(Life {
        laid,
        hatched,
        gone: hatched + age,
        is_setback: age < ranges.leaving.least,
      })
    }
  }

  lives
}

// Returns the eggs and the chicks that are really there.
pub fn contents(visit: Visit, lives: [Life]) -> (Int, Int) {
  var eggs = 0, chicks = 0
  for life in lives {
    if visit.day < life.laid or visit.day >= life.gone { continue }
    if life.hatched is some(day) and day <= visit.day { chicks += 1 } else { eggs += 1 }
  }

  (eggs, chicks)
}

pub fn is_wrong(visit: Visit, lives: [Life]) -> Bool {
  (eggs, chicks) = contents(visit, lives)
  if visit.eggs > eggs or visit.chicks > chicks { return true }
  visit.view == :clear and visit.eggs + visit.chicks < eggs + chicks
}

pub fn is_blank(visit: Visit) -> Bool { visit.view == :obscured and visit.eggs + visit.chicks == 0 }

// Returns the entry that lists this nest under the day's losses, and one from the visit before.
pub fn loss_on(day: Int, visits: [Visit], lives: [Life]) -> (Visit, Visit)? {
  telling = visits.filter(visit => not is_wrong(visit, lives) and not is_blank(visit))
  before = try telling.sorted_by(visit => visit.day).last_where(visit => visit.day < day)
  var remaining = 0
  for life in lives {
    has_left = not life.is_setback and life.gone <= day
    if life.laid <= before.day < life.gone and not has_left { remaining += 1 }
  }

  for visit in visits.sorted_by(each => each.line) {
    if visit.day != day or visit.view == :obscured or is_wrong(visit, lives) { continue }
    if visit.eggs + visit.chicks < remaining { return (visit, before) }
  }

  none
}

// The days on which both nests were visited, in order.
pub fn shared_days(first: [Visit], second: [Visit]) -> List<Int> {
  days = Set.of(first.map(visit => Int(visit.day))).keys()
  days.filter(day => second.any(visit => visit.day == day)).sorted()
}

pub fn swapped(first: [Visit], second: [Visit], days: [Int]) -> (List<Visit>, List<Visit>) {
  var one = List<Visit>(), other = List<Visit>()
  for visit in first {
    if days.has(visit.day) { other.push(visit) } else { one.push(visit) }
  }

  for visit in second {
    if days.has(visit.day) { one.push(visit) } else { other.push(visit) }
  }

  (one, other)
}

// Returns the two nests' combined corrections, replacements and setbacks.
pub fn cost_if_swapped(
  first: [Visit],
  second: [Visit],
  days: [Int],
  ranges: Ranges,
) -> (Int, Int, Int) {
  (one, other) = swapped(first, second, days)
  (own, neighbors) = (fewest(one, ranges), fewest(other, ranges))
  (own.0 + neighbors.0, own.1 + neighbors.1, own.2 + neighbors.2)
}

pub fn fewest_if_swapped(first: [Visit], second: [Visit], days: [Int], ranges: Ranges) -> Int {
  cost_if_swapped(first, second, days, ranges).0
}

// Whether correcting the rivals clears this suspect, at as many corrections in all.
pub fn is_alternative(
  suspect: Visit,
  rivals: [Visit],
  suspects: [Visit],
  visits: [Visit],
  ranges: Ranges,
) -> Bool {
  // The rivals are struck out. This suspect and the entries that nobody doubts are repeated until
  // they cost too much to correct, which leaves only the other suspects to choose from.
  corrected = visits.filter(visit => not rivals.has(visit)).flat_map(visit => {
    is_trusted = visit == suspect or not suspects.has(visit)
    List.filled(if is_trusted { suspects.size } else { 1 }, visit)
  })

  fewest(corrected, ranges).0 + rivals.size == suspects.size
}
