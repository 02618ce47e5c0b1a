// Finds the days on which two nests' notes look swapped.
part swap_table

import parallel
import ./history { History, dawn }
import ./lifecycle { Costs, Lifecycle }
import ./notes { Nest, NestNumber, Visit }
import ./ranges { Ranges }
import ./score { Score }
import ./search

// `before` and `after` are the two nests' combined contradictions, as noted and once swapped back.
pub data Swap { first: NestNumber, second: NestNumber, days: List<Int>, before: Size, after: Size }

// The swap is about these nests, on days when both were visited, and both of its counts are right.
pub spec fn Swap.helps(self, first: Nest, second: Nest, ranges: Ranges) -> Bool {
  opaque
  @first == first.number
    and @second == second.number
    and @days.size > 0
    and are_shared(@days, first.visits, second.visits)
    and @after < @before
    and is_fewest(@before, first.visits, second.visits, [], ranges)
    and is_fewest(@after, first.visits, second.visits, @days, ranges)
}

// Both nests were visited on each of these days, which are in order and have no repeats.
pub spec fn are_shared(days: [Int], first: [Visit], second: [Visit]) -> Bool {
  days.strictly_sorted((earlier, later) => earlier < later) and every day in days {
    first.any(visit => visit.day == day) and second.any(visit => visit.day == day)
  }
}

// With these days swapped, the two nests need `total` corrections, and can't do with fewer.
pub spec fn is_fewest(
  total: Int,
  first: [Visit],
  second: [Visit],
  days: [Int],
  ranges: Ranges,
) -> Bool {
  is_enough = any one: History {
    any other: History {
      one.is_possible(ranges, swapped_visits(first, second, days))
        and other.is_possible(ranges, swapped_visits(second, first, days))
        and total == misfits(one, first, second, days) + misfits(other, second, first, days)
    }
  }

  is_needed = every one: History {
    every other: History {
      if one.is_possible(ranges, swapped_visits(first, second, days))
          and other.is_possible(ranges, swapped_visits(second, first, days)) {
        total <= misfits(one, first, second, days) + misfits(other, second, first, days)
      }
    }
  }

  is_enough and is_needed
}

// A nest answers for its neighbor's entries on the swapped days, and for its own on the rest.
pub spec fn swapped_visits(own: [Visit], neighbors: [Visit], days: [Int]) -> [Visit] {
  own.filter(visit => not days.has(visit.day)) + neighbors.filter(visit => days.has(visit.day))
}

pub spec fn misfits(history: History, own: [Visit], neighbors: [Visit], days: [Int]) -> Int {
  own.count(visit => not days.has(visit.day) and not history.fits(visit))
    + neighbors.count(visit => days.has(visit.day) and not history.fits(visit))
}

pub fn suggest(first: Nest, second: Nest, ranges: Ranges) -> Swap? {
  claim if result is some(swap) { swap.helps(first, second, ranges) }

  pair = Pair { first: first.visits, second: second.visits, ranges }
  before = pair.contradictions()
  days = pair.propose_days(before)
  after = (try pair.swapped(days).score_below(before)).contradictions
  prove is_fewest(after, first.visits, second.visits, days, ranges)
  Swap { first: first.number, second: second.number, days, before, after }
}

data Pair { first: List<Visit>, second: List<Visit>, ranges: Ranges }

fn Pair.contradictions(self) -> Size {
  claim is_fewest(result, @first, @second, [], @ranges)

  first = search.best_history(@first, @ranges)
  second = search.best_history(@second, @ranges)
  prove every history: History {
    misfits(history, @first, @second, []) == history.corrections(@first)
  }

  prove every history: History {
    misfits(history, @second, @first, []) == history.corrections(@second)
  }

  first.corrections(@first) + second.corrections(@second)
}

// Returns none unless there are fewer than `limit` contradictions. The `unsure` entries aren't
// counted, but may bear out a replacement in either nest.
fn Pair.score_below(self, limit: Size, unsure: [Visit] = []) -> Score? {
  first = try search.best_below(@first, @ranges, limit, @first + unsure)
  in_first = first.corrections(@first)
  second = try search.best_below(@second, @ranges, limit - in_first, @second + unsure)
  Score {
    contradictions: in_first + second.corrections(@second),
    replacements: Int(first.has_replacement()) + Int(second.has_replacement()),
    setbacks: first.setbacks() + second.setbacks(),
  }
}

fn Pair.swapped(self, days: [Int]) -> Pair {
  Pair {
    first: exchanged(@first, @second, days),
    second: exchanged(@second, @first, days),
    ranges: @ranges,
  }
}

fn exchanged(own: [Visit], other: [Visit], days: [Int]) -> List<Visit> {
  claim every history: History {
    history.corrections(result) == misfits(history, own, other, days)
  }

  claim every history: History {
    every ranges: Ranges {
      history.is_possible(ranges, result)
        == history.is_possible(ranges, swapped_visits(own, other, days))
    }
  }

  (outside(own, days) + on(other, days)).sorted_by(visit => visit.day)
}

fn on(visits: [Visit], days: [Int]) -> List<Visit> { visits.filter(visit => days.has(visit.day)) }

fn outside(visits: [Visit], days: [Int]) -> List<Visit> {
  visits.filter(visit => not days.has(visit.day))
}

// Proposing days. No score here is trusted, since `suggest` counts the contradictions itself.

// Some days to swap, and the score with them swapped.
data Choice { days: List<Int>, score: Score }

// A marker can be misread once, or on every visit for a while. So this swaps whichever run of
// visits helps most, for as long as one helps, and then looks for a simpler way to do as well.
fn Pair.propose_days(self, before: Size) -> List<Int> {
  claim are_shared(result, @first, @second)

  candidates = @swappable_days()
  if candidates.is_empty() { return [] }

  var days = List<Int>(), score = Score { contradictions: before, replacements: 0, setbacks: 0 }
  while score.contradictions > 0 {
    // With nothing else to better, this only gives way to a run with fewer contradictions.
    to_beat = Choice { days: [], score: Score { ..score, replacements: 0, setbacks: 0 } }
    run = @swapped(days).best_choice(:run, candidates, to_beat)
    if run.days.is_empty() { break }
    days = candidates.filter(day => days.has(day) != run.days.has(day))
    score = run.score
  }

  simplest = @simplified(Choice { days, score }, candidates)
  candidates.filter(day => simplest.days.has(day))
}

// The days on which both nests were visited, and their notes differ.
fn Pair.swappable_days(self) -> List<Int> {
  claim are_shared(result, @first, @second)

  var days = @first.map(visit => Int(visit.day)).sorted()
  days.dedup()
  prove days.strictly_sorted((earlier, later) => earlier < later)
  prove every day in days { @first.any(visit => visit.day == day) }
  days.filter(
    day => @second.any(visit => visit.day == day) and seen(@first, day) != seen(@second, day)
  )
}

fn seen(visits: [Visit], day: Int) -> List<Visit> {
  visits.filter(visit => visit.day == day).map(visit => Visit { ..visit, line: 0 })
}

// Simplifying

// Swapping all the other days only exchanges the two nests' whole stories, so it tends to score the
// same. The run that helps most may thus be the good visits between two mix-ups.
fn Pair.simplified(self, found: Choice, candidates: [Int]) -> Choice {
  needed = @without_needless_days(found)
  if needed.days.size <= 1 { return needed }

  others = candidates.filter(day => not needed.days.has(day))
  if @swapped(others).score_below(needed.score.contradictions + 1) is some(score) {
    mirror = @without_needless_days(Choice { days: others, score })
    if mirror.beats(needed) { return @simplified(mirror, candidates) }
  }

  // This search is slower than the one for runs, so it's kept for the few swaps that it may
  // shorten.
  if needed.days.size > 2 { @best_choice(:two_days, candidates, needed) } else { needed }
}

fn Choice.beats(self, other: Choice) -> Bool {
  (@score, @days.size) < (other.score, other.days.size)
}

// A run may pass over days that make no difference, and nobody should be sent to check those.
fn Pair.without_needless_days(self, choice: Choice) -> Choice {
  var best = choice
  for day in choice.days {
    // Up to a day when the two nests were alike, the days may only be needless all together.
    for since in [day, choice.days[0]] {
      fewer = best.days.filter(other => not (since <= other <= day))
      score = @swapped(fewer).score_below(best.score.contradictions + 1) else continue
      if score <= best.score { best = Choice { days: fewer, score } }
    }
  }

  // A day may only have been needed because of a later one that's now gone.
  if best.days.size < choice.days.size { @without_needless_days(best) } else { best }
}

// Searching

// What's swapped, given a start and an end, which may be the same day.
type Shape =
  | run       // Those two, and all the candidates between them.
  | two_days  // Just those two.

// Positions among the candidate days. Both ends are included.
data Stretch { first: Int, last: Int }

fn Stretch.halves(self) -> [Stretch; 2] {
  middle = (@first + @last) / 2
  [Stretch { first: @first, last: middle }, Stretch { first: middle + 1, last: @last }]
}

fn Stretch.has(self, at: Int) -> Bool { @first <= at <= @last }
fn Stretch.is_just(self, at: Int) -> Bool { @first == at == @last }

// Of the choices that start in `starts` and end in `ends`, returns the days that all of them have,
// and the days that only some have.
fn Shape.days(self, candidates: [Int], starts: Stretch, ends: Stretch) -> (List<Int>, List<Int>) {
  var in_all = List<Int>(), in_some = List<Int>()
  for at in starts.first..=ends.last {
    (is_in_all, is_in_any) = match self {
      :run => (starts.last <= at <= ends.first, true)
      :two_days => (starts.is_just(at) or ends.is_just(at), starts.has(at) or ends.has(at))
    }

    if is_in_all { in_all.push(candidates[at]) } else if is_in_any { in_some.push(candidates[at]) }
  }

  (in_all, in_some)
}

// Returns the best choice of this shape, or `to_beat` if none beats that.
fn Pair.best_choice(self, shape: Shape, candidates: [Int], to_beat: Choice) -> Choice {
  var best = to_beat
  var table = Lifecycle.of(
    @ranges,
    moves_worth_a_table(to_beat.score.contradictions, candidates.size),
  ).map(lifecycle => Table.of(self, shape, candidates, lifecycle))
  everywhere = Stretch { first: 0, last: candidates.size - 1 }
  @improve(edit best, edit table, shape, candidates, everywhere, everywhere)
  best
}

// The same choice is found with a table or without, so this only decides which is quicker. A
// table's time goes with the lifecycle's moves, and the search's roughly with this cube. The
// example's ranges have 15,000 moves, or 250,000 with a third egg. Far more would take too much
// memory.
fn moves_worth_a_table(contradictions: Size, candidates: Size) -> Int {
  min(contradictions * candidates, 1400).pow(3) / 8000
}

// Replaces `best` with any choice that starts in `starts` and ends in `ends`, and either scores
// better, or as well in fewer days.
fn Pair.improve(
  self,
  edit best: Choice,
  edit table: Table?,
  shape: Shape,
  candidates: [Int],
  starts: Stretch,
  ends: Stretch,
) {
  if starts.first > ends.last { return }

  (in_all, in_some) = shape.days(candidates, starts, ends)
  floor = if edit table is some(scores) {
    if in_some.is_empty() { scores.score(starts.first, ends.last) } else { scores.floor(starts) }
  } else {
    limit = best.score.contradictions + Int(not best.days.is_empty())
    @floor_below(limit, in_all, in_some) else return
  }

  if (floor, max(in_all.size, 1)) >= (best.score, best.days.size) { return }

  if in_some.is_empty() {
    best = Choice { days: in_all, score: floor }
  } else if starts.last - starts.first >= ends.last - ends.first {
    for half in starts.halves() {
      @improve(edit best, edit table, shape, candidates, half, ends)
    }
  } else {
    for half in ends.halves() {
      @improve(edit best, edit table, shape, candidates, starts, half)
    }
  }
}

// Leaving out entries can't worsen a score, so long as they may still bear out a replacement. So
// without the days that only some choices have, one score is a floor for them all.
fn Pair.floor_below(self, limit: Size, in_all: [Int], in_some: [Int]) -> Score? {
  certain = Pair {
    first: outside(@first, in_some),
    second: outside(@second, in_some),
    ranges: @ranges,
  }

  unsure = if @ranges.relaying is none { [] } else { on(@first, in_some) + on(@second, in_some) }
  certain.swapped(in_all).score_below(limit, unsure)
}
