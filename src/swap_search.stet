// Finds the best run of days to swap, or the best two days, by branch and bound over where they
// start and end.
part of swaps

// What's swapped, given a start and an end, which may be the same day.
type Shape =
  | run       // Those two, and all the candidates between them.
  | two_days  // Just those two.

// Positions among the candidate days. Both ends are included.
data Stretch { first: Int, last: Int }

fn Stretch.halves(self) -> [Stretch; 2] {
  middle = (@first + @last) / 2
  [Stretch { first: @first, last: middle }, Stretch { first: middle + 1, last: @last }]
}

fn Stretch.has(self, at: Int) -> Bool { @first <= at <= @last }
fn Stretch.is_just(self, at: Int) -> Bool { @first == at == @last }

// Of the choices that start in `starts` and end in `ends`, returns the days that all of them have,
// and the days that only some have.
fn Shape.days(self, candidates: [Int], starts: Stretch, ends: Stretch) -> (List<Int>, List<Int>) {
  var in_all = List<Int>(), in_some = List<Int>()
  for at in starts.first..=ends.last {
    (is_in_all, is_in_any) = match self {
      :run => (starts.last <= at <= ends.first, true)
      :two_days => (starts.is_just(at) or ends.is_just(at), starts.has(at) or ends.has(at))
    }

    if is_in_all { in_all.push(candidates[at]) } else if is_in_any { in_some.push(candidates[at]) }
  }

  (in_all, in_some)
}

// Returns the best choice of this shape, or `to_beat` if none beats that.
fn Pair.best_choice(self, shape: Shape, candidates: [Int], to_beat: Choice) -> Choice {
  var best = to_beat
  var table = Lifecycle.of(
    @ranges,
    moves_worth_a_table(to_beat.score.contradictions, candidates.size),
  ).map(lifecycle => Table.of(self, shape, candidates, lifecycle))
  everywhere = Stretch { first: 0, last: candidates.size - 1 }
  @improve(edit best, edit table, shape, candidates, everywhere, everywhere)
  best
}

// The same choice is found with a table or without, so this only decides which is quicker. A
// table's time goes with the lifecycle's moves, and the search's roughly with this cube. The
// example's ranges have 15,000 moves, or 250,000 with a third egg. Far more would take too much
// memory.
fn moves_worth_a_table(contradictions: Size, candidates: Size) -> Int {
  min(contradictions * candidates, 1400).pow(3) / 8000
}

// Replaces `best` with any choice that starts in `starts` and ends in `ends`, and either scores
// better, or as well in fewer days.
fn Pair.improve(
  self,
  edit best: Choice,
  edit table: Table?,
  shape: Shape,
  candidates: [Int],
  starts: Stretch,
  ends: Stretch,
) {
  if starts.first > ends.last { return }

  (in_all, in_some) = shape.days(candidates, starts, ends)
  floor = if edit table is some(scores) {
    if in_some.is_empty() { scores.score(starts.first, ends.last) } else { scores.floor(starts) }
  } else {
    limit = best.score.contradictions + Int(not best.days.is_empty())
    @floor_below(limit, in_all, in_some) else return
  }

  if (floor, max(in_all.size, 1)) >= (best.score, best.days.size) { return }

  if in_some.is_empty() {
    best = Choice { days: in_all, score: floor }
  } else if starts.last - starts.first >= ends.last - ends.first {
    for half in starts.halves() {
      @improve(edit best, edit table, shape, candidates, half, ends)
    }
  } else {
    for half in ends.halves() {
      @improve(edit best, edit table, shape, candidates, starts, half)
    }
  }
}

// Leaving out entries can't worsen a score, so long as they may still bear out a replacement. So
// without the days that only some choices have, one score is a floor for them all.
fn Pair.floor_below(self, limit: Size, in_all: [Int], in_some: [Int]) -> Score? {
  certain = Pair {
    first: outside(@first, in_some),
    second: outside(@second, in_some),
    ranges: @ranges,
  }

  unsure = if @ranges.relaying is none { [] } else { on(@first, in_some) + on(@second, in_some) }
  certain.swapped(in_all).score_below(limit, unsure)
}
