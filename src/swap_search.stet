// Finds the best run of days to swap, or the best two days, by branch and bound over where they
// start and end.
part of swaps

// Some days to swap, and the score with them swapped.
data Choice { days: List<Int>, score: Score }

// What's swapped, given a start and an end, which may be the same day.
type Shape =
  | run       // Those two, and all the candidates between them.
  | two_days  // Just those two.

// Positions among the candidate days. Both ends are included.
data Stretch { first: Int, last: Int }

fn Stretch.halves(self) -> [Stretch; 2] {
  middle = (@first + @last) / 2
  [Stretch { first: @first, last: middle }, Stretch { first: middle + 1, last: @last }]
}

fn Stretch.has(self, at: Int) -> Bool { @first <= at <= @last }
fn Stretch.is_just(self, at: Int) -> Bool { @first == at == @last }

// The choices that start in `starts` and end in `ends`, with the days that all of them have, and
// the days that only some have.
data Batch { starts: Stretch, ends: Stretch, in_all: List<Int>, in_some: List<Int> }

fn Batch.is_one_choice(self) -> Bool { @in_some.is_empty() }

fn Shape.batch(self, candidates: [Int], starts: Stretch, ends: Stretch) -> Batch {
  var in_all = List<Int>(), in_some = List<Int>()
  for at in starts.first..=ends.last {
    (is_in_all, is_in_any) = match self {
      :run => (starts.last <= at <= ends.first, true)
      :two_days => (starts.is_just(at) or ends.is_just(at), starts.has(at) or ends.has(at))
    }

    if is_in_all { in_all.push(candidates[at]) } else if is_in_any { in_some.push(candidates[at]) }
  }

  Batch { starts, ends, in_all, in_some }
}

// Searching

// What a choice has to beat.
type Target =
  | no_swap(contradictions: Size)  // This only gives way to fewer contradictions.
  | choice(Choice)                 // This gives way to a better score, or as good in fewer days.

fn Target.contradictions(self) -> Size {
  match self {
    :no_swap(contradictions) => contradictions
    :choice(choice) => choice.score.contradictions
  }
}

// Whatever beats it has fewer contradictions than this.
fn Target.limit(self) -> Size { @contradictions() + Int(self is :choice(_)) }

fn Target.is_beaten_by(self, score: Score, day_count: Size) -> Bool {
  match self {
    :no_swap(contradictions) => score.contradictions < contradictions
    :choice(choice) => choice.is_beaten_by(score, day_count)
  }
}

fn Choice.is_beaten_by(self, score: Score, day_count: Size) -> Bool {
  (score, day_count) < (@score, @days.size)
}

// Returns the best choice of this shape, or none if none beats the target.
fn Pair.best_choice(self, shape: Shape, candidates: [Int], to_beat: Target) -> Choice? {
  choices = Search { shape, candidates, to_beat }
  max_moves = moves_worth_a_table(to_beat.contradictions(), candidates.size)
  if Lifecycle.of(@ranges, max_moves) is some(lifecycle) {
    choices.run(Table.of(self, shape, candidates, lifecycle))
  } else {
    choices.run(Recount { pair: self })
  }
}

// `best` is the best choice that this search has found, and is then the one to beat.
data Search { shape: Shape, candidates: [Int], to_beat: Target, best: Choice? = none }

fn Search.run<S: Scorer>(take self, take scorer: S) -> Choice? {
  everywhere = Stretch { first: 0, last: @candidates.size - 1 }
  @try_batch(edit scorer, everywhere, everywhere)
  @best
}

fn Search.try_batch<S: Scorer>(edit self, edit scorer: S, starts: Stretch, ends: Stretch) {
  if starts.first > ends.last { return }

  batch = @shape.batch(@candidates, starts, ends)
  floor = scorer.floor(batch, @to_beat.limit()) else return
  fewest_days = max(batch.in_all.size, 1)
  if not @to_beat.is_beaten_by(floor, fewest_days) { return }

  if batch.is_one_choice() {
    choice = Choice { days: batch.in_all, score: floor }
    @to_beat = :choice(choice)
    @best = choice
  } else if starts.last - starts.first >= ends.last - ends.first {
    for half in starts.halves() { @try_batch(edit scorer, half, ends) }
  } else {
    for half in ends.halves() { @try_batch(edit scorer, starts, half) }
  }
}

// Scoring

// The search finds the same choice with either scorer, a Recount or a Table.
trait Scorer {
  // No choice in the batch scores better than this, and a batch of one scores just this. It may be
  // none if every choice leaves `limit` contradictions or more.
  floor(edit self, batch: Batch, limit: Size) -> Score?
}

// Finds the two nests' best histories afresh for each batch.
data Recount { pair: Pair }

Recount is Scorer {
  // Leaving out entries can't worsen a score, so long as they may still bear out a replacement. So
  // without the days that only some choices have, one score is a floor for them all.
  fn floor(edit self, batch: Batch, limit: Size) -> Score? {
    Pair { first, second, ranges } = @pair
    days = batch.in_some
    certain = Pair { first: outside(first, days), second: outside(second, days), ranges }
    unsure = if ranges.relaying is none { [] } else { on(first, days) + on(second, days) }
    certain.swapped(batch.in_all).score_below(limit, unsure)
  }
}

// Choosing a scorer only changes the speed. A table's time goes with the lifecycle's moves, and a
// recount's roughly with the cube of the search's size, which is its contradictions times its
// candidates. The example's ranges have 15,000 moves, 250,000 with a third egg and 4 million with a
// fourth.

// This is fitted to timings. With the example's ranges, the two scorers take about as long at a
// size of 500, and 500 cubed is about 8000 times those 15,000 moves.
const cubed_size_per_move = 8000

// This caps a table at 343,000 moves, which leaves room for a third egg. Far more would take too
// much memory.
const largest_size_weighed = 1400

fn moves_worth_a_table(contradictions: Size, candidates: Size) -> Int {
  min(contradictions * candidates, largest_size_weighed).pow(3) / cubed_size_per_move
}
