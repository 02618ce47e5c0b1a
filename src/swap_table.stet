// Scores a pair's choices of days from paths through the lifecycle, which the choices share.
//
// If many entries are wrong, nearly every choice scores about the same, and leaving days out rules
// out none of them. A table knows for each start how well any end could do, and it scores all of a
// start's ends in one pass.
part of swaps

// Starts and ends are positions among the candidate days. A start's row has the score of each end
// from that one on, and is only worked out if it's needed.
type Table {
  lifecycle: Lifecycle,
  sides: List<Side>,
  floors: List<Score>,
  rows: Map<Int, List<Score>> = Map(),
}

fn Table.of(pair: Pair, shape: Shape, candidates: [Int], take lifecycle: Lifecycle) -> Table {
  nests = [
    steps_of(pair.first, pair.second, shape, candidates),
    steps_of(pair.second, pair.first, shape, candidates),
  ]
  sides = parallel.map(nests, steps => Side.of(steps, lifecycle))
  floors = combined(sides.map(side => side.starts.map(start => start.floor)))
  Table { lifecycle, sides, floors }
}

// Adds each of one nest's scores to the other's.
fn combined(by_nest: [List<Score>]) -> List<Score> {
  List.filled_by(by_nest[0].size, at => by_nest[0][at].plus(by_nest[1][at]))
}

Table is Scorer {
  fn floor(edit self, batch: Batch, _limit: Size) -> Score? {
    if not batch.is_one_choice() { return @floor_of_starts(batch.starts) }
    @score(batch.starts.first, batch.ends.last)
  }
}

// No choice with one of these starts scores better. Each nest may pick its own end.
fn Table.floor_of_starts(self, starts: Stretch) -> Score {
  @floors[starts.first..=starts.last].min() else panic("a stretch is never empty")
}

fn Table.score(edit self, start: Int, end: Int) -> Score {
  row = @rows.get_or_insert_by(start, () => {
    combined(parallel.map(@sides, side => side.row(start, @lifecycle)))
  })

  row[end - start]
}

// A day on which a nest was visited, and the entries that it answers for then. They're its `own`
// outside the choice, those `between` the start and the end, or those `swapped` at either.
data Step { since: Int, day: Int, own: List<Visit>, between: List<Visit>, swapped: List<Visit>? }

fn steps_of(visits: [Visit], neighbors: [Visit], shape: Shape, candidates: [Int]) -> List<Step> {
  var days = visits.map(visit => Int(visit.day)).sorted()
  days.dedup()
  List.filled_by(days.size, at => {
    day = days[at]
    own = on(visits, [day])
    swapped = if candidates.has(day) { on(neighbors, [day]) } else { none }
    between = match shape {
      :run => swapped else own
      :two_days => own
    }

    Step { since: days.get(at - 1) else dawn, day, own, between, swapped }
  })
}

// The costs of getting to a step with nothing swapped, and the best score of any choice that starts
// there.
data Start { step: Size, so_far: Costs, floor: Score }

// One nest's part of the table. `ends` has the costs from each candidate on, if a choice ends
// there.
data Side { steps: List<Step>, starts: List<Start>, ends: List<Costs> }

fn Side.of(steps: [Step], lifecycle: Lifecycle) -> Side {
  // Going backward, a choice has either `ended` already, or is `open` and has its end yet to come.
  var ends = List<Costs>(), from_start = List<Costs>()
  var ended = lifecycle.at_end(), open = lifecycle.at_end()
  for at, step in reverse steps {
    var still_open = lifecycle.before_entries(open, step.between)
    if step.swapped is some(entries) {
      ending = lifecycle.before_entries(ended, entries)
      still_open = still_open.or_cheaper(ending)
      from_start.push(lifecycle.before_entries(open, entries).or_cheaper(ending))
      ends.push(ending)
    }

    if at == 0 { break }
    open = lifecycle.before_days(still_open, step.since, step.day)
    ended = lifecycle.before_days(lifecycle.before_entries(ended, step.own), step.since, step.day)
  }

  ends.reverse()
  from_start.reverse()

  var starts = List<Start>(), so_far = lifecycle.at_dawn()
  for at, step in steps {
    so_far = lifecycle.after_days(so_far, step.since, step.day)
    if step.swapped is not none {
      starts.push(Start { step: at, so_far, floor: so_far.cheapest_with(from_start[starts.size]) })
    }

    so_far = lifecycle.after_entries(so_far, step.own)
  }

  Side { steps, starts, ends }
}

fn Side.row(self, start: Int, lifecycle: Lifecycle) -> List<Score> {
  var row = List<Score>(), so_far = copy @starts[start].so_far
  for at, step in @steps[@starts[start].step..] {
    if at > 0 { so_far = lifecycle.after_days(so_far, step.since, step.day) }
    if step.swapped is not none { row.push(so_far.cheapest_with(@ends[start + row.size])) }
    entries = if at == 0 and step.swapped is some(swapped) { swapped } else { step.between }
    so_far = lifecycle.after_entries(so_far, entries)
  }

  row
}
