import random
import ./model
import ./samples { clear, obscured, relaying, usual }

fn swap_of(first: [Visit], second: [Visit], ranges: Ranges = usual) -> Swap? {
  suggest(Nest { number: 1, visits: first }, Nest { number: 2, visits: second }, ranges)
}

// A clear count of eggs every third day.
fn eggs(counts: [u8]) -> List<Visit> {
  List.filled_by(counts.size, at => clear(u16(3 * at), counts[at], 0))
}

test "one swapped day is found" {
  expect swap_of(eggs([2, 2, 1, 2, 2]), eggs([1, 1, 2, 1, 1]))
    == Swap { first: 1, second: 2, days: [6], before: 1, after: 0 }
}

// Swapping the first three days would also leave no contradictions, but would lose two eggs.
test "a run of days is found, and the one with fewer losses wins" {
  expect swap_of(eggs([2, 2, 2, 0, 0, 0, 0, 2, 2, 2]), eggs([0, 0, 0, 2, 2, 2, 2, 0, 0, 0]))
    == Swap { first: 1, second: 2, days: [9, 12, 15, 18], before: 3, after: 0 }
}

test "two separate days are both found" {
  expect swap_of(eggs([2, 2, 0, 2, 2, 2, 0, 2, 2]), eggs([0, 0, 2, 0, 0, 0, 2, 0, 0]))?.days
    == [6, 18]
}

// Swapping all the days between them would leave as few contradictions and setbacks.
test "the first and last days are named, and not the good ones between them" {
  expect swap_of(eggs([1, 2, 2, 2, 2, 2, 2, 2, 1]), eggs([2, 1, 1, 1, 1, 1, 1, 1, 2]))?.days
    == [0, 24]
}

test "a run at each end is named, and not the longer one between them" {
  first = eggs([1, 1, 2, 2, 2, 2, 2, 2, 1, 1])
  second = eggs([2, 2, 1, 1, 1, 1, 1, 1, 2, 2])
  expect swap_of(first, second)?.days == [0, 3, 24, 27]
}

test "the good days before the two nests were alike are left out too" {
  first = eggs([1, 2, 2, 1, 0, 1, 1, 1, 1, 0, 0])
  second = eggs([1, 1, 1, 1, 1, 0, 0, 0, 0, 1, 1])
  expect swap_of(first, second)?.days == [12, 27, 30]
}

test "a day that makes no difference is left out" {
  var first = eggs([2, 2, 2, 1, 0, 1, 2, 2, 2]), second = eggs([1, 1, 1, 2, 0, 2, 1, 1, 1])
  first[4] = obscured(12, 1, 0)
  second[4] = obscured(12, 0, 0)
  expect swap_of(first, second)?.days == [9, 15]
}

test "notes that fit aren't swapped" {
  expect swap_of(eggs([0, 1, 2, 2]), eggs([0, 0, 1, 2])) is none
  expect swap_of([], []) is none
}

test "a swap that only moves the contradiction isn't suggested" {
  expect swap_of(eggs([2, 2, 7, 2, 2]), eggs([2, 2, 2, 2, 2])) is none
}

test "only a day on which both nests were visited can be swapped" {
  expect swap_of(eggs([1, 1, 2, 1, 1]), [clear(5, 2, 0), clear(7, 2, 0)]) is none
}

// The first nest's chick is followed by an egg, but its one view of the empty nest is next door.
test "a swap may bring a nest the view that its replacement needs" {
  first = [clear(0, 0, 1), clear(3, 0, 1), obscured(6, 0, 0), clear(18, 1, 0), clear(21, 1, 0)]
  second = [clear(6, 0, 0)]
  expect swap_of(first, second, relaying)
    == Swap { first: 1, second: 2, days: [6], before: 2, after: 0 }
  expect swap_of(first, second, usual) is none
}

// Swapping day 6 would clear the second nest, and leave the first with no view of its loss.
test "a swap can't count on a view that it gives away" {
  first = [clear(0, 0, 1), clear(3, 0, 1), clear(6, 0, 0), clear(18, 1, 0), clear(21, 1, 0)]
  second = [clear(4, 0, 0), obscured(6, 0, 1), clear(9, 0, 0)]
  expect swap_of(first, second, relaying) is none
}

// Returns whether a swap was suggested.
fn check_against_model(first: [Visit], second: [Visit], ranges: Ranges) -> Bool {
  shared = model.shared_days(first, second)
  suggested = swap_of(first, second, ranges)
  var left = model.fewest_if_swapped(first, second, [], ranges)
  if suggested is some(swap) {
    expect swap.before == left and swap.after < left
    expect swap.after == model.fewest_if_swapped(first, second, swap.days, ranges)
    expect swap.days.all(day => shared.has(day))
    left = swap.after
  }

  for start in 0..shared.size {
    for end in start..shared.size {
      expect model.fewest_if_swapped(first, second, shared[start..=end], ranges) >= left
    }
  }

  suggested is not none
}

test "by the model, a swap helps as much as it says, and no run would help more" {
  set_time_limit(120s)
  var suggested = 0
  for seed in 0..400 {
    var rng = random.new(seed)
    clutch = if seed < 60 { 2 } else { 1 }
    ranges = model.small_ranges(edit rng, clutch)
    first = model.random_visits(edit rng, clutch) + model.random_visits(edit rng, clutch)
    second = model.random_visits(edit rng, clutch) + model.random_visits(edit rng, clutch)
    suggested += Int(check_against_model(first, second, ranges))
  }

  expect suggested > 50
}

test "by the model, the same holds where nests lay again" {
  set_time_limit(120s)
  var suggested = 0
  for seed in 0..1000 {
    var rng = random.new(seed)
    clutch = if seed < 40 { 2 } else { 1 }
    ranges = model.small_ranges(edit rng, clutch, may_lay_again: true)
    (first, second) =
      (model.relaying_visits(edit rng, clutch), model.relaying_visits(edit rng, clutch))
    suggested += Int(check_against_model(first, second, ranges))
  }

  expect suggested > 100
}

// Mixes up two nests' true notes on random days. Returns how many days the suggested swap has.
fn check_that_no_shorter_swap_would_do(seed: u64, clutch: Int, may_lay_again: Bool = false) -> Int {
  var rng = random.new(seed)
  ranges = model.small_ranges(edit rng, clutch, may_lay_again)
  one = if may_lay_again {
    model.relaying_visits(edit rng, clutch)
  } else {
    model.true_visits(edit rng, ranges)
  }

  other = model.true_visits(edit rng, ranges)
  shared = model.shared_days(one, other)
  (first, second) = model.swapped(one, other, shared.filter(_ => rng.chance(0.5)))
  days = swap_of(first, second, ranges)?.days else return 0

  all_the_others = shared.filter(day => not days.has(day))
  all_but_one = days.map(spared => days.filter(day => day != spared))
  one_or_two = shared.flat_map(start => {
    shared.filter(end => end >= start).map(end => shared.filter(day => day == start or day == end))
  })

  cost = model.cost_if_swapped(first, second, days, ranges)
  for rival in [all_the_others] + all_but_one + one_or_two {
    if rival.size < days.size {
      expect model.cost_if_swapped(first, second, rival, ranges) > cost
    }
  }

  days.size
}

test "by the model, nobody is sent to check more days than would do" (
  seed: u64,
  may_lay_again: Bool,
) {
  set_time_limit(120s)
  _ = check_that_no_shorter_swap_would_do(seed, 1, may_lay_again)
}

test "no shorter swap would do in many fixed cases, some with long swaps" {
  set_time_limit(120s)
  var long = 0
  for seed in 0..1500 {
    if check_that_no_shorter_swap_would_do(u64(seed), if seed < 500 { 2 } else { 1 }) > 2 {
      long += 1
    }
  }

  expect long > 20
}

test "no shorter swap would do in many fixed cases where nests lay again" {
  set_time_limit(120s)
  var long = 0
  for seed in 0..2000 {
    long += Int(
      check_that_no_shorter_swap_would_do(u64(seed), if seed < 100 { 2 } else { 1 }, true) > 2
    )
  }

  expect long > 20
}

// Returns two nests that may lay again, and the days on which they could be swapped.
fn random_pair(seed: u64) -> (Pair, List<Int>) {
  var rng = random.new(seed)
  clutch = 1 + rng.below(2)
  may_lay_again = rng.chance(0.7)
  ranges = model.small_ranges(edit rng, clutch, may_lay_again)
  first = model.relaying_visits(edit rng, clutch) + model.random_visits(edit rng, clutch)
  pair = Pair { first, second: model.relaying_visits(edit rng, clutch), ranges }
  (pair, pair.swappable_days())
}

fn table_of(pair: Pair, shape: Shape, candidates: [Int]) -> Table {
  lifecycle = Lifecycle.of(pair.ranges, 100_000) else panic("these ranges are narrow")
  Table.of(pair, shape, candidates, lifecycle)
}

test "a table scores every choice as the search does, and none is below its start's floor" {
  set_time_limit(120s)
  shape = each(Shape.all)
  for seed in 0..200 {
    (pair, candidates) = random_pair(u64(seed))
    var table = table_of(pair, shape, candidates)
    for start in 0..candidates.size {
      for end in start..candidates.size {
        days = if shape == :run {
          candidates[start..=end]
        } else {
          [candidates[start], candidates[end]]
        }

        score = table.score(start, end)
        expect score == pair.swapped(days).score_below(100)
        expect table.floor_of_starts(Stretch { first: start, last: start }) <= score
      }
    }
  }
}

test "the same choice is found with a table as without, even of several that tie" {
  set_time_limit(120s)
  shape = each(Shape.all)
  var found = 0
  for seed in 0..1000 {
    (pair, candidates) = random_pair(u64(seed))
    if candidates.is_empty() { continue }
    choices = Search { shape, candidates, to_beat: :no_swap(pair.contradictions()) }
    recounted = choices.run(Recount { pair })
    expect choices.run(table_of(pair, shape, candidates)) == recounted
    found += Int(recounted is not none)
  }

  expect found > 200
}
