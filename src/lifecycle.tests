import random
import ./model
import ./ranges { Span }
import ./samples { clear, relaying }
import ./search

// Goes forward to the day of the cut and backward to it, and joins the two.
fn cheapest(visits: [Visit], ranges: Ranges, cut: Int) -> (Int, Int, Int) {
  lifecycle = Lifecycle.of(ranges, 100_000) else panic("these ranges are narrow")
  days = Set.of(visits.map(visit => Int(visit.day)) + [cut]).keys().sorted()
  var so_far = lifecycle.at_dawn(), rest = lifecycle.at_end()
  for at, day in days {
    if day > cut { break }
    so_far = lifecycle.after_days(so_far, days.get(at - 1) else dawn, day)
    so_far = lifecycle.after_entries(so_far, visits.filter(visit => visit.day == day))
  }

  for at, day in reverse days {
    if day == cut { break }
    rest = lifecycle.before_entries(rest, visits.filter(visit => visit.day == day))
    rest = lifecycle.before_days(rest, days[at - 1], day)
  }

  best = so_far.cheapest_with(rest)
  (best.contradictions, best.replacements, best.setbacks)
}

test "the cheapest path costs what the model's best history does, wherever it's cut" {
  set_time_limit(120s)
  var replaced = 0
  for seed in 0..2000 {
    var rng = random.new(seed)
    clutch = if seed < 300 { 2 } else { 1 }
    may_lay_again = rng.chance(0.7)
    ranges = model.small_ranges(edit rng, clutch, may_lay_again)
    visits = model.relaying_visits(edit rng, clutch)
    best = model.fewest(visits, ranges)
    expect cheapest(visits, ranges, rng.between(-5, 10)) == best
    replaced += best.1
  }

  expect replaced > 200
}

test "it costs what the search's best history does, with up to three eggs" (seed: u64) {
  set_time_limit(120s)
  var rng = random.new(seed)
  clutch = 1 + rng.below(3)
  ranges = model.small_ranges(edit rng, clutch, may_lay_again: true)
  visits = model.relaying_visits(edit rng, clutch) + model.random_visits(edit rng, clutch)
  best = search.cost_of(search.best_history(visits, ranges), visits)
  expect cheapest(visits, ranges, rng.between(-5, 10))
    == (Int(best.corrections), Int(best.replacements), Int(best.setbacks))
}

test "an entry that's thousands of years later is reached, in either direction" {
  visits = [clear(0, 2, 0), Visit { ..clear(0, 1, 0), day: 2_000_000 }]
  expect cheapest(visits, relaying, each(-1, 2_000_000)) == (0, 0, 1)
}

test "ranges with too many moves are given up on" {
  expect Lifecycle.of(Ranges { ..relaying, clutch: 255 }, 1000) is none
  expect Lifecycle.of(Ranges { ..relaying, leaving: Span { least: 1, most: 65535 } }, 1000) is none
}
