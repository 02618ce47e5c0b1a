import random
import ./history { Egg }
import ./model
import ./samples { clear, obscured, relaying }

// Returns whether the best history has a replacement.
fn check_against_model(seed: u64, clutch: Int) -> Bool {
  var rng = random.new(seed)
  ranges = model.small_ranges(edit rng, clutch, may_lay_again: true)
  visits = model.relaying_visits(edit rng, clutch)
  history = search.best_history(visits, ranges)
  cost = cost_of(history, visits)
  expect history.keeps_to(ranges)
  expect (Int(cost.corrections), Int(cost.replacements), Int(cost.setbacks))
    == model.fewest(visits, ranges)

  expect search.best_below(visits, ranges, cost.corrections, visits) is none
  expect search.best_below(visits, ranges, cost.corrections + 1, visits) == history

  single = search.best_history(visits, Ranges { ..ranges, relaying: none })
  if history.has_replacement() {
    expect cost.corrections < single.corrections(visits)
    expect visits.any(visit => history.is_first_clutch_seen(visit))
    expect visits.any(visit => history.is_seen_empty(visit))
  } else {
    expect history == single
  }

  history.has_replacement()
}

test "the search matches a model that lists every history of one clutch or two" (
  seed: u64,
  has_two_eggs: Bool,
) {
  set_time_limit(120s)
  _ = check_against_model(seed, if has_two_eggs { 2 } else { 1 })
}

test "it matches the model on many fixed cases, with and without a replacement" {
  set_time_limit(120s)
  var replaced = 0
  for seed in 0..3000 {
    replaced += Int(check_against_model(u64(seed), if seed < 400 { 2 } else { 1 }))
  }

  expect 500 < replaced < 2500
}

fn lost(laid: u16, gone: u16) -> Egg { Egg { fate: :fails, laid, opened: gone, gone } }

test "a loss is only dated before its clear view if the ranges require it" {
  laid = u16(each(15, 22, 32))
  history = search.best_history([clear(0, 1, 0), clear(12, 0, 0), clear(laid, 1, 0)], relaying)
  expect history.first.eggs == [lost(0, min(12, laid - 10))]
  expect history.replacement.eggs.map(egg => egg.laid) == [laid]
}

test "a replacement is only dated before it's seen if the ranges require it" {
  history = search.best_history([clear(0, 1, 0), clear(12, 0, 0), clear(40, 1, 0)], relaying)
  expect history.first.eggs == [lost(0, 12)]
  expect history.replacement.eggs.map(egg => egg.laid) == [32]
}

test "obscured views never show the empty nest" {
  visits = [clear(0, 0, 1), obscured(10, 0, 0), obscured(15, 0, 0), clear(25, 1, 0)]
  expect not search.best_history(visits, relaying).has_replacement()
}

test "a nest has one replacement at most" {
  visits = [clear(0, 1, 0), clear(5, 0, 0), clear(20, 1, 0), clear(25, 0, 0), clear(40, 1, 0)]
  expect search.best_history(visits, relaying).corrections(visits) == 1
}
