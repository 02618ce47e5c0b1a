import random
import ./history { Fate, forever }
import ./model
import ./ranges { DateRange }
import ./samples { clear, obscured, usual }

fn suspect_days(visits: [Visit], ranges: Ranges = usual) -> List<Int> {
  history = best_history(visits, ranges)
  visits.filter(visit => not history.fits(visit)).map(visit => Int(visit.day))
}

fn fates(visits: [Visit]) -> List<Fate> {
  best_history(visits, usual).first.eggs.map(egg => egg.fate)
}

fn check_against_model(seed: u64, clutch: Int, workers: Int = 1) {
  var rng = random.new(seed)
  ranges = model.small_ranges(edit rng, clutch)
  var visits = List<Visit>()
  for _ in 0..workers { visits += model.random_visits(edit rng, clutch) }
  history = best_history(visits, ranges)
  expect history.keeps_to(ranges)
  expect (Int(history.corrections(visits)), 0, Int(history.setbacks()))
    == model.fewest(visits, ranges)
  for egg in history.first.eggs {
    if egg.fate == :fledges or egg.gone == forever { continue }
    expect visits.any(
      visit => visit.day == egg.gone and visit.view == :clear and history.fits(visit)
    )
  }
}

test "the search matches a model that lists every history" (seed: u64, has_two_eggs: Bool) {
  set_time_limit(120s)
  check_against_model(seed, if has_two_eggs { 2 } else { 1 })
}

test "it matches the model on many fixed cases, some with three eggs" {
  set_time_limit(120s)
  for seed in 0..1000 {
    check_against_model(u64(seed), if seed < 80 { 3 } else { 2 })
  }
}

test "it matches the model where many entries contradict each other" {
  set_time_limit(120s)
  for seed in 0..300 {
    check_against_model(u64(seed), if seed < 10 { 3 } else { 2 }, workers: 6)
  }
}

test "an ordinary season needs no corrections" {
  visits = [
    clear(0, 0, 0),
    clear(3, 1, 0),
    clear(6, 2, 0),
    obscured(20, 0, 0),
    clear(36, 1, 1),
    clear(39, 0, 2),
    clear(80, 0, 2),
    clear(92, 0, 1),
    clear(100, 0, 0),
  ]
  expect best_history(visits, usual).first.eggs == [
    Egg { fate: :fledges, laid: 3, opened: 36, gone: 92 },
    Egg { fate: :fledges, laid: 6, opened: 39, gone: 99 },
  ]
}

test "a nest with nothing seen has no eggs" {
  expect fates([]).is_empty()
  expect fates([clear(0, 0, 0), obscured(40, 0, 0), clear(200, 0, 0)]).is_empty()
}

test "the notes may begin after the eggs have hatched" {
  expect fates([clear(0, 0, 2), clear(20, 0, 2), clear(23, 0, 0)]) == [:fledges, :fledges]
}

test "a chick can't come too early, come from nowhere or stay too long" {
  expect suspect_days([clear(0, 0, 0), clear(3, 1, 0), clear(20, 0, 1), clear(23, 1, 0)]) == [20]

  one_egg: List<Visit> = [clear(0, 1, 0), clear(10, 1, 0), clear(20, 1, 0)]
  expect suspect_days(one_egg + [clear(30, 0, 2), clear(33, 0, 1)]) == [30]
  expect suspect_days(one_egg + [clear(30, 0, 1), clear(60, 0, 1), clear(95, 0, 1)]) == [95]
}

test "an egg can't vanish and come back" {
  expect suspect_days([
    clear(0, 2, 0),
    clear(5, 2, 0),
    clear(10, 1, 0),
    clear(15, 2, 0),
    clear(20, 2, 0),
  ]) == [10]
}

test "an obscured view hides eggs, but its count is still a minimum" {
  expect fates([clear(0, 2, 0), obscured(10, 0, 0), obscured(20, 1, 0)]) == [:fledges, :fledges]
  expect suspect_days([clear(0, 1, 0), clear(7, 1, 0), obscured(10, 2, 0), clear(12, 1, 0)]) == [10]
}

test "a loss waits for the clear view that shows it" {
  visits = [clear(0, 0, 0), clear(3, 1, 0), obscured(6, 0, 0), obscured(9, 0, 0), clear(12, 0, 0)]
  expect best_history(visits, usual).first.eggs
    == [Egg { fate: :fails, laid: 3, opened: 12, gone: 12 }]
}

test "an overdue egg that's then hidden isn't lost" {
  visits = [clear(0, 1, 0), clear(50, 1, 0), obscured(53, 0, 0)]
  expect best_history(visits, usual).first.eggs
    == [Egg { fate: :fails, laid: 0, opened: forever, gone: forever }]
}

test "an egg before first-egg begins is suspect" {
  with_first_egg = Ranges { ..usual, first_egg: DateRange { first: 10, last: 20 } }
  expect suspect_days([clear(9, 1, 0), clear(12, 1, 0)], with_first_egg) == [9]
}

test "a limit is exact" {
  visits = [clear(0, 9, 0), clear(1, 9, 0), clear(2, 1, 0)]
  expect best_below(visits, usual, 2, visits) is none
  expect best_below(visits, usual, 3, visits) is not none
}
