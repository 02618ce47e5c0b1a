import random
import ./model
import ./samples { clear, usual }

fn suspects_among(visits: [Visit]) -> List<Suspect> {
  examine(Nest { number: 1, visits }, usual).suspects
}

test "an entry that the others outvote has no rivals" {
  visits = [clear(0, 2, 0), clear(5, 2, 0), clear(10, 0, 0), clear(15, 2, 0), clear(20, 2, 0)]
  expect suspects_among(visits) == [Suspect { visit: clear(10, 0, 0), rivals: [] }]
}

test "when either of two entries could be wrong, both are named" {
  visits = [clear(0, 2, 0), clear(5, 2, 0), clear(10, 0, 0), clear(15, 2, 0)]
  expect suspects_among(visits) == [Suspect { visit: clear(10, 0, 0), rivals: [clear(15, 2, 0)] }]
}

test "a suspect has rivals exactly when the model can trust it at no cost" (seed: u64) {
  set_time_limit(120s)
  var rng = random.new(seed)
  ranges = model.small_ranges(edit rng, 2)
  visits = model.random_visits(edit rng, 2)
  suspects = examine(Nest { number: 1, visits }, ranges).suspects
  expect suspects.size == model.fewest(visits, ranges).0
  for suspect in suspects {
    insisting = visits + List.filled(visits.size, suspect.visit)
    expect suspect.rivals.is_empty() == (model.fewest(insisting, ranges).0 > suspects.size)
  }
}
