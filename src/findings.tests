import random
import ./model
import ./samples { clear, usual }

fn suspects_among(visits: [Visit]) -> List<Suspect> {
  examine(Nest { number: 1, visits }, usual).suspects
}

fn random_nest(seed: u64, may_lay_again: Bool) -> (List<Visit>, Ranges) {
  var rng = random.new(seed)
  ranges = model.small_ranges(edit rng, 2, may_lay_again)
  if not may_lay_again { return (model.random_visits(edit rng, 2), ranges) }
  (model.relaying_visits(edit rng, 2), ranges)
}

test "an entry that the others outvote has no rivals" {
  visits = [clear(0, 2, 0), clear(5, 2, 0), clear(10, 0, 0), clear(15, 2, 0), clear(20, 2, 0)]
  expect suspects_among(visits) == [Suspect { visit: clear(10, 0, 0), rivals: [] }]
}

test "when either of two entries could be wrong, both are named" {
  visits = [clear(0, 2, 0), clear(5, 2, 0), clear(10, 0, 0), clear(15, 2, 0)]
  expect suspects_among(visits) == [Suspect { visit: clear(10, 0, 0), rivals: [clear(15, 2, 0)] }]
}

test "a suspect has rivals exactly when the model can trust it at no cost" (
  seed: u64,
  may_lay_again: Bool,
) {
  set_time_limit(120s)
  (visits, ranges) = random_nest(seed, may_lay_again)
  suspects = examine(Nest { number: 1, visits }, ranges).suspects
  expect suspects.size == model.fewest(visits, ranges).0
  for suspect in suspects {
    insisting = visits + List.filled(visits.size, suspect.visit)
    expect suspect.rivals.is_empty() == (model.fewest(insisting, ranges).0 > suspects.size)
  }
}

test "when two entries contradict two others, both of those are rivals" {
  visits = [
    clear(0, 1, 0),
    clear(1, 1, 0),
    clear(40, 0, 1),
    clear(41, 0, 1),
    clear(50, 1, 0),
    clear(51, 1, 0),
  ]
  expect suspects_among(visits) == visits[4..].map(visit => Suspect { visit, rivals: visits[2..4] })
}

// Returns how many alternatives there were to check.
fn check_alternatives(seed: u64, may_lay_again: Bool) -> Int {
  (visits, ranges) = random_nest(seed, may_lay_again)
  suspects = examine(Nest { number: 1, visits }, ranges).suspects
  doubted = suspects.map(suspect => suspect.visit)
  contested = suspects.filter(suspect => not suspect.rivals.is_empty())
  for suspect in contested {
    expect suspect.rivals
      == visits.filter(visit => suspect.rivals.has(visit) and not doubted.has(visit))
    expect model.is_alternative(suspect.visit, suspect.rivals, doubted, visits, ranges)
  }

  contested.size
}

test "by the model, correcting the rivals in place of a suspect costs no more" (
  seed: u64,
  may_lay_again: Bool,
) {
  set_time_limit(120s)
  _ = check_alternatives(seed, may_lay_again)
}

test "the model accepts the alternatives in many fixed cases" {
  set_time_limit(120s)
  may_lay_again = each(false, true)
  var checked = 0
  for seed in 0..300 { checked += check_alternatives(u64(seed), may_lay_again) }
  expect checked > 100
}
