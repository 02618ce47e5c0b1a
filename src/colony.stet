// Checks every nest, and every pair of neighbors.
part proofs/colony

import parallel
import ./findings { Finding }
import ./history { History }
import ./neighbors { Neighbors }
import ./notes { Nest, NestNumber }
import ./ranges { Ranges }
import ./swaps { Swap }

// The swaps that clear up the most come first.
pub data Review { findings: List<Finding>, swaps: List<Swap> }

pub spec fn is_justified(swap: Swap, nests: [Nest], pairs: [Neighbors], ranges: Ranges) -> Bool {
  pairs.any(pair => pair.lower == swap.first and pair.higher == swap.second)
    and nests.any(first => nests.any(second => swap.helps(first, second, ranges)))
}

pub fn review(nests: [Nest], pairs: [Neighbors], ranges: Ranges) -> Review {
  claim result.findings.size == nests.size
  claim every at, nest in nests { result.findings[at].is_right_about(nest, ranges) }
  claim every swap in result.swaps { is_justified(swap, nests, pairs, ranges) }

  // Every pair of neighbors is tried, and no swap that's found is dropped.
  claim if nests.strictly_sorted((one, next) => one.number < next.number) {
    every pair in pairs {
      every first in nests {
        every second in nests {
          if first.number == pair.lower
              and second.number == pair.higher
              and swaps.suggest(first, second, ranges) returns some(swap) {
            result.swaps.has(swap)
          }
        }
      }
    }
  }

  claim result.swaps.sorted((one, next) => one.before - one.after > next.before - next.after)

  // Nothing is suspect exactly when every nest's notes could all be true, and then there's no swap.
  claim result.has_suspects() == not nests.all(nest => findings.could_be_true(nest, ranges))
  claim result.has_suspects() or result.swaps.is_empty()

  found = parallel.map(nests, nest => findings.examine(nest, ranges))
  by_number = Map.of(nests, nest => (nest.number, nest))
  suggested = parallel.map(pairs, pair => swap_between(pair, by_number, ranges))
  prove every at, maybe in suggested {
    if maybe is some(swap) {
      swap.first == pairs[at].lower
        and swap.second == pairs[at].higher
        and is_justified(swap, nests, pairs, ranges)
    }
  }

  prove every at, nest in nests {
    found[at].suspects.is_empty() == findings.could_be_true(nest, ranges)
  }

  prove every maybe in suggested {
    if maybe is not none { not nests.all(nest => findings.could_be_true(nest, ranges)) }
  } by {
    if maybe is some(swap) { a_swap_needs_a_contradiction(swap, nests, pairs, ranges) }
  }

  Review {
    findings: found,
    swaps: suggested.filter_map(swap => swap).sorted_by(swap => swap.after - swap.before),
  }
}

// A nest that has no notes can't have been swapped.
fn swap_between(pair: Neighbors, nests: Map<NestNumber, Nest>, ranges: Ranges) -> Swap? {
  proved require every number, nest in nests { nest.number == number }
  claim if result is some(swap) {
    swap.first == pair.lower
      and swap.second == pair.higher
      and nests.get(pair.lower) is some(first)
      and nests.get(pair.higher) is some(second)
      and swap.helps(first, second, ranges)
  }

  claim if nests.get(pair.lower) is some(first) and nests.get(pair.higher) is some(second) {
    result == swaps.suggest(first, second, ranges)
  }

  swaps.suggest(try nests.get(pair.lower), try nests.get(pair.higher), ranges)
}

pub fn Review.has_suspects(self) -> Bool {
  @findings.any(finding => not finding.suspects.is_empty())
}

pub spec fn Review.needs_another_look(self, finding: Finding) -> Bool {
  finding.suspects.size > 0
    or @swaps.any(swap => swap.first == finding.nest.number or swap.second == finding.nest.number)
}

pub fn Review.nests_to_revisit(self) -> List<Int> {
  claim every finding in @findings {
    if @needs_another_look(finding) { result.has(finding.nest.number) }
  }

  claim every number in result {
    @findings.any(finding => finding.nest.number == number and @needs_another_look(finding))
  }

  claim result.size == @findings.count(finding => @needs_another_look(finding))

  in_swaps = Set.of(@swaps.flat_map(swap => [swap.first, swap.second]))
  @findings
    .filter(finding => not finding.suspects.is_empty() or in_swaps.has(finding.nest.number))
    .map(finding => Int(finding.nest.number))
}
