// Checks every nest, and every pair of neighbors.
import parallel
import ./findings { Finding }
import ./neighbors { Neighbors }
import ./notes { Nest, NestNumber }
import ./ranges { Ranges }
import ./swaps { Swap }

// The swaps that clear up the most come first.
pub data Review { findings: List<Finding>, swaps: List<Swap> }

pub fn review(nests: [Nest], pairs: [Neighbors], ranges: Ranges) -> Review {
  found = parallel.map(nests, nest => findings.examine(nest, ranges))
  by_number = Map.of(nests, nest => (nest.number, nest))
  suggested = parallel.map(pairs, pair => swap_between(pair, by_number, ranges))
  Review {
    findings: found,
    swaps: suggested.filter_map(swap => swap).sorted_by(swap => swap.after - swap.before),
  }
}

// A nest that has no notes can't have been swapped.
fn swap_between(pair: Neighbors, nests: Map<NestNumber, Nest>, ranges: Ranges) -> Swap? {
  swaps.suggest(try nests.get(pair.lower), try nests.get(pair.higher), ranges)
}

pub fn Review.has_suspects(self) -> Bool {
  @findings.any(finding => not finding.suspects.is_empty())
}

pub fn Review.nests_to_revisit(self) -> List<Int> {
  in_swaps = Set.of(@swaps.flat_map(swap => [swap.first, swap.second]))
  @findings
    .filter(finding => not finding.suspects.is_empty() or in_swaps.has(finding.nest.number))
    .map(finding => Int(finding.nest.number))
}
