// Finds the days on which two nests' notes look swapped.
//
// This file has what's proved: that a suggested swap helps, and that its counts are right. Which
// days it has is only tested. swap_days proposes them, from the choices that swap_search finds, and
// swap_table is a quicker way for that search to score them when many entries are wrong.
part swap_days, swap_search, swap_table

import parallel
import ./history { History, dawn }
import ./lifecycle { Costs, Lifecycle }
import ./notes { Nest, NestNumber, Visit }
import ./ranges { Ranges }
import ./score { Score }
import ./search

// `before` and `after` are the two nests' combined contradictions, as noted and once swapped back.
pub data Swap { first: NestNumber, second: NestNumber, days: List<Int>, before: Size, after: Size }

// The swap is about these nests, on days when both were visited, and both of its counts are right.
pub spec fn Swap.helps(self, first: Nest, second: Nest, ranges: Ranges) -> Bool {
  opaque
  @first == first.number
    and @second == second.number
    and @days.size > 0
    and are_shared(@days, first.visits, second.visits)
    and @after < @before
    and is_fewest(@before, first.visits, second.visits, [], ranges)
    and is_fewest(@after, first.visits, second.visits, @days, ranges)
}

// Both nests were visited on each of these days, which are in order and have no repeats.
pub spec fn are_shared(days: [Int], first: [Visit], second: [Visit]) -> Bool {
  days.strictly_sorted((earlier, later) => earlier < later) and every day in days {
    first.any(visit => visit.day == day) and second.any(visit => visit.day == day)
  }
}

// With these days swapped, the two nests need `total` corrections, and can't do with fewer.
pub spec fn is_fewest(
  total: Int,
  first: [Visit],
  second: [Visit],
  days: [Int],
  ranges: Ranges,
) -> Bool {
  is_enough = any one: History {
    any other: History {
      one.is_possible(ranges, swapped_visits(first, second, days))
        and other.is_possible(ranges, swapped_visits(second, first, days))
        and total == misfits(one, first, second, days) + misfits(other, second, first, days)
    }
  }

  is_needed = every one: History {
    every other: History {
      if one.is_possible(ranges, swapped_visits(first, second, days))
          and other.is_possible(ranges, swapped_visits(second, first, days)) {
        total <= misfits(one, first, second, days) + misfits(other, second, first, days)
      }
    }
  }

  is_enough and is_needed
}

// A nest answers for its neighbor's entries on the swapped days, and for its own on the rest.
pub spec fn swapped_visits(own: [Visit], neighbors: [Visit], days: [Int]) -> [Visit] {
  own.filter(visit => not days.has(visit.day)) + neighbors.filter(visit => days.has(visit.day))
}

pub spec fn misfits(history: History, own: [Visit], neighbors: [Visit], days: [Int]) -> Int {
  own.count(visit => not days.has(visit.day) and not history.fits(visit))
    + neighbors.count(visit => days.has(visit.day) and not history.fits(visit))
}

pub fn suggest(first: Nest, second: Nest, ranges: Ranges) -> Swap? {
  claim if result is some(swap) { swap.helps(first, second, ranges) }

  pair = Pair { first: first.visits, second: second.visits, ranges }
  before = pair.contradictions()
  days = pair.propose_days(before)
  after = (try pair.swapped(days).score_below(before)).contradictions
  prove is_fewest(after, first.visits, second.visits, days, ranges)
  Swap { first: first.number, second: second.number, days, before, after }
}

data Pair { first: List<Visit>, second: List<Visit>, ranges: Ranges }

fn Pair.contradictions(self) -> Size {
  claim is_fewest(result, @first, @second, [], @ranges)

  first = search.best_history(@first, @ranges)
  second = search.best_history(@second, @ranges)
  prove every history: History {
    misfits(history, @first, @second, []) == history.corrections(@first)
  }

  prove every history: History {
    misfits(history, @second, @first, []) == history.corrections(@second)
  }

  first.corrections(@first) + second.corrections(@second)
}

// Returns none unless there are fewer than `limit` contradictions. The `unsure` entries aren't
// counted, but may bear out a replacement in either nest.
fn Pair.score_below(self, limit: Size, unsure: [Visit] = []) -> Score? {
  first = try search.best_below(@first, @ranges, limit, @first + unsure)
  in_first = first.corrections(@first)
  second = try search.best_below(@second, @ranges, limit - in_first, @second + unsure)
  Score {
    contradictions: in_first + second.corrections(@second),
    replacements: Int(first.has_replacement()) + Int(second.has_replacement()),
    setbacks: first.setbacks() + second.setbacks(),
  }
}

fn Pair.swapped(self, days: [Int]) -> Pair {
  Pair {
    first: exchanged(@first, @second, days),
    second: exchanged(@second, @first, days),
    ranges: @ranges,
  }
}

fn exchanged(own: [Visit], other: [Visit], days: [Int]) -> List<Visit> {
  claim every history: History {
    history.corrections(result) == misfits(history, own, other, days)
  }

  claim every history: History {
    every ranges: Ranges {
      history.is_possible(ranges, result)
        == history.is_possible(ranges, swapped_visits(own, other, days))
    }
  }

  (outside(own, days) + on(other, days)).sorted_by(visit => visit.day)
}

fn on(visits: [Visit], days: [Int]) -> List<Visit> { visits.filter(visit => days.has(visit.day)) }

fn outside(visits: [Visit], days: [Int]) -> List<Visit> {
  visits.filter(visit => not days.has(visit.day))
}
