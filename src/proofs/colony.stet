// Why a colony with no suspects has no swaps.
part of colony

proof fn a_swap_needs_a_contradiction(
  swap: Swap,
  nests: [Nest],
  pairs: [Neighbors],
  ranges: Ranges,
) {
  require is_justified(swap, nests, pairs, ranges)

  claim not nests.all(nest => findings.could_be_true(nest, ranges))

  if nests.first_where(one => nests.any(other => swap.helps(one, other, ranges))) is some(first)
      and nests.first_where(other => swap.helps(first, other, ranges)) is some(second) {
    true_notes_cant_be_helped(swap, first, second, ranges)
  }
}

proof fn true_notes_cant_be_helped(swap: Swap, first: Nest, second: Nest, ranges: Ranges) {
  require swap.helps(first, second, ranges)

  claim not (findings.could_be_true(first, ranges) and findings.could_be_true(second, ranges))

  prove every truth: History {
    if first.visits.all(visit => truth.fits(visit)) {
      swaps.misfits(truth, first.visits, second.visits, []) == 0
    }
  }

  prove every truth: History {
    if second.visits.all(visit => truth.fits(visit)) {
      swaps.misfits(truth, second.visits, first.visits, []) == 0
    }
  }
}
