// What the checker concludes about one nest.
import ./history { History }
import ./notes { Nest, Visit }
import ./ranges { Ranges }
import ./search

// An entry that doesn't fit the history. If the notes can't say which of several entries is wrong,
// `rivals` has the ones that could be corrected instead, at no more corrections in all. So two
// rivals clear this suspect and one more.
pub data Suspect { visit: Visit, rivals: List<Visit> }

pub data Finding { nest: Nest, history: History, suspects: List<Suspect> }

// The history is the best one, the suspects are exactly the entries that don't fit it, and each has
// the right rivals.
pub spec fn Finding.is_right_about(self, nest: Nest, ranges: Ranges) -> Bool {
  opaque
  @nest == nest
    and search.is_best(@history, nest.visits, ranges, nest.visits)
    and @suspects.map(suspect => suspect.visit)
      == nest.visits.filter(visit => not @history.fits(visit))
    and every suspect in @suspects {
      are_right_rivals(suspect.rivals, suspect.visit, nest.visits, @history, ranges)
    }
}

// The rivals are the entries that some alternative doubts and the history trusts. There are none
// only if the suspect has no alternative.
pub spec fn are_right_rivals(
  rivals: [Visit],
  suspect: Visit,
  visits: [Visit],
  history: History,
  ranges: Ranges,
) -> Bool {
  opaque
  if rivals.size == 0 {
    every other: History { not is_alternative(other, suspect, visits, history, ranges) }
  } else {
    any other: History {
      is_alternative(other, suspect, visits, history, ranges)
        and rivals == visits.filter(visit => history.fits(visit) and not other.fits(visit))
    }
  }
}

// `other` is possible, trusts the suspect, and needs no more corrections than `history`.
pub spec fn is_alternative(
  other: History,
  suspect: Visit,
  visits: [Visit],
  history: History,
  ranges: Ranges,
) -> Bool {
  other.is_possible(ranges, visits)
    and other.fits(suspect)
    and other.corrections(visits) <= history.corrections(visits)
}

pub spec fn could_be_true(nest: Nest, ranges: Ranges) -> Bool {
  opaque
  any truth: History {
    truth.is_possible(ranges, nest.visits) and nest.visits.all(visit => truth.fits(visit))
  }
}

pub fn examine(nest: Nest, ranges: Ranges) -> Finding {
  claim result.is_right_about(nest, ranges)

  // Notes that could all be true are never called suspect, and any others have a suspect.
  claim result.suspects.is_empty() == could_be_true(nest, ranges)

  history = search.best_history(nest.visits, ranges)
  misfits = nest.visits.filter(visit => not history.fits(visit))
  suspects =
    misfits.map(visit => Suspect { visit, rivals: rivals(visit, nest.visits, history, ranges) })
  Finding { nest, history, suspects }
}

fn rivals(suspect: Visit, visits: [Visit], history: History, ranges: Ranges) -> List<Visit> {
  proved require search.is_best(history, visits, ranges, visits)
  proved require visits.has(suspect) and not history.fits(suspect)
  claim are_right_rivals(result, suspect, visits, history, ranges)

  // With the suspect counted twice, only a history that fits it can do as well as the best one did.
  limit = history.corrections(visits) + 1
  other = search.best_below(visits + [suspect], ranges, limit, visits) else return []
  proof trades_one_misfit_for_another(history, other, suspect, visits)
  visits.filter(visit => history.fits(visit) and not other.fits(visit))
}

// An alternative can't do better than the best history, so it always has a rival to name.
proof fn trades_one_misfit_for_another(
  history: History,
  other: History,
  suspect: Visit,
  visits: [Visit],
) {
  require visits.has(suspect) and other.fits(suspect) and not history.fits(suspect)
  require other.corrections(visits) >= history.corrections(visits)

  claim visits.any(visit => history.fits(visit) and not other.fits(visit))
}
