// What the checker concludes about one nest.
import ./history { History }
import ./notes { Nest, Visit }
import ./ranges { Ranges }
import ./search

// An entry that doesn't fit the history. If the notes can't say which of several entries is wrong,
// `rivals` has the ones that could be corrected instead, at no more corrections in all.
pub data Suspect { visit: Visit, rivals: List<Visit> }

pub data Finding { nest: Nest, history: History, suspects: List<Suspect> }

// The history is the best one, and the suspects are exactly the entries that don't fit it.
pub spec fn Finding.is_right_about(self, nest: Nest, ranges: Ranges) -> Bool {
  opaque
  @nest == nest
    and search.is_best(@history, nest.visits, ranges)
    and @suspects.map(suspect => suspect.visit)
      == nest.visits.filter(visit => not @history.fits(visit))
}

pub fn examine(nest: Nest, ranges: Ranges) -> Finding {
  claim result.is_right_about(nest, ranges)

  // Notes that could all be true are never called suspect.
  claim every truth: History {
    if truth.is_possible(ranges) and nest.visits.all(visit => truth.fits(visit)) {
      result.suspects.is_empty()
    }
  }

  history = search.best_history(nest.visits, ranges)
  misfits = nest.visits.filter(visit => not history.fits(visit))
  suspects =
    misfits.map(visit => Suspect { visit, rivals: rivals(visit, nest.visits, history, ranges) })
  Finding { nest, history, suspects }
}

fn rivals(suspect: Visit, visits: [Visit], history: History, ranges: Ranges) -> List<Visit> {
  // With the suspect counted twice, only a history that fits it can do as well as the best one did.
  limit = history.corrections(visits) + 1
  other = search.best_below(visits + [suspect], ranges, limit) else return []
  visits.filter(visit => history.fits(visit) and not other.fits(visit))
}
