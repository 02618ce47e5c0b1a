// What the checker concludes about one nest.
import ./history { History }
import ./notes { Nest, Visit }
import ./ranges { Ranges }
import ./search

pub data Finding { nest: Nest, history: History, suspects: List<Visit> }

pub fn examine(nest: Nest, ranges: Ranges) -> Finding {
  history = search.best_history(nest.visits, ranges)
  Finding { nest, history, suspects: nest.visits.filter(visit => not history.fits(visit)) }
}
