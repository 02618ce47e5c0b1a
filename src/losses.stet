// Finds the nests that were seen to have lost an egg or a chick on a given day.
import time
import ./findings { Finding }
import ./notes { NestNumber, Visit }

// An entry that notes less than its nest held at the visit before. `eggs` and `chicks` are what the
// history has on the day of that visit, including any that have left since.
pub data Shortfall {
  nest: NestNumber,
  entry: Visit,
  before: time.DayNumber,
  eggs: Int,
  chicks: Int,
}

pub fn on(day: time.DayNumber, findings: [Finding]) -> List<Shortfall> {
  findings.filter_map(finding => shortfall(finding, day))
}

fn shortfall(finding: Finding, day: time.DayNumber) -> Shortfall? {
  visits = finding.nest.visits
  history = finding.history
  before = try visits.filter(visit => visit.day < day).map(visit => visit.day).max()
  (eggs, chicks) = (history.eggs_on(before), history.chicks_on(before))
  expected = eggs + chicks - history.left_between(before, day)

  // An obscured view is only a minimum, so it can't show that anything is missing.
  trusted =
    visits.filter(visit => visit.day == day and visit.view == :clear and history.fits(visit))
  short = trusted.filter(visit => visit.eggs + visit.chicks < expected)
  entry = try short.min_by(visit => visit.line)
  Shortfall { nest: finding.nest.number, entry, before, eggs, chicks }
}
