// Finds the nests that were seen to have lost an egg or a chick on a given day.
part proofs/losses

import time
import ./findings { Finding }
import ./history { Clutch, Egg, History }
import ./notes { NestNumber, Visit }
import ./ranges { Ranges }

// An entry that notes less than its nest held at the visit before. `eggs` and `chicks` are what the
// history has on the day of that visit, including any that have left since.
pub data Shortfall {
  nest: NestNumber,
  entry: Visit,
  before: time.DayNumber,
  eggs: Int,
  chicks: Int,
}

spec fn is_visit_before(before: Int, day: Int, visits: [Visit]) -> Bool {
  before < day
    and visits.any(visit => visit.day == before)
    and not visits.any(visit => before < visit.day < day)
}

spec fn is_in_nest(egg: Egg, day: Int) -> Bool { egg.is_egg_on(day) or egg.is_chick_on(day) }

// It was there at the visit before, and hasn't left since.
spec fn should_remain(egg: Egg, before: Int, day: Int) -> Bool {
  is_in_nest(egg, before) and not (egg.fate == :fledges and egg.gone <= day)
}

spec fn shows_loss(entry: Visit, history: History, before: Int, day: Int) -> Bool {
  entry.day == day
    and entry.view == :clear
    and history.fits(entry)
    and entry.eggs + entry.chicks < history.eggs().count(egg => should_remain(egg, before, day))
}

spec fn has_loss(finding: Finding, day: Int) -> Bool {
  any earlier in finding.nest.visits {
    is_visit_before(earlier.day, day, finding.nest.visits)
      and finding.nest.visits.any(entry => shows_loss(entry, finding.history, earlier.day, day))
  }
}

// It names the lowest line that shows the loss, and what the nest held at the visit before.
spec fn Shortfall.is_right_about(self, finding: Finding, day: Int) -> Bool {
  @nest == finding.nest.number
    and is_visit_before(@before, day, finding.nest.visits)
    and @eggs == finding.history.eggs_on(@before)
    and @chicks == finding.history.chicks_on(@before)
    and finding.nest.visits.has(@entry)
    and shows_loss(@entry, finding.history, @before, day)
    and every other in finding.nest.visits {
      if shows_loss(other, finding.history, @before, day) { @entry.line <= other.line }
    }
}

// Nobody is sent back for nothing. The entry is a clear view that isn't suspect, and an egg or a
// chick went missing since the visit before, which hatching or leaving doesn't explain.
spec fn Shortfall.is_real(self, history: History) -> Bool {
  @entry.view == :clear and history.fits(@entry) and any egg in history.eggs() {
    egg.is_lost() and is_in_nest(egg, @before) and egg.gone <= @entry.day
  }
}

pub fn on(day: time.DayNumber, findings: [Finding]) -> List<Shortfall> {
  claim every loss in result {
    findings.any(finding => loss.is_right_about(finding, day) and loss.is_real(finding.history))
  }

  claim every finding in findings {
    if has_loss(finding, day) { result.any(loss => loss.nest == finding.nest.number) }
  }

  claim if findings.strictly_sorted((one, next) => one.nest.number < next.nest.number) {
    result.strictly_sorted((one, next) => one.nest < next.nest)
  }

  findings.filter_map(finding => shortfall(finding, day))
}

// Whatever blank views a nest has besides its other entries, a history's losses are listed alike.
pub proof fn blank_views_change_no_loss(one: Finding, other: Finding, day: time.DayNumber) {
  require one.nest.number == other.nest.number and one.history == other.history
  require one.nest.visits.filter(visit => not visit.is_blank())
    == other.nest.visits.filter(visit => not visit.is_blank())

  claim shortfall(one, day) == shortfall(other, day)
}

// A nest that laid again has a loss listed on some day.
pub proof fn a_replaced_clutch_is_listed(finding: Finding, ranges: Ranges) {
  require finding.history.is_possible(ranges, finding.nest.visits)
    and finding.history.has_replacement()

  claim any visit in finding.nest.visits { has_loss(finding, visit.day) }
}

fn shortfall(finding: Finding, day: time.DayNumber) -> Shortfall? {
  claim if result is some(loss) { loss.is_right_about(finding, day) }
  claim if result is some(loss) { loss.is_real(finding.history) }
  claim if result is none { not has_loss(finding, day) }

  visits = finding.nest.visits
  history = finding.history
  before = try visits.filter(visit => visit.day < day).map(visit => visit.day).max()
  (eggs, chicks) = (history.eggs_on(before), history.chicks_on(before))
  expected = eggs + chicks - history.left_between(before, day)
  proof what_should_remain(history, before, day)

  // An obscured view is only a minimum, so it can't show that anything is missing.
  trusted =
    visits.filter(visit => visit.day == day and visit.view == :clear and history.fits(visit))
  short = trusted.filter(visit => visit.eggs + visit.chicks < expected)
  entry = try short.min_by(visit => visit.line)
  proof a_shortfall_means_a_loss(history, before, day)
  Shortfall { nest: finding.nest.number, entry, before, eggs, chicks }
}
