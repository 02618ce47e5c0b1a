// Finds the nests that were seen to have lost an egg or a chick on a given day.
part proofs/losses

import time
import ./findings { Finding }
import ./history { Clutch, Egg, History, laid_in_order, one_clutch_at_a_time }
import ./notes { NestNumber, Visit }
import ./ranges { Ranges }

// An entry that notes less than its nest held at the visit before. `eggs` and `chicks` are what the
// history has on the day of that visit, including any that have left since.
pub data Loss { nest: NestNumber, entry: Visit, before: time.DayNumber, eggs: Int, chicks: Int }

// The entry is neither suspect nor a blank view.
spec fn is_telling(entry: Visit, history: History) -> Bool {
  history.fits(entry) and (entry.view == :clear or entry.eggs + entry.chicks > 0)
}

spec fn is_visit_before(before: Int, day: Int, finding: Finding) -> Bool {
  visits = finding.nest.visits
  before < day
    and visits.any(visit => visit.day == before and is_telling(visit, finding.history))
    and not visits.any(visit => before < visit.day < day and is_telling(visit, finding.history))
}

spec fn is_in_nest(egg: Egg, day: Int) -> Bool { egg.is_egg_on(day) or egg.is_chick_on(day) }

// It was there at the visit before, and hasn't left since.
spec fn should_remain(egg: Egg, before: Int, day: Int) -> Bool {
  is_in_nest(egg, before) and not (egg.fate == :fledges and egg.gone <= day)
}

spec fn shows_loss(entry: Visit, history: History, before: Int, day: Int) -> Bool {
  entry.day == day
    and entry.view == :clear
    and history.fits(entry)
    and entry.eggs + entry.chicks < history.eggs().count(egg => should_remain(egg, before, day))
}

spec fn has_loss(finding: Finding, day: Int) -> Bool {
  any earlier in finding.nest.visits {
    is_visit_before(earlier.day, day, finding)
      and finding.nest.visits.any(entry => shows_loss(entry, finding.history, earlier.day, day))
  }
}

// It names the lowest line that shows the loss, and what the nest held at the visit before.
spec fn Loss.is_right_about(self, finding: Finding, day: Int) -> Bool {
  @nest == finding.nest.number
    and is_visit_before(@before, day, finding)
    and @eggs == finding.history.eggs_on(@before)
    and @chicks == finding.history.chicks_on(@before)
    and finding.nest.visits.has(@entry)
    and shows_loss(@entry, finding.history, @before, day)
    and every other in finding.nest.visits {
      if shows_loss(other, finding.history, @before, day) { @entry.line <= other.line }
    }
}

// Nobody is sent back for nothing. The entry is a clear view that isn't suspect, and an egg or a
// chick went missing since the visit before, which hatching or leaving doesn't explain.
spec fn Loss.is_real(self, history: History) -> Bool {
  @entry.view == :clear and history.fits(@entry) and any egg in history.eggs() {
    egg.is_lost() and is_in_nest(egg, @before) and egg.gone <= @entry.day
  }
}

pub fn on(day: time.DayNumber, findings: [Finding]) -> List<Loss> {
  claim every loss in result {
    findings.any(finding => loss.is_right_about(finding, day) and loss.is_real(finding.history))
  }

  claim every finding in findings {
    if has_loss(finding, day) { result.any(loss => loss.nest == finding.nest.number) }
  }

  claim if findings.strictly_sorted((one, next) => one.nest.number < next.nest.number) {
    result.strictly_sorted((one, next) => one.nest < next.nest)
  }

  findings.filter_map(finding => nest_loss(finding, day))
}

// Whatever blank views a nest has besides its other entries, a history's losses are listed alike.
pub proof fn blank_views_change_no_loss(one: Finding, other: Finding, day: time.DayNumber) {
  require one.nest.number == other.nest.number and one.history == other.history
  require every visit in one.nest.visits { visit.is_blank() or other.nest.visits.has(visit) }
  require every visit in other.nest.visits { visit.is_blank() or one.nest.visits.has(visit) }

  claim nest_loss(one, day) == nest_loss(other, day)

  prove every before: Int {
    is_visit_before(before, day, one) == is_visit_before(before, day, other)
  }

  prove has_loss(one, day) == has_loss(other, day)
}

// A nest that laid again has a loss listed on some day.
pub proof fn a_replaced_clutch_is_listed(finding: Finding, ranges: Ranges) {
  require finding.history.is_possible(ranges, finding.nest.visits)
    and finding.history.has_replacement()

  claim any visit in finding.nest.visits { has_loss(finding, visit.day) }

  (visits, history) = (finding.nest.visits, finding.history)
  if visits.first_where(visit => history.is_first_clutch_seen(visit)) is some(seen)
      and visits.first_where(visit => history.is_seen_empty(visit)) is some(empty) {
    a_sighting_leads_to_a_loss(finding, ranges, seen, empty)
  }
}

fn nest_loss(finding: Finding, day: time.DayNumber) -> Loss? {
  claim if result is some(loss) { loss.is_right_about(finding, day) }
  claim if result is some(loss) { loss.is_real(finding.history) }
  claim if result is none { not has_loss(finding, day) }

  visits = finding.nest.visits
  history = finding.history
  earlier = visits.filter(visit => visit.day < day and history.rests_on(visit))
  before = try earlier.map(visit => visit.day).max()
  (eggs, chicks) = (history.eggs_on(before), history.chicks_on(before))
  expected = eggs + chicks - history.left_between(before, day)
  proof what_should_remain(history, before, day)

  // An obscured view is only a minimum, so it can't show that anything is missing.
  trusted =
    visits.filter(visit => visit.day == day and visit.view == :clear and history.fits(visit))
  short = trusted.filter(visit => visit.eggs + visit.chicks < expected)
  entry = try short.min_by(visit => visit.line)
  proof a_shortfall_means_a_loss(history, before, day)
  Loss { nest: finding.nest.number, entry, before, eggs, chicks }
}
