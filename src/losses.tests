import random
import ./model
import ./notes { Nest }
import ./samples { clear, obscured, relaying }

fn loss_on(day: u16, visits: [Visit]) -> Loss? {
  nest_loss(findings.examine(Nest { number: 1, visits }, relaying), day)
}

fn down_from(eggs: Int, chicks: Int, before: u16, entry: Visit) -> Loss {
  Loss { nest: 1, entry, before, eggs, chicks }
}

test "a loss is listed only on the day that it's first seen" {
  visits = [clear(0, 2, 0), clear(5, 2, 0), clear(10, 1, 0), clear(15, 1, 0)]
  expect loss_on(10, visits) == down_from(2, 0, 5, clear(10, 1, 0))
  expect loss_on(each(0, 5, 9, 11, 15, 20), visits) is none
}

test "hatching isn't a loss, and doesn't hide one" {
  expect loss_on(35, [clear(0, 2, 0), clear(35, 0, 2)]) is none
  expect loss_on(35, [clear(0, 2, 0), clear(35, 0, 1)]) == down_from(2, 0, 0, clear(35, 0, 1))
}

test "a chick that left is taken off, but is still among what the nest held" {
  start = [clear(0, 0, 0), clear(1, 1, 0), clear(3, 2, 0)]
  expect loss_on(90, start + [clear(40, 0, 2), clear(90, 0, 0)]) is none
  expect loss_on(90, start + [clear(40, 1, 1), clear(90, 1, 0)]) is none
  expect loss_on(90, start + [clear(40, 1, 1), clear(90, 0, 0)])
    == down_from(1, 1, 40, clear(90, 0, 0))
}

test "a chick that had left by the visit before isn't taken off again" {
  visits = [clear(0, 2, 0), clear(40, 1, 1), clear(90, 1, 0), clear(95, 0, 0)]
  expect loss_on(95, visits) == down_from(1, 0, 90, clear(95, 0, 0))
}

test "an egg that hatched and left between two visits isn't a loss" {
  expect loss_on(90, [clear(0, 2, 0), clear(90, 0, 0)]) is none
}

test "an obscured view is never listed, even beside a clear view of the loss" {
  hidden = Visit { ..obscured(10, each(0, 1), 0), line: 6 }
  expect loss_on(10, [clear(5, 2, 0), hidden]) is none
  expect loss_on(10, [clear(5, 2, 0), hidden, clear(15, 1, 0)]) is none
  expect loss_on(10, [clear(5, 2, 0), hidden, clear(10, 1, 0)])
    == down_from(2, 0, 5, clear(10, 1, 0))
}

test "a blank view or a suspect entry isn't the visit before" {
  between = each(obscured(10, 0, 0), clear(10, 5, 0), clear(10, 0, 0))
  expect loss_on(15, [clear(0, 2, 0), clear(5, 2, 0), between, clear(15, 1, 0), clear(16, 1, 0)])
    == down_from(2, 0, 5, clear(15, 1, 0))
}

test "the visit before may be obscured, and the history says what it held" {
  expect loss_on(15, [clear(5, 2, 0), obscured(10, 1, 0), clear(15, 1, 0)])
    == down_from(2, 0, 10, clear(15, 1, 0))
}

test "a suspect entry is passed over, however large its counts" {
  huge = Visit { ..clear(10, 0, 0), eggs: Int.max_value(), chicks: Int.max_value() }
  suspect = each(clear(10, 1, 0), huge)
  expect loss_on(10, [clear(0, 2, 0), clear(5, 2, 0), suspect, clear(15, 2, 0), clear(20, 2, 0)])
    is none
}

test "of several entries, the lowest line is named" {
  lowest = Visit { ..clear(10, 1, 0), line: 7 }
  expect loss_on(10, [clear(5, 2, 0), clear(10, 1, 0), lowest, clear(10, 1, 0)])
    == down_from(2, 0, 5, lowest)
}

test "a replacement's loss is listed too" {
  visits = [clear(0, 2, 0), clear(5, 0, 0), clear(10, 0, 0), clear(20, 2, 0), clear(25, 2, 0)]
  expect loss_on(30, visits + [clear(30, 1, 0)]) == down_from(2, 0, 25, clear(30, 1, 0))
  expect loss_on(110, visits + [clear(60, 0, 2), clear(110, 0, 0)]) is none
}

// This follows from comparing totals.
test "a loss that a new egg makes up for isn't listed" {
  visits = [clear(0, 0, 0), clear(1, 1, 0), clear(4, 1, 0), clear(36, 1, 0), clear(38, 0, 1)]
  first_egg = findings.examine(Nest { number: 1, visits }, relaying).history.first.eggs[0]
  expect first_egg.is_lost() and first_egg.gone == 36
  expect loss_on(36, visits) is none
}

test "a loss that relaying dates before a blank view is listed at the next clear one" {
  visits = [clear(0, 2, 0), clear(3, 2, 0), obscured(9, 0, 0), clear(12, 0, 0), clear(15, 1, 0)]
  expect loss_on(12, visits + [clear(18, 2, 0)]) == down_from(2, 0, 3, clear(12, 0, 0))
}

fn listed_on_any_day(finding: Finding) -> List<Loss> {
  List.filled_by(8, day => on(u8(day), [finding])).flat_map(losses => losses)
}

test "a blank view on any day changes no loss, and a nest that laid again has one" {
  set_time_limit(120s)
  var replaced = 0
  for seed in 0..1000 {
    var rng = random.new(seed)
    ranges = model.small_ranges(edit rng, 2, may_lay_again: true)
    visits = model.relaying_visits(edit rng, 2)
    finding = findings.examine(Nest { number: 1, visits }, ranges)
    listed = listed_on_any_day(finding)
    if finding.history.has_replacement() {
      expect not listed.is_empty()
      replaced += 1
    }

    with_blank = Nest { number: 1, visits: visits + [obscured(u16(rng.below(8)), 0, 0)] }
    expect listed_on_any_day(findings.examine(with_blank, ranges)) == listed
  }

  expect replaced > 100
}
