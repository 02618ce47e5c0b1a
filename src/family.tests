import ./ranges { DateRange, Span }
import ./samples { clear, obscured, usual }

const with_first_egg = Ranges { ..usual, first_egg: DateRange { first: 10, last: 20 } }

fn family_of(fates: [Fate], ranges: Ranges) -> Family? {
  var family = Family { eggs: [] }
  for fate in fates { family = family.with_egg(fate, ranges) }
  family.tightened(ranges)
}

fn window(first: Day, last: Day) -> Window { Window { first, last } }

test "the ranges carry first-egg through to every event" {
  family = family_of([:fledges, :dies], with_first_egg) else panic("that's possible")
  expect family.eggs == [
    Outline { fate: :fledges, laid: window(10, 20), opened: window(40, 55), gone: window(90, 115) },
    Outline { fate: :dies, laid: window(12, 24), opened: window(42, 59), gone: window(43, 108) },
  ]
}

test "a chick can't die young if it may leave after a day" {
  expect family_of([:dies], Ranges { ..usual, leaving: Span { least: 1, most: 5 } }) is none
}

test "the latest clutch of a tight family is possible" (ranges: Ranges, first: Fate, second: Fate) {
  family = family_of([first, second].first_items(ranges.clutch), ranges) else return
  expect family.latest().is_possible(ranges)
}

test "an entry is a sure correction only if nothing in the family fits it" {
  family = family_of([:fledges], with_first_egg) else panic("that's possible")
  expect family.sure_corrections([clear(10, 1, 0), clear(19, 0, 0), obscured(30, 0, 0)]) == 0
  expect family.sure_corrections([clear(9, 1, 0), clear(20, 0, 0), obscured(39, 0, 1)]) == 3
}

test "a split divides the first window that's in doubt on that day" {
  family = family_of([:fledges], with_first_egg) else panic("that's possible")
  (early, late) = family.split(45) else panic("it may have hatched")
  expect (early.eggs[0].opened, late.eggs[0].opened) == (window(40, 45), window(46, 55))
  expect family.split(30) is none
}
