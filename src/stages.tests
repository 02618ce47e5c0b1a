import ./samples { clear, obscured, usual }

// One egg that hatches, about whose days nothing is known.
fn needed(visits: [Visit]) -> Size {
  family = Family { eggs: [] }.with_egg(:fledges, usual)
  expect family.sure_corrections(visits) == 0
  corrections_needed(family, visits)
}

test "entries that follow the stages need no corrections, in whatever order they're given" {
  expect needed([]) == 0
  expect needed([clear(9, 0, 0), obscured(2, 0, 0), clear(5, 0, 1), clear(1, 1, 0), clear(0, 0, 0)])
    == 0
}

test "of two entries that differ on one day, only one is fitted" {
  expect needed([clear(1, 0, 0), clear(1, 1, 0), clear(2, 1, 0), clear(2, 0, 1)]) == 2
  expect needed([clear(1, 1, 0), obscured(1, 0, 0), obscured(1, 1, 0), clear(1, 1, 0)]) == 0
}

test "entries that go back and forth can't all be fitted" {
  expect needed(List.filled_by(10, day => clear(u16(day), u8(day % 2), u8(1 - day % 2)))) == 5
}
