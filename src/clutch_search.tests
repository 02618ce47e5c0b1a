import ./samples { clear, obscured, usual }

fn lost_clutch(visits: [Visit], first: i16, last: i16, sightings: [Visit]) -> List<Egg>? {
  best_below(visits, usual, 1, Demand { first, last, sightings })?.eggs
}

test "a clutch is lost as late as the days and the entries allow" {
  seen: List<Visit> = [clear(0, 1, 0)]
  visits = seen + [clear(12, 0, 0)]
  expect lost_clutch(visits, 3, 8, seen) == [Egg { fate: :fails, laid: 0, opened: 8, gone: 8 }]
  expect lost_clutch(visits, 12, 20, seen) == [Egg { fate: :fails, laid: 0, opened: 12, gone: 12 }]
  expect lost_clutch(visits, 13, 20, seen) is none
}

test "a chick that's old enough to leave isn't lost" {
  seen = [clear(0, 0, 1), clear(each(48, 49), 0, 1)]
  expect (lost_clutch(seen, 0, 60, seen) is not none) == (seen[1].day == 48)
}

test "a lost clutch fits a sighting, even one that isn't counted" {
  expect lost_clutch([], 10, 20, []) is none
  expect lost_clutch([clear(5, 0, 0)], 10, 20, [obscured(5, 1, 0)]) is none
  expect lost_clutch([], 10, 20, [clear(3, 9, 0), obscured(5, 1, 0)])
    == [Egg { fate: :fails, laid: 5, opened: 20, gone: 20 }]
}
