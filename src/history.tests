import ./ranges { Season }
import ./samples { clear, obscured, usual }

fn life(fate: Fate, laid: Day, incubation: Int, stay: Int) -> Egg {
  Egg { fate, laid, opened: laid + incubation, gone: laid + incubation + stay }
}

fn laid_on(days: [Day]) -> History {
  History { first: Clutch { eggs: days.map(day => life(:fledges, day, 30, 50)) } }
}

test "a life keeps to the ranges, whose ends are included" {
  incubation = each(0, 29, 30, 35, 36)
  stay = each(0, 1, 49, 50, 60, 61)
  hatches = incubation is 30 | 35
  expect life(:fledges, 0, incubation, stay).is_possible(usual) == (hatches and stay is 50 | 60)
  expect life(:dies, 0, incubation, stay).is_possible(usual) == (hatches and stay is 1 | 49)
  expect life(:fails, 0, incubation, stay).is_possible(usual) == (incubation != 0 and stay == 0)
}

test "a clutch keeps to its size, its laying range and the season" {
  expect laid_on([]).is_possible(usual)
  expect laid_on([0, each(2, 4)]).is_possible(usual)
  expect not laid_on([0, each(-3, 1, 5)]).is_possible(usual)
  expect not laid_on([0, 3, 6]).is_possible(usual)

  seasonal = Ranges { ..usual, first_egg: Season { first: 10, last: 20 } }
  first = each(9, 10, 20, 21)
  expect laid_on([first, first + 3]).is_possible(seasonal) == (first is 10 | 20)
}

test "what happens on a day is seen on that day" {
  history = laid_on([10])
  expect [9, 10, 39, 40, 89, 90].map(day => (history.eggs_on(day), history.chicks_on(day)))
    == [(0, 0), (1, 0), (1, 0), (0, 1), (0, 1), (0, 0)]
}

test "a clear view is exact, and an obscured one is a minimum" {
  history = laid_on([0, 3])
  eggs = u8(each(0..3))
  chicks = u8(each(0..3))
  expect history.fits(clear(31, eggs, chicks)) == (eggs == 1 and chicks == 1)
  expect history.fits(obscured(31, eggs, chicks)) == (eggs < 2 and chicks < 2)
}

test "an entry is one correction, however wrong it is" {
  expect laid_on([0]).corrections([clear(1, 1, 0), clear(2, 9, 9), obscured(3, 0, 1)]) == 2
}
