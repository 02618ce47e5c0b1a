import ./ranges { DateRange }
import ./samples { clear, obscured, relaying, usual }

fn life(fate: Fate, laid: Day, incubation: Int, stay: Int) -> Egg {
  Egg { fate, laid, opened: laid + incubation, gone: laid + incubation + stay }
}

fn laid_on(days: [Day]) -> History {
  History { first: Clutch { eggs: days.map(day => life(:fledges, day, 30, 50)) } }
}

test "a life keeps to the ranges, whose ends are included" {
  incubation = each(0, 29, 30, 35, 36)
  stay = each(0, 1, 49, 50, 60, 61)
  hatches = incubation is 30 | 35
  expect life(:fledges, 0, incubation, stay).is_possible(usual) == (hatches and stay is 50 | 60)
  expect life(:dies, 0, incubation, stay).is_possible(usual) == (hatches and stay is 1 | 49)
  expect life(:fails, 0, incubation, stay).is_possible(usual) == (incubation != 0 and stay == 0)
}

test "a clutch keeps to its size, its laying range and first-egg" {
  expect laid_on([]).keeps_to(usual)
  expect laid_on([0, each(2, 4)]).keeps_to(usual)
  expect not laid_on([0, each(-3, 1, 5)]).keeps_to(usual)
  expect not laid_on([0, 3, 6]).keeps_to(usual)

  with_first_egg = Ranges { ..usual, first_egg: DateRange { first: 10, last: 20 } }
  first = each(9, 10, 20, 21)
  expect laid_on([first, first + 3]).keeps_to(with_first_egg) == (first is 10 | 20)
}

test "what happens on a day is seen on that day" {
  history = laid_on([10])
  expect [9, 10, 39, 40, 89, 90].map(day => (history.eggs_on(day), history.chicks_on(day)))
    == [(0, 0), (1, 0), (1, 0), (0, 1), (0, 1), (0, 0)]
}

test "a clear view is exact, and an obscured one is a minimum" {
  history = laid_on([0, 3])
  eggs = u8(each(0..3))
  chicks = u8(each(0..3))
  expect history.fits(clear(31, eggs, chicks)) == (eggs == 1 and chicks == 1)
  expect history.fits(obscured(31, eggs, chicks)) == (eggs < 2 and chicks < 2)
}

test "an entry is one correction, however wrong it is" {
  expect laid_on([0]).corrections([clear(1, 1, 0), clear(2, 9, 9), obscured(3, 0, 1)]) == 2
}

// Two eggs that are lost on days 12 and 10, and a replacement that's laid on these days.
fn laid_again_on(days: [Day]) -> History {
  History {
    first: Clutch { eggs: [life(:fails, 0, 12, 0), life(:fails, 3, 7, 0)] },
    replacement: laid_on(days).first,
  }
}

test "relaying counts from the last loss, and both of its ends are included" {
  day = each(20, 21, 22, 32, 33)
  expect laid_again_on([day]).keeps_to(relaying) == (day is 22 | 32)
  expect not laid_again_on([day]).keeps_to(usual)
}

test "only a clutch that's wholly lost is replaced" {
  fate = each(Fate.all)
  (incubation, stay) = match fate {
    :fledges => (30, 50)
    :dies => (31, 49)
    :fails => (80, 0)
  }

  first = Clutch { eggs: [life(:fails, 0, 80, 0), life(fate, 3, incubation, stay)] }
  replacement = laid_on([95]).first
  expect History { first, replacement }.keeps_to(relaying) == (fate != :fledges)

  stays = Egg { fate: :fails, laid: 3, opened: forever, gone: forever }
  unfinished = Clutch { eggs: each([], [life(:fails, 0, 80, 0), stays]) }
  expect not History { first: unfinished, replacement }.keeps_to(relaying)
}

test "each clutch keeps to the ranges by itself, and only the first to first-egg" {
  with_first_egg = Ranges { ..relaying, first_egg: DateRange { first: 0, last: 0 } }
  expect laid_again_on([25, 28]).keeps_to(with_first_egg)
  expect not laid_again_on([25, 30]).keeps_to(with_first_egg)
  expect not laid_again_on([25, 28, 31]).keeps_to(with_first_egg)
  expect not laid_again_on([25])
    .keeps_to(Ranges { ..with_first_egg, first_egg: DateRange { first: 25, last: 25 } })
}

test "a first clutch is seen by an entry that fits, and notes some of it" {
  visits = [clear(5, 2, 0), obscured(11, 1, 0), clear(5, 1, 0), obscured(5, 0, 0), clear(25, 1, 0)]
  expect visits.filter(visit => laid_again_on([25]).is_first_clutch_seen(visit)) == visits[..2]
}

test "a nest is seen empty by a clear view, from the last loss until the next egg" {
  history = laid_again_on([25])
  day = u16(each(11, 12, 24, 25))
  expect history.is_seen_empty(clear(day, 0, 0)) == (day is 12 | 24)
  expect not history.is_seen_empty(each(obscured(day, 0, 0), clear(day, 1, 0), clear(day, 0, 1)))
}
