#!/usr/bin/env python3
"""Times the built program on slips that last all season, and checks what it finds."""
import random

from season import LENGTH, contents, date, in_words, misnumbered, report, side_by_side, swapped

TWO_CHICKS = [(10, 45, 125), (13, 48, 128)]
ONE_CHICK = [(20, 55, 135)]
LOST = [(15, 30, 30), (18, 30, 30)]


def suspects(rows, histories, rivals):
    """Words the entries that these histories don't fit. `rivals` maps a line to its rival's."""
    text = "Suspect entries\n"
    for line, (nest, day, seen) in sorted(enumerate(rows, 2), key=lambda each: each[1][0]):
        there = contents(histories[nest], day)
        if seen != there:
            text += f"  Nest {nest}, {date(day)}, line {line}\n"
            text += f"    Noted {in_words(*seen)}, but the history has {in_words(*there)}.\n"
        if line in rivals:
            rival = f"{date(rows[rivals[line] - 2][1])} (line {rivals[line]})"
            text += f"    Or this is right, and the notes are wrong on {rival}.\n"
    return text


def listed(days):
    return ", ".join(f"{date(day)}" for day in days[:-1]) + f" and {date(days[-1])}"


# Two milder slips, whose whole reports are known.
histories = {1: [(10, 45, 126), (13, 48, 126)], 2: ONE_CHICK}
rows = side_by_side(range(LENGTH), *histories.values())
rows = misnumbered(rows, range(1, LENGTH, 2), [(15, 31, 31), (19, 31, 31)])
assert report("misnumbered every other day", rows, 10, may_lay_again=False) == f"""\
Checked 375 entries for 2 nests: 60 suspect entries, 0 possible swaps.
Look again at nest 2.

{suspects(rows, histories, {46: 45, 61: 60})}
Histories
  Nest 1
    Egg 1: laid by 2026-10-30, hatched by 2026-12-04, left by 2027-02-23
    Egg 2: laid by 2026-11-02, hatched by 2026-12-07, left by 2027-02-23
  Nest 2
    Egg 1: laid by 2026-11-09, hatched by 2026-12-14, left by 2027-03-04
"""

histories = {1: TWO_CHICKS, 2: [(21, 55, 145), (23, 24, 24)]}
rows = swapped(side_by_side(range(124), TWO_CHICKS, ONE_CHICK), range(2, 124, 3))
assert report("swapped every third day", rows, 10, may_lay_again=False) == f"""\
Checked 248 entries for 2 nests: 75 suspect entries, 1 possible swap.
Look again at nests 1 and 2.

Possible swaps
  Nests 1 and 2, on {listed(range(11, 124, 3))}
    Swapping their notes would cut their contradictions from 75 to 0.

{suspects(rows, histories, {247: 248})}
Histories
  Nest 1
    Egg 1: laid by 2026-10-30, hatched by 2026-12-04, due to leave by 2027-03-04
    Egg 2: laid by 2026-11-02, hatched by 2026-12-07, due to leave by 2027-03-07
  Nest 2
    Egg 1: laid by 2026-11-10, hatched by 2026-12-14, due to leave by 2027-03-14
    Egg 2: laid by 2026-11-12, lost by 2026-11-13
"""

# The same slips on every visit and on every other, where a nest may also lay again.
for interval, seconds in (3, 10), (2, 10), (1, 60):
    days = range(0, LENGTH, interval)
    rows = side_by_side(days, TWO_CHICKS, ONE_CHICK)
    text = report(f"misnumbered, visits {interval} apart", misnumbered(rows, days, LOST), seconds)
    conflicts = sum(contents(ONE_CHICK, day) != contents(LOST, day) for day in days)
    assert f": {conflicts} suspect entries, 0 possible swaps." in text

    text = report(f"swapped, visits {interval} apart", swapped(rows, days[1::2]), seconds)
    assert " to 0.\n" in text

days = range(LENGTH)
rows = side_by_side(days, TWO_CHICKS, ONE_CHICK)
assert " to 0.\n" in report("every third visit swapped", swapped(rows, days[2::3]), 60)

text = report("three chicks", side_by_side(days, TWO_CHICKS, TWO_CHICKS + [(16, 51, 131)]), 60)
assert "0 possible swaps.\nLook again at nest 2.\n" in text

rng = random.Random(1)
counted = [(n, day, (e, rng.randint(0, c) if day > 75 else c)) for n, day, (e, c) in rows]
assert "Look again at nests 1 and 2." in report("chicks that wander", counted, 60)
