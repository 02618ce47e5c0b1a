#!/usr/bin/env python3
"""However many of two nests' entries are wrong, and in whatever way, the report comes in time.

To try other seasons by hand: drawn_slips.py SEED DAYS_BETWEEN_VISITS SECONDS
"""
import random
import re
import sys

from season import LENGTH, contents, misnumbered, report, side_by_side, swapped, true_clutch

seed, interval, seconds = map(int, sys.argv[1:] or [1, 3, 10])
rng = random.Random(seed)
days = range(0, LENGTH, interval)


def true_life(laid, due):
    lost = laid + rng.randint(1, 30)
    gone = due + rng.randint(1, 90)
    return (laid, lost, lost) if rng.random() < 0.2 else (laid, due, gone)


def true_lives():
    return true_clutch(rng, rng.randint(5, 25), [1, 2, 2], true_life)


def miscounted(rows, slip_days):
    counts = [(eggs, chicks) for eggs in range(3) for chicks in range(3 - eggs)]
    return [(nest, day, rng.choice(counts) if day in slip_days else seen) for nest, day, seen in rows]


SLIPS = {
    "misnumbered": lambda rows, slip_days: misnumbered(rows, slip_days, true_lives()),
    "swapped": swapped,
    "miscounted": miscounted,
    "swapped and miscounted": lambda rows, slip_days: miscounted(
        swapped(rows, slip_days), rng.sample(days, 5)
    ),
}
PATTERNS = {
    "always": lambda: days,
    "on every other visit": lambda: days[1::2],
    "two visits on and two off": lambda: [*days[0::4], *days[1::4]],
    "at random": lambda: rng.sample(days, len(days) // 2),
}

for slip, make in SLIPS.items():
    for pattern, slip_days in PATTERNS.items():
        truth = {1: true_lives(), 2: true_lives()}
        rows = make(side_by_side(days, *truth.values()), slip_days())
        text = report(f"{slip} {pattern}", rows, seconds)

        # The true history is one of those that the program could choose.
        for nest, lives in truth.items():
            mistakes = sum(seen != contents(lives, day) for n, day, seen in rows if n == nest)
            assert len(re.findall(rf"Nest {nest}, [\d-]+, line", text)) <= mistakes
