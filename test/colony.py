#!/usr/bin/env python3
"""Runs the built program on a made-up season of a large colony, whose mistakes are known.

To try other sizes by hand: colony.py NESTS DAYS_BETWEEN_VISITS PERCENT_MISCOUNTED CLUTCH
"""
import collections
import datetime
import os
import random
import re
import subprocess
import sys
import time

nest_count, interval, percent_miscounted, clutch = map(int, sys.argv[1:] or [1000, 3, 1, 2])
days = range(0, 150, interval)
first_visit = datetime.date(2026, 10, 20)
rng = random.Random(1)


def contents(lives, day):
    eggs = sum(laid <= day < hatched for laid, hatched, _ in lives)
    chicks = sum(hatched <= day < gone for _, hatched, gone in lives)
    return eggs, chicks


def true_notes():
    lives = []
    laid = rng.randint(5, 25)
    for _ in range(rng.choice([0, 1, 2, 2, 2, 2])):
        hatched = laid + rng.randint(34, 37)
        luck = rng.random()
        if luck < 0.15:
            hatched = gone = laid + rng.randint(1, 50)
        else:
            gone = hatched + (rng.randint(1, 60) if luck < 0.3 else rng.randint(70, 90))
        lives.append((laid, hatched, gone))
        laid += rng.randint(2, 4)

    notes = []
    for day in days:
        eggs, chicks = contents(lives, day)
        if rng.random() < 0.3:
            notes.append((rng.randint(0, eggs), rng.randint(0, chicks), "obscured"))
        else:
            notes.append((eggs, chicks, "clear"))
    return notes


def differences():
    return [sum(a != b for a, b in zip(*nest)) for nest in zip(truth, noted)]


truth = [true_notes() for _ in range(nest_count)]
noted = [list(notes) for notes in truth]
for notes in noted:
    for at, (_, _, view) in enumerate(notes):
        if rng.random() * 100 < percent_miscounted:
            eggs = rng.randint(0, 2)
            notes[at] = (eggs, rng.randint(0, 2 - eggs), view)
miscounts = differences()

swapped = set(range(0, nest_count - 1, 20))
for nest in swapped:
    start = rng.randrange(5, len(days) // 2)
    run = slice(start, start + rng.choice([1, 1, 2, 5]))
    noted[nest][run], noted[nest + 1][run] = noted[nest + 1][run], noted[nest][run]

with open("ranges", "w") as file:
    file.write(f"clutch {clutch}\nlaying 2 to 4\nincubation 34 to 37\nleaving 70 to 90\n")
with open("notes", "w") as file:
    file.write("nest,date,eggs,chicks,view\n")
    for at, day in enumerate(days):
        date = first_visit + datetime.timedelta(day)
        for nest, notes in enumerate(noted):
            file.write("{},{},{},{},{}\n".format(nest, date, *notes[at]))

began = time.monotonic()
command = [os.environ["PROGRAM"], "notes", "--ranges", "ranges"]
result = subprocess.run(command, capture_output=True, text=True, timeout=300)
assert result.returncode == 1, result.stderr
print(f"{result.stdout.splitlines()[0]} It took {time.monotonic() - began:.1f} s.")

# The true history is one of those that the program could choose, so its own can't need more
# corrections. In particular, a nest whose notes are all true has no suspects.
suspects = collections.Counter(map(int, re.findall(r"Nest (\d+), [\d-]+, line", result.stdout)))
mistakes = differences()
for nest in range(nest_count):
    assert suspects[nest] <= mistakes[nest], nest

# A planted swap has to be suggested whenever undoing it is sure to help.
suggested = set(map(int, re.findall(r"Nests (\d+) and", result.stdout)))
for nest in swapped:
    if suspects[nest] + suspects[nest + 1] > miscounts[nest] + miscounts[nest + 1]:
        assert nest in suggested, nest
found, others = len(suggested & swapped), len(suggested - swapped)
print(f"{found} of {len(swapped)} planted swaps, and {others} others")


def printed_life(story):
    """Reads an egg's line of the report, and checks that it keeps to the ranges."""
    events = {
        words: (datetime.date.fromisoformat(date) - first_visit).days
        for words, date in re.findall(r"(\w[\w ]*) by ([\d-]+)", story)
    }
    laid = events["laid"]
    if "overdue" in story or "lost" in events:
        gone = events.get("lost", days.stop)
        assert laid < gone, story
        return laid, gone, gone

    hatched = events.get("hatched", events.get("due to hatch"))
    gone = hatched + 90 if "due to hatch" in events else list(events.values())[-1]
    assert 34 <= hatched - laid <= 37, story
    assert gone - hatched in (range(1, 70) if "chick lost" in events else range(70, 91)), story
    return laid, hatched, gone


# The suspects are exactly the entries that the printed histories don't fit.
histories = result.stdout.split("\nHistories\n")[1].split("  Nest ")[1:]
assert len(histories) == nest_count
misfits = []
for nest, history in enumerate(histories):
    heading, *stories = history.splitlines()
    assert heading == (f"{nest}" if stories else f"{nest}: no eggs")
    lives = [printed_life(story) for story in stories]
    assert len(lives) <= clutch, nest
    assert all(2 <= later[0] - life[0] <= 4 for life, later in zip(lives, lives[1:])), nest
    for at, (eggs, chicks, view) in enumerate(noted[nest]):
        there = contents(lives, days[at])
        if eggs > there[0] or chicks > there[1] or view == "clear" and (eggs, chicks) != there:
            date = first_visit + datetime.timedelta(days[at])
            misfits.append(f"Nest {nest}, {date}, line {2 + at * nest_count + nest}")
assert re.findall(r"Nest \d+, [\d-]+, line \d+", result.stdout) == misfits

to_revisit = sorted({*suspects, *suggested, *(nest + 1 for nest in suggested)})
assert list(map(int, re.findall(r"\d+", result.stdout.splitlines()[1]))) == to_revisit
