#!/usr/bin/env python3
"""Runs the built program on a made-up season of a large colony, whose mistakes are known.

To try other sizes by hand: colony.py NESTS DAYS_BETWEEN_VISITS PERCENT_MISCOUNTED CLUTCH [PERCENT_AGAIN]
With the last, the ranges have `relaying`, and that many nests in a hundred lay again.
"""
import collections
import datetime
import math
import os
import random
import re
import subprocess
import sys
import time

from season import FIRST_VISIT, LEAVING, LENGTH, RELAYING, contents, in_words, true_clutch

nest_count, interval, percent_miscounted, clutch = map(int, sys.argv[1:5] or [1000, 3, 1, 2])
percent_again = int(sys.argv[5]) if sys.argv[5:] else None
days = range(0, LENGTH, interval)
rng = random.Random(1)
BLANK = (0, 0, "obscured")


def true_life(laid, due, best_luck=1):
    luck = rng.random() * best_luck
    if luck < 0.15:
        lost = laid + rng.randint(1, 50)
        return laid, lost, lost
    return laid, due, due + (rng.randint(1, 60) if luck < 0.3 else rng.randint(*LEAVING))


def doomed_life(laid, due):
    return true_life(laid, due, best_luck=0.3)


def true_nest():
    """Returns the first clutch, the replacement and the notes."""
    if not percent_again or rng.random() * 100 >= percent_again:
        first = true_clutch(rng, rng.randint(5, 25), [0, 1, 2, 2, 2, 2], true_life)
        return first, [], notes_of(first)

    while True:
        first = true_clutch(rng, rng.randint(5, 25), [1, 2, 2], doomed_life)
        second = true_clutch(rng, last_loss(first) + rng.randint(*RELAYING), [1, 2, 2], true_life)
        notes = notes_of(first + second)
        if seen_empty_at(first, second, notes) is not None:
            return first, second, notes


def last_loss(lives):
    return max(gone for _, _, gone in lives)


def fits(entry, there):
    eggs, chicks, view = entry
    return (eggs, chicks) == there if view == "clear" else eggs <= there[0] and chicks <= there[1]


def seen_empty_at(first, second, notes):
    """Returns the first visit that saw the nest empty between the clutches, if the first was seen."""
    visits = list(zip(days, notes))
    if any(sum(entry[:2]) and fits(entry, contents(first, day)) for day, entry in visits):
        for at, (day, entry) in enumerate(visits):
            if entry == (0, 0, "clear") and last_loss(first) <= day < second[0][0]:
                return at


def notes_of(lives):
    notes = []
    for day in days:
        eggs, chicks = contents(lives, day)
        if rng.random() < 0.3:
            notes.append((rng.randint(0, eggs), rng.randint(0, chicks), "obscured"))
        else:
            notes.append((eggs, chicks, "clear"))
    return notes


def differences():
    """Counts each nest's mistakes. There's no limit if they hid the evidence for its replacement."""
    return [
        math.inf
        if second and seen_empty_at(first, second, notes) is None
        else sum(a != b for a, b in zip(true_notes, notes))
        for (first, second, true_notes), notes in zip(truth, noted)
    ]


truth = [true_nest() for _ in range(nest_count)]
noted = [list(notes) for _, _, notes in truth]
for notes in noted:
    for at, (_, _, view) in enumerate(notes):
        if rng.random() * 100 < percent_miscounted:
            eggs = rng.randint(0, 2)
            notes[at] = (eggs, rng.randint(0, 2 - eggs), view)
miscounts = differences()

swapped = set(range(0, nest_count - 1, 20))
for nest in swapped:
    start = rng.randrange(5, len(days) // 2)
    run = slice(start, start + rng.choice([1, 1, 2, 5]))
    noted[nest][run], noted[nest + 1][run] = noted[nest + 1][run], noted[nest][run]

with open("ranges", "w") as file:
    file.write(f"clutch {clutch}\nlaying 2 to 4\nincubation 34 to 37\nleaving 70 to 90\n")
    if percent_again is not None:
        file.write("relaying 10 to 20\n")
with open("notes", "w") as file:
    file.write("nest,date,eggs,chicks,view\n")
    for at, day in enumerate(days):
        date = FIRST_VISIT + datetime.timedelta(day)
        for nest, notes in enumerate(noted):
            file.write("{},{},{},{},{}\n".format(nest, date, *notes[at]))

began = time.monotonic()
command = [os.environ["PROGRAM"], "notes", "--ranges", "ranges"]
result = subprocess.run(command, capture_output=True, text=True, timeout=300)
assert result.returncode == 1, result.stderr
print(f"{result.stdout.splitlines()[0]} It took {time.monotonic() - began:.1f} s.")

# The true history is one of those that the program could choose, so its own can't need more
# corrections. In particular, a nest whose notes are all true has no suspects.
suspects = collections.Counter(map(int, re.findall(r"Nest (\d+), [\d-]+, line", result.stdout)))
mistakes = differences()
for nest in range(nest_count):
    assert suspects[nest] <= mistakes[nest], nest

# A planted swap has to be suggested whenever undoing it is sure to help.
suggested = set(map(int, re.findall(r"Nests (\d+) and", result.stdout)))
for nest in swapped:
    if suspects[nest] + suspects[nest + 1] > miscounts[nest] + miscounts[nest + 1]:
        assert nest in suggested, nest
found, others = len(suggested & swapped), len(suggested - swapped)
print(f"{found} of {len(swapped)} planted swaps, and {others} others")


def printed_life(story):
    """Reads an egg's line of the report, and checks that it keeps to the ranges."""
    events = {
        words: (datetime.date.fromisoformat(date) - FIRST_VISIT).days
        for words, date in re.findall(r"(\w[\w ]*) by ([\d-]+)", story)
    }
    laid = events["laid"]
    if "overdue" in story or "lost" in events:
        gone = events.get("lost", days.stop)
        assert laid < gone, story
        return laid, gone, gone

    hatched = events.get("hatched", events.get("due to hatch"))
    gone = hatched + 90 if "due to hatch" in events else list(events.values())[-1]
    assert 34 <= hatched - laid <= 37, story
    assert gone - hatched in (range(1, 70) if "chick lost" in events else range(70, 91)), story
    return laid, hatched, gone


def printed_clutch(stories):
    lives = [printed_life(story) for story in stories]
    assert len(lives) <= clutch, stories
    assert all(2 <= later[0] - life[0] <= 4 for life, later in zip(lives, lives[1:])), stories
    return lives


# The suspects are exactly the entries that the printed histories don't fit.
histories = result.stdout.split("\nHistories\n")[1].split("  Nest ")[1:]
assert len(histories) == nest_count
misfits, laid_again, printed = [], [], []
for nest, history in enumerate(histories):
    heading, *stories = history.splitlines()
    no_eggs = "no eggs seen" if noted[nest][-1] == BLANK else "no eggs"
    assert heading == (f"{nest}" if stories else f"{nest}: {no_eggs}")
    cut = next((at for at, story in enumerate(stories) if "Replacement" in story), len(stories))
    first, second = printed_clutch(stories[:cut]), printed_clutch(stories[cut + 1 :])
    printed.append(first + second)
    if stories[cut:]:
        assert all("lost by" in story for story in stories[:cut]), nest
        assert 10 <= second[0][0] - last_loss(first) <= 20, nest
        at = seen_empty_at(first, second, noted[nest])
        date = FIRST_VISIT + datetime.timedelta(days[at])
        assert stories[cut].endswith(f"seen empty on {date} (line {2 + at * nest_count + nest})")
        laid_again.append(nest)

    for at, entry in enumerate(noted[nest]):
        if not fits(entry, contents(first + second, days[at])):
            date = FIRST_VISIT + datetime.timedelta(days[at])
            misfits.append(f"Nest {nest}, {date}, line {2 + at * nest_count + nest}")
assert re.findall(r"Nest \d+, [\d-]+, line \d+", result.stdout) == misfits

to_revisit = sorted({*suspects, *suggested, *(nest + 1 for nest in suggested)})
assert list(map(int, re.findall(r"\d+", result.stdout.splitlines()[1]))) == to_revisit

summary_end = result.stdout.splitlines()[2]
assert list(map(int, re.findall(r"\d+", summary_end))) == laid_again
assert bool(laid_again) <= (percent_again is not None)
if percent_again:
    really = {nest for nest, (_, second, _) in enumerate(truth) if second}
    found, others = len(really & {*laid_again}), len({*laid_again} - really)
    print(f"{found} of {len(really)} replacements, and {others} others")


def losses_at(at):
    """Words the losses of this round of visits, going by the printed histories."""
    day = days[at]
    lines = ""
    for nest, lives in enumerate(printed):
        earlier = [
            then
            for then, entry in zip(days[:at], noted[nest])
            if entry != BLANK and fits(entry, contents(lives, then))
        ]
        if not earlier:
            continue
        before = earlier[-1]
        eggs, chicks, view = entry = noted[nest][at]
        held = contents(lives, before)
        left = sum(
            laid <= before < gone <= day and gone - hatched >= 70 for laid, hatched, gone in lives
        )
        is_trusted = view == "clear" and fits(entry, contents(lives, day))
        if is_trusted and eggs + chicks < sum(held) - left:
            lines += f"  Nest {nest}, line {2 + at * nest_count + nest}\n"
            lines += f"    Noted {in_words(eggs, chicks)}, down from {in_words(*held)}"
            lines += f" on {FIRST_VISIT + datetime.timedelta(before)}.\n"
    return lines


# `--losses` adds its section and nothing else, on a day of hatching and on one of leaving.
summary, rest = result.stdout.split("\n\n", 1)
for at in 51 // interval, 120 // interval:
    date = FIRST_VISIT + datetime.timedelta(days[at])
    lines = losses_at(at) or "  None.\n"
    began = time.monotonic()
    option = ["--losses", f"{date}"]
    asked = subprocess.run(command + option, capture_output=True, text=True, timeout=300)
    assert (asked.returncode, asked.stderr) == (result.returncode, result.stderr)
    assert asked.stdout == f"{summary}\n\nLosses on {date}\n{lines}\n{rest}"
    print(f"{lines.count('Nest')} losses on {date}. It took {time.monotonic() - began:.1f} s.")
