#!/usr/bin/env python3
"""Runs the built program on a made-up season of a large colony, whose mistakes are known.

To try other sizes by hand: colony.py NESTS DAYS_BETWEEN_VISITS PERCENT_MISCOUNTED CLUTCH [PERCENT_AGAIN]
With the last, the ranges have `relaying`, and that many nests in a hundred lay again.
"""
import sys
import time

from made_up import BLANK, Colony, day_seen_empty, last_loss
from printed import Report
from season import LEAVING, RELAYING, contents, date, in_words, is_within, run


def main():
    colony = Colony(*map(int, sys.argv[1:] or [1000, 3, 1, 2]))
    result, seconds = timed_run(colony)
    assert result.returncode == 1, result.stderr
    print(f"{result.stdout.splitlines()[0]} It took {seconds:.1f} s.")

    report = Report(result.stdout)
    check_histories(colony, report)
    check_suspects(colony, report)
    check_swaps(colony, report)
    check_replacements(colony, report)

    # On the first of these days eggs are hatching, and on the second chicks are leaving.
    for latest in 51, 120:
        check_losses(colony, report, result, max(day for day in colony.days if day <= latest))


def timed_run(colony, options=()):
    ranges, notes = colony.ranges_file(), colony.notes_file()
    began = time.monotonic()
    result = run(ranges, notes, timeout=300, options=options)
    return result, time.monotonic() - began


def nests_and_histories(colony, report):
    return enumerate(zip(colony.nests, report.histories))


def check_histories(colony, report):
    assert len(report.histories) == len(colony.nests)
    for number, (nest, history) in nests_and_histories(colony, report):
        no_eggs = "no eggs seen" if nest.notes[colony.days[-1]] == BLANK else "no eggs"
        assert history.heading == (f"{number}" if history.lives else f"{number}: {no_eggs}")
        assert max(len(history.first), len(history.replacement)) <= colony.clutch, number


def check_suspects(colony, report):
    # The true history is one of those that the program could choose, so its own can't need more
    # corrections. In particular, a nest whose notes are all true has no suspects.
    for number, nest in enumerate(colony.nests):
        assert report.suspect_counts[number] <= nest.mistakes(), number

    # The suspects are exactly the entries that the printed histories don't fit.
    assert report.suspects == [
        f"Nest {number}, {date(day)}, line {colony.line(number, day)}"
        for number, (nest, history) in nests_and_histories(colony, report)
        for day, entry in nest.notes.items()
        if not entry.fits(history.lives, day)
    ]

    in_swaps = {*report.swaps, *(lower + 1 for lower in report.swaps)}
    assert report.to_revisit == sorted({*report.suspect_counts, *in_swaps})


def check_swaps(colony, report):
    """A planted swap has to be suggested whenever undoing it is sure to help."""
    suspects, miscounts = report.suspect_counts, colony.miscounts
    for lower in colony.swapped:
        if suspects[lower] + suspects[lower + 1] > miscounts[lower] + miscounts[lower + 1]:
            assert lower in report.swaps, lower
    print_found("planted swaps", report.swaps, colony.swapped)


def check_replacements(colony, report):
    laid_again = []
    for number, (nest, history) in nests_and_histories(colony, report):
        if history.replacement_line:
            assert history.is_first_lost, number
            assert is_within(history.replacement[0][0] - last_loss(history.first), RELAYING), number
            day = day_seen_empty(history.first, history.replacement, nest.notes)
            view = f"seen empty on {date(day)} (line {colony.line(number, day)})"
            assert history.replacement_line.endswith(view), number
            laid_again.append(number)

    assert report.laid_again == laid_again
    assert colony.has_relaying or not laid_again
    if colony.percent_again:
        really = {number for number, nest in enumerate(colony.nests) if nest.replacement}
        print_found("replacements", set(laid_again), really)


def print_found(what, reported, real):
    print(f"{len(reported & real)} of {len(real)} {what}, and {len(reported - real)} others")


def check_losses(colony, report, plain, day):
    """`--losses` adds its section, going by the printed histories, and changes nothing else."""
    lines = ""
    for number, (nest, history) in nests_and_histories(colony, report):
        if loss := loss_in_words(nest.notes, history.lives, day):
            lines += f"  Nest {number}, line {colony.line(number, day)}\n    {loss}\n"
    section = f"Losses on {date(day)}\n" + (lines or "  None.\n")

    asked, seconds = timed_run(colony, ["--losses", f"{date(day)}"])
    summary, rest = plain.stdout.split("\n\n", 1)
    assert (asked.returncode, asked.stderr) == (plain.returncode, plain.stderr)
    assert asked.stdout == f"{summary}\n\n{section}\n{rest}"
    print(f"{lines.count('Nest')} losses on {date(day)}. It took {seconds:.1f} s.")


def loss_in_words(notes, lives, day):
    """Returns what's said of a nest's loss on this day, or None if it isn't listed."""
    earlier = [then for then, entry in notes.items() if then < day and entry != BLANK]
    before = max((then for then in earlier if notes[then].fits(lives, then)), default=None)
    entry = notes[day]
    if before is None or entry.view != "clear" or not entry.fits(lives, day):
        return None

    held = contents(lives, before)
    left = sum(
        laid <= before < gone <= day and gone - hatched >= LEAVING[0] for laid, hatched, gone in lives
    )
    if entry.eggs + entry.chicks >= sum(held) - left:
        return None
    noted = in_words(entry.eggs, entry.chicks)
    return f"Noted {noted}, down from {in_words(*held)} on {date(before)}."


if __name__ == "__main__":
    main()
