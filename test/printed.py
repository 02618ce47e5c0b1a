"""Reads a report back from its text. Reading a history checks that its eggs keep to the ranges."""
import collections
import datetime
import re

from season import FIRST_VISIT, INCUBATION, LAYING, LEAVING, LENGTH, is_within


class Report:
    """`swaps` has the lower nest of each swap, and `suspect_counts` is by nest."""

    def __init__(self, text):
        lines = text.splitlines()
        self.to_revisit = numbers(r"\d+", lines[1])
        self.laid_again = numbers(r"\d+", lines[2])
        self.swaps = set(numbers(r"Nests (\d+) and", text))
        self.suspects = re.findall(r"Nest \d+, [\d-]+, line \d+", text)
        self.suspect_counts = collections.Counter(numbers(r"Nest (\d+), [\d-]+, line", text))
        histories = text.split("\nHistories\n")[1]
        self.histories = [History(history) for history in histories.split("  Nest ")[1:]]


class History:
    """`replacement_line` is the line between the two clutches, or None if there's just one."""

    def __init__(self, text):
        self.heading, *stories = text.splitlines()
        cut = next((at for at, story in enumerate(stories) if "Replacement" in story), len(stories))
        self.first = read_clutch(stories[:cut])
        self.is_first_lost = all("lost by" in story for story in stories[:cut])
        self.replacement_line = stories[cut] if stories[cut:] else None
        self.replacement = read_clutch(stories[cut + 1 :])
        self.lives = self.first + self.replacement


def numbers(pattern, text):
    return [int(number) for number in re.findall(pattern, text)]


def read_clutch(stories):
    lives = [read_life(story) for story in stories]
    for life, later in zip(lives, lives[1:]):
        assert is_within(later[0] - life[0], LAYING), stories
    return lives


def read_life(story):
    events = {
        words: (datetime.date.fromisoformat(date) - FIRST_VISIT).days
        for words, date in re.findall(r"(\w[\w ]*) by ([\d-]+)", story)
    }
    laid = events["laid"]
    if "overdue" in story or "lost" in events:
        gone = events.get("lost", LENGTH)
        assert laid < gone, story
        return laid, gone, gone

    hatched = events.get("hatched", events.get("due to hatch"))
    gone = hatched + LEAVING[1] if "due to hatch" in events else list(events.values())[-1]
    too_young = (1, LEAVING[0] - 1)
    assert is_within(hatched - laid, INCUBATION), story
    assert is_within(gone - hatched, too_young if "chick lost" in events else LEAVING), story
    return laid, hatched, gone
