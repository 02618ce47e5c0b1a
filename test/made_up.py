"""Makes up a colony: what really happened in each nest, and the notes, with known mistakes."""
import dataclasses
import math
import random
import typing

from season import LEAVING, LENGTH, RELAYING, contents, date, ranges_file, true_clutch


class Entry(typing.NamedTuple):
    eggs: int
    chicks: int
    view: str

    def fits(self, lives, day):
        eggs, chicks = contents(lives, day)
        if self.view == "clear":
            return (self.eggs, self.chicks) == (eggs, chicks)
        return self.eggs <= eggs and self.chicks <= chicks


BLANK = Entry(0, 0, "obscured")
EMPTY = Entry(0, 0, "clear")


def last_loss(lives):
    return max(gone for _, _, gone in lives)


def day_seen_empty(first, replacement, notes):
    """Returns when the nest was first seen empty between the clutches, if the first one was seen."""
    if any(entry.eggs + entry.chicks and entry.fits(first, day) for day, entry in notes.items()):
        for day, entry in notes.items():
            if entry == EMPTY and last_loss(first) <= day < replacement[0][0]:
                return day
    return None


@dataclasses.dataclass
class Nest:
    """Both sets of notes map each day, in order, to its entry."""

    first: list
    replacement: list
    true_notes: dict
    notes: dict

    def mistakes(self):
        """Counts the wrong entries. There's no limit if they hid the evidence for a replacement."""
        if self.replacement and day_seen_empty(self.first, self.replacement, self.notes) is None:
            return math.inf
        return sum(entry != self.true_notes[day] for day, entry in self.notes.items())


class Colony:
    """The nests are numbered from 0, and all are visited on the same days.

    `miscounts` has each nest's mistakes before any swap, and `swapped` has the lower nest of each
    pair that was then swapped. The same arguments always give the same colony, so keep the order of
    the draws, or times can't be compared with earlier ones.
    """

    def __init__(self, nest_count, interval, percent_miscounted, clutch, percent_again=None):
        self.days = range(0, LENGTH, interval)
        self.clutch = clutch
        self.percent_again = percent_again
        self.has_relaying = percent_again is not None
        self.rng = random.Random(1)

        self.nests = [self.true_nest() for _ in range(nest_count)]
        for nest in self.nests:
            self.miscount(nest, percent_miscounted)
        self.miscounts = [nest.mistakes() for nest in self.nests]

        self.swapped = set(range(0, nest_count - 1, 20))
        for number in self.swapped:
            self.swap(self.nests[number], self.nests[number + 1])

    def true_nest(self):
        rng = self.rng
        if not self.percent_again or rng.random() * 100 >= self.percent_again:
            first = true_clutch(rng, rng.randint(5, 25), [0, 1, 2, 2, 2, 2], self.true_life)
            notes = self.true_notes(first)
            return Nest(first, [], notes, dict(notes))

        while True:
            first = true_clutch(rng, rng.randint(5, 25), [1, 2, 2], self.doomed_life)
            laid_again = last_loss(first) + rng.randint(*RELAYING)
            replacement = true_clutch(rng, laid_again, [1, 2, 2], self.true_life)
            notes = self.true_notes(first + replacement)
            if day_seen_empty(first, replacement, notes) is not None:
                return Nest(first, replacement, notes, dict(notes))

    def true_life(self, laid, due, best_luck=1):
        luck = self.rng.random() * best_luck
        if luck < 0.15:
            lost = laid + self.rng.randint(1, 50)
            return laid, lost, lost
        stay = self.rng.randint(1, 60) if luck < 0.3 else self.rng.randint(*LEAVING)
        return laid, due, due + stay

    def doomed_life(self, laid, due):
        return self.true_life(laid, due, best_luck=0.3)

    def true_notes(self, lives):
        return {day: self.true_entry(*contents(lives, day)) for day in self.days}

    def true_entry(self, eggs, chicks):
        if self.rng.random() < 0.3:
            return Entry(self.rng.randint(0, eggs), self.rng.randint(0, chicks), "obscured")
        return Entry(eggs, chicks, "clear")

    def miscount(self, nest, percent):
        for day in self.days:
            if self.rng.random() * 100 < percent:
                eggs = self.rng.randint(0, 2)
                nest.notes[day] = Entry(eggs, self.rng.randint(0, 2 - eggs), nest.notes[day].view)

    def swap(self, one, other):
        start = self.rng.randrange(5, len(self.days) // 2)
        for day in self.days[start : start + self.rng.choice([1, 1, 2, 5])]:
            one.notes[day], other.notes[day] = other.notes[day], one.notes[day]

    def ranges_file(self):
        return ranges_file(self.clutch, has_first_egg=False, may_lay_again=self.has_relaying)

    def notes_file(self):
        return "nest,date,eggs,chicks,view\n" + "".join(
            "{},{},{},{},{}\n".format(number, date(day), *nest.notes[day])
            for day in self.days
            for number, nest in enumerate(self.nests)
        )

    def line(self, number, day):
        """Returns the line of the notes that has this nest's entry for this day."""
        return 2 + self.days.index(day) * len(self.nests) + number
