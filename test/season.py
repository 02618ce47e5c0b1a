"""What the scripts share, to make up a season's notes and run the built program on them.

A day is counted from the first visit. A life is the days on which an egg is (laid, hatched, gone),
and one that never hatches has the last two equal.
"""
import datetime
import os
import resource
import subprocess

# Both ends of each are included.
LAYING = (2, 4)
INCUBATION = (34, 37)
LEAVING = (70, 90)
RELAYING = (10, 20)

FIRST_VISIT = datetime.date(2026, 10, 20)
LENGTH = 150


def is_within(days, span):
    return span[0] <= days <= span[1]


def ranges_file(clutch=2, has_first_egg=True, may_lay_again=True):
    """By default, these are the example's ranges, without its `season`."""
    text = f"clutch {clutch}\n"
    for name, (least, most) in ("laying", LAYING), ("incubation", INCUBATION), ("leaving", LEAVING):
        text += f"{name} {least} to {most}\n"
    if has_first_egg:
        text += "first-egg 2026-10-20 to 2026-11-30\n"
    if may_lay_again:
        text += "relaying {} to {}\n".format(*RELAYING)
    return text


def date(day):
    return FIRST_VISIT + datetime.timedelta(day)


def contents(lives, day):
    eggs = sum(laid <= day < hatched for laid, hatched, _ in lives)
    chicks = sum(hatched <= day < gone for _, hatched, gone in lives)
    return eggs, chicks


def in_words(eggs, chicks):
    counts = [(eggs, "egg"), (chicks, "chick")]
    return " and ".join(f"{n} {noun}{'s' * (n > 1)}" for n, noun in counts if n) or "an empty nest"


def true_clutch(rng, laid, sizes, life_of):
    """Draws a clutch of one of these sizes. `life_of(laid, due)` draws what becomes of an egg."""
    lives = []
    for _ in range(rng.choice(sizes)):
        lives.append(life_of(laid, laid + rng.randint(*INCUBATION)))
        laid += rng.randint(*LAYING)
    return lives


def side_by_side(days, first, second):
    return [(n, day, contents(lives, day)) for day in days for n, lives in [(1, first), (2, second)]]


def misnumbered(rows, slip_days, third):
    """A third nest is noted as nest 2."""
    rows = rows + [(2, day, contents(third, day)) for day in slip_days]
    return sorted(rows, key=lambda row: row[1])


def swapped(rows, slip_days):
    return [(3 - nest if day in slip_days else nest, day, seen) for nest, day, seen in rows]


def run(ranges, notes, timeout, options=()):
    for name, text in ("ranges", ranges), ("notes", notes):
        with open(name, "w") as file:
            file.write(text)
    command = [os.environ["PROGRAM"], "notes", "--ranges", "ranges", *options]
    return subprocess.run(command, capture_output=True, text=True, timeout=timeout)


def processor_time():
    usage = resource.getrusage(resource.RUSAGE_CHILDREN)
    return usage.ru_utime + usage.ru_stime


def report(name, rows, seconds, may_lay_again=True):
    """Returns the report on these rows of (nest, day, (eggs, chicks)), which has to come in time.

    The time is that of all cores together, since other scripts run beside this one.
    """
    notes = "nest,date,eggs,chicks,view,remark\n"
    for at, (nest, day, (eggs, chicks)) in enumerate(rows):
        notes += f"{nest},{date(day)},{eggs},{chicks},clear,{at}\n"

    began = processor_time()
    result = run(ranges_file(may_lay_again=may_lay_again), notes, timeout=4 * seconds)
    taken = processor_time() - began
    print(f"{name}: {taken:.1f} s")
    assert taken < seconds, name
    assert (result.returncode, result.stderr) == (int("\nSuspect entries" in result.stdout), ""), name
    return result.stdout
