"""Makes up a season's notes, and times the built program on them."""
import datetime
import os
import resource
import subprocess

RANGES = "clutch 2\nlaying 2 to 4\nincubation 34 to 37\nleaving 70 to 90\n"
FIRST_EGG = "first-egg 2026-10-20 to 2026-11-30\n"
RELAYING = "relaying 10 to 20\n"


def date(day):
    return datetime.date(2026, 10, 20) + datetime.timedelta(day)


def contents(lives, day):
    eggs = sum(laid <= day < hatched for laid, hatched, _ in lives)
    chicks = sum(hatched <= day < gone for _, hatched, gone in lives)
    return eggs, chicks


def side_by_side(days, first, second):
    return [(n, day, contents(lives, day)) for day in days for n, lives in [(1, first), (2, second)]]


def misnumbered(rows, slip_days, third):
    """A third nest is noted as nest 2."""
    rows = rows + [(2, day, contents(third, day)) for day in slip_days]
    return sorted(rows, key=lambda row: row[1])


def swapped(rows, slip_days):
    return [(3 - nest if day in slip_days else nest, day, seen) for nest, day, seen in rows]


def processor_time():
    usage = resource.getrusage(resource.RUSAGE_CHILDREN)
    return usage.ru_utime + usage.ru_stime


def report(name, rows, seconds, ranges=RANGES + FIRST_EGG + RELAYING):
    """Returns the report on these rows of (nest, day, (eggs, chicks)), which has to come in time.

    The time is that of all cores together, since other scripts run beside this one.
    """
    with open("ranges", "w") as file:
        file.write(ranges)
    with open("notes", "w") as file:
        file.write("nest,date,eggs,chicks,view,remark\n")
        for at, (nest, day, (eggs, chicks)) in enumerate(rows):
            file.write(f"{nest},{date(day)},{eggs},{chicks},clear,{at}\n")

    began = processor_time()
    command = [os.environ["PROGRAM"], "notes", "--ranges", "ranges"]
    result = subprocess.run(command, capture_output=True, text=True, timeout=4 * seconds)
    taken = processor_time() - began
    print(f"{name}: {taken:.1f} s")
    assert taken < seconds, name
    assert (result.returncode, result.stderr) == (int("\nSuspect entries" in result.stdout), ""), name
    return result.stdout
