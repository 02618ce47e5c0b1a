# Impossible Nest Histories

Field workers visit numbered penguin nests every few days, and note the eggs and chicks that they can
see. `nestcheck` reads those notes and finds the most plausible life story behind each nest. It lists
the entries that don't fit, and neighboring nests whose notes look swapped, so that someone can look
again tomorrow.

## Running it
It needs two files: the notes, and your team's ranges for laying, incubation and leaving the nest. From
the top of this project, these commands build it and check the example's notes:

    stet build -o tmp/nestcheck
    tmp/nestcheck example/notes.csv --ranges example/ranges.txt

That prints:

    Checked 36 entries for 4 nests: 3 suspect entries, 1 possible swap.
    Look again at nests 11, 12 and 13.
    Laid again at nest 14.

    Possible swaps
      Nests 11 and 12, on 2026-11-26
        Swapping their notes would cut their contradictions from 2 to 0.

    Suspect entries
      Nest 11, 2026-11-26, line 18
        Noted 1 egg, but the history has 2 eggs.
      Nest 12, 2026-11-26, line 19
        Noted 2 eggs, but the history has 1 egg.
      Nest 13, 2026-11-18, line 16
        Noted 1 egg and 1 chick, but the history has 2 eggs.

    Histories
      Nest 11
        Egg 1: laid by 2026-11-06, hatched by 2026-12-13, due to leave by 2027-03-13
        Egg 2: laid by 2026-11-10, hatched by 2026-12-14, due to leave by 2027-03-14
      Nest 12
        Egg 1: laid by 2026-11-02, hatched by 2026-12-09, due to leave by 2027-03-09
      Nest 13
        Egg 1: laid by 2026-11-10, lost by 2026-12-22
        Egg 2: laid by 2026-11-14, hatched by 2026-12-21, due to leave by 2027-03-21
      Nest 14
        Egg 1: laid by 2026-10-31, lost by 2026-11-10
        Egg 2: laid by 2026-11-02, lost by 2026-11-10
        Replacement clutch, after the nest was seen empty on 2026-11-10 (line 13)
        Egg 3: laid by 2026-11-26, hatched by 2026-12-30, due to leave by 2027-03-30
        Egg 4: laid by 2026-11-30, due to hatch by 2027-01-06

Here, nests 11 and 12 were probably mixed up on November 26, and nest 13's chick was noted too early
to be real. Nest 14 lost its eggs and laid again, which isn't suspect.

The program exits with 0 if nothing is suspect, 1 if something is (as here), 2 if the input can't be
read, and 3 if the report couldn't be written. Warnings go to standard error, and only when no input
is refused. They change neither the report nor the exit code.

## The words that it uses
- An **entry** is one row of the notes, which says what someone saw at one nest on one day.
- A view is **clear** if the whole nest could be seen, so that its counts are exact. It's **obscured**
  if a sitting adult hid the contents, and then its counts are only minimums.
- A **blank view** is an obscured one that notes no egg and no chick. It says nothing about the nest.
- A **history** says when each of a nest's eggs was laid, and what became of it. The eggs that are
  laid in one series are a **clutch**, and a second clutch is a **replacement**.
- An entry is **suspect** if it doesn't fit its nest's history. Each needs one **correction**, whether
  one of its counts is wrong or both, and by however much.
- A nest's **contradictions** are the fewest corrections that any possible history of it needs. So it
  has as many contradictions as suspect entries.
- A **setback** is an egg that never hatches, or a chick that's lost. It isn't suspect in itself.
- A **swap** exchanges two neighboring nests' entries on some of the days that both were visited. It's
  only suggested if it would leave the two with fewer contradictions between them.

## What it reads
**The notes** are one season's, in CSV, with a row for each visit to a nest, in any order. They need
the five columns below, and any others are ignored. In an `obscured` view, a count may be left blank,
which is the same as 0.

    nest,date,eggs,chicks,view
    11,2026-12-14,0,2,clear
    11,2026-12-22,0,1,obscured

A row whose cells all equal an earlier row's, apart from spaces around them, gets a warning, and both
are still counted. Ignored columns are compared too, so two workers who give their names get no
warning.

**The ranges** are a text file:

    # Made-up ranges. Use your own team's. Both ends of each are included.
    clutch 2                            # the most eggs in a clutch
    laying 2 to 4                       # days from one egg to the next
    incubation 34 to 37                 # days from laying to hatching
    leaving 70 to 90                    # days from hatching to leaving the nest
    relaying 10 to 20                   # optional: days from a clutch's last loss to a new egg
    first-egg 2026-10-20 to 2026-11-30  # optional: when the first clutch may start
    season 2026-10-01 to 2027-04-30     # optional: when entries may be dated

An entry that's dated outside the `season` is refused, which catches a mistyped year. The season
limits only the entries, so a history may reach outside it.

**Neighbors** are nests with consecutive numbers. If yours aren't, add `--neighbors FILE`, which is
CSV with the columns `nest` and `neighbor`, and a row for each pair. One warning names all the listed
nests that have no notes, since their pairs can't be tried.

In both CSV files, **a row is one line.** Every line with an unmatched quote is refused, even in a
column that's ignored. So a remark can't have several lines, and a ditto mark (`"`) has to be written
out. The separator is the first of comma, semicolon, tab and bar (`|`) that gives the header every
required column.

## Reading the report
- A history is *possible* if it keeps to the ranges, and to the rules below for a replacement. The
  report gives a possible one with the fewest suspect entries. Of two that fit equally well, one
  clutch beats two, and then the one with fewer setbacks wins.
- Its dates are the latest that suit it, and so are worded "by". Where the ranges require it, a loss
  before a replacement is dated earlier than the clear view that shows it.
- What comes after a nest's last entry that's neither suspect nor a blank view is worded as due.
- A history without eggs says `no eggs seen` if all the entries on the nest's latest date are blank
  views, and otherwise `no eggs`.
- Laying again isn't suspect. The line between the clutches names the first view of the empty nest,
  so that it can be checked.
- When the notes can't say which entry is wrong, a suspect has a line "Or this is right, and the
  notes are wrong on…", with one alternative. It needs as many corrections as the proposed history,
  so one that names several entries also clears other suspects.
- Swaps that clear up the most come first.

## Nests that lay again
A replacement clutch is only considered if the ranges have `relaying`, and then only if:
- The first clutch failed wholly. Every egg was lost, or hatched and its chick was lost. A chick that
  left, or an egg that stays, rules it out.
- The first clutch was seen. An entry that fits the history, clear or obscured, notes an egg or a
  chick of it.
- The nest was seen empty. A clear view notes no eggs and no chicks, on or after the day of the last
  loss, and before the day of the replacement's first egg.

A nest has one replacement at most. `clutch`, `laying`, `incubation` and `leaving` apply to each
clutch by itself, and `first-egg` only to the first. A history that breaks any of this isn't
possible, however well it would fit.

## A day's losses
To see where to look for the cause of a loss, add `--losses DATE`:

    tmp/nestcheck example/notes.csv --ranges example/ranges.txt --losses 2026-11-10

That adds one section, straight after the summary, and changes nothing else:

    Losses on 2026-11-10
      Nest 14, line 13
        Noted an empty nest, down from 2 eggs on 2026-11-06.

A nest is listed if a clear view that day notes fewer eggs and chicks, added together, than its
history has at its visit before. That's its latest earlier date with an entry that's neither suspect
nor a blank view, and a nest that has none isn't listed.
- "Down from" gives what the history has on that date, which may include an egg that nobody saw.
- Chicks that have left since are taken off before comparing, even if they were still eggs on that
  date. "Down from" still shows them.
- Suspect entries are passed over. So are obscured views, which never prove a loss. Of several
  entries that show one, the lowest line is named.
- If no nest is listed, the section says `None.`, or `No visits.` if no entry has that date.
- DATE may be any day, even one outside the season, and later entries still count toward the
  histories. One that isn't a real date, written as in the notes, is refused with exit code 2.
- A nest that laid again is listed on some day.

## Limits
The report gives the most plausible story, which may not be what really happened.

**Histories and suspects**
- A history can have an egg that nobody saw, if that lets more entries fit. For example, where no clear
  view rules it out, a first clutch may get one more egg, which is lost late enough for `relaying`.
- A chick that's lost near leaving age, or whose age isn't known, can be taken to have left. A chick
  that left can also be taken for one that was lost.
- True notes can be suspect, as when a nest lays again without having been seen empty. Without
  `relaying`, a replacement clutch shows up as suspect entries, and often as a swap too.
- A single miscount in a nest that has emptied can pass for a replacement.
- Each row is one observation, so a miscount that's pasted twice can outvote a right entry.
- Without a `season`, dates are taken as written, so a mistyped year can go unnoticed or make a right
  entry the suspect.

**Swaps**
- A swap that removes a single contradiction is often just a miscount that happens to fit next door.
- A nest that lays after `first-egg` ends can get a convincing swap, though its notes are true.
- A swap can name days that were all noted rightly, and none of those that were really mixed up.
- Rarely, a swap is missed, or names more days than it needs to. For example, two mix-ups that only
  help when both are undone can be missed.
- Only visits on the same day are swapped, so neighbors that are never visited on the same day never
  get a swap.
- A list of neighbors with no rows turns swaps off, and pairs in a third column are ignored. Neither
  gets a warning.

**A day's losses**
- Not every loss in a history gets listed. For example, a new egg can make up the total, or an egg can
  come and go between two visits.
- A listed loss may rest on an entry that the same report would swap.
- Two visits on one day are taken to have seen the same nest. So a loss between them makes one of them
  suspect, and may not be listed that day.

**Time**
- Each egg that's added to `clutch` makes the program at least ten times slower, so above 4 it prints a
  warning.
- Notes with many wrong entries are slow to check. With a clutch of 3 or more, or with far wider ranges
  than the example's, the slips that are timed under [Speed](#speed) can take minutes or longer.

## What's proved
These hold for any entries and ranges, once they've been read. They're about what the program finds.
That the report then prints all of it, and rightly, is only tested.

**Histories and suspects**
- Each chick comes from exactly one earlier egg, and each history keeps to the ranges.
- The suspects are exactly the entries that don't fit the history, and no possible history has fewer.
- A suspect gets an alternative exactly when a possible history fits it, with no more suspects in all.
  The entries named are those that would then become suspect.
- An obscured view is only a minimum. A nest that's only been seen obscured has no losses and no
  replacement.
- Every loss is dated to a clear view that isn't suspect, except where the ranges need a loss before a
  replacement to be earlier.
- A replacement only follows a first clutch that was seen and wholly lost, and a clear view of the
  empty nest that isn't suspect.
- Adding `relaying` never gives a nest more suspects, and changes its history only if it gives fewer.

**Swaps**
- A suggested swap is between neighbors, on days when both were visited. Its counts of contradictions,
  before and after, are right, and the second is lower.
- Every pair of neighbors is tried, and every swap that's found is kept, with those that clear up the
  most first. That a helpful swap is found at all is only tested.

**A day's losses**
- The nests, lines and counts that are found are exactly those that the rule above gives.
- Each rests on a clear view that isn't suspect, and on an egg or a chick that the history has as lost
  since the visit before. What the history has as hatching or leaving never counts.
- A nest that laid again has a loss listed on some day.
- Given a nest's history, its blank views make no difference to the losses. That they don't change
  which of several equally good histories is proposed is only tested.
- `--losses` adds its section after the summary, and changes nothing else in the report.

**The whole run**
- Every nest that was read is checked. The nests to look at again are exactly those that have a
  suspect or are in a swap.
- Once the report is printed, the exit code that's chosen is 0 if a possible history fits all of each
  nest's entries, and 1 if not. With 0, there are no swaps either.

**Parts of reading**
- A CSV file gives as many rows as it has lines below its header, leaving out blank ones, or else it's
  refused. Grouping the entries puts each under its own nest, once, in order of date. That nothing is
  lost between those two steps is only tested.
- If the ranges have a season, no entry outside it is used.
- The listed neighbors that are found to have no notes are exactly those that have none, each once and
  in rising order.
- There's no warning if an input is refused.

## What's only tested
- **All that the report prints,** except that a date is spelled as the right day. Tests read random
  reports back from their text, and check every date, count, line number and nest against a model that
  lists every history of a small world. A script reads back the histories, suspects and nests to
  revisit of a made-up colony of 1,000 nests, and of one of 400 where some lay again. Both check which
  nests are said to have laid again, and which view of the empty nest is named. The random reports are
  run again with blank views added, which must change no loss and nothing that's said of an egg.
- **The words of a day's losses,** the nests' order as printed, the choice between `None.` and
  `No visits.`, and that the option leaves the warnings alone. The same tests and scripts check them.
- **What "keeps to the ranges", "possible" and "fits" mean.** The proofs share those definitions
  with the code. The model has its own.
- **Finding the swaps that help, and which days they name.** In the model's world, no single run of
  days would help more than what's suggested, and the shorter swaps that NOTES.md lists would all do
  worse. Nests with many contradictions have their swaps scored in a quicker way, which is tested to
  give the same scores and to pick the same days.
- **The rest of reading:** that a sound file is accepted, the ranges, the list of neighbors, the
  separator, what a cell says, which lines are blank, and that each bad line is named.
- **That a season accepts the entries inside it,** and then changes nothing in the report.
- **The warnings:** which rows repeat, and that each warning is printed, in the right words.
- **That the program ends, and without a panic.** Arithmetic and indexes are checked as it runs,
  wherever the compiler couldn't show them to be safe.

## Speed
With a clutch of 2, 50 visits a nest and 1 entry in 100 miscounted, four cores check 400 nests in half
a second and 15,000 in 15 seconds. With `relaying`, and 1 nest in 10 laying again, 400 nests take 0.6
seconds (2.4 on one core) and 15,000 take 25. `test/relaying.sh` prints the time for those 400. With
150 daily visits, 400 nests take 5 seconds, or 27 with `relaying`.

Looking for swaps takes most of that, and is slower the more visits there are and the more entries are
wrong. These are the seconds for two nests over 150 days, with the example's ranges. `test/slips.py`
and `test/drawn_slips.py` try such notes, and fail if they're slow.

| What's wrong | Visits every third day | Every second day | Daily |
|-|-|-|-|
| A third nest is noted as one of them all season | 0.2 | 0.3 | 2 |
| They're swapped on every other visit | 0.4 | 1.5 | 7 |
| They're swapped on every third visit | 0.2 | 0.6 | 1.5 |
| One raises three chicks | 0.1 | 0.1 | 0.3 |
| Chicks wander, and are often missed | 0.3 | 0.6 | 3 |
| The notes are pure noise | 0.6 | 8 | 40 |

## Working on it
NOTES.md has the rules that a change has to keep. These two commands check all the proofs and tests:

    stet prove --thorough
    stet test --thorough --scripts

| To change | Start in |
|-|-|
| The command, and how it reads its files | `src/main.stet`, `notes.stet`, `ranges.stet` and `neighbors.stet` |
| Which histories are possible | `src/history.stet` |
| The search for the best history | `src/search.stet`, `clutch_search.stet` and `relaying.stet` |
| Swaps | `src/swaps.stet` |
| What's printed | `src/report.stet` and `losses.stet` |

A module's tests are beside it, and those of the whole command are in `src/main.tests` and
`src/command/`. The scripts in `test/` run the built program. `src/model.tests`, `src/reader.tests` and
the scripts have their own reading of the rules, so they must never call the code that they check.
