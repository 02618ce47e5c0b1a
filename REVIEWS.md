# Reviews

## 2027-01-09, after `--losses`
One bug was found, which is about time. No wrong answer, lost entry or panic was found.

### Bug: one nest with many conflicting entries holds up the report for minutes
**Input.** A worker takes nest 3 for nest 2 all season, so nest 2 has two entries for each visit.
That's the kind of slip that the program is for. Use example/ranges.txt, and the notes that this
prints, given the days between visits:

    import datetime, sys
    nests = [(1, [(10, 45, 125), (13, 48, 128)]), (2, [(20, 55, 135)]), (2, [(15, 30, 30), (18, 30, 30)])]
    print("nest,date,eggs,chicks,view,worker")
    for day in range(0, 150, int(sys.argv[1])):
        date = datetime.date(2026, 10, 20) + datetime.timedelta(day)
        for worker, (nest, lives) in enumerate(nests):
            eggs = sum(laid <= day < hatched for laid, hatched, _ in lives)
            chicks = sum(hatched <= day < gone for _, hatched, gone in lives)
            print(f"{nest},{date},{eggs},{chicks},clear,{worker}")

**Right answer.** A report in seconds, with a suspect for each day on which nest 2's entries differ.
It's two nests with a clutch of 2. README.md gives about 2 seconds a nest for pure noise, and 31
seconds for 400 nests that are visited daily. With the third nest numbered 3, the daily notes take
0.1 s.

**What it did.** It gives no warning, and prints nothing for any nest until it's done.

| Days between visits | Entries | Time | Without `relaying` |
|-|-|-|-|
| 3 | 150 | 21 s | 3 s |
| 2 | 225 | 154 s | not timed |
| 1 | 450 | stopped after 9 minutes | 375 s |
| 1, with nest 1's rows left out | 300 | stopped after 9 minutes | 35 s |

The last row has no neighbors, so it isn't only the search for swaps. If the daily slip lasts just 30
days from 2026-12-01, it takes 1.4 s, and for 60 days, 18 s. Two made-up colonies in one file, both
numbered 1 to 10 and visited every third day, took 100 s.

### For the owner to decide
Each of these follows the written rules, and could still mislead the team. The entries are one nest's,
and are clear views unless they say otherwise. The ranges are the example's, without `first-egg`.

1. **A wholly lost clutch can drop off `--losses`.** Take 2 eggs on 11-02 and 11-06, an obscured view
   on 11-08 and an empty nest on 11-12. The loss is listed for 11-12. Add 1 egg on 11-18 and 2 on
   11-22, and 11-12 says `None.`, as the loss is now dated 11-08. In a made-up colony with true notes
   and 3 nests in 10 laying again, 12 of the histories' 904 losses weren't listed, on their day or
   later. README.md names this gap, and also a loss that a new egg makes up for.
2. **A loss can be listed for an egg that nobody saw.** Keep the example's `first-egg`, which ends on
   11-30. Take an empty nest on 11-28, a blank obscured view on 11-30, an empty nest on 12-02, and 1
   egg on 12-04 and 12-08. Nothing is suspect, since the history adds an egg on 11-30, and 12-02 says
   "Noted an empty nest, down from 1 egg on 2026-11-30." Without the blank view, it says `None.` Should
   a late first egg be suspect instead? README.md mentioned an unseen egg only for `relaying`.
3. **One later miscount can turn a chick's leaving into a listed loss.** Take an empty nest on 11-01,
   1 egg on 11-02, 1 chick on 12-07 and 02-12, and an empty nest on 02-18. The chick left. Add a wrong
   1 egg on 02-26 and an empty nest on 03-02. Now the chick was lost, 02-18 lists it, the nest "laid
   again", and nothing is suspect.
4. **Chicks of unknown age are taken to have left.** A nest that's first noted with 2 chicks on 12-10,
   and is empty on 12-14, gets `None.` and eggs "laid by 2026-08-30". Only `first-egg` prevents that.
5. **A loss between two visits on one day isn't listed that day.** With 2 eggs on 11-02, and 2 and
   then 1 on 11-06, the 1 is suspect, and 11-06 says `None.` The nest is still to be looked at again.
6. **A swap can name only days that were right,** and it offers no alternative, as a suspect does.
   With one run of days swapped in otherwise true notes, that was so for 7 of 174 suggested swaps, and
   for 15 of 189 where some nests lay again. No other run would have helped more.
7. **True notes of a replacement are suspect if the empty nest was hidden.** Take 2 eggs on 11-02 and
   11-06, an obscured view on 11-14, 1 egg on 11-22, 2 on 11-26 and 12-20, and 2 chicks on 12-31. The
   first two entries are suspect, and the lost clutch is in neither the history nor the losses.
8. **Two slips that README.md names also reach `--losses`.** A miscount that's pasted twice is listed
   as a loss, with the warning about repeats. Without a `season`, an empty nest whose year is mistyped
   can be taken for a visit before laying, so its loss is missed and nothing is suspect.

The open question in NOTES.md, on obscured views, looks rightly decided. SPEC.md requires it.

### What was tried
- **Losses:** five runs through the 40 visiting days of 1,000 made-up nests, with shuffled rows,
  skipped and double visits, miscounts and replacements, and with the notes whole or cut off at that
  day. Each section matched a separate reading of the rule. With whole notes, the rest of the report,
  the warnings and the exit code were compared too, and never changed.
- **Swaps:** 900 pairs with a planted swap. Both counts were right, and no single run of days did
  better. In 243 more swaps of several days, none of the shorter ones in NOTES.md did as well.
  Shuffling the rows changed only the line numbers.
- **Reading:** line ends, byte order marks, UTF-16, Latin-1, stray quotes, separators, short rows, a
  file pasted twice, empty files, a link, a folder, odd numbers and dates, the largest counts and
  ranges, and the ends of the calendar. Each file of notes was read rightly or refused.
- **Size:** 15,000 nests of 50 visits with `relaying` took 17 s. Wrong ranges, exchanged columns, two
  seasons in one file and clutches of 3 and 4 were timed too. With daily visits and 3 entries in 100
  miscounted, 40 nests took 28 s.

## 2027-01-09, a second look
This looked where the review above didn't. One more bug was found, which is also about time. No wrong
answer, lost entry or panic was found. The bug above is still open.

### Bug: two nests that are swapped on every other visit hold up the report for minutes
**Input.** Two workers take turns, and one has nests 1 and 2 the wrong way round. That's the slip that
swaps are for. Unlike above, each nest has just one entry a day. Use example/ranges.txt, and the notes
that this prints, given the days between visits:

    import datetime, sys
    nests = [[(10, 45, 125), (13, 48, 128)], [(20, 55, 135)]]
    print("nest,date,eggs,chicks,view")
    for visit, day in enumerate(range(0, 150, int(sys.argv[1]))):
        date = datetime.date(2026, 10, 20) + datetime.timedelta(day)
        for nest, lives in zip((2, 1) if visit % 2 else (1, 2), nests):
            eggs = sum(laid <= day < hatched for laid, hatched, _ in lives)
            chicks = sum(hatched <= day < gone for _, hatched, gone in lives)
            print(f"{nest},{date},{eggs},{chicks},clear")

**Right answer.** A report in seconds, with a swap that clears every contradiction. README.md gives
about 2 seconds a nest for pure noise, and 31 seconds for 400 nests that are visited daily. Rightly
numbered, the daily notes take under 0.1 s, and with 60 days in a row swapped, 2 s.

**What it did.** It gives no warning, and prints nothing until it's done. Where it finished, the swap
cleared every contradiction.

| Days between visits | Entries | Time | Without `relaying` | With no neighbors listed |
|-|-|-|-|-|
| 3 | 100 | 14 s | 5 s | 0.2 s |
| 2 | 150 | 107 s | 51 s | 0.9 s |
| 1 | 300 | stopped after 9 minutes | stopped after 9 minutes | 18 s |

Daily notes of two nests were also slow in these cases, so try a fix on them too:
- With every third visit swapped, they took 96 s.
- With nothing swapped, and nest 2 truly raising three chicks, they took 49 s. Its lives were nest
  1's and `(16, 51, 131)`. Alone, that nest takes 0.1 s.
- With nothing swapped, and chicks that wander, so that each count of them after day 75 is drawn from
  0 to the true one, they took 81 s.

### For the owner to decide
These follow the written rules. The ranges are the example's, and views are clear unless noted.

1. **A loss can be listed for an entry that the same report would swap.** Nest 1 has 2 eggs on 11-06
   and 11-10. Nest 2 has 1 egg on those days and on 11-02. Swap their entries for 11-14. The swap is
   suggested, but nest 1's entry isn't suspect, so `--losses 2026-11-14` lists it, with no hint.
2. **Blank obscured views make a history say "hatched" and "left".** Take 2 eggs on 11-06, and blank
   obscured views on 12-20 and 03-20. Both eggs are given as hatched and left, though no chick was
   ever seen. A nest that has only blank obscured views is given as "no eggs".
3. **A late nest with true notes can get a convincing swap.** In the script above, with visits every
   third day and nothing swapped, give nest 2 the lives `(50, 85, 160)` and `(53, 88, 163)`. It lays
   nine days after `first-egg` ends. Swapping 11-16 "would cut their contradictions from 8 to 1",
   since next door's eggs then pass for a lost first clutch. Nothing mentions `first-egg`.
4. **An old chick's loss can pass for leaving, and its sibling's leaving for a loss.** With true notes
   of 1,000 nests, every third day and checked each evening, 708 losses were listed and 29 weren't.
   Of those, 21 were chicks lost at 62 to 69 days. The reverse is rare. With daily visits, and the
   lives `(11, 45, 115)` and `(14, 49, 116)`, the whole season's notes list the first one's leaving on
   02-12. README.md names the reverse, but doesn't say that a lost chick can be taken to have left.
5. **Neighbors can be dropped without a word.** A list with only its header turns off all swaps, and
   one with the columns `nest,neighbor,neighbor 2` loses the pairs in its third column.

### What was tried
- **Printing, with odd ranges:** 490,000 random nests with clutches of 1 to 3, short or exact ranges,
  double visits and wrong counts. Each printed history kept to `incubation` and `leaving`, and misfit
  exactly the listed suspects. No egg was called overdue too soon.
- **Losses against what really happened,** and not against the rule: eight runs through a season of
  1,000 nests with true notes. Of about 4,800 listed, only the one in point 4 was no loss.
- **Swaps against every set of days:** 5,983 pairs with two or three days swapped at random, and
  something suspect. The counts were always right. 48 swaps were missed, 21 cleared only some of the
  contradictions, and 48 named more days than were swapped. That fits README.md's "rarely".
- **The command:** repeated, empty and missing arguments, pipes, a pipe that stalls for 35 s, a closed
  output, the report as input, and one core. An option that's given twice takes its last value. All 24
  given cases pass.
- **Other colonies and slips:** 400 nests with mostly obscured views, a clutch of 1 or 3, wide ranges,
  numbers off by one, or a wrong month or year took 15 s at most, and 31 s with every obscured view
  typed as clear. Visits every third day for a whole year, with `relaying 7 to 120`, took 20 s for 100
  nests.
