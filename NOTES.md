# Notes

## Open questions about the spec
None.

## Rules that must always hold
1. Every chick comes from exactly one earlier egg, and every proposed history keeps to the team's
   ranges.
2. No possible history, of one clutch or two, needs fewer corrections than the proposed one. So a
   nest whose notes could all be true has no suspects, and is only to be looked at again if it's in
   a swap.
3. The report says what was found. The histories as printed keep to the ranges, an entry is listed
   as suspect exactly when it doesn't fit its nest's history, and every swap that was found is listed.
4. An obscured view sets only a minimum count, and never proves a loss. Adding a blank view never
   changes which losses are listed, or what's said of any egg.
5. A swap is suggested only between neighbors, and only if it reduces the two nests' combined
   contradictions.
6. Every line below the header that isn't blank is counted as an entry, or the notes are refused,
   with their line numbers. When a season is given, no report rests on an entry outside it.
7. A replacement is proposed only after a first clutch that was seen and wholly lost, and a clear
   view of the empty nest. A nest that laid again has a loss listed on some day.
8. Adding `relaying` never gives a nest more suspects, and changes its history only if it gives
   fewer.
9. Hatching and a chick's leaving are never listed as losses, and no loss is listed on the word of a
   suspect entry.
10. A warning, a season that includes every entry and `--losses` each leave the rest of the report
    and the exit code as they would be without it. `--losses` doesn't change the warnings either.
11. Nothing is given up for speed. However many entries are wrong, no search is cut short.

## Other rules
**Histories**
- Whatever happens on a day has happened by that day's visits.
- The notes may start or stop at any point in a nest's season.
- An egg may be lost at any time, or stay unhatched for good. It's never suspect for being overdue.
- A chick that's gone before the shortest time for leaving was lost. After that, it left. It can't
  come back, or stay past the longest time.
- Of histories that tie on setbacks too, the one with fewer eggs wins, and then the one with later
  dates. All three are counted over both clutches.
- A loss before a replacement is dated earlier than its clear view only if `relaying` requires that,
  or if the chick would by then have been old enough to leave.
- If the nest was first seen empty by several entries on one day, the line between two clutches
  names the lowest of their lines.

**Swaps**
- A swap takes all of both nests' entries on its days. It's built from runs of days, the most helpful
  first. Ties go to fewer replacements, then to fewer setbacks, and then to fewer days.
- A swap gives way to a shorter one that does as well, if that has just one or two days, the same
  days but for one, or all the other days.
- After a swap, a replacement has to be borne out by the entries that its nest then has.
- Each pair of neighbors gets at most one swap, so a nest may be in two that compete. Swaps, suspects
  and histories are all judged on the notes as written.

**Reading**
- Every range is at least one day.
- A count above the clutch is suspect, and not refused. A negative count is refused, and so is a
  missing one in a clear view.
- One unreadable line means no report. Every bad line is named, unless the header itself is bad.
- A line that's dated outside the season is refused for that, whatever else its cells say.
- Blank rows of any length are skipped. A lone CR inside quotes is refused.
- A column that's read can't be named twice. Others can.
- To find repeats, rows are compared byte for byte, once quotes and the spaces around a cell are taken
  off. So `01` doesn't repeat `1`, nor `Clear` `clear`.
- Remarks needn't be UTF-8. A message shows a byte that isn't as `\x{e9}`.
