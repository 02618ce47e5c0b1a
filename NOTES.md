# Notes

## Open questions about the spec
None.

## Rules that must always hold
1. Every chick comes from exactly one earlier egg, and every proposed history keeps to the team's
   ranges.
2. No possible history, of one clutch or two, needs fewer corrections than the proposed one. So a
   nest whose notes could all be true has no suspects, and is only to be looked at again if it's in
   a swap.
3. An entry is called suspect exactly when it doesn't fit the proposed history.
4. An obscured view sets only a minimum count, and never proves a loss.
5. A swap is suggested only between neighbors, and only if it reduces the two nests' combined
   contradictions.
6. Every line below the header that isn't blank is counted as an entry, or the notes are refused,
   with their line numbers.
7. The report says what was found. The histories as printed keep to the ranges and misfit exactly
   the listed suspects, and every swap that was found is listed.
8. When a season is given, no report rests on an entry outside it.
9. Neither a warning nor a season that includes every entry changes the report or the exit code.
10. A replacement is proposed only after a first clutch that was seen and wholly lost, and a clear
    view of the empty nest. Obscured views alone never prove that loss.
11. Adding `relaying` never gives a nest more suspects, and changes its history only if it gives
    fewer.
12. `--losses` changes nothing else in the report, nor the warnings, nor the exit code.
13. Hatching, and a chick's leaving, are never listed as losses.
14. No loss is listed on the word of a suspect entry.
15. Adding a blank view never changes which losses are listed, or what's said of any egg.
16. A nest that laid again has a loss listed on some day.
17. Nothing is given up for speed. However many entries are wrong, no search is cut short.

## Other rules
- One correction is one entry, whether one of its counts is wrong or both, and by however much. A
  nest's contradictions are the corrections that its best history needs.
- Whatever happens on a day has happened by that day's visits, so two visits on one day saw the same
  nest. Every range is at least one day.
- An egg may be lost at any time, or stay unhatched for good. It's never suspect for being overdue.
- A chick that's gone before the shortest time for leaving was lost. After that, it left. It can't
  come back, or stay past the longest time.
- A setback is an egg that never hatches or a chick that's lost. After corrections, one clutch beats
  two. Then ties go to fewer setbacks, to fewer eggs and to later dates, over both clutches.
- A loss is dated to a clear view that isn't suspect. One before a replacement is dated earlier if
  `relaying` requires that, or if the chick would by then have been old enough to leave.
- The line between two clutches names the earliest view of the empty nest, and of several that day,
  the lowest line.
- The notes may start or stop at any point in a nest's season. What comes after the last entry that's
  neither suspect nor a blank view is worded as due.
- A count above the clutch is suspect. A negative or missing count is refused, but for a blank in an
  obscured view. One unreadable line means no report.
- A lone CR inside quotes is refused, as a remark of several lines is.
- Every bad line is reported, unless the header itself is bad. Blank rows of any length are skipped.
- A line that's dated outside the season is refused for that, whatever else its cells say.
- Rows are compared as they were typed, but for quotes and spaces around a cell. So `01` doesn't
  repeat `1`, nor `Clear` `clear`. A pair of neighbors that's listed twice gets no warning.
- Remarks needn't be UTF-8, and are compared byte for byte. A message shows such a byte as `\x{e9}`.
- A column that's read can't be named twice. Others can.
- A swap exchanges all of the two nests' entries on some of the days that both were visited. It's
  built from runs of such days, the most helpful first, so other combinations may be missed. Ties go
  to fewer replacements, then to fewer setbacks, and then to fewer days.
- After a swap, a replacement has to be borne out by the entries that its nest then has.
- A swap gives way to a shorter one that does as well, if that has just one or two days, the same
  days but for one, or all the other days. Other shorter ones may be missed.
- Each pair of neighbors gets at most one swap, judged on the notes as written, so a nest may be in
  two that compete. Suspects and histories are also those of the notes as written.
- For `--losses`, a day whose entries are all obscured or suspect still had visits, and says `None.`
  A day outside the season isn't refused.
- An egg that was there at the visit before, and has since hatched and left, is taken off as a chick
  that left is.
