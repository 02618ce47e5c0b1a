# Notes

## Open questions about the spec
- **What is the range for laying?** It could be the days between one egg and the next, or the dates
  on which laying starts. The first is required (`laying`), and the second optional (`first-egg`).
- **Can a nest have a second clutch?** The spec gives no range for one, so a nest has one clutch in
  a file of notes, and a replacement clutch shows up as suspect entries.
- **Which nests are neighbors?** Those with consecutive numbers, unless the team lists the pairs.
- **What is one correction?** One entry, whether one of its counts is wrong or both, and by however
  much. A nest's contradictions are the corrections that its best history needs.

## Rules that must always hold
1. Every chick comes from exactly one earlier egg, and every proposed history keeps to the team's
   ranges.
2. No possible history needs fewer corrections than the proposed one, so nobody is sent back to a
   nest whose notes could all be true.
3. An entry is called suspect exactly when it doesn't fit the proposed history.
4. An obscured view sets only a minimum count, and never proves a loss.
5. A swap is suggested only between neighbors, and only if it reduces the two nests' combined
   contradictions.
6. No entry is silently left out. Notes that can't be read are refused, with their line numbers.
