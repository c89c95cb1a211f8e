# Notes

## Rules that must always hold
1. My snapshot never uses a bulletin that was published after its date, nor a corrected copy
   that was reissued after it.
2. A district's weekly counts and unassigned corrections for a year add up exactly to the latest
   total printed for that year by my snapshot's date, in either table. A copy's totals stand in its
   week's place, however late it came out.
3. A district that failed to report never looks as if it reported zero, nor the other way round. A
   week with a late report never looks as if it reported zero on time.
4. A late correction goes to the week that its footnote names. Neither it nor a revision of last
   year ever counts as new cases, and a revision of last year never changes this year's counts.
5. If the bulletins don't say which week some cases belong to, I'm told so, and get no guess. No
   week has a negative count.
6. I get no numbers from a bulletin whose totals the old reader reads differently, in either year.
7. In any year that has rows, other than the latest in my snapshot, every district has exactly one
   row for each week of that year.
8. When `write` succeeds, its folder can be read. When it refuses, no file has been added or
   changed.
9. No table mixes two issues of one week's bulletin, and the names of my files never decide which
   issue is used.

## Other rules
### Counts
- A footnote in either table is `unplaceable` if it revises a week with no count, would make a count
  negative, or is a late report for a week that has cases or is `unseparated`.
- In either table, an N footnote makes a week that looked reported `no_report` from then on. The
  week no longer counts in the delays, and an L footnote can fill it. An L for a week that stands at
  0 acts as an N and then that L, even if the L is for 0 or the week was revised down to 0.
- If a row's N footnote names its own week, whatever its footnotes don't explain is `unexplained`.
  That still counts as a fall, or as the first rise after one.
- A district that a bulletin leaves out of its own table is treated as having sent nothing. Leaving
  it out of last year's table says nothing.
- A district with no total yet for a year, in either table, has no `unassigned` row. Its first total
  is measured from 0.

### Reading a folder
- The .txt may be in capitals. A subfolder's files are ignored, but a subfolder whose name ends that
  way is an error.
- A date by which nothing had been published is an error, and not an empty table.
- A bulletin is refused if it's dated before its week was over, or has a footnote that no row uses,
  a row with two footnotes for one week or two U footnotes, a number over 999,999,999, or no END.
- It's refused if `Revised totals for` names any year but the one before its own, in four digits,
  comes twice or has no rows. So too if a row under it has `..`, repeats a district or names a week
  that last year didn't have. A mark that's in both tables has to fit both.
- A copy whose `Reissued:` isn't a date later than its `Published:` stops every snapshot from its
  `Published:` date on. Any other fault in a copy, or a clash with another issue, stops only those
  from the day that it was reissued, and does so even if a later copy replaces it.
- Until a copy's `Reissued:` date, its week's bulletin is missing if no earlier issue is there.

### Writing
- `write` prints a bulletin for every week from a year's first to its last in the counts.
- It writes nothing if a file under one of those names is different, even if that's a corrected
  copy. This is reported before any other fault in the folder.
- It prints a row whose `for_year` is the year before as L, R or U in last year's table, and never
  prints N there. The total carries on from the counts, and not from other files in the folder. The
  row doesn't list its district this year, or add a bulletin to last year.
- It refuses any other `for_year` but the row's own year, and a last-year row that names a week that
  its year didn't have, or would make a count or a total negative.
