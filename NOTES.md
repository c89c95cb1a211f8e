# Notes

## Rules that must always hold
1. My snapshot never uses a bulletin that was published after its date, nor a corrected copy
   that was reissued after it.
2. A district's weekly counts and unassigned corrections for a year add up exactly to the latest
   total printed for that year by my snapshot's date, in either table. A copy's totals stand in its
   week's place, however late it came out.
3. A district that failed to report never looks as if it reported zero, nor the other way round.
4. A late correction goes to the week that its footnote names, and never counts as new cases.
5. If the bulletins don't say which week some cases belong to, I'm told so, and get no guess. No
   week has a negative count.
6. I get no numbers from a bulletin whose totals the old reader reads differently, in either year.
7. In any year that has rows, other than the latest in my snapshot, every district has exactly one
   row for each week of that year.
8. When `write` succeeds, its folder can be read. When it refuses, no file has been added or
   changed.
9. A revision of last year never changes this year's counts, and never counts as new cases.
10. No table mixes two issues of one week's bulletin.
11. The names of my files never decide which issue is used.
12. A week with a late report never looks as if it reported zero on time.

## Other rules
- After weeks with no total, a rise is the new week's only if each of those weeks has an L or an N
  footnote. Otherwise it's unassigned. If there's no rise to share out, the new week is 0.
- After a missing bulletin, whatever the footnotes don't explain is unassigned, since the missing
  one may have had corrections. Earlier weeks go without those.
- A fall that no footnote explains is unassigned, and its week is `unseparated`.
- After such a fall in a year's own table, the district's next rise that year, less its footnotes'
  cases, is `unexplained` too, and its week is `unseparated` unless it's marked N. A total that
  doesn't move in between is still a report of zero.
- A footnote is unassigned if it revises a week with no count, would make a count negative, or is a
  late report for a week that has cases or is `unseparated`.
- An N footnote for a week that looked reported makes it `no_report` from then on. Any cases that it
  had are unassigned, it no longer counts in the delays, and an L footnote can fill it.
- In either table, an L footnote for a week whose count stands at 0 acts as an N and then that L,
  even if the L is for 0 or the week was revised down to 0.
- A district that a bulletin leaves out of its own table is treated as having sent nothing. Leaving
  it out of last year's table says nothing.
- A row in last year's table lists its district in last year only, even if that year has no
  bulletin. Its footnotes act on last year's weeks by the rules above. Whatever else has changed
  since the district's previous total for that year, or 0, is `unexplained`. A reprint, as README.md
  describes it, changes nothing.
- A district with no total yet for a year, in either table, has no `unassigned` row.
- A bulletin is refused if it's dated before its week was over, or before an earlier week's.
- It's also refused if it has a footnote that no row uses, a row with two footnotes for one week or
  two U footnotes, a number over 999,999,999, or no END.
- It's refused if `Revised totals for` names any year but the one before its own, in four digits,
  comes twice or has no rows. So too if a row under it has `..`, repeats a district or names a week
  that last year didn't have. A mark that's in both tables has to fit both.
- A .txt file whose `Published:` date can't be read stops every snapshot, since it might belong in
  any of them. Hidden files and subfolders' files are ignored.
- A copy whose `Reissued:` isn't a date later than its `Published:` stops every snapshot from its
  `Published:` date on. Any other fault in a copy, or a clash with another issue, stops only those
  from the day that it was reissued.
- Until a copy's `Reissued:` date, its week's bulletin is missing if no earlier issue is there.
- Two issues of a week that clash are refused even if a later copy replaces both.
- The .txt may be in capitals. A subfolder whose name ends that way is an error.
- A date by which nothing had been published is an error, and not an empty table.
- `write` prints a bulletin for every week from a year's first to its last in the counts. It never
  replaces one, and writes nothing if one that's there is different. That's reported before any
  other fault in the folder. A copy under the name that `write` would use counts as different.
- `write` prints a row whose `for_year` is the year before as L, R or U in last year's table, and
  never prints N there. The total carries on from the counts, and not from other files in the
  folder. The row doesn't list its district this year, or add a bulletin to last year.
- `write` refuses any other `for_year` but the row's own year. It also refuses a last-year row that
  has no `cases`, names a week that its year didn't have, would make a count or total negative, or
  is for a district that the counts don't list in last year's own bulletins.
