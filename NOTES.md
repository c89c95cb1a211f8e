# Notes

## Open questions
- **What did the old bulletins look like?** SPEC.md gives no layout and no codes, so this project
  made its own, which legacy/bulletins.py describes. Real ones would need their own parser.
- **Can a bulletin revise last year?** For now it can't. Its totals are for its own year, so such a
  correction would be in no printed total. A year's last weeks therefore get few corrections, and
  a January bulletin with `R W52 +1` stops every snapshot from its date on.
- **Was a bulletin ever reissued?** For now, two bulletins for one week are refused, since the
  second might repeat the first's footnotes, or might add to them.
- **Should a past year's missing last bulletins be flagged?** For now, a folder with 2026-W51 and
  then 2027-W01 has no rows for weeks 52 and 53, so the year looks complete. A missing year has none
  either. They could be `no_bulletin`, but an archive of one season a year would be full of those.
- **Should a week be flagged if a later bulletin is missing?** For now it stays `reported` or
  `no_report`, though the missing one may have corrected it. The only signs are the `no_bulletin`
  week and the unassigned cases.
- **Are an L footnote's cases always new to the total?** For now they are, and they never come
  without one after an N. So totals of 3, `..`, 13 and 20, the last with `L W02 4`, give week 4 a
  count of 3. If the 13 already had those 4 cases, it's really 7, and should be `unseparated`.
- **Do districts get renamed or dropped?** For now, a new spelling is a new district, whose first
  total is unassigned, so the year's cases so far are under both names. And a district from last
  year has no rows, not even `no_report`, until one of this year's bulletins lists it.
- **Will the tables be opened in a spreadsheet?** For now they're for programs, so a district named
  `=A1` goes out as it is, and a spreadsheet would run it as a formula.
- **Should the delays count an `unseparated` week as a report?** For now they don't, since it has no
  count, so `reports` understates how many were on time when a bulletin is missing.

## Rules that must always hold
1. My snapshot never uses a bulletin that was published after its date.
2. A district's weekly counts and unassigned corrections add up exactly to its printed total.
3. A district that failed to report never looks as if it reported zero, nor the other way round.
4. A late correction goes to the week that its footnote names, and never counts as new cases.
5. If the bulletins don't say which week some cases belong to, I'm told so, and get no guess. No
   week has a negative count.
6. I get no numbers from a bulletin whose totals the old reader reads differently.

## Other rules
- After weeks with no total, a rise is the new week's only if each of those weeks has an L or an N
  footnote. Otherwise it's unassigned. If there's no rise to share out, the new week is 0.
- After a missing bulletin, whatever the footnotes don't explain is unassigned, since the missing
  one may have had corrections. Earlier weeks go without those.
- A fall that no footnote explains is unassigned, and its week is `unseparated`.
- A footnote is unassigned if it revises a week with no count, would make a count negative, or is a
  late report for a week that was already reported.
- An N footnote for a week that looked reported makes it `no_report` from then on. Any cases that it
  had are unassigned, it no longer counts in the delays, and an L footnote can fill it.
- A district that a bulletin leaves out is treated as having sent nothing.
- A district with no total yet has no `unassigned` row.
- Districts are matched by their exact names, which go into the CSV unaltered.
- A bulletin is refused if it's dated before its week was over, or before an earlier week's.
- It's also refused if it has a footnote that no row uses, a row with two footnotes for one week or
  two U footnotes, a number over 999,999,999, or no END.
- A .txt file whose date can't be read stops every snapshot, since it might belong in any of them.
  Hidden files and subfolders' files are ignored.
- The .txt may be in capitals. A subfolder whose name ends that way is an error.
- A date by which nothing had been published is an error, and not an empty table.
- `write` prints a bulletin for every week from a year's first to its last in the counts. It never
  replaces one, and writes nothing if one that's there is different. It doesn't look at the folder's
  other bulletins, so a clash with those, such as another disease, is only found when they're read.
