# Reviews

## 2027-01-08, at b8a5133
**No bug found.** These were tried on the built program:
- 400 random folders with copies, gaps and revisions of last year, on random dates. All four tables
  matched those of each week's latest issue alone, the counts added up, and the delays matched a
  count from the dates. Damaging a few bytes of one file in each caused no panic.
- Odd district names, file names (not UTF-8 too), dates and line endings. Files cut short, repeated,
  joined together and reached through links. The days either side of `Reissued:`.
- `write` with odd CSV, numbers and years, four runs at once, killed and run again, and from a pipe.
  A table printed to a full disk, and into the folder being read.
- 200,000 districts, 150 years, and every week revised in every bulletin, each in 7 s or less.
  Thirty years of 3,200 districts took 17 s and 1.9 GB to read, and 87 s to write.

### For the owner to decide
Each of these is documented or could be intended, but could hurt a user. The worst come first.
Totals are one district's, from week 1.

1. **Keeping a copy can spoil the next week's count.** Take totals of 4, 70 (a misprint for 11) and
   20, the last with `R W02 -59`. They give the true counts, 4, 7 and 9. Add a copy of week 2 that
   says 11, and week 3 is `reported` as 68, with -59 unassigned. If week 3 carried the misprint on,
   as 79 with no footnote, it's 68 with nothing unassigned. Should a week be `unseparated` if it
   came out before a copy that changed the total before it?
2. **`write` ignores a misspelt `for_year` column.** With the heading `For_Year`, `for year` or
   `for_year` with a space beside it, the row `2026,2,A,1,3,,2025` adds 3 cases to week 1 of 2026,
   and not of 2025. It exits 0, and won't replace those bulletins once the heading is mended. Should
   it refuse a column that it doesn't know?
3. **A week can stay a reported zero after a footnote says that it had no count.** Totals of 4, 4
   and 12, the last with `L W02 5`, leave week 2 `reported` as 0, with 5 unassigned. NOTES.md says
   so, but it sits badly with rules 3 and 4, and an N footnote does overturn such a zero.
4. **Any line shaped like a row is a district.** A `Total  9` line under rows of 4 and 5 makes 18
   cases in the delays. `Revised totals for  2025`, with two spaces, is a district with 2,025 new
   cases, and the rows under it count as this year's, unless one repeats a district.
5. **A copy is passed over in silence if its name doesn't end in .txt,** as with a second download
   saved as `2026-W02.txt.1`. The misprint is used, so in that sense a name decides (rule 11).
6. **A late report can be taken off twice.** Totals of 3, `..`, 13 and 20, the last with `L W02 4`,
   give week 4 as `reported`, 3. It was 7 if the 13 already held those cases.
7. **A copy can't mend every misprint.** If the first issue has `1l` for a total, or `Measels` for
   the disease, the folder is refused until that file is taken out, as the ticket asks.
8. **One file can stop every earlier snapshot,** if it has lost its title or gained a line above
   `Published:`. A link to a bulletin outside the folder does too, with exit 2 and advice about
   package.stet that a user can't follow.
9. **README.md's other warnings all hold, and the output flags none of them.** A misspelt district
   has its year's cases under both names. A year with no bulletin has no rows. Earlier weeks stay
   `reported` after a missing bulletin. `=A1` goes out as it is. Cases that first appeared in a
   June copy of week 1 have a delay of 0.

## 2027-01-08, second review, at 39fc466
**No bug found.** These were tried on the built program, away from what the review above covered:
- `--as-of` empty, malformed, misplaced and given twice (the last wins). Folders named with `.`,
  `..`, links and shell characters. Dangling links and pipes in the folder.
- Other locales, an empty environment, closed streams, and Python files in the working folder.
- 300 shuffled sets of counts across a new year, with names such as `END`, `..` and `Reissued: …`.
  After `write`, the snapshots on up to three dates each gave back the counts that had been sent.
- Each line of a copy with both tables deleted, repeated, joined to the next and moved (400 files).
  Each was refused or made no difference, unless what was left was another well-formed bulletin.
- CSV from a spreadsheet, with repeated headings, too many cells, times for dates, and cut short.
- Time grows in line with the counts. A million rows take about 10 s to write and 2 s to read, over
  20 years or one. 10,400 small bulletins take 2 s to write.

### For the owner to decide
As above, each is documented or could be intended, and the worst come first.

10. **The week after an unexplained fall gets the whole rebound.** Totals of 40, 0 (printed for a
    district that sent nothing) and 52 give week 3 as `reported`, 52, though weeks 2 and 3 had 12
    between them. Week 2 is `unseparated`, with -40 unassigned. Should week 3 be too (rule 5)?
11. **A copy that fills in a `..` is overruled by the older bulletin after it.** Take totals of 4,
    `..` and 13, the last with `N W02`, so that week 3 is 9. Add a copy of week 2 that says 11,
    reissued after week 3 came out. Week 2 stays `no_report`, its 7 cases are `retracted`, and week
    3 falls to `reported`, 2. With 20 and `L W02 7` in week 3, week 2 is 7, but week 3 is again 2
    and not 9. This is point 1 by another road, and it needs no misprinted number.
12. **A footnote that's printed again is applied again.** Last year ends at 520, with 10 in week 52.
    If three January bulletins each restate it as 523 with `R W52 +3`, week 52 is `reported` as 19
    and not 13, with -6 unassigned. Within a year there's no sign at all: totals of 4, 14 and 23,
    the last two with `R W01 +3`, give 10, 7 and 6.
13. **A copy that mends the `Week:` line doesn't replace its first issue.** If the folder's first
    bulletin says `2025-W01` for `2026-W01`, its 4 cases are in both years once the copy is added.
    If week 3 (total 20, after 4) was headed week 2, and the real week 2 is lost, the copy leaves
    week 2 `reported` as 16 and week 3 as 0. Both exit 0. Should two weeks with one `Published:`
    date and the same rows be flagged?
14. **A silence is treated in two ways.** Totals of 4, `..` and 13 leave week 3 `unseparated`. But
    4, 4 with `N W02`, and 13 give it as `reported`, 9, though week 2 is `no_report` in both.
    NOTES.md allows this, and `write` relies on it. README.md's "follows a silent week for which
    the row has no L or N footnote" is proved only of a week with no total, and should say so.
15. **A wrong date on a late copy can fix it in place.** `Reissued: 2062-01-27`, for 2026, is
    accepted, and without `--as-of` it wins over every true copy that follows.
16. **A table doesn't wait for a running `write`.** Snapshots taken during one exited 0 with anything
    from 1,661 to 29,921 of the full 31,901 lines. Each just looks like a folder that ends earlier.
17. **Three small failures, none of which loses data.** `write --out DIR/.` exits 2 and calls the
    path invalid, though `DIR`, `DIR/` and `.` work, and the tables read `DIR/.`. A mark such as `*`
    or `A` is refused by the old reader, though the layout doesn't say that marks are small letters.
    Under `ulimit -f 100`, the call of Python panics with "too many open files" (10000 is enough).
