# Reviews

## 2027-01-08, at b8a5133
**No bug found.** These were tried on the built program:
- 400 random folders with copies, gaps and revisions of last year, on random dates. All four tables
  matched those of each week's latest issue alone, the counts added up, and the delays matched a
  count from the dates. Damaging a few bytes of one file in each caused no panic.
- Odd district names, file names (not UTF-8 too), dates and line endings. Files cut short, repeated,
  joined together and reached through links. The days either side of `Reissued:`.
- `write` with odd CSV, numbers and years, four runs at once, killed and run again, and from a pipe.
  A table printed to a full disk, and into the folder being read.
- 200,000 districts, 150 years, and every week revised in every bulletin, each in 7 s or less.
  Thirty years of 3,200 districts took 17 s and 1.9 GB to read, and 87 s to write.

### For the owner to decide
Each of these is documented or could be intended, but could hurt a user. The worst come first.
Totals are one district's, from week 1.

1. **Keeping a copy can spoil the next week's count.** Take totals of 4, 70 (a misprint for 11) and
   20, the last with `R W02 -59`. They give the true counts, 4, 7 and 9. Add a copy of week 2 that
   says 11, and week 3 is `reported` as 68, with -59 unassigned. If week 3 carried the misprint on,
   as 79 with no footnote, it's 68 with nothing unassigned. Should a week be `unseparated` if it
   came out before a copy that changed the total before it?
2. **`write` ignores a misspelt `for_year` column.** With the heading `For_Year`, `for year` or
   `for_year` with a space beside it, the row `2026,2,A,1,3,,2025` adds 3 cases to week 1 of 2026,
   and not of 2025. It exits 0, and won't replace those bulletins once the heading is mended. Should
   it refuse a column that it doesn't know?
3. **A week can stay a reported zero after a footnote says that it had no count.** Totals of 4, 4
   and 12, the last with `L W02 5`, leave week 2 `reported` as 0, with 5 unassigned. NOTES.md says
   so, but it sits badly with rules 3 and 4, and an N footnote does overturn such a zero.
4. **Any line shaped like a row is a district.** A `Total  9` line under rows of 4 and 5 makes 18
   cases in the delays. `Revised totals for  2025`, with two spaces, is a district with 2,025 new
   cases, and the rows under it count as this year's, unless one repeats a district.
5. **A copy is passed over in silence if its name doesn't end in .txt,** as with a second download
   saved as `2026-W02.txt.1`. The misprint is used, so in that sense a name decides (rule 11).
6. **A late report can be taken off twice.** Totals of 3, `..`, 13 and 20, the last with `L W02 4`,
   give week 4 as `reported`, 3. It was 7 if the 13 already held those cases.
7. **A copy can't mend every misprint.** If the first issue has `1l` for a total, or `Measels` for
   the disease, the folder is refused until that file is taken out, as the ticket asks.
8. **One file can stop every earlier snapshot,** if it has lost its title or gained a line above
   `Published:`. A link to a bulletin outside the folder does too, with exit 2 and advice about
   package.stet that a user can't follow.
9. **README.md's other warnings all hold, and the output flags none of them.** A misspelt district
   has its year's cases under both names. A year with no bulletin has no rows. Earlier weeks stay
   `reported` after a missing bulletin. `=A1` goes out as it is. Cases that first appeared in a
   June copy of week 1 have a delay of 0.
