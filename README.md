# Weekly Bulletin Revision Reader

This command is for epidemiologists who want to test a forecast without hindsight. Disease bulletins
print each district's total for the year so far, with footnotes that revise earlier weeks. The
command separates the new cases from the corrections, and recovers the weekly counts as they stood
on any date.

## Taking a snapshot
You need Stet, Python 3.11 and a C compiler. From the top of the project, these commands build the
program, make four sample bulletins, and show what was known on 15 January 2026:

    stet build
    tmp/main write examples/measles.csv --disease Measles --out tmp/measles
    tmp/main snapshot tmp/measles --as-of 2026-01-15

On that day, Brook End hadn't reported week 2, and Carrow had reported zero:

    year,district,week,status,cases
    2026,Ashford,1,reported,4
    2026,Ashford,2,reported,7
    2026,Ashford,,unassigned,0
    2026,Brook End,1,reported,2
    2026,Brook End,2,no_report,
    2026,Brook End,,unassigned,0
    2026,Carrow,1,reported,0
    2026,Carrow,2,reported,0
    2026,Carrow,,unassigned,0

Without `--as-of`, you get the counts with every correction so far. Each row has one of these
statuses:

| Status | Meaning |
|-|-|
| `reported` | The week's count, with its corrections so far. It may be 0. |
| `no_report` | The bulletins show no count from the district for this week, or say that it sent none. |
| `no_bulletin` | The week's bulletin isn't in the folder. |
| `unseparated` | The district reported, but this week's share of the change in its total can't be told. |
| `unassigned` | Not a week: the part of the total that can't be put in any. |

A district's `cases` for a year add up to the latest total printed for that year. The latest year in
use ends at its latest bulletin, and each earlier one runs to its last ISO week, 52 or 53.

The exit code is 1 for input that's damaged or contradictory, and 2 for a wrong option or a file
that can't be read or written. If you move the program, keep tmp/main.foreign beside it.

## What a bulletin looks like
A folder holds one disease's bulletins, each in a .txt file. This is the sample's third one,
tmp/measles/2026-W03.txt:

    WEEKLY DISEASE BULLETIN
    Disease: Measles
    Week: 2026-W03
    Published: 2026-01-22

    District   Total  Notes
    Ashford       26  a
    Brook End     13  b
    Carrow        ..

    Footnotes
    a  R W02 +3
    b  L W02 5
    END

Two or more spaces separate the columns, and `..` means that the district sent nothing. A footnote's
cases are part of the total that it's marked on. Ashford's total has risen from 11 to 26, so week 2
gains 3 cases and week 3 has the other 12. There are four codes:

| Code | Meaning |
|-|-|
| `L W02 5` | This is a late report. Week 2 had 5 cases, and had no count until now. |
| `R W02 +3` | This is a revision. Week 2 had 3 more cases than was reported. |
| `U -1` | This correction belongs to no stated week. |
| `N W02` | There's still no report for week 2. This code may name the bulletin's own week. |

The layout and the codes are this project's own, so real bulletins would need another parser. They
come from legacy/bulletins.py, the older Python module that writes bulletins and reads their totals.
The command has its own reader, and refuses any bulletin whose totals the two read differently.

## The other tables
Three more commands read a folder and print CSV. Like `snapshot`, they take `--as-of DATE`, and then
use only the bulletins that were published on or before that day.

**`totals`** lists every printed total, which was the old reader's job.

**`changes`** lists each change in a total, with its bulletin and its week. The kinds `new`, `late`
and `revised` go to that week. The rest are unassigned: `undated` footnotes, `unplaceable` ones that
don't fit their week, `unexplained` rises or falls, and `retracted` counts, whose week a later
footnote said had no report. An L footnote says that of a week whose count is 0.

**`delays`** shows how late the cases appeared, as in `tmp/main delays tmp/measles`:

    weeks_late,reports,added,withdrawn,net,percent_known
    0,7,31,0,31,56.4
    1,4,21,0,21,94.5
    2,0,4,0,4,101.8
    3,0,0,0,0,101.8
    4,0,0,1,-1,100.0
    unknown,0,0,2,-2,

A delay of 0 is publication within seven days of the week's end. `reports` counts the weeks that got
their first count. It leaves out `unseparated` ones, so it understates how many were on time when a
bulletin is missing. `unknown` has the unassigned cases. `percent_known` is the running share of all
assigned cases, so it passes 100 if some were withdrawn later. It isn't adjusted for recent weeks,
whose corrections are still to come.

## Making bulletins
**`write`** has Python print bulletins from a CSV file of made-up counts. The sample's file,
examples/measles.csv, begins like this:

    year,bulletin,district,week,cases,published
    2026,1,Ashford,1,4,
    2026,1,Brook End,1,2,

Each row is what a district sent for one `bulletin`. The first `cases` for a `week` are its count,
and later ones are added to it. Leave `week` empty for an undated correction, or `cases` empty just
to list a district. `published` defaults to the Thursday after the bulletin's week, or the previous
bulletin's date if that's later.

You may add the column `for_year`. If it's the year before `year`, the row revises that year, and
`week` is one of its weeks. Such a row needs `cases`, and a district that the counts list in last
year's own bulletins. Any other column is ignored, even a misspelt `for_year`.

`write` goes ahead only if the folder, with the new bulletins in it, could be read without
`--as-of`. Otherwise it writes nothing, and fails as reading that folder would, so the file that it
names may be one of the new ones. A bulletin that's already there with the same name and text is
left alone, which lets a second run finish an interrupted one. The count that it prints is of the
files that this run made.

## Revisions of last year
A bulletin may revise last year in a second table, between its rows and its footnotes:

    Revised totals for 2026
    Ashford      49  a,b
    Brook End    14  c

Each row restates a district's whole total for last year, and its footnotes name that year's weeks.
Any change that they don't explain is unassigned. A revision counts from its bulletin's date, and
the year's counts then add up to the revised total. `changes` lists it under the year revised, and
`totals` lists it after the bulletin's own rows, with the status `last_year`.

A row is a reprint if it has the same total and footnotes as the district's previous revised row for
that year, whatever the marks and their order, unless their cases add up to 0. A reprint changes
nothing, and only `totals` lists it.

So that a mistyped heading can't pass for a row, no district's name may begin with `Revised totals`,
in capitals or small letters. `write` refuses such a name too.

## Corrected copies
A corrected copy of a bulletin can sit in the folder beside the first issue, or without it. It
repeats that issue's week and date, and adds the later day that it came out:

    Week: 2026-W02
    Published: 2026-01-15
    Reissued: 2026-01-27

The copy replaces the whole first issue in all four tables, and of several copies the latest wins.
With `--as-of`, it does so from the day that it was reissued, so earlier tables keep the misprint.
It keeps its week's place, and the `published` column, the delays and the check that weeks are dated
in order go by `Published:`. A replaced issue is still checked. Two issues for a week are refused if
their `Published:` dates differ, if they have the same `Reissued:` date, or if neither has one.

A bulletin that came out on an earlier day than a copy may have a footnote that contradicts the
count of the copy's week: an L or an N for a week that has cases, or an R that would make it
negative. That row wasn't built on the copy, so its own week is `unseparated`, unless it's marked N.

## Before you rely on the numbers
- A week keeps its status though a missing later bulletin may have corrected it. The only signs are
  that bulletin's `no_bulletin` week and the unassigned cases.
- A footnote's cases enter the total in the bulletin that prints it, even after an unexplained rise.
  So totals of 3, `..`, 13 and 20, the last with `L W02 4`, give week 4 a count of 3, though the 13
  may already have held those 4 cases.
- Only the first rise after an unexplained fall is held back. Totals of 40, 0, 0, 20 and 52 give
  week 3 a count of 0 and week 5 one of 32, though the total may have been too low until then.
- Only a reprint of a whole revised row is recognized, and not if its footnotes' cases add up to 0,
  since the total can't show whether those are new. Any other repeated footnote is applied again, in
  either table. Totals of 4, 14 and 23, the last two with `R W01 +3`, give 10, 7 and 6.
- A new spelling is a new district, whose first total is unassigned, so the year's cases so far are
  under both names. A district has rows only in a year whose bulletins list it, or for which the
  next year's revise its total.
- A year with no bulletin and no revision lists no district, so it has no rows, and nothing flags
  the gap.
- The tables are for programs, so names go out unaltered. A spreadsheet would run a district named
  `=A1` as a formula.
- A bulletin can revise last year only in its second table, and no earlier year at all. One with
  `R W52 +1` on January's own row is refused, which stops every table from its date on.
- A case that only a corrected copy has looks prompter in the delays than it was, since they go by
  `Published:`.
- Without a footnote that contradicts a copy's count, later bulletins are still taken to build on
  its totals, even those that came out before it. If one carried the misprint on, the difference is
  read as a change in that bulletin.
- An `unseparated` week has no count for a footnote to contradict. If week 1's bulletin is missing,
  a late copy of week 2 says 11, and week 3 has 20 with `R W02 -59`, week 3 is `reported` as 68.
- An L footnote for a week that already has cases stays unassigned, even if that week is later
  revised to 0. The week then shows as `reported`, with a count of 0.
- Any line that's shaped like a row is a district. A `Total` row under the others is one too, so
  its cases are counted twice in the delays, and in any sum over the districts.
- A corrected copy whose name doesn't end in .txt, such as `2026-W02.txt.1`, is passed over without
  a word, and the misprint is used.
- A copy that mends the `Week:` line doesn't replace its first issue, which stays under the wrong
  week. The same cases can then be counted twice, so take that first issue out of the folder.
- A wrong `Reissued:` date is believed, so long as it's later than `Published:`. A copy dated 2062
  for 2026 is left out by any earlier `--as-of`, and without one it wins over every true later copy.
- A table doesn't wait for a running `write`. It uses the bulletins that have been saved so far, and
  looks just like the table of a folder that ends earlier.

## What's proved
The statements in these three lists are proved, within the limits that are given after them.

These are about which bulletins a table uses:
- A table uses only the folder that you named. No .txt file there is passed over, unless it's hidden
  or dated after `--as-of`.
- A bulletin published after `--as-of`, or a copy reissued after it, has no effect, even if it's
  damaged below its dates. But a file whose `Published:` line is unreadable or out of place stops
  every table, however late it came out.
- No bulletin is used unless the old reader gave the same districts and totals, in both its tables.
- Each week uses one whole issue, the last to come out by that date. The order of the files never
  decides which.
- The bulletins are about one disease, and their `Published:` dates are in the order of their weeks.
  A week's issues share that date, and came out on different days. A bulletin that the parser
  accepts is refused only if it would break that, or if the old reader refuses it or disagrees.

These are about the numbers behind `snapshot`, `changes` and `delays`:
- A district has one set of weekly counts for each year that lists it, in that year's bulletins or
  the next year's revised totals, and for no other. The set has each week of the year once, except
  that the latest year ends at its latest bulletin.
- Those counts and the unassigned cases add up exactly to the latest total printed for that year, in
  either table. A copy's totals stand in its week's place.
- A week is `reported` or `unseparated` exactly when a bulletin shows a report for it that no later
  N footnote denies. So `..` is never read as a zero, nor a zero as a failure to report. But a total
  that's printed again unchanged counts as a report of zero, until an N or L footnote undoes it.
- An L footnote gives its count to a week that has no report or stands at zero, and to no other.
- A week is `no_bulletin` exactly when its bulletin is missing and no late report has filled it.
- A week's count is its report plus each revision that fits, and is never negative. A footnote's
  cases are never counted as new, and an earlier week changes only if a footnote names it.
- A revised total for last year is never counted as new, and changes none of this year's counts. A
  reprint of one changes no week.
- When a district reports on time, the week's count is the change in its total, less the footnotes'
  cases. The week is `unseparated` instead in just five cases:
  - That would be negative.
  - It's above zero, and follows a week with no total for which the row has no L or N footnote.
  - It's the first rise since an unexplained fall in that year's own table.
  - A bulletin since the district's last total is missing.
  - One of the row's footnotes contradicts the count of a week whose copy came out on a later day.
- The changes that are assigned to a week add up to its count, and the others to what's unassigned.

These are about what `write` does to your files:
- It saves nothing, and doesn't succeed, until the folder and the bulletins that it saves have
  passed the checks above together, with no `--as-of`.
- If it refuses the input, it has saved nothing. A disk error or an interruption can still leave
  only some of the bulletins saved.
- It never replaces a file, and no other command writes one. Other programs can still change the
  folder while it runs.

**Where the proofs stop.** They start from what the parser makes of a bulletin, its dates included,
and end before the CSV is written. They do show that a parsed bulletin makes sense: a correction
names an earlier week (under a revised total, one that last year had), no row names a week twice,
and a copy is dated after its first issue. They don't rule out a panic: indexes and arithmetic that
the compiler can't show to be safe are checked at run time, as are Python's answers.

## What's only tested
Tests cover these parts, and no proof does:
- Reading a bulletin's text and the command line, and all of the Python.
- Which years have 53 weeks, for every year from 0 to 9999.
- The delays, and the exact kind, bulletin and date that each change is listed under. So too that a
  reprint adds no row to `changes`.
- Printing the tables, including the word for each status.
- That `write` goes ahead when it should, saves every bulletin, counts its files, gives the same
  refusal as reading would, and takes turns with another `write`.

The main generated tests are these:
- Python prints bulletins from generated reports, and the snapshots have to give those back, across
  the new year too.
- Years with known counts are printed with unexplained silences and missing bulletins, and every
  count that's given has to be the true one. So too with totals that are printed too low, and with a
  mistake that both a footnote and a corrected copy mend.
- Known revisions of last year are printed several times, and each has to count once.
- Bulletins are drawn at random, and the printed tables have to add up, agree with each other, and
  show nothing of a later bulletin. Taking out a year's revised totals may change only the year
  before.
- Several issues of each week are drawn, and on any date the tables have to be those of each week's
  latest issue alone. They have to be refused exactly when two clash, and the week named.
- Folders are drawn at random, and `write` has to go ahead exactly when copying its bulletins in by
  hand leaves a folder that can be read.

Thirty years of 1,000 districts (55 MB) take 5 to 10 seconds and 700 MB to read. A corrected copy
of every bulletin nearly doubles the time, and adds 230 MB.
