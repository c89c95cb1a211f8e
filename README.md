# Weekly Bulletin Revision Reader

Disease bulletins print each district's total for the year so far, with footnotes that revise
earlier weeks. This command separates the new counts from the corrections, and recovers the weekly
numbers as they stood on any date, so that a forecast can be tested without hindsight.

legacy/bulletins.py is the older Python module. It writes bulletins and reads their totals, and its
first lines describe their layout and footnote codes. Those are this project's own, so real
bulletins would need another parser. The command has its own reader, and refuses any bulletin whose
totals the two read differently.

## Running it
Building needs Python 3.11 and a C compiler. Keep tmp/main.foreign beside the program.

    stet build
    tmp/main write examples/measles.csv --disease Measles --out tmp/measles
    tmp/main snapshot tmp/measles --as-of 2026-01-15

On that day, Brook End hadn't reported week 2, and Carrow had reported zero:

    year,district,week,status,cases
    2026,Ashford,1,reported,4
    2026,Ashford,2,reported,7
    2026,Ashford,,unassigned,0
    2026,Brook End,1,reported,2
    2026,Brook End,2,no_report,
    2026,Brook End,,unassigned,0
    2026,Carrow,1,reported,0
    2026,Carrow,2,reported,0
    2026,Carrow,,unassigned,0

Four commands read a folder of one disease's bulletins (its .txt files) and print CSV. With
`--as-of DATE` they use only those published on or before that day. The exit code is 1 for input
that's damaged or contradictory, and 2 for a wrong option or a file that can't be read or written.

A bulletin may revise last year in a second table, between its rows and its footnotes:

    Revised totals for 2026
    Ashford      49  a,b
    Brook End    14  c

Each row restates a district's whole total for last year, and its footnotes name that year's weeks.
Any change that they don't explain is unassigned. A revision counts from its bulletin's date.

A corrected copy of a bulletin can sit in the folder beside the first issue, or without it. It
repeats that issue's week and date, and adds the later day that it came out:

    Week: 2026-W02
    Published: 2026-01-15
    Reissued: 2026-01-27

The copy replaces the whole first issue in all four tables, and of several copies the latest wins.
With `--as-of`, it does so from the day that it was reissued, so earlier tables keep the misprint.
It keeps its week's place, and the `published` column, the delays and the check that weeks are dated
in order go by `Published:`. A replaced issue is still checked. Two issues for a week are refused if
their `Published:` dates differ, if they have the same `Reissued:` date, or if neither has one.

**`snapshot`** lists weekly counts. A district's `cases` for a year add up to the latest total
printed for that year, in either table. The latest year in use ends at its latest bulletin, and each
earlier one runs to its last ISO week, 52 or 53. But a year with no bulletin and no revision lists
no district, so it has no rows, and nothing flags the gap.

| Status | Meaning |
|-|-|
| `reported` | The week's count, with its corrections so far. It may be 0. |
| `no_report` | The bulletins show no count from the district for this week, or say that it sent none. |
| `no_bulletin` | The week's bulletin isn't in the folder. |
| `unseparated` | The district reported, but this week's share of the change in its total can't be told. |
| `unassigned` | Not a week: the part of the total that can't be put in any. |

**`totals`** lists every printed total, which was the old reader's job. A bulletin's revised totals
come after its own, with the status `last_year`.

**`changes`** lists each change in a total, with its bulletin and its week. The kinds `new`, `late`
and `revised` go to that week. The rest are unassigned: `undated` footnotes, `unplaceable` ones that
don't fit their week, `unexplained` rises or falls, and `retracted` counts, whose week a later
footnote said had no report. A revision of last year is listed under that year.

**`delays`** shows how late the cases appeared, as in `tmp/main delays tmp/measles`:

    weeks_late,reports,added,withdrawn,net,percent_known
    0,7,31,0,31,56.4
    1,4,21,0,21,94.5
    2,0,4,0,4,101.8
    3,0,0,0,0,101.8
    4,0,0,1,-1,100.0
    unknown,0,0,2,-2,

A delay of 0 is publication within seven days of the week's end. `reports` counts the weeks that got
their first count. It leaves out `unseparated` ones, so it understates how many were on time when a
bulletin is missing. `unknown` has the unassigned cases. `percent_known` is the running share of all
assigned cases, so it passes 100 if some were withdrawn later. It isn't adjusted for recent weeks,
whose corrections are still to come.

**`write`** has Python print bulletins from made-up counts. Each row is what a district sent for one
`bulletin`. The first `cases` for a `week` are its count, and later ones are added to it. Leave
`week` empty for an undated correction, or `cases` empty just to list a district. `published`
defaults to the Thursday after the bulletin's week. The column `for_year` is optional. If it's the
year before `year`, the row revises that year, and `week` is one of its weeks. Such a row needs
`cases`, and a district that the counts list in last year's own bulletins.

It goes ahead only if the folder, with the new bulletins in it, could be read without `--as-of`.
Otherwise it writes nothing, and fails as reading that folder would, so the file that it names may
be one of the new ones. A bulletin that's already there with the same name and text is left alone,
which lets a second run finish an interrupted one. The count that it prints is of the files that
this run made.

## Before you rely on the numbers
- A week keeps its status though a missing later bulletin may have corrected it. The only signs are
  that bulletin's `no_bulletin` week and the unassigned cases.
- A footnote's cases enter the total in the bulletin that prints it, even after an unexplained rise.
  So totals of 3, `..`, 13 and 20, the last with `L W02 4`, give week 4 a count of 3, though the 13
  may already have held those 4 cases.
- A new spelling is a new district, whose first total is unassigned, so the year's cases so far are
  under both names. A district has rows only in a year whose bulletins list it, or for which the
  next year's revise its total.
- The tables are for programs, so names go out unaltered. A spreadsheet would run a district named
  `=A1` as a formula.
- A bulletin can revise last year only in its second table, and no earlier year at all. One with
  `R W52 +1` on January's own row is refused, which stops every table from its date on.
- A case that only a corrected copy has looks prompter in the delays than it was, since they go by
  `Published:`.
- Later bulletins are taken to build on a copy's totals, even those that came out before it. If one
  carried the misprint on, the difference is read as a change in that bulletin.

## What's proved
Every table is made from an archive of bulletins. Of that archive:
- It's of the folder and the date that the command was given. Every .txt file there that isn't
  hidden is in it, unless it's dated later, or else the command fails. Nothing else is used.
- A bulletin published after the snapshot, or a copy reissued after it, has no effect on it, even if
  the rest of its text is damaged.
- No bulletin enters it unless the old reader gave the same districts and totals for the same text,
  in each of its tables.
- It uses one issue for each week, whole, as it was read from one file. That's the one that came out
  last, so the order in which the files are read never decides which.
- The bulletins in use are about one disease, in the order of both their weeks and their
  `Published:` dates. A week's issues share their disease and that date, and came out on different
  days. A well-formed one is refused only if it would break that, or if the old reader refuses it
  or disagrees.

Of the numbers that `snapshot`, `changes` and `delays` are printed from:
- A district gets one set of weekly counts for each year that lists it, in that year's bulletins or
  the next year's revised totals, and for no other. With its unassigned corrections, they add up
  exactly to the latest total printed for that year, in either table. A copy stands in its week's
  place.
- A revised total changes no count in its bulletin's own year, and is never counted as new. It
  changes one of last year's weeks only through a footnote that names it.
- That set has each week of the year once, except that the latest year ends at its latest bulletin.
  Which years have 53 weeks is only tested, for every year from 0 to 9999.
- A week is `reported` or `unseparated` exactly when a bulletin shows a report for it, and no later
  N footnote denies that. So a failure to report that's printed as `..` or N never becomes a zero,
  and a zero never becomes a failure to report.
- A footnote's cases are never counted as new, and an earlier week changes only if a footnote names
  it. A week's count is the report that stands plus each revision that fits, and is never negative.
- A week whose on-time report stands is `unseparated` exactly when the part of the change that no
  footnote explains is a fall, or is a rise after a silent week with no L or N footnote, or when a
  bulletin since the district's last total is missing. Any other rise is taken as that week's count.
- A week is `no_bulletin` exactly when its bulletin is missing and no late report has filled it.
- The changes that are assigned to a week add up to its count, and the others to what's unassigned.

Of the step in `write` that saves the bulletins:
- It neither saves anything nor succeeds until the folder's bulletins, and all those that it saves,
  have gone into one such archive, with no date. If it refuses, it has saved nothing.
- Nothing else changes a file, and its calls can't replace one.

That `write` goes ahead when it should, words a refusal as reading would, counts its files and takes
turns with another `write` is only tested. Other programs can still change the folder while it runs.

**Where the proofs stop.** They start from what the parser makes of a bulletin, its dates included,
and end before the CSV is written. Of the parser, it's proved only that a correction names an
earlier week, or under a revised total one that last year had, that a row names no week twice, that
a copy was reissued after it was published, and that a bulletin has the date by which it was let in.
The proofs don't rule out a panic: indexes and arithmetic that the compiler can't show to be safe
are checked at run time, as are Python's answers.

**Only tested** are reading a bulletin's text and the command line, the bulletin and date that each
change is listed under, the delays, printing the tables, and all of the Python. The main
generated tests are these:
- Python prints bulletins from generated reports, and the snapshots have to give those back, across
  the new year too.
- Years with known counts are printed with unexplained silences and missing bulletins, and every
  count that's given has to be the true one.
- Bulletins are drawn at random, and the printed tables have to add up, agree with each other, and
  show nothing of a later bulletin. Taking out a year's revised totals may change only the year
  before.
- Several issues of each week are drawn, and on any date the tables have to be those of each week's
  latest issue alone. They have to be refused exactly when two clash, and the week named.
- Folders are drawn at random, and `write` has to go ahead exactly when copying its bulletins in by
  hand leaves a folder that can be read.

Thirty years of 1,000 districts (55 MB) take 5 to 10 seconds and 700 MB to read. A corrected copy
of every bulletin nearly doubles the time, and adds 230 MB.
