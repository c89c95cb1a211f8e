# Weekly Bulletin Revision Reader

Disease bulletins print each district's total for the year so far, with footnotes that revise
earlier weeks. This command separates the new counts from the corrections, and recovers the weekly
numbers as they stood on any date, so that a forecast can be tested without hindsight.

legacy/bulletins.py is the older Python module. It writes bulletins and reads their totals, and its
first lines describe their layout and footnote codes. The command has its own reader, and refuses
any bulletin whose totals the two read differently.

## Running it
Building needs Python 3.11 and a C compiler. Keep tmp/main.foreign beside the program.

    stet build
    tmp/main write examples/measles.csv --disease Measles --out tmp/measles
    tmp/main snapshot tmp/measles --as-of 2026-01-15

On that day, Brook End hadn't reported week 2, and Carrow had reported zero:

    year,district,week,status,cases
    2026,Ashford,1,reported,4
    2026,Ashford,2,reported,7
    2026,Ashford,,unassigned,0
    2026,Brook End,1,reported,2
    2026,Brook End,2,no_report,
    2026,Brook End,,unassigned,0
    2026,Carrow,1,reported,0
    2026,Carrow,2,reported,0
    2026,Carrow,,unassigned,0

Four commands read a folder of one disease's bulletins (its .txt files) and print CSV. With
`--as-of DATE` they use only those published on or before that day. The exit code is 1 for input
that's damaged or contradictory, and 2 for a wrong option or a file that can't be read or written.

**`snapshot`** lists weekly counts. A district's `cases` for a year add up to its last printed total.

| Status | Meaning |
|-|-|
| `reported` | The week's count, with its corrections so far. It may be 0. |
| `no_report` | The bulletins show no count from the district for this week. |
| `no_bulletin` | The week's bulletin isn't in the folder. |
| `unseparated` | The district reported, but this week's share of the change in its total can't be told. |
| `unassigned` | Not a week: the part of the total that can't be put in any. |

**`totals`** lists every printed total, which was the old reader's job.

**`changes`** lists each change in a total, with its bulletin and its week. The kinds `new`, `late`
and `revised` go to that week. The rest are unassigned: `undated` footnotes, `unplaceable` ones that
don't fit their week, and `unexplained` rises or falls.

**`delays`** shows how late the cases appeared, as in `tmp/main delays tmp/measles`:

    weeks_late,reports,added,withdrawn,net,percent_known
    0,7,31,0,31,56.4
    1,4,21,0,21,94.5
    2,0,4,0,4,101.8
    3,0,0,0,0,101.8
    4,0,0,1,-1,100.0
    unknown,0,0,2,-2,

A delay of 0 is publication within seven days of the week's end. `reports` counts first reports of
a week, and `unknown` has the unassigned cases. `percent_known` is the running share of all assigned
cases, so it passes 100 if some were withdrawn later. It isn't adjusted for recent weeks, whose
corrections are still to come.

**`write`** has Python print bulletins from made-up counts. Each row is what a district sent for one
`bulletin`. The first `cases` for a `week` are its count, and later ones are added to it. Leave
`week` empty for an undated correction, or `cases` empty just to list a district. `published`
defaults to the Thursday after the bulletin's week.

## What's proved
- A bulletin dated after the snapshot has no effect on the archive that the tables are made from,
  even if the rest of it is damaged. Every earlier one is added or else refused.
- No bulletin enters that archive unless the old reader gave the same districts and totals.
- Every listed district gets weekly counts, which with its unassigned corrections add up exactly to
  its last printed total for that year.
- A week is `reported` or `unseparated` exactly when some bulletin shows a report for it. So a
  failure to report never becomes a zero, and a zero never becomes a failure to report.
- A footnote's cases are never counted as new, and an earlier week changes only if a footnote names
  it. A late report or a revision that fits its week changes that week by exactly its amount.

The last two are proved of the code that works through one district's year. That it gets the
bulletins in week order, and that no week is negative, are checked at run time.

Only tested are: reading the folder, the text of a bulletin (its date included) and the command
line, refusing contradictory bulletins, deciding when a week is `unseparated` or `no_bulletin`, the
delays, printing the tables, and all of the Python. The tests have Python print bulletins from
generated reports, and expect the snapshots to give those back. Thirty years of 1,000 districts
(55 MB) take about 5 seconds and 700 MB to read.
