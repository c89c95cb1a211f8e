"""Writes weekly disease bulletins, and reads their totals.

A bulletin gives each district's total for the year so far. Weeks and years are ISO 8601's.

    WEEKLY DISEASE BULLETIN
    Disease: Measles
    Week: 2026-W04
    Published: 2026-01-29

    District    Total  Notes
    Ashford        31  a,b
    Brook End      ..
    Carrow          0

    Footnotes
    a  R W02 +3
    b  U -1
    END

Two or more spaces separate the columns. A total of ".." means that the district sent nothing.
A footnote's cases are included in the total that it's marked on. Its codes are:

    L W02 4    A late report: week 2 had 4 cases, and had no count until now.
    R W02 +3   A revision: week 2 had 3 more cases than was reported.
    U -1       A correction that belongs to no stated week.
    N W02      There's still no report for week 2. This may name the bulletin's own week.

Between its rows and "Footnotes", a bulletin may restate some districts' whole totals for last year:

    Revised totals for 2025
    Ashford        49  a,c

None of these is "..". A footnote names a week of its row's year, so one may serve in both tables.
"""

import datetime
import re
from collections import defaultdict
from dataclasses import dataclass, field

TITLE = "WEEKLY DISEASE BULLETIN"
HEADING = "Revised totals for {:04}"
NO_REPORT = ".."
MAX_CASES = 999_999_999


@dataclass(frozen=True)
class Report:
    """Cases that a district sent in time for one bulletin.

    The first report for a week is its count, and any later one is added to that. With no week, it's
    an undated correction. With no cases, it only has the district listed.
    """

    year: int
    bulletin: int
    district: str
    week: int | None
    cases: int | None
    published: datetime.date | None = None


@dataclass
class _District:
    """One district's running figures for a year."""

    counts: dict = field(default_factory=dict)
    total: int = 0
    last_printed: int = 0

    def receive(self, bulletin, reports):
        """Adds one bulletin's reports, and returns the total to print and its footnotes."""
        cases_by_week = defaultdict(int)
        for report in reports:
            if report.cases is not None:
                cases_by_week[report.week] += report.cases
        if not cases_by_week:
            return NO_REPORT, []

        self.total += sum(cases_by_week.values())
        if not 0 <= self.total <= MAX_CASES:
            raise ValueError(f"its total would be {self.total}")
        if any(abs(cases) > MAX_CASES for cases in cases_by_week.values()):
            raise ValueError("a number has more than nine digits")

        undated = cases_by_week.pop(None, None)
        notes = []
        for week, cases in sorted(cases_by_week.items()):
            if not 1 <= week <= bulletin:
                raise ValueError(f"it can't report on week {week}")
            if week in self.counts:
                notes.append(f"R W{week:02} {cases:+}")
            elif week < bulletin:
                notes.append(f"L W{week:02} {cases}")
            self.counts[week] = self.counts.get(week, 0) + cases
            if self.counts[week] < 0:
                raise ValueError(f"week {week} would have {self.counts[week]} cases")

        since_last_total = range(self.last_printed + 1, bulletin + 1)
        notes += [f"N W{week:02}" for week in since_last_total if week not in self.counts]
        if undated is not None:
            notes.append(f"U {undated:+}")
        self.last_printed = bulletin
        return str(self.total), notes


def write_bulletins(disease, reports):
    """Returns a (file name, text) for each week, from each year's first to its last with a report.

    Raises ValueError if the reports can't be printed as they are.
    """
    _check_name(disease)
    by_year = defaultdict(lambda: defaultdict(list))
    for report in reports:
        _check_name(report.district)
        _week_end(report.year, report.bulletin)
        by_year[report.year][report.bulletin].append(report)

    bulletins = []
    published = datetime.date.min
    for year, by_bulletin in sorted(by_year.items()):
        districts = defaultdict(_District)
        for week in range(1, max(by_bulletin) + 1):
            label = f"{year:04}-W{week:02}"
            try:
                published = _publication_date(_week_end(year, week), by_bulletin[week], published)
                rows = _rows(districts, week, by_bulletin[week])
            except ValueError as error:
                raise ValueError(f"{label}: {error}") from None
            bulletins.append((f"{label}.txt", _layout(disease, label, published, rows)))
    return bulletins


def read_totals(text):
    """Returns each district's printed total, or None if it sent nothing. Footnotes are ignored."""
    return read_tables(text)[0]


def read_tables(text):
    """Returns the totals for the bulletin's own year, and then the revised ones for last year."""
    lines = [line.strip(" ") for line in re.split(r"\r?\n", text.removeprefix("\ufeff"))]
    lines = [line for line in lines if line]
    if lines[:1] != [TITLE] or "Footnotes" not in lines:
        raise ValueError("this isn't a bulletin")

    body = lines[5 : lines.index("Footnotes")]
    year = re.match(r"Week: ([0-9]{4})-", lines[2]) if body else None
    heading = year and HEADING.format(int(year[1]) - 1)
    if heading not in body:
        return _read_rows(body), {}

    at = body.index(heading)
    revised = _read_rows(body[at + 1 :])
    if not revised or None in revised.values():
        raise ValueError("last year's table has no rows, or a row with no total")
    return _read_rows(body[:at]), revised


def _read_rows(lines):
    totals = {}
    for line in lines:
        row = re.fullmatch(r"(.+?)  +([0-9]+|\.\.)(  +[a-z,]+)?", line)
        if not row or row[1] in totals:
            raise ValueError(f"can't read the row {line!r}")
        totals[row[1]] = None if row[2] == NO_REPORT else int(row[2])
    return totals


def _check_name(name):
    if not name or name != name.strip(" ") or re.search(r"  |[\x00-\x1f\x7f]", name):
        raise ValueError(f"the name {name!r} is blank, or has stray spaces or control characters")


def _week_end(year, week):
    try:
        return datetime.date.fromisocalendar(year, week, 7)
    except (ValueError, OverflowError):
        raise ValueError(f"{year} has no week {week}") from None


def _publication_date(week_end, reports, previous):
    """A bulletin comes out on the Thursday after its week, unless a report gives a date."""
    dates = {report.published for report in reports} - {None}
    if len(dates) > 1:
        raise ValueError("it has more than one publication date")
    published = dates.pop() if dates else max(week_end + datetime.timedelta(days=4), previous)
    if published <= week_end or published < previous:
        raise ValueError(f"{published} is within its week, or before the previous bulletin")
    return published


def _rows(districts, week, reports):
    """A district is listed from its first report of the year onward."""
    by_district = defaultdict(list)
    for report in reports:
        by_district[report.district].append(report)

    rows = []
    for name in sorted(districts.keys() | by_district.keys()):
        try:
            rows.append((name, *districts[name].receive(week, by_district[name])))
        except ValueError as error:
            raise ValueError(f"{name}: {error}") from None
    return rows


def _mark(index):
    """Marks run a, b, ..., z, aa, ab and so on."""
    return (_mark(index // 26 - 1) if index >= 26 else "") + chr(ord("a") + index % 26)


def _layout(disease, label, published, rows):
    marks = {}
    table = [("District", "Total", "Notes")]
    for name, total, notes in rows:
        row_marks = [marks.setdefault(note, _mark(len(marks))) for note in notes]
        table.append((name, total, ",".join(row_marks)))

    name_width = max(len(name) for name, _, _ in table)
    total_width = max(len(total) for _, total, _ in table)
    lines = [TITLE, f"Disease: {disease}", f"Week: {label}", f"Published: {published}", ""]
    for name, total, row_marks in table:
        lines.append(f"{name:<{name_width}}  {total:>{total_width}}  {row_marks}".rstrip(" "))
    lines += ["", "Footnotes", *(f"{mark}  {note}" for note, mark in marks.items()), "END"]
    return "\n".join(lines) + "\n"
