"""Writes weekly disease bulletins, and reads their totals.

A bulletin gives each district's total for the year so far. Weeks and years are ISO 8601's.

    WEEKLY DISEASE BULLETIN
    Disease: Measles
    Week: 2026-W04
    Published: 2026-01-29

    District    Total  Notes
    Ashford        31  a,b
    Brook End      ..
    Carrow          0

    Footnotes
    a  R W02 +3
    b  U -1
    END

Two or more spaces separate the columns. A total of ".." means that the district sent nothing.
A footnote's cases are included in the total that it's marked on. Its codes are:

    L W02 4    A late report: week 2 had 4 cases, and had no count until now.
    R W02 +3   A revision: week 2 had 3 more cases than was reported.
    U -1       A correction that belongs to no stated week.
    N W02      There's still no report for week 2. This may name the bulletin's own week.

Between its rows and "Footnotes", a bulletin may restate some districts' whole totals for last year:

    Revised totals for 2025
    Ashford        49  a,c

None of these is "..". A footnote names a week of its row's year, so one may serve in both tables.
No district's name begins with "Revised totals", in capitals or small letters.

A corrected copy is a whole bulletin, with one more line that gives the day that it came out:

    Published: 2026-01-29
    Reissued: 2026-02-10
"""

import datetime
import re
from collections import defaultdict
from dataclasses import dataclass, field

TITLE = "WEEKLY DISEASE BULLETIN"
HEADING = "Revised totals for {:04}"
LIKE_HEADING = re.compile("(?ai:Revised totals)")
ROW = re.compile(rf"(?!{LIKE_HEADING.pattern})(.+?)  +([0-9]+|\.\.)(  +[a-z,]+)?")
NO_REPORT = ".."
MAX_CASES = 999_999_999


@dataclass(frozen=True)
class Report:
    """Cases that a district sent in time for one bulletin.

    The first report for a week is its count, and any later one is added to that. With no week, it's
    an undated correction. With no cases, it only has the district listed. If `for_year` is the year
    before, the week is one of that year's, and the cases go in the bulletin's revised totals.
    """

    year: int
    bulletin: int
    district: str
    week: int | None
    cases: int | None
    published: datetime.date | None = None
    for_year: int | None = None


@dataclass
class _District:
    """One district's running figures for a year."""

    counts: dict = field(default_factory=dict)
    total: int = 0
    last_printed: int = 0

    def receive(self, bulletin, reports):
        """Adds one bulletin's reports, and returns the total to print and its footnotes."""
        reports = [report for report in reports if report.cases is not None]
        if not reports:
            return NO_REPORT, []

        dated, undated = self._add(reports, last_week=bulletin, own_week=bulletin)
        since_last_total = range(self.last_printed + 1, bulletin + 1)
        missing = [f"N W{week:02}" for week in since_last_total if week not in self.counts]
        self.last_printed = bulletin
        return str(self.total), dated + missing + undated

    def revise(self, year, reports):
        """Like `receive`, for a bulletin that comes in the year after this one."""
        if any(report.cases is None for report in reports):
            raise ValueError("a revision has no cases")
        last_week = datetime.date(year, 12, 28).isocalendar().week
        dated, undated = self._add(reports, last_week, own_week=None)
        return str(self.total), dated + undated

    def _add(self, reports, last_week, own_week):
        """Adds the cases, and returns the footnotes for those with a week and those without."""
        cases_by_week = defaultdict(int)
        for report in reports:
            cases_by_week[report.week] += report.cases

        self.total += sum(cases_by_week.values())
        if not 0 <= self.total <= MAX_CASES:
            raise ValueError(f"its total would be {self.total}")
        if any(abs(cases) > MAX_CASES for cases in cases_by_week.values()):
            raise ValueError("a number has more than nine digits")

        undated = cases_by_week.pop(None, None)
        notes = []
        for week, cases in sorted(cases_by_week.items()):
            if not 1 <= week <= last_week:
                raise ValueError(f"it can't report on week {week}")
            if week in self.counts:
                notes.append(f"R W{week:02} {cases:+}")
            elif week != own_week:
                notes.append(f"L W{week:02} {cases}")
            self.counts[week] = self.counts.get(week, 0) + cases
            if self.counts[week] < 0:
                raise ValueError(f"week {week} would have {self.counts[week]} cases")
        return notes, [] if undated is None else [f"U {undated:+}"]


def write_bulletins(disease, reports):
    """Returns a (file name, text) for each week, from each year's first to its last with a report.

    Raises ValueError if the reports can't be printed as they are.
    """
    _check_name(disease)
    by_year = defaultdict(lambda: defaultdict(list))
    for report in reports:
        _check_name(report.district)
        _check_not_heading(report.district)
        _week_end(report.year, report.bulletin)
        if report.for_year not in (None, report.year, report.year - 1):
            raise ValueError(f"a bulletin of {report.year} can't report on {report.for_year}")
        by_year[report.year][report.bulletin].append(report)

    bulletins = []
    published = datetime.date.min
    districts_by_year = {}
    for year, by_bulletin in sorted(by_year.items()):
        districts = districts_by_year[year] = defaultdict(_District)
        last_year = districts_by_year.pop(year - 1, {})
        for week in range(1, max(by_bulletin) + 1):
            label = f"{year:04}-W{week:02}"
            own = [report for report in by_bulletin[week] if report.for_year != year - 1]
            revisions = [report for report in by_bulletin[week] if report.for_year == year - 1]
            try:
                published = _publication_date(_week_end(year, week), by_bulletin[week], published)
                rows = _rows(districts, week, own)
                revised = _revised_rows(last_year, year - 1, revisions)
            except ValueError as error:
                raise ValueError(f"{label}: {error}") from None
            text = _layout(disease, label, published, rows, HEADING.format(year - 1), revised)
            bulletins.append((f"{label}.txt", text))
    return bulletins


def read_totals(text):
    """Returns each district's printed total, or None if it sent nothing. Footnotes are ignored.

    This is the old reader's interface, and leaves out last year's table. The command needs both
    tables, so it calls `read_tables`.
    """
    return read_tables(text)[0]


def read_tables(text):
    """Returns the totals for the bulletin's own year, and then the revised ones for last year."""
    lines = [line.strip(" ") for line in re.split(r"\r?\n", text.removeprefix("\ufeff"))]
    lines = [line for line in lines if line]
    if lines[:1] != [TITLE] or "Footnotes" not in lines:
        raise ValueError("this isn't a bulletin")

    week_line, body = _week_line_and_body(lines[: lines.index("Footnotes")])
    year = re.match(r"Week: ([0-9]{4})-", week_line)
    if not year:
        # With no year there's no heading to look for, and `_read_rows` refuses a line like one.
        return _read_rows(body), {}

    heading = HEADING.format(int(year[1]) - 1)
    if heading not in body:
        return _read_rows(body), {}

    at = body.index(heading)
    revised = _read_rows(body[at + 1 :])
    if not revised or None in revised.values():
        raise ValueError("last year's table has no rows, or a row with no total")
    return _read_rows(body[:at]), revised


def _week_line_and_body(lines):
    """Takes the lines above "Footnotes". The body is those under the names of the columns."""
    match lines:
        case [_title, _disease, week, _published, reissued, _columns, *body] if (
            reissued.startswith("Reissued:")
        ):
            return week, body
        case [_title, _disease, week, _published, _columns, *body]:
            return week, body
        case _:
            return "", []


def _read_rows(lines):
    totals = {}
    for line in lines:
        row = ROW.fullmatch(line)
        if not row or row[1] in totals:
            raise ValueError(f"can't read the row {line!r}")
        totals[row[1]] = None if row[2] == NO_REPORT else int(row[2])
    return totals


def _check_name(name):
    if not name or name != name.strip(" ") or re.search(r"  |[\x00-\x1f\x7f]", name):
        raise ValueError(f"the name {name!r} is blank, or has stray spaces or control characters")


def _check_not_heading(district):
    if LIKE_HEADING.match(district):
        raise ValueError(f"the district {district!r} is named like last year's heading")


def _week_end(year, week):
    try:
        return datetime.date.fromisocalendar(year, week, 7)
    except (ValueError, OverflowError):
        raise ValueError(f"{year} has no week {week}") from None


def _publication_date(week_end, reports, previous):
    """A bulletin comes out on the Thursday after its week, unless a report gives a date."""
    dates = {report.published for report in reports} - {None}
    if len(dates) > 1:
        raise ValueError("it has more than one publication date")
    published = dates.pop() if dates else max(week_end + datetime.timedelta(days=4), previous)
    if published <= week_end or published < previous:
        raise ValueError(f"{published} is within its week, or before the previous bulletin")
    return published


def _by_district(reports):
    by_district = defaultdict(list)
    for report in reports:
        by_district[report.district].append(report)
    return by_district


def _rows(districts, week, reports):
    """A district is listed from its first report of the year onward."""
    by_district = _by_district(reports)
    rows = []
    for name in sorted(districts.keys() | by_district.keys()):
        try:
            rows.append((name, *districts[name].receive(week, by_district[name])))
        except ValueError as error:
            raise ValueError(f"{name}: {error}") from None
    return rows


def _revised_rows(districts, year, reports):
    """`districts` are those that `year` listed. Only one with a report here gets a row."""
    rows = []
    for name, own_reports in sorted(_by_district(reports).items()):
        try:
            if name not in districts:
                raise ValueError("the counts don't list it in that year's bulletins")
            rows.append((name, *districts[name].revise(year, own_reports)))
        except ValueError as error:
            raise ValueError(f"{name}, for {year}: {error}") from None
    return rows


def _mark(index):
    """Marks run a, b, ..., z, aa, ab and so on."""
    return (_mark(index // 26 - 1) if index >= 26 else "") + chr(ord("a") + index % 26)


def _marked(rows, marks):
    """Swaps each row's footnotes for their marks, and adds any new ones to `marks`."""
    return [
        (name, total, ",".join(marks.setdefault(note, _mark(len(marks))) for note in notes))
        for name, total, notes in rows
    ]


def _layout(disease, label, published, rows, heading, revised_rows):
    marks = {}
    table = [("District", "Total", "Notes"), *_marked(rows, marks)]
    revised = _marked(revised_rows, marks)

    # The totals of both tables end in one column.
    width = max(len(name) for name, _, _ in table) + max(len(total) for _, total, _ in table)
    width = max([width, *(len(name) + len(total) for name, total, _ in revised)])

    def line(name, total, row_marks):
        return f"{name}  {total:>{width - len(name)}}  {row_marks}".rstrip(" ")

    lines = [TITLE, f"Disease: {disease}", f"Week: {label}", f"Published: {published}", ""]
    lines += [line(*row) for row in table]
    if revised:
        lines += ["", heading, *(line(*row) for row in revised)]
    lines += ["", "Footnotes", *(f"{mark}  {note}" for note, mark in marks.items()), "END"]
    return "\n".join(lines) + "\n"
