#!/usr/bin/env python3
"""Runs the built program on years of made-up counts, and checks its tables against those counts.

The optional arguments are the number of years and of districts.
"""

import collections
import csv
import datetime
import os
import pathlib
import random
import re
import subprocess
import sys
import time

years, districts = map(int, sys.argv[1:] or [6, 200])
rng = random.Random(1)
THREE_DAYS = datetime.timedelta(3)
Report = collections.namedtuple("Report", "year bulletin district week cases published for_year")


def run(*arguments):
    started = time.monotonic()
    output = subprocess.check_output([os.environ["PROGRAM"], *arguments], text=True)
    print(f"{arguments[0]}: {time.monotonic() - started:.1f} s")
    return csv.DictReader(output.splitlines())


def made_up_reports(year, district):
    last_week = datetime.date(year, 12, 28).isocalendar().week
    first_sunday = datetime.date.fromisocalendar(year, 1, 7)
    for week in range(1, last_week + 1):
        first = week + rng.choice([0] * 8 + [1, 2, 5, 99])
        sent = [(first, week, rng.choice([0, 3, 40, 9_000_000]))]
        if rng.random() < 0.3:
            sent.append((first + rng.randint(1, 6), week, rng.randint(-min(sent[0][2], 3), 9)))
        if rng.random() < 0.02:
            sent.append((week, None, rng.randint(1, 9)))
        for bulletin, about, cases in sent:
            # What comes after the year's last bulletin revises it from the next year's.
            sunday = first_sunday + datetime.timedelta(weeks=bulletin - 1)
            in_year, number, _ = sunday.isocalendar()
            if in_year <= year + 1:
                yield Report(in_year, number, district, about, cases, sunday + THREE_DAYS, year)


reports = [
    report
    for year in range(2015, 2015 + years)
    for number in range(districts)
    for report in made_up_reports(year, f'Région "{number}", East')
]
with open("counts.csv", "w", encoding="utf-8", newline="") as file:
    csv.writer(file).writerows([Report._fields, *reports])
run("write", "counts.csv", "--disease", "Measles", "--out", "archive")

for as_of in [datetime.date(2015 + years // 2, 6, 15), datetime.date.max]:
    weekly, undated = collections.Counter(), collections.Counter()
    for report in reports:
        if report.published <= as_of:
            if report.week is None:
                undated[report.for_year, report.district] += report.cases
            else:
                weekly[report.for_year, report.district, report.week] += report.cases

    found, unassigned, sums = {}, collections.Counter(), collections.Counter()
    for row in run("snapshot", "archive", "--as-of", str(as_of)):
        key = int(row["year"]), row["district"]
        if row["status"] == "reported":
            found[*key, int(row["week"])] = int(row["cases"])
        elif row["status"] == "unassigned":
            unassigned[key] = int(row["cases"])
        else:
            assert (row["status"], row["cases"]) == ("no_report", ""), row
            continue
        sums[key] += int(row["cases"])
    assert found == dict(weekly) and unassigned == undated

    printed = {
        (int(row["bulletin"][:4]) - (row["status"] == "last_year"), row["district"]): int(row["total"])
        for row in run("totals", "archive", "--as-of", str(as_of))
        if row["status"] != "no_report"
    }
    assert printed == dict(sums)

by_delay = collections.Counter()
for report in reports:
    if report.week is None:
        by_delay["unknown"] += report.cases
    else:
        week_end = datetime.date.fromisocalendar(report.for_year, report.week, 7)
        by_delay[str((report.published - week_end).days // 7)] += report.cases
delays = {row["weeks_late"]: int(row["net"]) for row in run("delays", "archive")}
assert collections.Counter(delays) == by_delay
assert sum(int(row["cases"]) for row in run("changes", "archive")) == by_delay.total()

# Every bulletin gets a misprint, and a copy that mends it the next day.
as_printed = list(run("changes", "archive"))
for path in list(pathlib.Path("archive").iterdir()):
    text = path.read_text(encoding="utf-8")
    line = re.search(r"Published: (.*)\n", text)
    reissued = datetime.date.fromisoformat(line[1]) + datetime.timedelta(1)
    copy = text.replace(line[0], f"{line[0]}Reissued: {reissued}\n")
    path.with_stem(path.stem + rng.choice("-_")).write_text(copy, encoding="utf-8")
    path.write_text(text.replace("East", "Esat"), encoding="utf-8")
assert list(run("changes", "archive")) == as_printed
