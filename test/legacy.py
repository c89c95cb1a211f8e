#!/usr/bin/env python3
"""Tests the Python module by itself."""

import datetime
import pathlib
import sys
import unittest

sys.dont_write_bytecode = True
sys.path.insert(0, str(pathlib.Path(__file__).resolve().parent.parent / "legacy"))

from bulletins import Report, read_tables, read_totals, write_bulletins

THIRD_WEEK = """\
WEEKLY DISEASE BULLETIN
Disease: Measles
Week: 2026-W03
Published: 2026-01-22

District   Total  Notes
Ashford       14  a,b,c
Brook End     ..
Carrow         0  d,e

Footnotes
a  R W01 +3
b  L W02 4
c  U -1
d  L W01 0
e  N W02
END
"""

NEW_YEAR = """\
WEEKLY DISEASE BULLETIN
Disease: Measles
Week: 2027-W01
Published: 2027-01-14

District  Total  Notes
Ashford       5

Revised totals for 2026
Ashford      49  a,b
Brook End    14  c

Footnotes
a  R W52 +1
b  R W53 +2
c  L W53 4
END
"""


def write(*rows):
    return write_bulletins("Measles", [Report(2026, *row) for row in rows])


class Bulletins(unittest.TestCase):
    def test_every_footnote_code(self):
        bulletins = write(
            (1, "Ashford", 1, 2), (1, "Brook End", 1, 7),
            (3, "Ashford", 3, 6), (3, "Ashford", 1, 3), (3, "Ashford", 2, 4),
            (3, "Ashford", None, -1), (3, "Carrow", 1, 0), (3, "Carrow", 3, 0),
        )
        self.assertEqual([name for name, _ in bulletins], [f"2026-W0{n}.txt" for n in (1, 2, 3)])
        self.assertEqual(bulletins[2][1], THIRD_WEEK)

    def test_no_report_is_not_read_as_zero(self):
        self.assertEqual(read_totals(THIRD_WEEK), {"Ashford": 14, "Brook End": None, "Carrow": 0})

    def test_totals_start_again_each_year(self):
        reports = [Report(2026, 53, "A", 53, 5), Report(2027, 1, "A", 1, 2)]
        totals = [read_totals(text) for _, text in write_bulletins("Measles", reports)]
        self.assertEqual(totals[52:], [{"A": 5}, {"A": 2}])

    def test_marks_go_on_after_z(self):
        self.assertIn("\nz  N W26\naa  N W27\nab  N W28\n", write((29, "A", 29, 1))[-1][1])

    def test_a_postponed_bulletin_holds_up_the_next(self):
        bulletins = write((1, "A", 1, 1, datetime.date(2026, 1, 20)), (2, "A", 2, 1))
        self.assertIn("Published: 2026-01-20", bulletins[1][1])

    def test_impossible_reports_are_refused(self):
        day, late = datetime.date(2026, 1, 4), datetime.date(2026, 1, 20)
        for message, *rows in [
            ("has no week 54", (54, "A", 1, 1)),
            ("can't report on week 2", (1, "A", 2, 1)),
            ("can't report on week 0", (1, "A", 0, 1)),
            ("total would be -1", (1, "A", None, -1)),
            ("total would be 1000000000", (1, "A", 1, 10**9)),
            ("nine digits", (1, "A", 1, 10**9), (1, "A", None, -1)),
            ("week 1 would have -1", (1, "A", 1, 1), (2, "A", 2, 5), (2, "A", 1, -2)),
            ("stray spaces", (1, "A  B", 1, 1)),
            ("within its week", (1, "A", 1, 1, day)),
            ("before the previous", (1, "A", 1, 1, late), (2, "A", 2, 1, late.replace(day=19))),
            ("more than one", (1, "A", 1, 1, day), (1, "B", 1, 1, day.replace(day=9))),
        ]:
            with self.subTest(message), self.assertRaisesRegex(ValueError, message):
                write(*rows)

    def test_names_that_would_not_read_back_are_refused(self):
        for name in ["", " A", "A ", "A  B", "A\nB", "A\r", "A\tB", "A\x7f"]:
            for disease, district in [(name, "A"), ("Measles", name)]:
                with self.subTest(name), self.assertRaisesRegex(ValueError, "the name"):
                    write_bulletins(disease, [Report(2026, 1, district, 1, 1)])

    def test_damaged_bulletins_are_refused(self):
        for text in ["", THIRD_WEEK.replace("14", "l4"), THIRD_WEEK.replace("Carrow", "Ashford")]:
            with self.subTest(text), self.assertRaises(ValueError):
                read_totals(text)

    def test_last_years_totals_are_read_apart(self):
        self.assertEqual(read_tables(NEW_YEAR), ({"Ashford": 5}, {"Ashford": 49, "Brook End": 14}))
        self.assertEqual(read_totals(NEW_YEAR), {"Ashford": 5})
        self.assertEqual(read_tables(THIRD_WEEK)[1], {})

    def test_last_years_table_is_printed(self):
        bulletins = write_bulletins("Measles", [
            Report(2026, 52, "Ashford", 52, 37), Report(2026, 53, "Ashford", 53, 9),
            Report(2026, 52, "Brook End", 52, 10), Report(2026, 52, "Carrow", 52, 1),
            Report(2027, 1, "Brook End", 53, 4, for_year=2026),
            Report(2027, 1, "Ashford", 53, 2, for_year=2026),
            Report(2027, 1, "Ashford", 52, 1, for_year=2026),
            Report(2027, 1, "Ashford", 1, 5), Report(2027, 2, "Ashford", 2, 0),
        ])
        self.assertEqual(bulletins[53][1], NEW_YEAR)
        self.assertNotIn("Revised", bulletins[54][1])

    def test_a_damaged_table_for_last_year_is_refused(self):
        for original, replacement in [
            ("for 2026", "for 2025"),
            ("for 2026", "for 2027"),
            ("Brook End", "Revised totals for 2026\nBrook End"),
            ("Ashford      49  a,b\nBrook End    14  c", ""),
            ("14  c", ".."),
            ("Brook End", "Ashford"),
        ]:
            with self.subTest(replacement), self.assertRaises(ValueError):
                read_tables(NEW_YEAR.replace(original, replacement))

    def test_a_bulletin_with_no_year_can_have_only_its_own_table(self):
        self.assertEqual(read_tables(THIRD_WEEK.replace("2026-W03", "3")), read_tables(THIRD_WEEK))
        with self.assertRaisesRegex(ValueError, "can't read the row 'Revised totals for 2026'"):
            read_tables(NEW_YEAR.replace("2027-W01", "1"))

    def test_a_bulletin_that_stops_above_its_rows_has_none(self):
        top = THIRD_WEEK.splitlines()[:4] + ["Reissued: 2026-02-02", "District  Total  Notes"]
        for size in range(1, len(top) + 1):
            with self.subTest(size):
                self.assertEqual(read_tables("\n".join(top[:size] + ["Footnotes"])), ({}, {}))

    def test_no_district_is_named_like_the_heading(self):
        for name in ["Revised totals for", "REVISED TOTALS", "revised Totalsby"]:
            with self.subTest(name):
                with self.assertRaisesRegex(ValueError, "named like"):
                    write((1, name, 1, 2025))
                for text in [THIRD_WEEK, NEW_YEAR]:
                    with self.assertRaisesRegex(ValueError, "can't read the row"):
                        read_tables(text.replace("Brook End", name))
                self.assertEqual(len(write_bulletins(name, [Report(2026, 1, "A", 1, 1)])), 1)

    def test_a_corrected_copy_is_read_like_a_first_issue(self):
        for text in [THIRD_WEEK, NEW_YEAR]:
            copy = text.replace("\n\nDistrict", "\nReissued: 2027-02-02\n\nDistrict")
            self.assertNotEqual(copy, text)
            self.assertEqual(read_tables(copy), read_tables(text))

    def test_a_district_may_be_named_like_a_copys_date(self):
        name = "Reissued: 2026-01-27"
        self.assertEqual(read_totals(write((1, name, 1, 3))[0][1]), {name: 3})


if __name__ == "__main__":
    unittest.main()
