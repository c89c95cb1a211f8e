"""The Python side of old_module.stet."""

import bulletins
from stet import Document, Rejected


def read_totals(text):
    try:
        return bulletins.read_totals(text)
    except ValueError as error:
        raise Rejected(str(error)) from None


def write_bulletins(disease, reports):
    reports = [
        bulletins.Report(each.year, each.bulletin, each.district, each.week, each.cases, each.published)
        for each in reports
    ]
    try:
        return [Document(name, text) for name, text in bulletins.write_bulletins(disease, reports)]
    except ValueError as error:
        raise Rejected(str(error)) from None
