"""The Python side of old_module.stet."""

import bulletins
from stet import Document, Rejected, Totals


def read_tables(text):
    try:
        this_year, last_year = bulletins.read_tables(text)
    except ValueError as error:
        raise Rejected(str(error)) from None

    # The old reader takes a number of any size, but Stet can't be handed one.
    for district, total in [*this_year.items(), *last_year.items()]:
        if total is not None and total > bulletins.MAX_CASES:
            raise Rejected(f"the total for {district!r} has more than nine digits")
    return Totals(this_year, last_year)


def write_bulletins(disease, reports):
    reports = [
        bulletins.Report(
            each.year, each.bulletin, each.district, each.week, each.cases, each.published,
            each.for_year,
        )
        for each in reports
    ]
    try:
        return [Document(name, text) for name, text in bulletins.write_bulletins(disease, reports)]
    except ValueError as error:
        raise Rejected(str(error)) from None
