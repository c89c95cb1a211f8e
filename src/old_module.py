"""The Python side of old_module.stet."""

import bulletins
from stet import Rejected


def read_totals(text):
    try:
        return bulletins.read_totals(text)
    except ValueError as error:
        raise Rejected(str(error)) from None
