#!/usr/bin/env python3
"""Runs random reports with and without divisors. Only the divided columns may differ.

sqlite.py checks the undivided figures.
"""
import re
from decimal import Context, Decimal, Inexact

import tool
from samples import day, definitions, on_row_views, rng, select

EXACT = Context(prec=1000, traps=[Inexact])


def run(selects, row_views, changes):
    """Returns the routines, and what a replay prints."""
    source = definitions(selects, row_views)
    return tool.compile_reports(source), tool.replay(source, changes, trace=True)


def shown_twice(sql, division=""):
    """Adds a last column with the same sum. Without AS, it's named `sum`."""
    return re.sub(r"(SUM\(.*\)) AS total", rf"\g<0>, \1{division}", sql)


def compare(selects, row_views=()):
    """Replays one random day, and returns how many of the quotients weren't whole."""
    changes, _ = day(30)
    selects = [sql.replace("SUM(", f"SUM({rng.choice([1, 75, 980000, 2**63 - 1])} * ") for sql in selects]
    divisors = [10 ** rng.randint(1, rng.choice([3, 18])) for _ in selects]
    routines, expected = run([shown_twice(sql) for sql in selects], row_views, changes)
    for at, divisor in enumerate(divisors):
        for line in expected.reports[f"r{at}"]:
            line["sum"] = f"{EXACT.divide(Decimal(line['sum'].replace(',', '')), divisor):,f}"

    divided = [shown_twice(sql, f" / {divisor}") for sql, divisor in zip(selects, divisors)]
    assert run(divided, row_views, changes) == (routines, expected), (divided, row_views, expected.reports)
    return sum("." in line["sum"] for lines in expected.reports.values() for line in lines)


assert sum(compare([select(3) for _ in range(4)]) for _ in range(60)) > 200, "too few had a remainder"
assert sum(compare(*on_row_views(3, 2)) for _ in range(40)) > 100, "too few on row views had a remainder"
