#!/usr/bin/env python3
"""Runs random reports with and without divisors. Only the divided columns may differ.

sqlite.py checks the undivided figures.
"""
import os
import re
import subprocess
from decimal import Context, Decimal, Inexact

from samples import day, definitions, on_row_views, rng, select

EXACT = Context(prec=1000, traps=[Inexact])


def run(selects, row_views):
    """Returns the routines, the trace, and the cells of each line of each report."""
    with open("reports.sql", "w", encoding="utf-8") as file:
        file.write(definitions(selects, row_views))
    routines, replayed = (
        subprocess.check_output([os.environ["PROGRAM"], *command.split()], encoding="utf-8")
        for command in ["compile reports.sql", "replay reports.sql day.csv --trace"]
    )
    trace, *reports = re.split(r"== r\d+ ==\n", replayed.split("Replayed")[0])
    return routines, trace, [[line.split() for line in text.strip().splitlines()] for text in reports]


def shown_twice(sql, division=""):
    """Adds a last column with the same sum."""
    return re.sub(r"(SUM\(.*\)) AS total", rf"\g<0>, \1{division}", sql)


def compare(selects, row_views=()):
    """Replays one random day, and returns how many of the quotients weren't whole."""
    with open("day.csv", "w", encoding="utf-8") as file:
        file.writelines(",".join(map(str, change)) + "\n" for change in day(30)[0])
    selects = [sql.replace("SUM(", f"SUM({rng.choice([1, 75, 980000, 2**63 - 1])} * ") for sql in selects]
    divisors = [10 ** rng.randint(1, rng.choice([3, 18])) for _ in selects]
    routines, trace, reports = run([shown_twice(sql) for sql in selects], row_views)
    for lines, divisor in zip(reports, divisors):
        for line in lines[1:]:
            line[-1] = f"{EXACT.divide(Decimal(line[-1].replace(',', '')), divisor):,f}"

    divided = [shown_twice(sql, f" / {divisor}") for sql, divisor in zip(selects, divisors)]
    assert run(divided, row_views) == (routines, trace, reports), (divided, row_views, reports)
    return sum("." in line[-1] for lines in reports for line in lines)


assert sum(compare([select(3) for _ in range(4)]) for _ in range(60)) > 200, "too few had a remainder"
assert sum(compare(*on_row_views(3, 2)) for _ in range(40)) > 100, "too few on row views had a remainder"
