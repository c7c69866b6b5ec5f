#!/usr/bin/env python3
"""Compares the printed reports with SQLite's answers for the same random SQL and changes.

The program's own recalculation shares its parser and its arithmetic with the routines, so only an
outside reference can show that those read SQL as everyone else does.
"""
import sqlite3

import tool
from samples import day, definitions, on_row_views, select


def cell_text(cell):
    """Where SQL has NULL for the sum of no rows, this program has 0."""
    return cell if isinstance(cell, str) else f"{cell or 0:,}"


def compare(selects, row_views=()):
    """Replays one random day, and returns how many of its reports' lines had rows behind them."""
    source = definitions(selects, row_views)
    changes, rows = day(40)
    reports = tool.replay(source, changes).reports
    assert list(reports) == [f"r{at}" for at in range(len(selects))], source

    database = sqlite3.connect(":memory:")
    database.executescript(source)
    for table, *row in rows:
        database.execute(f"INSERT INTO {table} VALUES (?, ?, ?)", row)

    busy = 0
    for at, sql in enumerate(selects):
        answer = database.execute(f"SELECT * FROM r{at}")
        headings = [column[0] for column in answer.description]
        expected = [dict(zip(headings, map(cell_text, line))) for line in sorted(answer)]
        found = reports[f"r{at}"]
        assert found == expected, (sql, row_views, changes, found, expected)
        assert all(list(line) == headings for line in found), (sql, found)
        busy += sum(line["n"] != "0" for line in expected)
    return busy


busy = sum(compare([select() for _ in range(5)]) for _ in range(300))
assert busy > 2000, "too few of the reports had any rows"

busy = sum(compare(*on_row_views(3, 2)) for _ in range(200))
assert busy > 1000, "too few of the reports on row views had any rows"
