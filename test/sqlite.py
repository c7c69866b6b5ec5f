#!/usr/bin/env python3
"""Compares the printed reports with SQLite's answers for the same random SQL and changes.

The program's own recalculation shares its parser and its arithmetic with the routines, so only an
outside reference can show that those read SQL as everyone else does.
"""
import os
import sqlite3
import subprocess

from samples import day, definitions, on_row_views, select


def compare(selects, row_views=()):
    """Replays one random day, and returns how many of its reports' lines had rows behind them."""
    source = definitions(selects, row_views)
    changes, rows = day(40)

    with open("reports.sql", "w", encoding="utf-8") as file:
        file.write(source)
    with open("day.csv", "w", encoding="utf-8") as file:
        file.writelines(",".join(map(str, change)) + "\n" for change in changes)
    command = [os.environ["PROGRAM"], "replay", "reports.sql", "day.csv"]
    result = subprocess.run(command, capture_output=True, encoding="utf-8")
    assert result.returncode == 0, (source, result.stderr)

    database = sqlite3.connect(":memory:")
    database.executescript(source)
    for table, *row in rows:
        database.execute(f"INSERT INTO {table} VALUES (?, ?, ?)", row)

    sections, busy = result.stdout.split("\n\n"), 0
    for at, sql in enumerate(selects):
        found = [line.replace(",", "").split() for line in sections[at].splitlines()[2:]]
        answer = sorted(database.execute(f"SELECT * FROM r{at}"))

        # Where SQL has NULL for the sum of no rows, this program has 0.
        expected = [["0" if cell is None else str(cell) for cell in line] for line in answer]
        assert found == expected, (sql, row_views, changes, found, expected)
        busy += sum(line[-2] > 0 for line in answer)
    return busy


busy = sum(compare([select() for _ in range(5)]) for _ in range(300))
assert busy > 2000, "too few of the reports had any rows"

busy = sum(compare(*on_row_views(3, 2)) for _ in range(200))
assert busy > 1000, "too few of the reports on row views had any rows"
