#!/usr/bin/env python3
"""Compares the printed reports with SQLite's answers for the same random SQL and changes.

The program's own recalculation shares its parser and its arithmetic with the routines, so only an
outside reference can show that those read SQL as everyone else does.
"""
import os
import random
import sqlite3
import subprocess

TABLES = ["t0", "t1", "t2"]
TEXTS = ["Aba", "aba", "Kano", "O'Neil", "Ọyọ"]
rng = random.Random(2027)


def column(sources, names):
    return f"s{rng.randrange(sources)}.{rng.choice(names)}"


def number(sources, depth):
    if depth == 0 or rng.random() < 0.3:
        return column(sources, "xy") if rng.random() < 0.7 else str(rng.randint(-2, 3))
    left, right = number(sources, depth - 1), number(sources, depth - 1)
    shape = rng.choice(["{} + {}", "{} - {}", "{} * {}", "({} - {})", "- ({} + {})"])
    return shape.format(left, right)


def text(sources):
    if rng.random() < 0.6:
        return column(sources, "s")
    return "'" + rng.choice(TEXTS).replace("'", "''") + "'"


def condition(sources, depth):
    if depth > 0 and rng.random() < 0.5:
        shape = rng.choice(["{} AND {}", "{} OR {}", "({} OR {})", "NOT {} OR {}", "NOT ({} AND {})"])
        return shape.format(condition(sources, depth - 1), condition(sources, depth - 1))
    is_text = rng.random() < 0.3
    values = [text(sources) if is_text else number(sources, 1) for _ in range(3)]
    shapes = [f"{{}} {symbol} {{}}" for symbol in ["=", "<>", "!=", "<", "<=", ">", ">="]]
    shapes += ["{} IN ({}, {})", "{} NOT IN ({}, {})", "{} BETWEEN {} AND {}", "{} NOT BETWEEN {} AND {}"]
    return rng.choice(shapes).format(*values)


def select():
    sources = rng.randint(1, 4)
    keys = [column(sources, "xys") for _ in range(rng.randrange(3))]
    outputs = [f"{key} AS k{at}" for at, key in enumerate(keys)]
    outputs += ["COUNT(*) AS n", f"SUM({number(sources, 3)}) AS total"]
    sql = f"SELECT {', '.join(outputs)} FROM {rng.choice(TABLES)} s0"
    for at in range(1, sources):
        names = rng.choice(["xy", "s"])
        equality = f"s{at}.{rng.choice(names)} = {column(at, names)}"
        on = equality if rng.random() < 0.8 else condition(at + 1, 1)
        sql += f" JOIN {rng.choice(TABLES)} s{at} ON {on}"
    if rng.random() < 0.7:
        sql += f" WHERE {condition(sources, 2)}"
    if keys:
        sql += f" GROUP BY {', '.join(keys)}"
    return sql


def compare():
    """Replays one random day, and returns how many of its reports' lines had rows behind them."""
    selects = [select() for _ in range(5)]
    source = "".join(f"CREATE TABLE {table} (x INTEGER, y INTEGER, s TEXT);\n" for table in TABLES)
    source += "".join(f"CREATE VIEW r{at} AS {sql};\n" for at, sql in enumerate(selects))
    rows, changes = [], []
    for _ in range(40):
        if rows and rng.random() < 0.3:
            changes.append(("remove", *rows.pop(rng.randrange(len(rows)))))
        else:
            rows.append((rng.choice(TABLES), rng.randint(-1, 2), rng.randint(0, 2), rng.choice(TEXTS)))
            changes.append(("add", *rows[-1]))

    with open("reports.sql", "w", encoding="utf-8") as file:
        file.write(source)
    with open("day.csv", "w", encoding="utf-8") as file:
        file.writelines(",".join(map(str, change)) + "\n" for change in changes)
    command = [os.environ["PROGRAM"], "replay", "reports.sql", "day.csv"]
    result = subprocess.run(command, capture_output=True, encoding="utf-8")
    assert result.returncode == 0, (source, result.stderr)

    database = sqlite3.connect(":memory:")
    database.executescript(source)
    for table, *row in rows:
        database.execute(f"INSERT INTO {table} VALUES (?, ?, ?)", row)

    sections, busy = result.stdout.split("\n\n"), 0
    for at, sql in enumerate(selects):
        found = [line.replace(",", "").split() for line in sections[at].splitlines()[2:]]
        answer = sorted(database.execute(f"SELECT * FROM r{at}"))

        # Where SQL has NULL for the sum of no rows, this program has 0.
        expected = [["0" if cell is None else str(cell) for cell in line] for line in answer]
        assert found == expected, (sql, changes, found, expected)
        busy += sum(line[-2] > 0 for line in answer)
    return busy


assert sum(compare() for _ in range(300)) > 2000, "too few of the reports had any rows"
